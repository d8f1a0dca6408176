// Carries what's known of an estimate's arrivals over to its downloads.
part of timeline

proof fn each_download_arrives(played: Played) {
  require discovery.are_paired(played.downloads, played.arrivals)
  claim every it in played.downloads {
    any arrival in played.arrivals { arrival.file == it.file }
  }

  claim every arrival in played.arrivals {
    any it in played.downloads { arrival.file == it.file }
  }
}

proof fn downloads_follow_askers(
  played: Played,
  recording: Recording,
  struck: [FileId],
  preloaded: [FileId],
  lazy: [FileId],
) {
  require has_only_what_is_asked_for(played.arrivals, recording, struck)
  require discovery.finds_each_in_time(
    played.downloads, played.arrivals, recording, preloaded, lazy, played.lazy_from,
  )
  require discovery.are_paired(played.downloads, played.arrivals)
  claim every it in played.downloads {
    follows_asker(it, played.downloads, played.arrivals, recording)
      or (preloaded.has(it.file) and follows_page(it, played.downloads, recording))
  }

  each_download_arrives(played)
  discovery.askers_come_first(played.arrivals, recording, struck)
}

proof fn last_need_bounds_downloads(
  played: Played,
  recording: Recording,
  preloaded: [FileId],
  lazy: [FileId],
  blocking: [FileId],
) {
  require discovery.finds_each_in_time(
    played.downloads, played.arrivals, recording, preloaded, lazy, played.lazy_from,
  )
  require discovery.are_paired(played.downloads, played.arrivals)

  spec last = paint.last_needed(recording.page, played.arrivals, blocking)
  claim every it in played.downloads {
    (it.file != recording.page or it.first_byte <= last)
      and (not blocking.has(it.file) or it.end <= last)
  }

  claim last <= finish(played.downloads)
    or (any it in played.arrivals { preloaded.has(it.file) and it.needed == last })

  each_download_arrives(played)
}

proof fn transfers_keep_savings(
  downloads: [Download],
  recording: Recording,
  savings: [Ms],
  kept: [FileId],
  staying: [FileId],
  fixes: [Fix],
  painted: Ms,
  rate: F64,
) {
  require every file: FileId { kept.has(file) == staying.has(file) }
  require every fix in fixes { fix.suits(recording) }
  require savings.size == recording.downloads.size
  require every id, it in recording.downloads {
    may_save(recording, it, savings[id], kept, fixes, painted, rate)
  }

  require every it in downloads {
    it.file < savings.size and it.is_move_of(recording.downloads[it.file], savings[it.file])
  }

  claim every it in downloads {
    was = recording.downloads[it.file]
    may_save(recording, was, was.transfer() - it.transfer(), staying, fixes, painted, rate)
      and (recording.files[it.file].bytes > 0 or it.transfer() == was.transfer())
  }

  prove every was in recording.downloads {
    bandwidth.freed_beside(recording, was, kept, fixes, painted, rate)
      == bandwidth.freed_beside(recording, was, staying, fixes, painted, rate)
  }
}
