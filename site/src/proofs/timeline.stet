// Carries what's known of an estimate's arrivals over to its downloads.
part of timeline

proof fn each_download_arrives(played: Played) {
  require discovery.are_paired(played.downloads, played.arrivals)
  claim every it in played.downloads {
    any arrival in played.arrivals { arrival.file == it.file }
  }

  claim every arrival in played.arrivals {
    any it in played.downloads { arrival.file == it.file }
  }
}

proof fn downloads_follow_askers(
  played: Played,
  recording: Recording,
  struck: [FileId],
  preloaded: [FileId],
  lazy_ids: [FileId],
) {
  require has_only_what_is_asked_for(played.arrivals, recording, struck)
  require discovery.finds_each_in_time(
    played.downloads, played.arrivals, recording, preloaded, lazy_ids, played.lazy_from,
  )
  require discovery.are_paired(played.downloads, played.arrivals)
  claim every it in played.downloads {
    follows_asker(it, played.downloads, played.arrivals, recording)
      or (preloaded.has(it.file) and follows_page(it, played.downloads, recording))
  }

  each_download_arrives(played)
  discovery.askers_come_first(played.arrivals, recording, struck)
}

proof fn last_awaited_bounds_downloads(
  played: Played,
  recording: Recording,
  preloaded: [FileId],
  lazy_ids: [FileId],
  blocking: [FileId],
) {
  require discovery.finds_each_in_time(
    played.downloads, played.arrivals, recording, preloaded, lazy_ids, played.lazy_from,
  )
  require discovery.are_paired(played.downloads, played.arrivals)

  spec last = paint.last_awaited(recording.page, played.arrivals, blocking)
  claim every it in played.downloads {
    (it.file != recording.page or it.first_byte <= last)
      and (not blocking.has(it.file) or it.end <= last)
  }

  claim last <= finish(played.downloads)
    or (any it in played.arrivals { preloaded.has(it.file) and it.needed == last })

  each_download_arrives(played)
}

proof fn transfers_keep_savings(
  downloads: [Download],
  recording: Recording,
  savings: [Ms],
  kept: [FileId],
  staying: [FileId],
  fixes: [Fix],
  painted: Ms,
  rate: F64,
) {
  require every file: FileId { kept.has(file) == staying.has(file) }
  require every fix in fixes { fix.suits(recording) }
  require savings.size == recording.downloads.size
  require every id, it in recording.downloads {
    Line { recording, kept, fixes, paint: painted, rate }.may_save(it, savings[id])
  }

  require every it in downloads {
    it.file < savings.size and it.is_move_of(recording.downloads[it.file], savings[it.file])
  }

  claim every it in downloads {
    was = recording.downloads[it.file]
    Line { recording, kept: staying, fixes, paint: painted, rate }.may_save(
      was,
      was.transfer() - it.transfer(),
    ) and (recording.files[it.file].bytes > 0 or it.transfer() == was.transfer())
  }

  prove every was in recording.downloads {
    Line { recording, kept, fixes, paint: painted, rate }.freed_beside(was)
      == Line { recording, kept: staying, fixes, paint: painted, rate }.freed_beside(was)
  }
}

proof fn lazy_files_are_let_go(
  lazy: LazyFiles,
  all: [Arrival],
  early: [Arrival],
  recording: Recording,
  struck: [FileId],
  fixes: [Fix],
) {
  require every fix in fixes { fix.suits(recording) }
  require every id in lazy.ids { fixes.has(:lazy(id)) }
  require has_only_what_is_asked_for(all, recording, struck)
  require discovery.has_all_but(early, recording, struck, lazy.ids)
  require lazy.ids.is_empty()
    or (paint.are_the_blockers(lazy.blocking, recording, all)
      and all.map(it => it.file).has(recording.page))
  claim lazy.ids.is_empty() or lazy.has_all_it_awaits(recording.page, early)

  if not lazy.ids.is_empty() { paint_comes_without(lazy, all, early, recording, struck) }
}

// The lazy files' blockers were found among `first`, which has the same files at other times.
proof fn lets_go_at_the_paint(
  lazy: LazyFiles,
  first: [Arrival],
  played: Played,
  recording: Recording,
  blocking: [FileId],
  delay: Int,
) {
  require paint.are_the_blockers(blocking, recording, played.arrivals)
  require every it in first {
    any same in played.arrivals { same.file == it.file }
  }

  require every it in played.arrivals {
    any same in first { same.file == it.file }
  }

  require if played.lazy_from is some(moment) {
    paint.are_the_blockers(lazy.blocking, recording, first)
      and lazy.delay == delay
      and lazy.ends_at(recording.page, played.arrivals, moment)
  }

  spec last = paint.last_awaited(recording.page, played.arrivals, blocking)
  claim if played.lazy_from is some(moment) {
    last + delay <= moment <= last + max(0, delay)
      and (every it in played.arrivals { not blocking.has(it.file) or it.needed <= moment })
  }

  if played.lazy_from is not none {
    paint.same_files_block(lazy.blocking, blocking, played.arrivals, recording)
    paint.same_files_block(blocking, lazy.blocking, first, recording)
  }
}

proof fn lazy_files_wait(
  played: Played,
  recording: Recording,
  preloaded: [FileId],
  lazy_ids: [FileId],
) {
  require discovery.finds_each_in_time(
    played.downloads, played.arrivals, recording, preloaded, lazy_ids, played.lazy_from,
  )
  require discovery.are_paired(played.downloads, played.arrivals)
  claim every it in played.downloads {
    if lazy_ids.has(it.file) { played.lazy_from is some(moment) and moment <= it.start }
  }
}
