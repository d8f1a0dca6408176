// Carries what the two replays claim over to an estimate's rules.
part of timeline

proof fn lazy_files_are_let_go(
  first: Played,
  second: Played,
  recording: Recording,
  plan: Plan,
  fixes: [Fix],
) {
  require every fix in fixes { fix.suits(recording) }
  require every id in plan.lazy.ids { fixes.has(:lazy(id)) }
  require has_only_what_is_asked_for(first.arrivals, recording, plan.struck)
  require discovery.has_all_but(second.arrivals, recording, plan.struck, plan.lazy.ids)
  require plan.lazy.ids.is_empty()
    or (paint.are_the_blockers(plan.lazy.blocking, recording, first.arrivals)
      and first.arrivals.map(it => it.file).has(recording.page))
  claim plan.lazy.ids.is_empty() or plan.lazy.has_all_it_awaits(recording.page, second.arrivals)

  if not plan.lazy.ids.is_empty() {
    paint_comes_without(plan.lazy, first.arrivals, second.arrivals, recording, plan.struck)
  }
}

proof fn both_keep_the_same_files(
  first: Played,
  second: Played,
  recording: Recording,
  struck: [FileId],
) {
  require has_only_what_is_asked_for(first.arrivals, recording, struck)
  require has_all_that_is_asked_for(first.arrivals, recording, struck)
  require has_only_what_is_asked_for(second.arrivals, recording, struck)
  require has_all_that_is_asked_for(second.arrivals, recording, struck)
  claim have_the_same_files(first, second)

  discovery.same_files_stay(first.arrivals, second.arrivals, recording, struck)
  discovery.same_files_stay(second.arrivals, first.arrivals, recording, struck)
}

spec fn have_the_same_files(first: Played, second: Played) -> Bool {
  every file: FileId {
    first.arrivals.map(it => it.file).has(file) == second.arrivals.map(it => it.file).has(file)
  }
}

proof fn page_stays_unless_struck(arrivals: [Arrival], recording: Recording, struck: [FileId]) {
  require has_only_what_is_asked_for(arrivals, recording, struck)
  require has_all_that_is_asked_for(arrivals, recording, struck)

  spec is_spared = not recording.files.is_empty() and (every id in struck { id > recording.page })
  claim if is_spared {
    any it in arrivals { it.file == recording.page }
  }

  if is_spared {
    prove every id in 0..recording.page + 1 {
      any it in arrivals { it.file == id }
    }
  }
}

// Each download was found when the plan has it found, and has an arrival.
spec fn follows_plan(played: Played, recording: Recording, plan: Plan) -> Bool {
  discovery.finds_each_in_time(
    played.downloads, played.arrivals, recording, plan.preloaded, plan.lazy.ids, played.lazy_from,
  ) and discovery.are_paired(played.downloads, played.arrivals)
}

proof fn each_download_arrives(played: Played) {
  require discovery.are_paired(played.downloads, played.arrivals)
  claim every it in played.downloads {
    any arrival in played.arrivals { arrival.file == it.file }
  }

  claim every arrival in played.arrivals {
    any it in played.downloads { arrival.file == it.file }
  }
}

proof fn downloads_follow_askers(played: Played, recording: Recording, plan: Plan) {
  require has_only_what_is_asked_for(played.arrivals, recording, plan.struck)
  require follows_plan(played, recording, plan)
  claim every it in played.downloads {
    rules.follows_asker(it, played.downloads, played.arrivals, recording)
      or (plan.preloaded.has(it.file) and rules.follows_page(it, played.downloads, recording))
  }

  each_download_arrives(played)
  discovery.askers_come_first(played.arrivals, recording, plan.struck)
}

proof fn transfers_keep_savings(
  played: Played,
  load: Load,
  kept: [FileId],
  fixes: [Fix],
  savings: [Ms],
) {
  spec recording = load.recording
  spec staying = played.arrivals.map(it => it.file)
  spec painted = paint.time_due(recording, load.recorded_paint)
  spec rate = bandwidth.usual_rate(bandwidth.flows(recording.files, recording.downloads))
  spec before = Line { recording, kept, fixes, paint: painted, rate }
  spec after = Line { recording, kept: staying, fixes, paint: painted, rate }

  require every file: FileId { kept.has(file) == staying.has(file) }
  require every fix in fixes { fix.suits(recording) }
  require savings.size == recording.downloads.size
  require every id, it in recording.downloads { before.may_save(it, savings[id]) }
  require every it in played.downloads {
    it.file < savings.size and it.is_move_of(recording.downloads[it.file], savings[it.file])
  }

  claim every it in played.downloads {
    was = recording.downloads[it.file]
    after.may_save(was, was.transfer() - it.transfer())
      and (recording.files[it.file].bytes > 0 or it.transfer() == was.transfer())
  }

  prove every was in recording.downloads { before.freed_beside(was) == after.freed_beside(was) }
}

proof fn last_awaited_bounds_downloads(
  played: Played,
  recording: Recording,
  plan: Plan,
  blocking: [FileId],
) {
  require follows_plan(played, recording, plan)

  spec last = paint.last_awaited(recording.page, played.arrivals, blocking)
  claim every it in played.downloads {
    (it.file != recording.page or it.first_byte <= last)
      and (not blocking.has(it.file) or it.end <= last)
  }

  claim last <= finish(played.downloads)
    or (any it in played.arrivals { plan.preloaded.has(it.file) and it.needed == last })

  each_download_arrives(played)
}

// The lazy files' blockers were found in `first`, which has the same files at other times.
proof fn lets_go_at_the_paint(
  first: Played,
  second: Played,
  load: Load,
  lazy: LazyFiles,
  blocking: [FileId],
) {
  spec recording = load.recording
  spec delay = paint.delay_due(recording, load.recorded_paint)

  require have_the_same_files(first, second)
  require paint.are_the_blockers(blocking, recording, second.arrivals)
  require if second.lazy_from is some(moment) {
    paint.are_the_blockers(lazy.blocking, recording, first.arrivals)
      and lazy.delay == delay
      and lazy.ends_at(recording.page, second.arrivals, moment)
  }

  spec last = paint.last_awaited(recording.page, second.arrivals, blocking)
  claim if second.lazy_from is some(moment) {
    last + delay <= moment <= last + max(0, delay)
      and (every it in second.arrivals { not blocking.has(it.file) or it.needed <= moment })
  }

  if second.lazy_from is not none {
    paint.same_files_block(lazy.blocking, blocking, second.arrivals, recording)
    paint.same_files_block(blocking, lazy.blocking, first.arrivals, recording)
  }
}

proof fn lazy_files_wait(played: Played, recording: Recording, plan: Plan) {
  require follows_plan(played, recording, plan)
  claim every it in played.downloads {
    if plan.lazy.ids.has(it.file) { played.lazy_from is some(moment) and moment <= it.start }
  }
}
