// Why the lazy files are always let go: all that the paint waits for comes without them.
part of lazy

// `all` has the files that stay, and `early` those that come while the lazy ones still wait.
pub proof fn paint_comes_without(
  lazy: LazyFiles,
  all: [Arrival],
  early: [Arrival],
  recording: Recording,
  struck: [FileId],
) {
  require every id in lazy.ids {
    id < recording.files.size and obstacle(recording, id) is none
  }

  require discovery.has_only_what_is_asked_for(all, recording, struck)
  require discovery.has_all_but(early, recording, struck, lazy.ids)
  require paint.are_the_blockers(lazy.blocking, recording, all)
  require any it in all { it.file == recording.page }
  require not lazy.ids.is_empty()
  claim lazy.has_all_it_awaits(recording.page, early)

  awaited = awaited_through(recording)
  marked_files_come(awaited, lazy.ids, all, early, recording, struck)
  blockers_come(lazy.blocking, lazy.ids, early, recording, struck)
}

proof fn marked_files_come(
  awaited: [FileId?],
  lazy_ids: [FileId],
  all: [Arrival],
  early: [Arrival],
  recording: Recording,
  struck: [FileId],
) {
  require covers_every_way(awaited, recording, [])
  require every id in lazy_ids { id < awaited.size and awaited[id] is none }
  require discovery.has_only_what_is_asked_for(all, recording, struck)
  require discovery.has_all_but(early, recording, struck, lazy_ids)
  claim every it in all {
    if awaited[it.file] is not none {
      any same in early { same.file == it.file }
    }
  }

  if all.size > 0 {
    marked_files_come(awaited, lazy_ids, all[..all.size - 1], early, recording, struck)
  }
}

// Each blocker has come already, or is asked for by the page or by a blocker before it.
proof fn blockers_come(
  blocking: [FileId],
  lazy_ids: [FileId],
  early: [Arrival],
  recording: Recording,
  struck: [FileId],
) {
  require discovery.has_all_but(early, recording, struck, lazy_ids)
  require any it in early { it.file == recording.page }
  require every i, id in blocking {
    id < recording.files.size
      and not struck.has(id)
      and not lazy_ids.has(id)
      and ((any it in early { it.file == id })
        or recording.files[id].askers.has(recording.page)
        or (any asker in blocking[..i] { recording.files[id].askers.has(asker) }))
  }

  claim every id in blocking {
    any it in early { it.file == id }
  }

  if blocking.size > 0 {
    blockers_come(blocking[..blocking.size - 1], lazy_ids, early, recording, struck)
  }
}
