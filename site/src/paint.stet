// When the page first shows something.
import ./download { Arrival, FileId, Ms, arrivals_of }
import ./fixes { Fix }
import ./recording { Recording }

// The paint comes as long after its last blocker as it did in the recording. If none was recorded,
// it's guessed to come at once. There's no paint without the page itself.
pub fn first_paint(
  recording: Recording,
  recorded_paint: Ms?,
  arrivals: [Arrival],
  fixes: [Fix],
) -> Ms? {
  claim if fixes.is_empty()
      and arrivals == arrivals_of(recording.downloads)
      and recording.page < arrivals.size
      and recorded_paint is not none {
    result == recorded_paint
  }

  claim (result is none)
    == (recording.page >= recording.files.size
      or (every it in arrivals { it.file != recording.page }))
  claim if result is some(painted) {
    painted == max(
      last_preload_needed(recording, arrivals, fixes),
      last_awaited(recording.page, arrivals, blockers(recording, arrivals))
        + delay_due(recording, recorded_paint),
    )
  }

  if not arrivals.any(it => it.file == recording.page) { return none }
  unblocked = unblocked_at(recording.page, arrivals, blockers(recording, arrivals))

  // A paint that was before its page's first byte stays as far ahead of what it awaits, but no
  // preload may take it ahead of that file's need.
  max(
    last_preload_needed(recording, arrivals, fixes),
    unblocked + recorded_delay(recording, recorded_paint),
  )
}

// The recording's own paint. It's guessed if the table has none, and 0 if there are no rows.
pub fn as_recorded(recording: Recording, recorded_paint: Ms?) -> Ms {
  claim result == time_due(recording, recorded_paint)

  recorded_paint else unblocked_in(recording)
}

// How long the recorded paint came after the last thing that it awaited. It's below 0 if the paint
// was before the page's first byte.
pub fn recorded_delay(recording: Recording, recorded_paint: Ms?) -> Int {
  claim result == delay_due(recording, recorded_paint)

  unblocked = unblocked_in(recording)
  (recorded_paint else unblocked) - unblocked
}

fn unblocked_in(recording: Recording) -> Ms {
  arrivals = arrivals_of(recording.downloads)
  unblocked_at(recording.page, arrivals, blockers(recording, arrivals))
}

// When the page had begun to arrive, and all of `blocking` had arrived. During a replay, the other
// files may not yet be among `arrivals`.
pub fn unblocked_at(page: FileId, arrivals: [Arrival], blocking: [FileId]) -> Ms {
  claim result == last_awaited(page, arrivals, blocking)

  awaited = Set.of(blocking)
  var last: Ms = 0
  for it in arrivals {
    if it.file == page { last = max(last, it.first_byte) }
    if awaited.has(it.file) { last = max(last, it.end) }
  }

  last
}

// When the last of the preloaded files that block the paint is needed, or 0 if there are none.
pub fn last_preload_needed(recording: Recording, arrivals: [Arrival], fixes: [Fix]) -> Ms {
  spec ids = blockers(recording, arrivals)
  claim every it in arrivals {
    if fixes.has(:preload(it.file)) and ids.has(it.file) { it.needed <= result }
  }

  claim result == 0
    or (any it in arrivals {
      fixes.has(:preload(it.file)) and ids.has(it.file) and it.needed == result
    })

  blocking = blockers(recording, arrivals)
  arrivals
      .filter(it => fixes.has(:preload(it.file)) and blocking.has(it.file))
      .map(it => it.needed)
      .max()
    else 0
}

// The file that the paint had to wait for longest.
pub fn last_blocker(recording: Recording, arrivals: [Arrival]) -> Arrival? {
  spec ids = blockers(recording, arrivals)
  claim if result is some(last) { arrivals.has(last) and ids.has(last.file) }
  claim every it in arrivals {
    if ids.has(it.file) { result is some(last) and it.end <= last.end }
  }

  blocking = Set.of(blockers(recording, arrivals))
  arrivals.filter(it => blocking.has(it.file)).max_by(it => it.end)
}

// A file that blocked the paint on behalf of another doesn't once no blocker asks for it. That
// blocker may start after it, so one pass over the files wouldn't do.
pub fn blockers(recording: Recording, arrivals: [Arrival]) -> List<FileId> {
  claim are_the_blockers(result, recording, arrivals)

  marked = arrivals.map(it => it.file).filter(id => recording.files[id].blocks_paint)
  var found = marked.filter(id => not is_for_another(recording, id))
  var unasked = Set.of(marked.filter(id => is_for_another(recording, id)))
  var done = 0
  while done < found.size and not unasked.is_empty() {
    decreases found.size + unasked.size - done
    invariant done <= found.size
    invariant is_split(marked, found, unasked, recording)
    invariant every asker in found[..done] {
      every id in recording.asks_for[asker] { not unasked.has(id) }
    }

    asked_for = recording.asks_for[found[done]]
    spec (earlier, waiting) = (found, unasked)
    for at, asked in asked_for {
      invariant is_split(marked, found, unasked, recording)
      invariant found.size + unasked.size == earlier.size + waiting.size
      invariant earlier.size <= found.size and found[..earlier.size] == earlier
      invariant every id: FileId {
        if unasked.has(id) { waiting.has(id) and not asked_for[..at].has(id) }
      }

      if unasked.swap_remove(asked) { found.push(asked) }
    }

    done += 1
  }

  found
}

pub fn is_for_another(recording: Recording, id: FileId) -> Bool {
  recording.files[id].askers.first() is some(finder) and recording.files[finder].blocks_paint
}

// The file blocked the recorded paint, either in its own right or for one of `blocking`.
spec fn blocks(recording: Recording, id: FileId, blocking: [FileId]) -> Bool {
  file = recording.files.get(id) else return false
  finder = file.askers.first() else return file.blocks_paint
  file.blocks_paint
    and (not recording.files[finder].blocks_paint
      or (any asker in blocking { file.askers.has(asker) }))
}

// They're exactly the files that block it, and they don't keep each other in by a cycle.
pub spec fn are_the_blockers(
  blocking: [FileId],
  recording: Recording,
  arrivals: [Arrival],
) -> Bool {
  (every i, id in blocking {
    blocks(recording, id, blocking[..i]) and (any it in arrivals { it.file == id })
  })
    and (every it in arrivals {
      blocking.has(it.file) or not blocks(recording, it.file, blocking)
    })
}

// Each marked file has been found to block the paint, or else waits for a blocker to ask for it.
spec fn is_split(
  marked: [FileId],
  found: [FileId],
  unasked: Set<FileId>,
  recording: Recording,
) -> Bool {
  (every id: FileId { marked.has(id) == (found.has(id) or unasked.has(id)) })
    and (every id in marked { not (unasked.has(id) and blocks(recording, id, [])) })
    and (every i, id in found { blocks(recording, id, found[..i]) })
}

// When the page had begun to arrive, and all of `blocking` had arrived.
pub spec fn last_awaited(page: FileId, arrivals: [Arrival], blocking: [FileId]) -> Ms {
  claim every it in arrivals {
    (it.file != page or it.first_byte <= result) and (not blocking.has(it.file) or it.end <= result)
  }

  claim result == 0
    or (any it in arrivals {
      (it.file == page and it.first_byte == result) or (blocking.has(it.file) and it.end == result)
    })

  arrivals
      .map(it => if blocking.has(it.file) {
        it.end
      } else if it.file == page {
        it.first_byte
      } else {
        Ms(0)
      })
      .max()
    else 0
}

// The table's paint, or else the moment at which the recording had all that a paint awaits.
pub spec fn time_due(recording: Recording, recorded_paint: Ms?) -> Ms {
  recorded_paint else last_awaited_in(recording)
}

// How long after that moment the recorded paint came.
pub spec fn delay_due(recording: Recording, recorded_paint: Ms?) -> Int {
  time_due(recording, recorded_paint) - last_awaited_in(recording)
}

spec fn last_awaited_in(recording: Recording) -> Ms {
  arrivals = arrivals_of(recording.downloads)
  last_awaited(recording.page, arrivals, blockers(recording, arrivals))
}

// The recorded paint is measured from the last of all the files that block it.
pub proof fn all_block_in_the_recording(recording: Recording, blocking: [FileId]) {
  require are_the_blockers(blocking, recording, arrivals_of(recording.downloads))
  claim every id, file in recording.files { blocking.has(id) == file.blocks_paint }

  prove every id in 0..recording.files.size { blocking.has(id) == recording.files[id].blocks_paint }
}

// Which files block the paint doesn't depend on their times, or on the order that they arrive in.
pub proof fn same_files_block(
  one: [FileId],
  other: [FileId],
  arrivals: [Arrival],
  recording: Recording,
) {
  require are_the_blockers(other, recording, arrivals)
  require every i, id in one {
    blocks(recording, id, one[..i]) and (any it in arrivals { it.file == id })
  }

  claim every id in one { other.has(id) }

  if one.size > 0 {
    same_files_block(one[..one.size - 1], other, arrivals, recording)
  }
}
