// When the page first shows something.
import ./download { Download, FileId, Ms }
import ./recording { Recording }

// The paint comes as long after its last blocker as it did in the recording. If none was recorded,
// it's guessed to come at once. There's no paint without the page itself.
pub fn first_paint(recording: Recording, recorded_paint: Ms?, downloads: [Download]) -> Ms? {
  claim if downloads == recording.downloads
      and recording.page < downloads.size
      and recorded_paint is not none {
    result == recorded_paint
  }

  claim (result is none)
    == (recording.page >= recording.downloads.size
      or (every it in downloads { it.file != recording.page }))
  spec was_due =
    last_needed(recording.page, recording.downloads, blockers(recording, recording.downloads))
  claim if result is some(painted) and has_one_page(recording.page, downloads) {
    painted == max(
      0,
      last_needed(recording.page, downloads, blockers(recording, downloads))
        + (recorded_paint else was_due)
        - was_due,
    )
  }

  prove has_one_page(recording.page, recording.downloads)
  then = try unblocked_at(recording, recording.downloads)
  now = try unblocked_at(recording, downloads)
  max(0, (recorded_paint else then) + now - then)
}

fn unblocked_at(recording: Recording, downloads: [Download]) -> Ms? {
  claim (result is none) == (every it in downloads { it.file != recording.page })
  claim if result is some(moment) and has_one_page(recording.page, downloads) {
    moment == last_needed(recording.page, downloads, blockers(recording, downloads))
  }

  page = try downloads.first_where(it => it.file == recording.page)
  max(page.first_byte, last_blocker(recording, downloads)?.end else 0)
}

// The download that the paint had to wait for longest.
pub fn last_blocker(recording: Recording, downloads: [Download]) -> Download? {
  spec ids = blockers(recording, downloads)
  claim if result is some(last) { downloads.has(last) and ids.has(last.file) }
  claim every it in downloads {
    if ids.has(it.file) { result is some(last) and it.end <= last.end }
  }

  blocking = Set.of(blockers(recording, downloads))
  downloads.filter(it => blocking.has(it.file)).max_by(it => it.end)
}

// A file that blocked the paint on behalf of another doesn't once no blocker asks for it. That
// blocker may start after it, so one pass over the downloads wouldn't do.
pub fn blockers(recording: Recording, downloads: [Download]) -> List<FileId> {
  claim are_the_blockers(result, recording, downloads)

  marked = downloads.map(it => it.file).filter(id => recording.files[id].blocks_paint)
  var found = marked.filter(id => not is_for_another(recording, id))
  var unasked = Set.of(marked.filter(id => is_for_another(recording, id)))
  var done = 0
  while done < found.size and not unasked.is_empty() {
    decreases found.size + unasked.size - done
    invariant done <= found.size
    invariant is_split(marked, found, unasked, recording)
    invariant every asker in found[..done] {
      every id in recording.asks_for[asker] { not unasked.has(id) }
    }

    asked_for = recording.asks_for[found[done]]
    spec (earlier, waiting) = (found, unasked)
    for at, asked in asked_for {
      invariant is_split(marked, found, unasked, recording)
      invariant found.size + unasked.size == earlier.size + waiting.size
      invariant earlier.size <= found.size and found[..earlier.size] == earlier
      invariant every id: FileId {
        if unasked.has(id) { waiting.has(id) and not asked_for[..at].has(id) }
      }

      if unasked.swap_remove(asked) { found.push(asked) }
    }

    done += 1
  }

  found
}

fn is_for_another(recording: Recording, id: FileId) -> Bool {
  recording.files[id].askers.first() is some(finder) and recording.files[finder].blocks_paint
}

// The file blocked the recorded paint, either in its own right or for one of `blocking`.
spec fn is_needed(recording: Recording, id: FileId, blocking: [FileId]) -> Bool {
  file = recording.files.get(id) else return false
  finder = file.askers.first() else return file.blocks_paint
  file.blocks_paint
    and (not recording.files[finder].blocks_paint
      or (any asker in blocking { file.askers.has(asker) }))
}

// They're exactly the downloads that are needed, and they don't keep each other in by a cycle.
pub spec fn are_the_blockers(
  blocking: [FileId],
  recording: Recording,
  downloads: [Download],
) -> Bool {
  (every i, id in blocking {
    is_needed(recording, id, blocking[..i]) and (any it in downloads { it.file == id })
  })
    and (every it in downloads {
      blocking.has(it.file) or not is_needed(recording, it.file, blocking)
    })
}

// Each marked file has been found to be needed, or else waits for a blocker to ask for it.
spec fn is_split(
  marked: [FileId],
  found: [FileId],
  unasked: Set<FileId>,
  recording: Recording,
) -> Bool {
  (every id: FileId { marked.has(id) == (found.has(id) or unasked.has(id)) })
    and (every id in marked { not (unasked.has(id) and is_needed(recording, id, [])) })
    and (every i, id in found { is_needed(recording, id, found[..i]) })
}

// When the page had begun to arrive, and all of `blocking` had arrived.
pub spec fn last_needed(page: FileId, downloads: [Download], blocking: [FileId]) -> Ms {
  claim every it in downloads {
    (it.file != page or it.first_byte <= result) and (not blocking.has(it.file) or it.end <= result)
  }

  claim result == 0
    or (any it in downloads {
      (it.file == page and it.first_byte == result) or (blocking.has(it.file) and it.end == result)
    })

  downloads
      .map(it => if blocking.has(it.file) {
        it.end
      } else if it.file == page {
        it.first_byte
      } else {
        Ms(0)
      })
      .max()
    else 0
}

pub spec fn has_one_page(page: FileId, downloads: [Download]) -> Bool {
  every i, it in downloads {
    every earlier in 0..i { it.file != page or downloads[earlier].file != page }
  }
}

// The recorded paint is measured from the last of all the files that block it.
pub proof fn all_block_in_the_recording(recording: Recording, blocking: [FileId]) {
  require are_the_blockers(blocking, recording, recording.downloads)
  claim every id, file in recording.files { blocking.has(id) == file.blocks_paint }

  prove every id in 0..recording.files.size { blocking.has(id) == recording.files[id].blocks_paint }
}
