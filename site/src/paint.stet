// When the page first shows something.
import ./download { Download, FileId, Ms }
import ./recording { Recording }

// The paint comes as long after its last blocker as it did in the recording. If none was recorded,
// it's guessed to come at once. There's no paint without the page itself.
pub fn first_paint(recording: Recording, recorded_paint: Ms?, downloads: [Download]) -> Ms? {
  claim if downloads == recording.downloads
      and not downloads.is_empty()
      and recorded_paint is not none {
    result == recorded_paint
  }

  then = try unblocked_at(recording, recording.downloads)
  now = try unblocked_at(recording, downloads)
  max(0, (recorded_paint else then) + now - then)
}

fn unblocked_at(recording: Recording, downloads: [Download]) -> Ms? {
  page = try downloads.first_where(it => it.file == 0)
  max(page.first_byte, last_blocker(recording, downloads)?.end else 0)
}

// The download that the paint had to wait for longest.
pub fn last_blocker(recording: Recording, downloads: [Download]) -> Download? {
  blocking = Set.of(blockers(recording, downloads))
  downloads.filter(it => blocking.has(it.file)).max_by(it => it.end)
}

// A file that blocked the paint on behalf of another doesn't once no blocker asks for it. That
// blocker may start after it, so one pass over the downloads wouldn't do.
pub fn blockers(recording: Recording, downloads: [Download]) -> List<FileId> {
  marked = downloads.map(it => it.file).filter(id => recording.files[id].blocks_paint)
  var found = marked.filter(id => not is_for_another(recording, id))
  var unasked = Set.of(marked.filter(id => is_for_another(recording, id)))
  var done = 0
  while done < found.size and not unasked.is_empty() {
    for asked in recording.asks_for[found[done]] {
      if unasked.swap_remove(asked) { found.push(asked) }
    }

    done += 1
  }

  found
}

fn is_for_another(recording: Recording, id: FileId) -> Bool {
  recording.files[id].askers.first() is some(finder) and recording.files[finder].blocks_paint
}
