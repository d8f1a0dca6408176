// When the page first shows something.
import ./download { Download, FileId, Ms }
import ./recording { Recording }

// The paint comes as long after its last blocker as it did in the recording. If none was recorded,
// it's guessed to come at once. There's no paint without the page itself.
pub fn first_paint(recording: Recording, recorded_paint: Ms?, downloads: [Download]) -> Ms? {
  claim if downloads == recording.downloads
      and not downloads.is_empty()
      and recorded_paint is not none {
    result == recorded_paint
  }

  then = try unblocked_at(recording, recording.downloads)
  now = try unblocked_at(recording, downloads)
  max(0, (recorded_paint else then) + now - then)
}

fn unblocked_at(recording: Recording, downloads: [Download]) -> Ms? {
  page = try downloads.first_where(it => it.file == 0)
  max(page.first_byte, last_blocker(recording, downloads)?.end else 0)
}

// The download that the paint had to wait for longest.
pub fn last_blocker(recording: Recording, downloads: [Download]) -> Download? {
  var blockers = Set<FileId>()
  for download in downloads {
    if still_blocks(recording, download.file, blockers) { blockers.add(download.file) }
  }

  downloads.filter(it => blockers.has(it.file)).max_by(it => it.end)
}

// A file that blocked the paint on behalf of another doesn't once no blocker asks for it.
fn still_blocks(recording: Recording, id: FileId, blockers: Set<FileId>) -> Bool {
  file = recording.files[id]
  is_for_another = file.askers.first() is some(finder) and recording.files[finder].blocks_paint
  file.blocks_paint and (not is_for_another or file.askers.any(asker => blockers.has(asker)))
}
