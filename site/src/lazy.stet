// Which files can be put off until the first paint. The paint mustn't be left waiting for one.
import ./download { FileId }
import ./paint { is_for_another }
import ./recording { Recording }

// `leads_to` has the page or a blocker, which the file asks for directly or through others.
pub type Obstacle = redirect | page | blocker | leads_to(FileId)

// Why a file can't be loaded lazily, or none if it can.
pub fn obstacle(recording: Recording, id: FileId) -> Obstacle? {
  require id < recording.files.size

  if id < recording.page { return :redirect }
  if id == recording.page { return :page }
  if recording.files[id].blocks_paint { return :blocker }
  :leads_to(try awaited_through(recording)[id])
}

// For each file, one that the paint waits for and that, after some strikes, might come only through
// it.
fn awaited_through(recording: Recording) -> List<FileId?> {
  files = recording.files
  var awaited = List<FileId?>.filled_by(
    files.size,
    id => if is_awaited_from_any_asker(recording, id) { id } else { none },
  )
  var to_visit = awaited.filter_map(id => id)
  while to_visit.pop() is some(id) {
    for asker in files[id].askers {
      if awaited[asker] is not none { continue }
      awaited[asker] = awaited[id]
      to_visit.push(asker)
    }
  }

  awaited
}

// Any other blocker holds up the paint only while the page or a blocker asks for it, and neither of
// those is ever lazy.
fn is_awaited_from_any_asker(recording: Recording, id: FileId) -> Bool {
  file = recording.files[id]
  id == recording.page
    or (file.blocks_paint
      and not is_for_another(recording, id)
      and not file.askers.has(recording.page))
}
