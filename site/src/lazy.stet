// Putting files off until the first paint. The paint mustn't be left waiting for one of them.
import ./download { Arrival, FileId, Ms }
import ./paint { is_for_another }
import ./recording { Recording }

// The lazy files, and what they wait for: the paint, which comes `delay` after the page has begun
// to arrive and all of `blocking` have arrived.
pub data Deferral { files: List<FileId> = [], blocking: List<FileId> = [], delay: Int = 0 }

// `arrivals` has the page and all of the blockers, though it may not yet have the rest.
pub fn Deferral.paint(self, page: FileId, arrivals: [Arrival]) -> Int {
  claim result == paint.last_needed(page, arrivals, @blocking) + @delay

  var last: Ms = 0
  for it in arrivals {
    if it.file == page { last = max(last, it.first_byte) }
    if @blocking.has(it.file) { last = max(last, it.end) }
  }

  last + @delay
}

// `leads_to` has the page or a blocker, which the file asks for directly or through others.
pub type Obstacle = redirect | page | blocker | leads_to(FileId)

// Why a file can't be loaded lazily, or none if it can.
pub fn obstacle(recording: Recording, id: FileId) -> Obstacle? {
  require id < recording.files.size

  if id < recording.page { return :redirect }
  if id == recording.page { return :page }
  if recording.files[id].blocks_paint { return :blocker }
  :leads_to(try awaited_through(recording)[id])
}

// For each file, one that the paint waits for and that, after some strikes, might come only through
// it.
fn awaited_through(recording: Recording) -> List<FileId?> {
  files = recording.files
  var awaited = List<FileId?>.filled_by(
    files.size,
    id => if is_awaited_from_any_asker(recording, id) { id } else { none },
  )
  var to_visit = awaited.filter_map(id => id)
  while to_visit.pop() is some(id) {
    for asker in files[id].askers {
      if awaited[asker] is not none { continue }
      awaited[asker] = awaited[id]
      to_visit.push(asker)
    }
  }

  awaited
}

// Any other blocker holds up the paint only while the page or a blocker asks for it, and neither of
// those is ever lazy.
fn is_awaited_from_any_asker(recording: Recording, id: FileId) -> Bool {
  file = recording.files[id]
  id == recording.page
    or (file.blocks_paint
      and not is_for_another(recording, id)
      and not file.askers.has(recording.page))
}
