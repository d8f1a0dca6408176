// Putting files off until the first paint. The paint mustn't be left waiting for one of them.
import ./discovery
import ./download { Arrival, FileId, Ms }
import ./paint { is_for_another }
import ./recording { Recording }

part proofs/lazy

// The lazy files, and what they wait for: the paint, which comes `delay` after the page has begun
// to arrive and all of `blocking` have arrived.
pub data LazyFiles { ids: List<FileId> = [], blocking: List<FileId> = [], delay: Int = 0 }

pub spec fn LazyFiles.awaits(self, page: FileId, file: FileId) -> Bool {
  file == page or @blocking.has(file)
}

pub spec fn LazyFiles.has_all_it_awaits(self, page: FileId, arrivals: [Arrival]) -> Bool {
  (any it in arrivals { it.file == page })
    and (every file in @blocking {
      any it in arrivals { it.file == file }
    })
}

// The moment is the paint's. If that's before something that it awaits, it's between the two.
pub spec fn LazyFiles.ends_at(self, page: FileId, arrivals: [Arrival], moment: Ms) -> Bool {
  opaque
  (every it in arrivals {
    if @awaits(page, it.file) { it.needed <= moment and @met_at(it) + @delay <= moment }
  })
    and (any it in arrivals {
      @awaits(page, it.file) and moment <= @met_at(it) + max(0, @delay)
    })
}

spec fn LazyFiles.met_at(self, it: Arrival) -> Ms {
  if @blocking.has(it.file) { it.end } else { it.first_byte }
}

// `leads_to` has the page or a blocker, which the file asks for directly or through others.
pub type Obstacle = redirect | page | blocker | leads_to(FileId)

// Why a file can't be loaded lazily, or none if it can.
pub fn obstacle(recording: Recording, id: FileId) -> Obstacle? {
  require id < recording.files.size

  if id < recording.page { return :redirect }
  if id == recording.page { return :page }
  if recording.files[id].blocks_paint { return :blocker }
  :leads_to(try awaited_through(recording)[id])
}

// For each file, one that the paint waits for and that, after some strikes, might come only through
// it.
fn awaited_through(recording: Recording) -> List<FileId?> {
  claim never panics
  claim terminates
  claim covers_every_way(result, recording, [])

  files = recording.files
  var awaited = List<FileId?>.filled_by(
    files.size,
    id => if is_awaited_from_any_asker(recording, id) { id } else { none },
  )
  var to_visit = awaited.filter_map(id => id)
  while to_visit.pop() is some(id) {
    decreases awaited.count(it => it is none) + to_visit.size
    invariant covers_every_way(awaited, recording, to_visit)
    invariant awaited.count(it => it is none) + to_visit.size <= files.size

    spec (before, waiting) = (awaited, to_visit)
    for at, asker in files[id].askers {
      invariant covers_every_way(awaited, recording, to_visit + [id])
      invariant every done in files[id].askers[..at] { awaited[done] is not none }
      invariant awaited.count(it => it is none) + to_visit.size
        == before.count(it => it is none) + waiting.size

      if awaited[asker] is not none { continue }
      awaited[asker] = awaited[id]
      to_visit.push(asker)
    }
  }

  awaited
}

// Each file that's awaited from any asker is marked, and so are the askers of each that's marked,
// apart from those still to visit.
spec fn covers_every_way(awaited: [FileId?], recording: Recording, to_visit: [FileId]) -> Bool {
  awaited.size == recording.files.size
    and (every id in to_visit { id < awaited.size and awaited[id] is not none })
    and (every id, mark in awaited {
      if mark is none {
        not is_awaited_from_any_asker(recording, id)
      } else {
        to_visit.has(id)
          or (every asker in recording.files[id].askers { awaited[asker] is not none })
      }
    })
}

// Any other blocker holds up the paint only while the page or a blocker asks for it, and neither of
// those is ever lazy.
fn is_awaited_from_any_asker(recording: Recording, id: FileId) -> Bool {
  file = recording.files[id]
  id == recording.page
    or (file.blocks_paint
      and not is_for_another(recording, id)
      and not file.askers.has(recording.page))
}
