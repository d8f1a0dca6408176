// Which files would help most if they were struck out.
import ./download { FileId }
import ./load { Load }
import ./recording { Recording }
import ./timeline

// The gains are in milliseconds.
pub data Suggestion { key file: FileId, paint_gain: Int, finish_gain: Int }

// An estimate's work grows with the square of the number of files, so a large load gets fewer
// tries.
const work_allowed = 1_000_000
const fewest_tries = 8

// The files to try, with the likeliest first. The page and its redirects aren't among them.
pub fn candidates(recording: Recording) -> List<FileId> {
  files = recording.files

  // A file's weight includes all that was discovered through it.
  var weights = files.map(file => Int(file.bytes))
  for id, file in reverse files {
    if file.askers.first() is some(finder) { weights[finder] += weights[id] }
  }

  var ids = recording.downloads.map(it => it.file).filter(id => id > recording.page)
  ids.sort_by(id => (not files[id].blocks_paint, -weights[id]))
  ids.truncate(max(fewest_tries, work_allowed / max(1, files.size * files.size)))
  ids
}

pub fn try_without(load: Load, file: FileId) -> Suggestion {
  (before, after) = (timeline.recorded(load), timeline.estimate(load, [file]))
  paint_gain = (before.first_paint else 0) - (after.first_paint else 0)
  Suggestion { file, paint_gain, finish_gain: before.finish - after.finish }
}

// The three that help the paint most, and then the two others that help the whole load most.
pub fn best(tried: [Suggestion]) -> List<Suggestion> {
  var for_paint = tried.filter(it => it.paint_gain > 0).sorted_by(it => -it.paint_gain)
  for_paint.truncate(3)
  var for_finish = tried
    .filter(it => it.finish_gain > 0 and not for_paint.has(it))
    .sorted_by(it => -it.finish_gain)
  for_finish.truncate(2)
  for_paint + for_finish
}
