// Which files would help most if they were struck out, and which fixes would.
import ./download { FileId, arrivals_of }
import ./explain { chain_to }
import ./fixes { Fix }
import ./load { Load }
import ./paint
import ./recording { Recording }
import ./timeline

// The gains are in milliseconds.
pub data Suggestion { key file: FileId, paint_gain: Int, finish_gain: Int }
pub data SuggestedFix { key fix: Fix, paint_gain: Int, finish_gain: Int }

// An estimate's work grows with the square of the number of files, so a large load gets fewer
// tries.
const work_allowed = 1_000_000
const fewest_tries = 8

fn tries_allowed(recording: Recording) -> Int {
  max(fewest_tries, work_allowed / max(1, recording.files.size * recording.files.size))
}

// The files to try, with the likeliest first. The page and its redirects aren't among them.
pub fn candidates(recording: Recording) -> List<FileId> {
  files = recording.files

  // A file's weight includes all that was discovered through it.
  var weights = files.map(file => Int(file.bytes))
  for id, file in reverse files {
    if file.askers.first() is some(finder) { weights[finder] += weights[id] }
  }

  var ids = recording.downloads.map(it => it.file).filter(id => id > recording.page)
  ids.sort_by(id => (not files[id].blocks_paint, -weights[id]))
  ids.truncate(tries_allowed(recording))
  ids
}

pub fn try_without(load: Load, file: FileId) -> Suggestion {
  (before, after) = (timeline.recorded(load), timeline.estimate(load, [file]))
  paint_gain = (before.first_paint else 0) - (after.first_paint else 0)
  Suggestion { file, paint_gain, finish_gain: before.finish - after.finish }
}

// The three that help the paint most, and then the two others that help the whole load most.
pub fn best(tried: [Suggestion]) -> List<Suggestion> {
  var for_paint = tried.filter(it => it.paint_gain > 0).sorted_by(it => -it.paint_gain)
  for_paint.truncate(3)
  var for_finish = tried
    .filter(it => it.finish_gain > 0 and not for_paint.has(it))
    .sorted_by(it => -it.finish_gain)
  for_finish.truncate(2)
  for_paint + for_finish
}

// The fixes to try, with the likeliest first: those for the chain that the paint waited for, from
// its end back, and then those for the other blockers.
pub fn candidate_fixes(recording: Recording) -> List<Fix> {
  last = paint.last_blocker(recording, arrivals_of(recording.downloads)) else return []
  chain = Set.of(chain_to(recording, last.file))
  var found = List<Fix>()
  blocking = recording.downloads.filter(it => recording.files[it.file].blocks_paint)
  for it in blocking.sorted_by(it => (not chain.has(it.file), -it.end)) {
    for fix in [Fix.preload(it.file), Fix.preconnect(it.host)] {
      if fix.suits(recording) and not found.has(fix) { found.push(fix) }
    }
  }

  found.truncate(tries_allowed(recording))
  found
}

pub fn try_fix(load: Load, fix: Fix) -> SuggestedFix {
  (before, after) = (timeline.recorded(load), timeline.estimate(load, [], fixes: [fix]))
  paint_gain = (before.first_paint else 0) - (after.first_paint else 0)
  SuggestedFix { fix, paint_gain, finish_gain: before.finish - after.finish }
}

// The three that help the paint most.
pub fn best_fixes(tried: [SuggestedFix]) -> List<SuggestedFix> {
  var helpful =
    tried.filter(it => it.paint_gain > 0).sorted_by(it => (-it.paint_gain, place_in_tie(it.fix)))
  helpful.truncate(3)
  helpful
}

// Files and hosts are both numbered in their recorded order.
fn place_in_tie(fix: Fix) -> (Int, Int) {
  match fix {
    :preload(file) => (0, file)
    :preconnect(host) => (1, host)
    :shrink(file, _) => (2, file)
    :lazy(file) => (3, file)
  }
}
