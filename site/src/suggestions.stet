// Which files would help most if they were struck out, and which fixes would.
import ./download { FileId, arrivals_of }
import ./explain { chain_to }
import ./fixes { Fix }
import ./load { Load }
import ./paint
import ./recording { Recording }
import ./timeline

pub type Change = strike(FileId) | fix(Fix)

// What a change gains by itself, in milliseconds.
pub data Suggestion { key change: Change, paint_gain: Int, finish_gain: Int }

// An estimate's work grows with the square of the number of files, so a large load gets fewer
// tries.
const work_allowed = 1_000_000
const fewest_tries = 8

fn tries_allowed(recording: Recording) -> Int {
  max(fewest_tries, work_allowed / max(1, recording.files.size * recording.files.size))
}

// The files to try, with the likeliest first. The page and its redirects aren't among them.
pub fn candidate_strikes(recording: Recording) -> List<FileId> {
  files = recording.files

  // A file's weight includes all that was discovered through it.
  var weights = files.map(file => Int(file.bytes))
  for id, file in reverse files {
    if file.askers.first() is some(finder) { weights[finder] += weights[id] }
  }

  var ids = recording.downloads.map(it => it.file).filter(id => id > recording.page)
  ids.sort_by(id => (not files[id].blocks_paint, -weights[id]))
  ids.truncate(tries_allowed(recording))
  ids
}

// The fixes to try, with the likeliest first: those for the chain that the paint waited for, from
// its end back, and then those for the other blockers.
pub fn candidate_fixes(recording: Recording) -> List<Fix> {
  last = paint.last_blocker(recording, arrivals_of(recording.downloads)) else return []
  chain = Set.of(chain_to(recording, last.file))
  var found = List<Fix>()
  blocking = recording.downloads.filter(it => recording.files[it.file].blocks_paint)
  for it in blocking.sorted_by(it => (not chain.has(it.file), -it.end)) {
    for fix in [Fix.preload(it.file), Fix.preconnect(it.host)] {
      if fix.suits(recording) and not found.has(fix) { found.push(fix) }
    }
  }

  found.truncate(tries_allowed(recording))
  found
}

pub fn try_alone(load: Load, change: Change) -> Suggestion {
  before = timeline.recorded(load)
  after = match change {
    :strike(file) => timeline.estimate(load, [file])
    :fix(fix) => timeline.estimate(load, [], fixes: [fix])
  }

  paint_gain = (before.first_paint else 0) - (after.first_paint else 0)
  Suggestion { change, paint_gain, finish_gain: before.finish - after.finish }
}

// The three that help the paint most, and then the two others that help the whole load most.
pub fn best_strikes(tried: [Suggestion]) -> List<Suggestion> {
  for_paint = most_helpful(tried, 3, it => it.paint_gain)
  for_paint + most_helpful(tried.filter(it => not for_paint.has(it)), 2, it => it.finish_gain)
}

// The three that help the paint most.
pub fn best_fixes(tried: [Suggestion]) -> List<Suggestion> {
  most_helpful(tried.sorted_by(it => place_in_tie(it.change)), 3, it => it.paint_gain)
}

// Those that gain as much keep their order.
fn most_helpful(tried: [Suggestion], count: Size, gain: fn(Suggestion) -> Int) -> List<Suggestion> {
  var helpful = tried.filter(it => gain(it) > 0).sorted_by(it => -gain(it))
  helpful.truncate(count)
  helpful
}

// Files and hosts are both numbered in their recorded order.
fn place_in_tie(change: Change) -> (Int, Int) {
  match change {
    :fix(:preload(file)) => (0, file)
    :fix(:preconnect(host)) => (1, host)
    :fix(:shrink(file, _) | :lazy(file)) | :strike(file) => (2, file)
  }
}
