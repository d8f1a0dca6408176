// How fast bytes arrived. A table doesn't say how a file's bytes were spread between its first and
// its last, so they're taken to come evenly.
import ./download { Download, FileId, Ms }
import ./recording { Recording, Resource }

// A stretch of time in which `rate` bytes arrive each millisecond.
pub data Flow { from: Ms, to: Ms, rate: F64 }

// The line counts as busy from this share of its usual rate.
const busy_share = 0.7

// The flows follow one another with no gaps, from the first byte of all to the last.
pub fn flows(files: [Resource], downloads: [Download]) -> List<Flow> {
  edges = downloads.flat_map(it => [it.first_byte, it.end]).sorted()
  var found = List<Flow>()
  for i in 1..edges.size {
    (from, to) = (edges[i - 1], edges[i])
    if from < to {
      found.push(Flow { from, to, rate: rate_at(files, downloads, from) })
    }
  }

  found
}

pub fn rate_at(files: [Resource], downloads: [Download], moment: Ms) -> F64 {
  bytes_between(files, downloads, moment, moment + 1)
}

pub fn bytes_between(files: [Resource], downloads: [Download], from: Ms, to: Ms) -> F64 {
  var bytes = 0.0
  for it in downloads {
    overlap = min(to, it.end) - max(from, it.first_byte)
    if overlap > 0 {
      bytes += F64(files[it.file].bytes) * F64(overlap) / F64(it.transfer())
    }
  }

  bytes
}

// For each file, how much sooner it would arrive if only `kept` were downloaded. While the line was
// busy, the share that the others had goes to those that are left. At other times something else
// was the limit, so nothing is gained.
pub fn time_freed(recording: Recording, kept: [FileId]) -> List<Ms> {
  claim result.size == recording.downloads.size
  claim if (every it in recording.downloads { kept.has(it.file) }) {
    every ms in result { ms == 0 }
  }

  spec rate = usual_rate(flows(recording.files, recording.downloads))
  claim every id, it in recording.downloads {
    may_gain(recording.files[id], result[id], removed_beside(recording, it, kept), rate)
  }

  removed = recording.downloads.filter(it => not kept.has(it.file))
  if removed.is_empty() { return List.filled(recording.downloads.size, Ms(0)) }

  all = flows(recording.files, recording.downloads)
  usual = usual_rate(all)
  busy = all.filter(flow => flow.rate > 0.0 and flow.rate >= busy_share * usual)
  shares = busy.map(flow => (flow, rate_at(recording.files, removed, flow.from) / flow.rate))
  recording.downloads.map(it => {
    beside = removed.count(other => other.first_byte < it.end and it.first_byte < other.end)
    prove beside == removed_beside(recording, it, kept)
    file = recording.files[it.file]
    if beside == 0 or file.bytes == 0 { return 0 }
    ms = gain(it, shares)
    if file.has_first_byte { ms } else { min(ms, cap(file.bytes, beside, usual)) }
  })
}

// How many downloads that aren't kept had a transfer that overlapped this one's in the recording.
pub spec fn removed_beside(recording: Recording, recorded: Download, kept: [FileId]) -> Size {
  recording.downloads.count(
    it => not kept.has(it.file)
      and max(it.first_byte, recorded.first_byte) < min(it.end, recorded.end)
  )
}

// A file gains nothing unless it has bytes and a removed download ran beside it. If its row has no
// first byte, it gains no more for each of those than the time that its own bytes take at `rate`,
// rounded last.
pub spec fn may_gain(file: Resource, ms: Int, beside: Size, rate: F64) -> Bool {
  if beside == 0 or file.bytes == 0 { return ms == 0 }
  file.has_first_byte or ms <= (F64(file.bytes * beside) / rate).round().to_int_clamped(0)
}

fn gain(download: Download, shares: [(Flow, F64)]) -> Ms {
  var ms = 0.0
  for (flow, share) in shares {
    ms += share * F64(max(0, min(flow.to, download.end) - max(flow.from, download.first_byte)))
  }

  ms.round().to_int_clamped(0, download.transfer())
}

// With no first byte, most of a transfer may have been a wait for the server. So each removed
// download beside it is guessed to have cost it no more than its own bytes take at `rate`.
fn cap(bytes: Size, beside: Size, rate: F64) -> Ms {
  (F64(bytes * beside) / rate).round().to_int_clamped(0)
}

// Half of all the bytes came at this rate or less. A brief spike doesn't move it, as it would the
// peak.
pub fn usual_rate(all: [Flow]) -> F64 {
  var left = all.sum(flow => flow.bytes()) / 2.0
  var slowest_first = all.list()
  slowest_first.sort_with((a, b) => a.rate < b.rate)
  for flow in slowest_first {
    left -= flow.bytes()
    if left <= 0.0 { return flow.rate }
  }

  0.0
}

fn Flow.bytes(self) -> F64 { @rate * F64(@to - @from) }
