// How fast bytes arrived. A table doesn't say how a file's bytes were spread between its first and
// its last, so they're taken to come evenly.
import ./download { Download, FileId, Ms }
import ./fixes { Fix, lazy_among, new_size, size_with }
import ./recording { Recording, Resource }

// A stretch of time in which `rate` bytes arrive each millisecond.
pub data Flow { from: Ms, to: Ms, rate: F64 }

// The parts of a recorded transfer that leave the line. Either may be empty, and they don't
// overlap.
data Freed { head: Flow, tail: Flow }

// The line counts as busy from this share of its usual rate.
const busy_share = 0.7

// The flows follow one another with no gaps, from the first byte of all to the last.
pub fn flows(files: [Resource], downloads: [Download]) -> List<Flow> {
  edges = downloads.flat_map(it => [it.first_byte, it.end]).sorted()
  var found = List<Flow>()
  for i in 1..edges.size {
    (from, to) = (edges[i - 1], edges[i])
    if from < to {
      found.push(Flow { from, to, rate: rate_at(files, downloads, from) })
    }
  }

  found
}

pub fn rate_at(files: [Resource], downloads: [Download], moment: Ms) -> F64 {
  bytes_between(files, downloads, moment, moment + 1)
}

pub fn bytes_between(files: [Resource], downloads: [Download], from: Ms, to: Ms) -> F64 {
  var bytes = 0.0
  for it in downloads {
    overlap = min(to, it.end) - max(from, it.first_byte)
    if overlap > 0 {
      bytes += F64(files[it.file].bytes) * F64(overlap) / F64(it.transfer())
    }
  }

  bytes
}

// For each file, how much sooner it would arrive if only `kept` were downloaded, at their new
// sizes. A shrunk file has the end of its transfer cut off, and a lazy one gives up what came
// before the recorded `paint`. While the line was busy, the share that those parts and the other
// files had goes to what's left. At other times something else was the limit, so nothing is gained.
pub fn time_freed(
  recording: Recording,
  kept: [FileId],
  fixes: [Fix] = [],
  paint: Ms = 0,
) -> List<Ms> {
  require every fix in fixes { fix.suits(recording) }
  claim result.size == recording.downloads.size
  claim if fixes.is_empty() and (every it in recording.downloads { kept.has(it.file) }) {
    every ms in result { ms == 0 }
  }

  spec rate = usual_rate(flows(recording.files, recording.downloads))
  claim every id, it in recording.downloads {
    may_save(recording, it, result[id], kept, fixes, paint, rate)
  }

  lazy = lazy_among(fixes, kept, recording.page)
  if lazy.is_empty()
      and recording.downloads.all(it => kept.has(it.file) and new_size(fixes, it.file) is none) {
    return List.filled(recording.downloads.size, Ms(0))
  }

  all = flows(recording.files, recording.downloads)
  usual = usual_rate(all)
  parts = recording.downloads.map(it => freed_parts(recording, it, kept, fixes, paint, usual))
  freeing = parts.filter(it => it.head.from < it.head.to or it.tail.from < it.tail.to)
  freed = freeing.flat_map(it => [it.head, it.tail]).filter(part => part.from < part.to)
  var busy = all.filter(flow => flow.rate > 0.0 and flow.rate >= busy_share * usual)
  for it in recording.downloads {
    lost = cut(recording, it, fixes, usual)
    if lost > 0 { busy = split_at(busy, it.end - lost) }
  }

  if not lazy.is_empty() { busy = split_at(busy, paint) }
  shares = busy.map(flow => (flow, rate_of(freed, flow.from) / flow.rate))
  recording.downloads.map(it => {
    lost = cut(recording, it, fixes, usual)
    if lazy.has(it.file) { return lost }
    left = Download { ..it, end: it.end - lost }
    beside = freeing.count(other => other.overlaps(left.first_byte, left.end))
    proof counts_freed_parts(recording, it, kept, fixes, paint, usual, parts, left.end)
    prove beside == freed_beside(recording, it, kept, fixes, paint, rate)
    lost + capped_gain(
      recording.files[it.file],
      size_with(fixes, recording, it.file),
      left,
      shares,
      beside,
      usual,
    )
  })
}

// What `left` gains, if it now has `bytes` and ran beside the freed parts of that many downloads.
fn capped_gain(
  file: Resource,
  bytes: Size,
  left: Download,
  shares: [(Flow, F64)],
  beside: Size,
  rate: F64,
) -> Ms {
  claim may_gain(file, bytes, result, beside, rate)

  if beside == 0 or bytes == 0 { return 0 }
  ms = gain(left, shares)
  if file.has_first_byte { ms } else { min(ms, cap(bytes, beside, rate)) }
}

// The tail is all of a transfer that's removed, or the end that's cut off one that's kept. The head
// is as much of the rest of a lazy one as came before the paint. Both have its recorded rate.
fn freed_parts(
  recording: Recording,
  recorded: Download,
  kept: [FileId],
  fixes: [Fix],
  paint: Ms,
  rate: F64,
) -> Freed {
  claim are_freed_parts(result, recording, recorded, kept, fixes, paint, rate)

  lost = if kept.has(recorded.file) {
    cut(recording, recorded, fixes, rate)
  } else {
    recorded.transfer()
  }

  tail = Flow {
    from: recorded.end - lost,
    to: recorded.end,
    rate: F64(recording.files[recorded.file].bytes) / F64(recorded.transfer()),
  }

  has_head = fixes.has(:lazy(recorded.file)) and kept.has(recording.page)
  head = Flow {
    ..tail,
    from: recorded.first_byte,
    to: if has_head { min(paint, tail.from) } else { 0 },
  }

  Freed { head, tail }
}

fn Freed.overlaps(self, from: Ms, to: Ms) -> Bool {
  max(@head.from, from) < min(@head.to, to) or max(@tail.from, from) < min(@tail.to, to)
}

spec fn are_freed_parts(
  parts: Freed,
  recording: Recording,
  recorded: Download,
  kept: [FileId],
  fixes: [Fix],
  paint: Ms,
  rate: F64,
) -> Bool {
  parts.tail.from == freed_from(recording, recorded, kept, fixes, rate)
    and parts.tail.to == recorded.end
    and parts.head.from == recorded.first_byte
    and parts.head.to
      == if is_lazy(recording, recorded.file, kept, fixes) {
        min(paint, parts.tail.from)
      } else {
        0
      }
}

proof fn counts_freed_parts(
  recording: Recording,
  recorded: Download,
  kept: [FileId],
  fixes: [Fix],
  paint: Ms,
  rate: F64,
  parts: [Freed],
  end: Ms,
) {
  require recorded.first_byte < end and parts.size <= recording.downloads.size
  require every id, it in parts {
    are_freed_parts(it, recording, recording.downloads[id], kept, fixes, paint, rate)
  }

  claim parts
      .filter(it => it.head.from < it.head.to or it.tail.from < it.tail.to)
      .count(other => other.overlaps(recorded.first_byte, end))
    == recording.downloads[..parts.size].count(
      it => frees_between(recording, it, kept, fixes, paint, rate, recorded.first_byte, end)
    )

  if parts.size > 0 {
    counts_freed_parts(recording, recorded, kept, fixes, paint, rate, parts[..parts.size - 1], end)
  }
}

// What's cut from the end of a file's transfer if it's shrunk. With no first byte, most of that
// transfer may have been a wait for the server, which a smaller file has too.
fn cut(recording: Recording, recorded: Download, fixes: [Fix], rate: F64) -> Ms {
  claim result == cut_due(recording, recorded, fixes, rate) and result < recorded.transfer()

  (file, bytes) = (recording.files[recorded.file], size_with(fixes, recording, recorded.file))
  if bytes >= file.bytes { return 0 }
  saved = file.bytes - bytes
  share = min((recorded.transfer() * saved + file.bytes / 2) / file.bytes, recorded.transfer() - 1)
  if file.has_first_byte { share } else { min(share, cap(saved, 1, rate)) }
}

// The saved share of the transfer, to the nearest millisecond, but less than all of it. If the row
// has no first byte, it's no more than the time that the saved bytes take at `rate`.
pub spec fn cut_due(recording: Recording, recorded: Download, fixes: [Fix], rate: F64) -> Int {
  file = recording.files.get(recorded.file) else return 0
  bytes = new_size(fixes, recorded.file) else return 0
  if bytes >= file.bytes { return 0 }
  (saved, transfer) = (file.bytes - bytes, recorded.end - recorded.first_byte)
  share = min(transfer - 1, (2 * transfer * saved + file.bytes) / (2 * file.bytes))
  if file.has_first_byte {
    share
  } else {
    min(share, (F64(saved) / rate).round().to_int_clamped(0))
  }
}

// How many downloads free a part that overlapped what's left of this one's transfer in the
// recording.
pub spec fn freed_beside(
  recording: Recording,
  recorded: Download,
  kept: [FileId],
  fixes: [Fix],
  paint: Ms,
  rate: F64,
) -> Size {
  end = recorded.end - cut_due(recording, recorded, fixes, rate)
  recording.downloads.count(
    it => frees_between(recording, it, kept, fixes, paint, rate, recorded.first_byte, end)
  )
}

// Some of the transfer between those moments is removed, cut off, or lazy and before the paint.
spec fn frees_between(
  recording: Recording,
  recorded: Download,
  kept: [FileId],
  fixes: [Fix],
  paint: Ms,
  rate: F64,
  from: Int,
  to: Int,
) -> Bool {
  max(freed_from(recording, recorded, kept, fixes, rate), from) < min(recorded.end, to)
    or (is_lazy(recording, recorded.file, kept, fixes)
      and max(recorded.first_byte, from) < min(min(recorded.end, paint), to))
}

spec fn is_lazy(recording: Recording, id: FileId, kept: [FileId], fixes: [Fix]) -> Bool {
  fixes.has(:lazy(id)) and kept.has(recording.page)
}

spec fn freed_from(
  recording: Recording,
  recorded: Download,
  kept: [FileId],
  fixes: [Fix],
  rate: F64,
) -> Int {
  if kept.has(recorded.file) {
    recorded.end - cut_due(recording, recorded, fixes, rate)
  } else {
    recorded.first_byte
  }
}

// A file saves its cut, and unless it's lazy, whatever it may gain at its new size.
pub spec fn may_save(
  recording: Recording,
  recorded: Download,
  ms: Int,
  kept: [FileId],
  fixes: [Fix],
  paint: Ms,
  rate: F64,
) -> Bool {
  file = recording.files.get(recorded.file) else return false
  bytes = new_size(fixes, recorded.file) else file.bytes
  gained = ms - cut_due(recording, recorded, fixes, rate)
  if kept.has(recorded.file) and is_lazy(recording, recorded.file, kept, fixes) {
    return gained == 0
  }

  may_gain(file, bytes, gained, freed_beside(recording, recorded, kept, fixes, paint, rate), rate)
}

// A file gains nothing unless it has bytes and some were freed beside it. If its row has no first
// byte, it gains no more for each download that freed them than the time that its own bytes take at
// `rate`, rounded last.
pub spec fn may_gain(file: Resource, bytes: Size, ms: Int, beside: Size, rate: F64) -> Bool {
  if beside == 0 or bytes == 0 { return ms == 0 }
  ms >= 0 and (file.has_first_byte or ms <= (F64(bytes * beside) / rate).round().to_int_clamped(0))
}

fn split_at(all: [Flow], moment: Ms) -> List<Flow> {
  all.flat_map(it => if it.from < moment < it.to {
    [Flow { ..it, to: moment }, Flow { ..it, from: moment }].list()
  } else {
    [it].list()
  })
}

// The parts may overlap.
fn rate_of(parts: [Flow], moment: Ms) -> F64 {
  var rate = 0.0
  for part in parts {
    if part.from <= moment < part.to { rate += part.rate }
  }

  rate
}

fn gain(download: Download, shares: [(Flow, F64)]) -> Ms {
  var ms = 0.0
  for (flow, share) in shares {
    ms += share * F64(max(0, min(flow.to, download.end) - max(flow.from, download.first_byte)))
  }

  ms.round().to_int_clamped(0, download.transfer())
}

// With no first byte, most of a transfer may have been a wait for the server. So each removed
// download beside it is guessed to have cost it no more than its own bytes take at `rate`.
fn cap(bytes: Size, beside: Size, rate: F64) -> Ms {
  (F64(bytes * beside) / rate).round().to_int_clamped(0)
}

// Half of all the bytes came at this rate or less. A brief spike doesn't move it, as it would the
// peak.
pub fn usual_rate(all: [Flow]) -> F64 {
  var left = all.sum(flow => flow.bytes()) / 2.0
  var slowest_first = all.list()
  slowest_first.sort_with((a, b) => a.rate < b.rate)
  for flow in slowest_first {
    left -= flow.bytes()
    if left <= 0.0 { return flow.rate }
  }

  0.0
}

fn Flow.bytes(self) -> F64 { @rate * F64(@to - @from) }
