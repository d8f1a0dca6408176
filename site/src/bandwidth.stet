// How fast bytes arrived. A table doesn't say how a file's bytes were spread between its first and
// its last, so they're taken to come evenly.
import ./download { Download, FileId, Ms }
import ./fixes { Fix, new_size, size_with }
import ./recording { Recording, Resource }

part proofs/bandwidth

// A stretch of time in which `rate` bytes arrive each millisecond.
pub data Flow { from: Ms, to: Ms, rate: F64 }

// A recording's line, and what an estimate asks of it. Only `kept` are still downloaded. `paint` is
// the recorded paint, and `rate` is the line's usual rate.
pub data Line { recording: read Recording, kept: [FileId], fixes: [Fix], paint: Ms, rate: F64 }

// What an estimate takes off a recorded transfer. The head and the tail are the parts that leave
// the line, at the transfer's recorded rate. They don't overlap.
data Trim {
  cut: Ms,
  left: Download,  // The download without its cut.
  is_lazy: Bool,
  head: Flow?,  // As much of what's left of a lazy transfer as came before the paint.
  tail: Flow?,  // All of a transfer that's removed, or the cut of one that's kept.
}

// The share of the line's bytes that's freed during a flow.
data Share { flow: Flow, freed: F64 }

// The line counts as busy from this share of its usual rate.
const busy_share = 0.7

// The flows follow one another with no gaps, from the first byte of all to the last.
pub fn flows(files: [Resource], downloads: [Download]) -> List<Flow> {
  edges = downloads.flat_map(it => [it.first_byte, it.end]).sorted()
  var found = List<Flow>()
  for i in 1..edges.size {
    (from, to) = (edges[i - 1], edges[i])
    if from < to {
      found.push(Flow { from, to, rate: rate_at(files, downloads, from) })
    }
  }

  found
}

pub fn rate_at(files: [Resource], downloads: [Download], moment: Ms) -> F64 {
  bytes_between(files, downloads, moment, moment + 1)
}

pub fn bytes_between(files: [Resource], downloads: [Download], from: Ms, to: Ms) -> F64 {
  var bytes = 0.0
  for it in downloads {
    overlap = min(to, it.end) - max(from, it.first_byte)
    if overlap > 0 {
      bytes += F64(files[it.file].bytes) * F64(overlap) / F64(it.transfer())
    }
  }

  bytes
}

// Half of all the bytes came at this rate or less. A brief spike doesn't move it, as it would the
// peak.
pub fn usual_rate(all: [Flow]) -> F64 {
  var left = all.sum(flow => flow.bytes()) / 2.0
  var slowest_first = all.list()
  slowest_first.sort_with((a, b) => a.rate < b.rate)
  for flow in slowest_first {
    left -= flow.bytes()
    if left <= 0.0 { return flow.rate }
  }

  0.0
}

fn Flow.bytes(self) -> F64 { @rate * F64(@to - @from) }

// For each file, how much sooner it would arrive if only `kept` were downloaded, at their new
// sizes. A shrunk file has the end of its transfer cut off, and a lazy one gives up what came
// before the recorded `paint`. That bandwidth and the removed files' goes to what's left.
pub fn time_freed(recording: Recording, kept: [FileId], fixes: [Fix], paint: Ms) -> List<Ms> {
  require every fix in fixes { fix.suits(recording) }
  claim result.size == recording.downloads.size
  claim if fixes.is_empty() and (every it in recording.downloads { kept.has(it.file) }) {
    every ms in result { ms == 0 }
  }

  spec rate = usual_rate(flows(recording.files, recording.downloads))
  claim every id, it in recording.downloads {
    Line { recording, kept, fixes, paint, rate }.may_save(it, result[id])
  }

  // Finding the flows is slow, and most fixes have no use for them.
  if not fixes.any(fix => fix is :shrink(_, _) | :lazy(_))
      and recording.downloads.all(it => kept.has(it.file)) {
    return List.filled(recording.downloads.size, Ms(0))
  }

  all = flows(recording.files, recording.downloads)
  line = Line { recording, kept, fixes, paint, rate: usual_rate(all) }
  trims = recording.downloads.map(it => line.trim(it))
  freeing = trims.filter(it => it.is_freeing())
  shares = freed_shares(line.busy_flows(all, trims), freeing)
  trims.map(it => {
    proof counts_freed_parts(line, trims, it.left)
    it.cut + line.capped_gain(it, freeing, shares)
  })
}

fn Line.trim(self, recorded: Download) -> Trim {
  claim @is_trim_of(result, recorded)

  cut = @cut(recorded)
  left = Download { ..recorded, end: recorded.end - cut }
  is_kept = @kept.has(recorded.file)
  is_lazy = is_kept and @fixes.has(:lazy(recorded.file)) and @kept.has(@recording.page)
  rate = F64(@recording.files[recorded.file].bytes) / F64(recorded.transfer())
  head = if is_lazy { flow_between(left.first_byte, min(@paint, left.end), rate) } else { none }
  tail = flow_between(if is_kept { left.end } else { recorded.first_byte }, recorded.end, rate)
  Trim { cut, left, is_lazy, head, tail }
}

fn flow_between(from: Ms, to: Ms, rate: F64) -> Flow? {
  if from < to { Flow { from, to, rate } } else { none }
}

fn Trim.is_freeing(self) -> Bool { @head is not none or @tail is not none }

fn Trim.frees_beside(self, other: Download) -> Bool {
  (@head is some(head) and head.overlap(other) > 0)
    or (@tail is some(tail) and tail.overlap(other) > 0)
}

// For how long it ran beside a download's transfer.
fn Flow.overlap(self, download: Download) -> Ms {
  max(0, min(@to, download.end) - max(@from, download.first_byte))
}

// What's cut from the end of a file's transfer if it's shrunk.
fn Line.cut(self, recorded: Download) -> Ms {
  claim result == @cut_due(recorded) and result < recorded.transfer()

  (file, bytes) = (@recording.files[recorded.file], size_with(@fixes, @recording, recorded.file))
  if bytes >= file.bytes { return 0 }
  saved = file.bytes - bytes
  share = min((recorded.transfer() * saved + file.bytes / 2) / file.bytes, recorded.transfer() - 1)
  if file.has_first_byte { share } else { min(share, @cap(saved)) }
}

// With no first byte, most of a transfer may have been a wait for the server, which nothing here
// shortens. So a cut or a gain is capped at the time that some bytes take at the usual rate. For a
// cut, those are the bytes saved. For a gain, they're the file's own, once for each download beside
// it that's removed, cut or lazy.
fn Line.cap(self, bytes: Int) -> Ms { (F64(bytes) / @rate).round().to_int_clamped(0) }

// The flows in which the line was the limit. At other times something else was, so nothing is
// gained. They're split so that no freed part begins or ends inside one.
fn Line.busy_flows(self, all: [Flow], trims: [Trim]) -> List<Flow> {
  var busy = all.filter(flow => flow.rate > 0.0 and flow.rate >= busy_share * @rate)
  for it in trims {
    if it.cut > 0 { busy = split_at(busy, it.left.end) }
  }

  if trims.any(it => it.is_lazy) { split_at(busy, @paint) } else { busy }
}

fn split_at(all: [Flow], moment: Ms) -> List<Flow> {
  all.flat_map(it => if it.from < moment < it.to {
    [Flow { ..it, to: moment }, Flow { ..it, from: moment }].list()
  } else {
    [it].list()
  })
}

fn freed_shares(busy: [Flow], freeing: [Trim]) -> List<Share> {
  parts = freeing.flat_map(it => [it.head, it.tail]).filter_map(part => part)
  busy.map(flow => Share { flow, freed: rate_of(parts, flow.from) / flow.rate })
}

// The parts may overlap.
fn rate_of(parts: [Flow], moment: Ms) -> F64 {
  var rate = 0.0
  for part in parts {
    if part.from <= moment < part.to { rate += part.rate }
  }

  rate
}

// What's left of a transfer gains from the bandwidth that's freed beside it, unless it's lazy.
fn Line.capped_gain(self, trim: Trim, freeing: [Trim], shares: [Share]) -> Ms {
  proved require trim.left.file < @recording.files.size
  spec id = trim.left.file
  claim if trim.is_lazy {
    result == 0
  } else {
    may_gain(
      @recording.files[id],
      size_with(@fixes, @recording, id),
      result,
      freeing.count(other => other.frees_beside(trim.left)),
      @rate,
    )
  }

  if trim.is_lazy { return 0 }
  bytes = size_with(@fixes, @recording, trim.left.file)
  beside = freeing.count(other => other.frees_beside(trim.left))
  if beside == 0 or bytes == 0 { return 0 }
  ms = gain(trim.left, shares)
  if @recording.files[trim.left.file].has_first_byte { ms } else { min(ms, @cap(bytes * beside)) }
}

fn gain(download: Download, shares: [Share]) -> Ms {
  var ms = 0.0
  for share in shares { ms += share.freed * F64(share.flow.overlap(download)) }
  ms.round().to_int_clamped(0, download.transfer())
}

// The rest of this file spells out rule 9 of README.md, apart from the code that it checks.

// A file saves its cut, and unless it's lazy, whatever it may gain at its new size.
pub spec fn Line.may_save(self, recorded: Download, ms: Int) -> Bool {
  file = @recording.files.get(recorded.file) else return false
  bytes = new_size(@fixes, recorded.file) else file.bytes
  gained = ms - @cut_due(recorded)
  if @kept.has(recorded.file) and @is_lazy(recorded.file) { return gained == 0 }
  may_gain(file, bytes, gained, @freed_beside(recorded), @rate)
}

// A file gains nothing unless it has bytes and some were freed beside it. If its row has no first
// byte, it gains no more for each download that freed them than the time that its own bytes take at
// `rate`, rounded last.
pub spec fn may_gain(file: Resource, bytes: Size, ms: Int, beside: Size, rate: F64) -> Bool {
  if beside == 0 or bytes == 0 { return ms == 0 }
  ms >= 0 and (file.has_first_byte or ms <= (F64(bytes * beside) / rate).round().to_int_clamped(0))
}

// The saved share of the transfer, to the nearest millisecond, but less than all of it. If the row
// has no first byte, it's no more than the time that the saved bytes take at the usual rate.
pub spec fn Line.cut_due(self, recorded: Download) -> Int {
  file = @recording.files.get(recorded.file) else return 0
  bytes = new_size(@fixes, recorded.file) else return 0
  if bytes >= file.bytes { return 0 }
  (saved, transfer) = (file.bytes - bytes, recorded.end - recorded.first_byte)
  share = min(transfer - 1, (2 * transfer * saved + file.bytes) / (2 * file.bytes))
  if file.has_first_byte {
    share
  } else {
    min(share, (F64(saved) / @rate).round().to_int_clamped(0))
  }
}

// How many downloads free a part that overlapped what's left of this one's transfer in the
// recording.
pub spec fn Line.freed_beside(self, recorded: Download) -> Size {
  end = recorded.end - @cut_due(recorded)
  @recording.downloads.count(it => @frees_between(it, recorded.first_byte, end))
}

// Some of the transfer between those moments is removed, cut off, or lazy and before the paint.
spec fn Line.frees_between(self, recorded: Download, from: Int, to: Int) -> Bool {
  max(@freed_from(recorded), from) < min(recorded.end, to)
    or (@is_lazy(recorded.file)
      and max(recorded.first_byte, from) < min(min(recorded.end, @paint), to))
}

spec fn Line.freed_from(self, recorded: Download) -> Int {
  if @kept.has(recorded.file) { recorded.end - @cut_due(recorded) } else { recorded.first_byte }
}

spec fn Line.is_lazy(self, id: FileId) -> Bool {
  @fixes.has(:lazy(id)) and @kept.has(@recording.page)
}

spec fn Line.is_trim_of(self, trim: Trim, recorded: Download) -> Bool {
  left = trim.left
  trim.cut == @cut_due(recorded)
    and left.file == recorded.file
    and left.first_byte == recorded.first_byte
    and left.end == recorded.end - trim.cut
    and trim.is_lazy == (@kept.has(recorded.file) and @is_lazy(recorded.file))
    and spans(trim.tail, @freed_from(recorded), recorded.end)
    and if trim.is_lazy {
      spans(trim.head, recorded.first_byte, min(@paint, left.end))
    } else {
      trim.head is none
    }
}

spec fn spans(part: Flow?, from: Int, to: Int) -> Bool {
  flow = part else return to <= from
  from < to and flow.from == from and flow.to == to
}
