import ./entry { Entry, Sheet }
import ./fixes { Fix }
import ./load { Load, assemble, read_load }
import ./timeline { estimate }

// The line runs at 1,000 bytes a ms, and then at 800 and 600, with a brief spike to 5,000 at the
// end.
const stages = """
  url,start,first byte,end,size
  a,0,0,1000,1000 kB
  b,1000,1000,1100,40 kB
  c,1000,1000,1100,40 kB
  d,1100,1100,1200,30 kB
  e,1100,1100,1200,30 kB
  f,1200,1200,1210,50 kB
  """

test "the line is busy near its usual rate, which a spike doesn't move" {
  recording = read_load(stages).recording
  expect usual_rate(flows(recording.files, recording.downloads)) == 1000.0
  expect time_freed(recording, [0, 1, 3, 5], [], 0)[1] == 50
  expect time_freed(recording, [0, 1, 3, 5], [], 0)[3] == 0
}

test "the line is busy from exactly 70% of its usual rate" {
  (size, freed) = each(("35000", 50), ("34999", 0))
  recording = read_load(stages.replace("40 kB", size)).recording
  expect time_freed(recording, [0, 1, 3, 5], [], 0)[1] == freed
}

// Coarse times make transfers that only touch as common as those that overlap.
type Ticks = u8 where it <= 6

data Row { asker: u8, gap: Ticks, setup: Ticks, transfer: Ticks, bytes: u16, has_first_byte: Bool }

fn load_of(rows: [Row]) -> Load {
  var entries = [Entry { url: "0", start: 0, end: 1 }].list(), start = 0
  for row in rows {
    start += 50 * Int(row.gap / 3)
    setup = 50 * Int(row.setup / 3)
    entries.push(Entry {
      url: "{entries.size}",
      asked_by: ["{Int(row.asker) % entries.size}"],
      bytes: row.bytes,
      start,
      setup,
      first_byte: if row.has_first_byte { start + setup } else { none },
      end: start + setup + 50 * Int(row.transfer),
    })
  }

  assemble(Sheet { entries })
}

test "a row with no first byte gains as if it had one, up to its cap" (
  rows: List<Row>,
  choices: [u8],
) {
  load = load_of(rows)
  (files, recorded) = (load.recording.files, load.recording.downloads)
  struck = choices[..min(2, choices.size)].map(it => FileId(rows.size - Int(it) % files.size))
  estimated = estimate(load, struck)
  uncapped = estimate(load_of(rows.map(row => Row { ..row, has_first_byte: true })), struck)
  removed = recorded.filter(it => estimated.download_of(it.file) is none)
  rate = usual_rate(flows(files, recorded))
  for i, row in rows {
    was = recorded[i + 1]
    now = estimated.download_of(was.file) else continue
    at_best = uncapped.download_of(was.file) else panic("the same files stay")
    var due = F64(was.transfer() - at_best.transfer())
    if not row.has_first_byte and rate > 0.0 {
      beside = removed.count(it => it.first_byte < was.end and was.first_byte < it.end)
      due = min(due, F64(Int(row.bytes) * beside) / rate)
    }

    expect F64(was.transfer() - now.transfer()) == due.round()
  }
}

// Whole rates keep the model's comparisons exact.
type Rate = u8 where it <= 10
data Steady { from: Ticks, length: Ticks, rate: Rate, is_kept: Bool }
type Steadies = List<Steady> where it.size <= 8

fn steady_rate(transfers: [Steady], moment: Int) -> Int {
  transfers.filter(it => it.from <= moment / 10 <= it.from + it.length).sum(it => Int(it.rate))
}

fn steady_recording(transfers: [Steady]) -> Recording {
  entries = transfers.map(it => {
    (start, length) = (10 * Int(it.from), 10 * Int(it.length) + 10)
    Entry { url: "a", bytes: length * it.rate, start, first_byte: start, end: start + length }
  })

  assemble(Sheet { entries }).recording
}

fn counted_usual_rate(transfers: [Steady]) -> Int {
  rates = List.filled_by(130, moment => steady_rate(transfers, moment))
  rates.filter(rate => 2 * rates.filter(it => it <= rate).sum() >= rates.sum()).min() else 0
}

// Compares what each kept file saves with a count of each millisecond. A transfer at a whole rate
// loses a millisecond for each `rate` bytes that it sheds, so `shed` is in milliseconds.
fn check_savings(
  transfers: [Steady],
  kept: [FileId],
  shed: [u8] = [],
  lazy: [FileId] = [],
  painted: Ms = 0,
) {
  recording = steady_recording(transfers)
  var cuts = List.filled(transfers.size, 0), all = lazy.map(id => Fix.lazy(id))
  for id, it in recording.downloads {
    if transfers[id].rate > 0 { cuts[id] = Int(shed.get(id) else 0) % it.transfer() }
    if cuts[id] > 0 {
      all.push(:shrink(id, (it.transfer() - cuts[id]) * transfers[id].rate))
    }
  }

  usual = counted_usual_rate(transfers)
  freed = time_freed(recording, kept, all, painted)
  for id in kept {
    var due = F64(cuts[id])
    for moment in recording.downloads[id].start..recording.downloads[id].end - cuts[id] {
      rate = steady_rate(transfers, moment)
      if lazy.has(id) or transfers[id].rate == 0 or 100 * rate < 70 * usual { continue }
      for other, it in recording.downloads {
        is_gone = not kept.has(other)
          or moment >= it.end - cuts[other]
          or (lazy.has(other) and moment < painted)
        if is_gone and it.start <= moment < it.end { due += F64(transfers[other].rate) / F64(rate) }
      }
    }

    // A sum that ends in exactly a half may round either way.
    expect (F64(freed[id]) - due).abs() <= 0.500001
  }
}

fn kept_of(transfers: [Steady]) -> List<FileId> {
  List.filled_by(transfers.size, id => FileId(id)).filter(id => transfers[id].is_kept)
}

test "the usual rate and the gains agree with a count of each millisecond" (drawn: Steadies) {
  transfers = drawn.sorted_by(it => it.from)
  recording = steady_recording(transfers)
  expect usual_rate(flows(recording.files, recording.downloads))
    == F64(counted_usual_rate(transfers))
  check_savings(transfers, kept_of(transfers))
}

test "the cuts and their gains agree with a count of each millisecond" (
  drawn: Steadies,
  shed: [u8],
) {
  transfers = drawn.sorted_by(it => it.from)
  check_savings(transfers, kept_of(transfers), shed: shed)
}

test "what lazy files free, shrunk or not, agrees with a count of each millisecond" (
  drawn: Steadies,
  shed: [u8],
  is_lazy: [Bool],
  paint: u8,
) {
  transfers = drawn.sorted_by(it => it.from)
  recording = steady_recording(transfers)
  kept = recording.downloads.map(it => it.file).filter(id => id == 0 or transfers[id].is_kept)
  lazy = kept.filter(id => (is_lazy.get(id) else true) and Fix.lazy(id).suits(recording))
  check_savings(transfers, kept, shed: shed, lazy: lazy, painted: paint / 2)
}

test "a download with no size gains nothing, though it has a first byte" {
  load = read_load("""
    url,asked by,size,start,first byte,end
    /,,10 kB,0,50,100
    hero.jpg,/,1 MB,100,150,1150
    app.js,/,{each("", "0", "(disk cache)")},100,150,1150
    first paint,1200
    """)
  estimated = estimate(load, [1])
  expect estimated.download_of(2)?.end == 1150 and estimated.first_paint == 1200
}
