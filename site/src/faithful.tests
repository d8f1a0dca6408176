// The claims begin at a table's rows. These tests begin at its text.
import ./load { read_load }

table Site   | written: Str                 | host: Str {
  unnamed    | ""                           | ""
  shop       | "https://shop.example/"      | "shop.example"
  capitals   | "//SHOP.example/img/"        | "shop.example"
  other_port | "https://shop.example:8443/" | "shop.example:8443"
}

type Few = u8 where it <= 3
type Brief = u8 where it <= 20
type Askers = List<u8> where it.size <= 3

// The rows come in any order, and short times make ties and queues common.
data Row {
  site: Site,
  askers: Askers,
  bytes: u16,
  held: Brief?,
  begins: Brief,
  setup: Few,
  server: Brief?,
  transfer: Brief,
  is_h2: Bool,
  limit: Few,
}

type Rows = List<Row> where 1 <= it.size <= 12

fn Row.start(self) -> Int { 3 * Int(@begins) }
fn Row.found(self) -> Int? { max(0, @start() - (try @held)) }
fn Row.first_byte(self) -> Int? { @start() + @setup + (try @server) }
fn Row.end(self) -> Int { @start() + @setup + (@server else 0) + @transfer }

fn cell(number: Int?) -> Text { number.map(it => "{it}") else "" }

// Each file is named after its line.
fn table_of(rows: [Row]) -> Text {
  var table = "url,asked by,size,found,start,setup,first byte,end,protocol,limit"
  for line, it in rows {
    askers = it.askers.map(asker => "f{Int(asker) % rows.size}").join(" + ")
    table += "\n{it.site.written}f{line},{askers},{it.bytes},"
    table += "{cell(it.found())},{it.start()},{it.setup},{cell(it.first_byte())},{it.end()},"
    table += if it.is_h2 { "h2," } else { "http/1.1," }
    if it.limit > 0 { table += "{it.limit}" }
  }

  table
}

// Each row with its line, in the recording's order, which the next test checks.
fn in_order(rows: [Row]) -> List<(Int, Row)> {
  read_load(table_of(rows)).recording.files.map(file => {
    line = file.name.replace("f", "").to_int() else panic("it's named after its line")
    (line, rows[line])
  })
}

test "rows are in order of their starts and then their lines, unless one waits for its asker" (
  rows: Rows,
) {
  lines = in_order(rows).map(it => it.0)
  expect lines.sorted() == List.filled_by(rows.size, line => Int(line))
  expect lines.map(it => rows[it].start()) == rows.map(it => it.start()).sorted()

  var unmoved = List<Int>()
  for line in lines.sorted_by(it => (rows[it].start(), it)) {
    askers = rows[line].askers
      .map(it => Int(it) % rows.size)
      .filter(it => it != line and rows[it].start() <= rows[line].start())
    if askers.is_empty() or askers.any(it => unmoved.has(it)) { unmoved.push(line) }
  }

  expect lines.filter(it => unmoved.has(it)) == unmoved
}

test "a recording has its table's files, times, hosts and paint" (rows: Rows, paint: u8?) {
  load = read_load(table_of(rows) + (paint.map(ms => "\nfirst paint,{ms}") else ""))
  (files, downloads) = (load.recording.files, load.recording.downloads)
  expect load.recorded_paint == paint.map(ms => Ms(ms))

  leading = in_order(rows)[..load.recording.page + 1].reversed().map(it => it.1.site.host)
  for id, (_, row) in in_order(rows) {
    it = downloads[id]
    expect files[id].bytes == row.bytes
    expect it.start == row.start() and it.end == max(row.end(), row.start() + 1)

    var first_byte = min(row.end() - row.transfer, it.end - 1)
    for other in downloads {
      if files[other.file].askers.first() == id { first_byte = min(first_byte, other.start) }
    }

    expect it.first_byte == first_byte and it.sent == min(row.start() + row.setup, first_byte)
    if row.found() is some(stated) {
      expect it.found
        == max(stated, files[id].askers.first().map(finder => downloads[finder].first_byte) else 0)
    }

    named = ([row.site.host].list() + leading).first_where(host => host != "") else "this site"
    expect load.recording.hosts[it.host].name == named
  }
}

test "a host has its rows' limit, or else the most that they ran at once" (rows: Rows) {
  recording = read_load(table_of(rows)).recording
  ordered = in_order(rows)
  for id, host in recording.hosts {
    own = recording.downloads.filter(it => it.host == id).map(it => ordered[it.file].1)
    expect host.is_multiplexed == own.any(it => it.is_h2)

    var limit = own.map(it => Int(it.limit)).max() else panic("a host has a row")
    if limit == 0 {
      limit = if host.is_multiplexed { 100 } else { 6 }
    }

    for moment in 0..=60 {
      limit = max(limit, own.count(it => it.start() == moment or it.start() < moment < it.end()))
    }

    expect host.limit == limit
  }
}

test "a download takes the connection that has been idle longest, up to 20 ms" (rows: Rows) {
  downloads = read_load(table_of(rows)).recording.downloads
  var handed_over = Map<Int, Ms>()
  for next in downloads {
    for idle in reverse 0..=20 {
      previous = downloads.first_where(
        it => it.host == next.host and it.end + idle == next.start and not handed_over.has(it.file)
      ) else continue
      handed_over[previous.file] = next.start
      break
    }
  }

  expect downloads.map(it => it.released)
    == downloads.map(it => handed_over.get(it.file) else it.end)
}

test "a host's usual setup is its longest if it's shared, and otherwise its median" (rows: Rows) {
  recording = read_load(table_of(rows)).recording
  for id, host in recording.hosts {
    setups = recording.downloads
      .filter(it => it.host == id)
      .map(it => it.sent - it.start)
      .filter(ms => ms > 0)
    past_half = setups.filter(ms => 2 * setups.count(other => other <= ms) > setups.size)
    expect host.usual_setup
      == ((if host.is_multiplexed { setups.max() } else { past_half.min() }) else 0)
  }
}

test "a file's finder is the first to end of the askers that could have been" (rows: Rows) {
  recording = read_load(table_of(rows)).recording
  ordered = in_order(rows)
  ends = ordered.map(((_, row)) => max(row.end(), row.start() + 1))
  var first_bytes =
    List.filled_by(rows.size, id => min(ordered[id].1.end() - ordered[id].1.transfer, ends[id] - 1))
  for id, (_, row) in ordered {
    var likeliest = row.askers
      .filter_map(asker => ordered.find_where(((line, _)) => line == Int(asker) % rows.size))
      .filter(asker => asker < id)
    for moment in [row.start(), row.found() else row.start()] {
      begun = likeliest.filter(asker => first_bytes[asker] <= moment)
      if not begun.is_empty() { likeliest = begun }
    }

    finder = likeliest.min_by(asker => ends[asker])
    expect recording.files[id].askers.first() == finder
    if finder is some(it) { first_bytes[it] = min(first_bytes[it], row.start()) }
  }
}
