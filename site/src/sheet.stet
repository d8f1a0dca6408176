// Reads a pasted table, whose cells are separated by commas, tabs, semicolons or bars.
import csv
import ./address
import ./cells
import ./download { Ms }
import ./entry { Entry, Limit, Problem, Sheet }

type Column =
  | url
  | asked_by
  | size
  | found
  | start
  | setup
  | first_byte
  | end
  | duration
  | kind
  | blocking
  | priority
  | no_response
  | protocol
  | limit

table column_named(heading: Str) -> Column? {
  "url" or "file" or "name" or "resource"   => :url
  "askedby" or "initiator" or "requestedby" or "parent" => :asked_by
  "size" or "bytes" or "transfersize"       => :size
  "found" or "discovered" or "queued"       => :found
  "start" or "started" or "starttime"       => :start
  "setup" or "connect" or "connectionsetup" => :setup
  "firstbyte" or "responsestart"            => :first_byte
  "end" or "finish" or "endtime" or "responseend" => :end
  "duration" or "time"                      => :duration
  "type" or "kind"                          => :kind
  "blocking" or "renderblocking"            => :blocking
  "browserpriority"                         => :priority
  "noresponse"                              => :no_response
  "protocol"                                => :protocol
  "limit" or "connections"                  => :limit
  else                                      => none
}

type Paint = first | contentful

table paint_named(label: Str) -> Paint? {
  "firstpaint"           => :first
  "firstcontentfulpaint" => :contentful
  else                   => none
}

// `unit` is what the heading has in parentheses, as in "Size (kB)".
data Heading { position: Size, label: Text, unit: Text, comma: cells.Comma = :either }

type Row { headings: read Map<Column, Heading>, cells: [Text], line: Size }

// The work grows with the square of the rows, and at this many an estimate takes seconds.
const most_rows = 3000

pub fn read_sheet(pasted: Str) -> Sheet fails Problem {
  lines = split_cells(pasted)
  (header_line, labels) = lines.first() else fail Problem { message: "There's no table here yet." }
  var headings = read_headings(labels, header_line)
  if lines.size - 1 > most_rows {
    fail Problem {
      message: "This page can work with up to {most_rows.with_commas()} rows. Leave out the later ones.",
      line: lines[most_rows + 1].0,
    }
  }

  settle_commas(edit headings, lines[1..])
  var sheet = Sheet { entries: [] }, contentful_paint: Ms? = none
  for (line, texts) in lines[1..] {
    row = Row { headings, cells: texts, line }
    if texts.size > labels.size and texts[labels.size..].any(text => not text.is_blank()) {
      fail row.problem(
        "This row has more cells than the header. Put quotes around any cell that has a comma."
      )
    }

    match row.paint_label() {
      some((:first, at)) => sheet.first_paint = row.paint_time(at)
      some((:contentful, at)) => contentful_paint = row.paint_time(at)
      none => sheet.entries.push(row.entry())
    }
  }

  if sheet.first_paint is none { sheet.first_paint = contentful_paint }
  if sheet.entries.is_empty() {
    fail Problem { message: "There are no downloads under the header." }
  }

  sheet
}

// Returns each row that says something, with its line's number. A Markdown table's rule doesn't.
fn split_cells(pasted: Str) -> List<(Size, List<Text>)> fails Problem {
  separator = csv.guess_separator(pasted)
  text =
    csv.repair(pasted, separator, csv.Leniency { quotes: :allow_bare, trim_around_quotes: true })
  var reader = csv.reader(text, separator), lines = List<(Size, List<Text>)>()
  loop {
    has_row = reader.next() catch error {
      fail Problem { message: "The quotes in this row don't pair up.", line: error.line }
    }

    if not has_row { return lines }
    if reader.row.any(cell => not squeeze(cell).is_empty()) {
      lines.push((reader.line, reader.row))
    }
  }
}

fn squeeze(words: Str) -> Text {
  words.trim().lower_ascii().replace(" ", "").replace("_", "").replace("-", "").replace(":", "")
}

fn read_headings(labels: [Text], line: Size) -> Map<Column, Heading> fails Problem {
  var headings = Map<Column, Heading>()
  for position, label in labels {
    (name, rest) = label.cut('(')
    column = column_named(squeeze(name)) else continue
    unit = (rest else "").cut(')').0.trim()

    // A table may have both a name and a full address, and the address tells us more.
    if not headings.has(column) or squeeze(name) == "url" {
      headings[column] = Heading { position, label: label.trim(), unit }
    }
  }

  needed: List<Column> = if headings.has(:duration) { [:url, :start] } else { [:url, :start, :end] }
  missing = needed.filter(column => not headings.has(column)).map(column => "“{column.name}”")
  if not missing.is_empty() {
    fail Problem {
      message: "The first row has to name the columns, and it has no {missing.join(" or ")}.",
      line,
    }
  }

  headings
}

// A table's times are taken to be written alike, and so are its sizes.
fn settle_commas(edit headings: Map<Column, Heading>, lines: [(Size, List<Text>)]) {
  groups: List<List<Column>> = [[:found, :start, :setup, :first_byte, :end, :duration], [:size]]
  for alike in groups {
    positions = alike.filter_map(column => headings.get(column)?.position)
    comma = cells.comma_in(
      lines.flat_map(((_, texts)) => positions.map(at => Text(texts.get(at) else "")))
    )
    for column in alike {
      if edit headings.get(column) is some(heading) { heading.comma = comma }
    }
  }
}

fn Row.entry(self) -> Entry fails Problem {
  url = @cell(:url) else fail @problem("This row doesn't name its file.")
  start = @time(:start) else fail @problem("This row has no start.")
  end = @time(:end)
    else (@time(:duration).map(length => start + length))
    else fail @problem("This row has no end.")
  entry = Entry {
    url,
    asked_by: (@cell(:asked_by) else "").split_text(" + ")
      .list()
      .filter(it => not it.is_blank())
      .map(it => Text(it.trim())),
    bytes: @value(
      :size,
      "a size such as 5120 or 48 kB",
      (cell, heading) => cells.read_bytes(cell, heading.unit, heading.comma),
    ) else 0,
    is_cached: cells.is_cached(@cell(:size) else ""),
    found: @time(:found),
    start,
    setup: @time(:setup) else 0,
    first_byte: @time(:first_byte),
    end,
    kind: address.kind_named((@cell(:kind) else "").lower_ascii()),
    is_preflight: cells.is_preflight(@cell(:kind) else ""),
    blocks_paint: @value(
      :blocking,
      "yes or no",
      (cell, _) => cells.read_yes_or_no(cell.lower_ascii()),
    ),
    is_low_priority: cells.is_low_priority(@cell(:priority) else ""),
    is_unanswered: cells.read_yes_or_no((@cell(:no_response) else "").lower_ascii()) == true,
    is_multiplexed: cells.is_multiplexed(@cell(:protocol) else ""),
    limit: @value(:limit, "a whole number above 0", (cell, _) => Limit.of(try cell.to_int())),
  }

  if disorder(entry) is some(message) { fail @problem(message) }
  entry
}

// Rounding a start and a setup can add a millisecond, so that much is let through.
fn disorder(entry: Entry) -> Str? {
  first_byte = entry.first_byte else entry.end
  if entry.end < entry.start { return "This download ends before it starts." }
  if (entry.found else 0) > entry.start { return "This download starts before it's found." }
  if not (entry.start <= first_byte <= entry.end) {
    return "The first byte has to come between the start and the end."
  }

  if entry.start + entry.setup > first_byte + 1 {
    return "The connection's setup doesn't fit before the file arrives."
  }

  none
}

// A paint is named in place of a file, or else first in a row that's typed as the guide has it.
// Returns the label's position too.
fn Row.paint_label(self) -> (Paint, Size)? {
  for at in [
    try @cells.find_where(cell => not cell.is_blank()),
    try @headings.get(:url)?.position,
  ] {
    if paint_named(squeeze((try @cells.get(at)).cut(',').0)) is some(paint) { return (paint, at) }
  }

  none
}

// The time may be under the start or the end, or anywhere after the label. It may be given twice,
// or beside a 0.
fn Row.paint_time(self, label_at: Size) -> Ms fails Problem {
  start = @headings.get(:start) else panic("every table has a start")
  var texts: List<Text> = [
    @cells[label_at].cut(',').1 else "",
    @cell(:start) else "",
    @cell(:end) else "",
  ]
  texts.extend(@cells[label_at + 1..])
  texts = texts.map(it => Text(it.trim())).filter(it => start.read_time(it) is not none)
  if Set.of(texts.filter(it => it is not "0" | "0 ms")).size > 1 {
    fail @problem(
      "The first paint needs just one time, with no comma in it, as in “first paint, 1200”."
    )
  }

  texts.filter_map(it => start.read_time(it)).max()
    else fail @problem("The first paint needs a time, as in “first paint, 1200”.")
}

// A cell that's blank or just a dash counts as left out.
fn Row.cell(self, column: Column) -> Str? {
  text = (try @cells.get((try @headings.get(column)).position)).trim()
  if text is "" | "-" | "–" | "—" { none } else { text }
}

fn Row.value<T>(self, column: Column, expected: Str, parse: fn(Str, Heading) -> T?) -> T?
    fails Problem {
  (heading, cell) = (try @headings.get(column), try @cell(column))
  parse(cell, heading) else fail @problem("“{cell}” under “{heading.label}” should be {expected}.")
}

fn Row.time(self, column: Column) -> Ms? fails Problem {
  @value(
    column,
    "a time within the load, such as 250 or 1.2 s",
    (cell, heading) => heading.read_time(cell),
  )
}

fn Heading.read_time(self, cell: Str) -> Ms? { cells.read_time(cell, @unit, @comma) }

fn Row.problem(self, message: Str) -> Problem { Problem { message, line: @line } }
