test "every column is read" {
  sheet = read_sheet("""
    url,asked by,size,found,start,setup,first byte,end,type,blocking,protocol,limit,browser priority,no response
    /a,/ + b c.js,4 kB,10,20,30,60,1.5 s,Script,Yes,h2,9,Low,yes
    First paint,700
    """)
  expect sheet.first_paint == 700
  expect sheet.entries == [
    Entry {
      url: "/a",
      asked_by: ["/", "b c.js"],
      bytes: 4000,
      found: 10,
      start: 20,
      setup: 30,
      first_byte: 60,
      end: 1500,
      kind: :script,
      blocks_paint: true,
      is_low_priority: true,
      is_unanswered: true,
      is_multiplexed: true,
      limit: 9,
    },
  ]
}

test "a table may come from a spreadsheet, Markdown or a browser" {
  text = each(
    "Name\tStatus\tStart (s)\tTime\tSize (kB)\r\na.js\t200\t0.1\t50 ms\t2\r\n\t\t\t\t\r\n",
    "file;start;end;bytes;initiator\na.js;100,2;150;2,000;-",
    "| url | start | end | size |\n|:--|--:|--|--|\n| a.js | 100 | 150 | 2 kB |",
    "\nname, url, start, end, size\n\nA, \"a.js\", 100, 150, 2000,",
  )
  expect read_sheet(text)
    == Sheet { entries: [Entry { url: "a.js", start: 100, end: 150, bytes: 2000 }] }
}

test "a decimal comma with three places isn't taken for thousands" {
  sheet = read_sheet("url;start (s);end (s)\n/;0,000;0,380\na.js;0,395;1,100")
  expect sheet.entries.map(it => it.end) == [380, 1100]
  expect read_sheet("url;start;end\n/;0;1234,567").entries[0].end == 1235
}

test "a unit may follow a space that doesn't break, as in a browser's Network panel" {
  expect read_sheet("url\tstart\tend\tsize\na\t0\t120\u{a0}ms\t1.2\u{a0}kB").entries
    == [Entry { url: "a", start: 0, end: 120, bytes: 1200 }]
}

table Notation | point: Str | space: Str {
  english      | "."        | " "
  browser      | "."        | "\u{a0}"
  german       | ","        | ""
  french       | ","        | "\u{202f}"
}

test "times and sizes are read back in whichever notation a table has them" (
  notation: Notation,
  rows: List<(u16, u16, u16)>,
  paint: u16,
) {
  entries = [Entry { url: "a", start: 0, end: 0 }].list()
    + rows[..min(9, rows.size)].map(((start, length, bytes)) => Entry {
      url: "a",
      start,
      end: Int(start) + length,
      bytes,
    })

  is_whole = each(false, true)
  var table = "url;start;end;size"
  for it in entries {
    amounts: List<(Int, Text)> = [(it.start, "s"), (it.end, "s"), (it.bytes, "kB")]
    table += "\na;" + amounts.map(((n, unit)) => notation.write(n, unit, is_whole)).join(";")
  }

  table += "\nfirst paint;{notation.write(paint, "s", is_whole)}"
  expect read_sheet(table) == Sheet { entries, first_paint: paint }
}

fn Notation.write(self, number: Int, thousand: Str, is_whole: Bool) -> Text {
  if is_whole { return number.with_commas() }
  "{number / 1000}{@point}{(number % 1000).zero_pad(3)}{@space}{thousand}"
}

test "the paint's row can be added to any table just as the guide has it" {
  table = each("start,end,url\n0,9,a", "url\tstart\tend\na\t0\t9", "url;start;end\na;0;9")
  expect read_sheet("{table}\nfirst paint, 1200").first_paint == 1200
}

test "a paint's time isn't cut in two at a comma" {
  time = each("1,705 ms", "1,000", "1,001")
  expect read_sheet("url,start,end\na,0,9\nfirst paint, {time}") fails Problem { .. }
}

test "a download isn't taken for the paint because of a remark beside it" {
  sheet = read_sheet("url,start,end,delays\n/,0,100\nsite.css,100,400,first paint")
  expect sheet.entries.size == 2 and sheet.first_paint is none
}

test "a paint's row is read as it's written or else refused, and takes no download with it" (
  paint: u16,
  number: u16,
) {
  set_time_limit(120s)
  separator = each(",", "\t", ";", "|")
  time = each("{paint}", "{Int(paint).with_commas()} ms")
  rows = each(
    "first paint, {time}",
    "first paint, {time}~~~~",
    "{number}~first-paint~{time}~0",
    "{number}~First Paint~{time}~{time}",
    "~first-contentful-paint~{time}",
    "~first-paint~{time}\n~first-contentful-paint~70000",
  )
  table = "number~url~start~end~remark~a~b\n1~a.css~0~9~first paint\n{rows}".replace("~", separator)
  sheet = read_sheet(table) catch _ {
    expect separator == "," and time.has(',')
    return
  }

  expect sheet == Sheet { entries: [Entry { url: "a.css", start: 0, end: 9 }], first_paint: paint }
}

fn complaint(text: Str) -> Text {
  _ = read_sheet(text) catch problem { return "{problem.line else 0}: {problem.message}" }
  "accepted"
}

expect complaint(" \n") == "0: There's no table here yet."
expect complaint("url,start,end\nfirst paint,5") == "0: There are no downloads under the header."

expect complaint("file,size\na,1")
  == "1: The first row has to name the columns, and it has no “start” or “end”."

expect complaint("url,start,end" + "\na,0,1".repeat(3000)) == "accepted"
expect complaint("url,start,end" + "\na,0,1".repeat(3001)).starts_with("3002: This page can work")

test "a bad row is refused, with its line and the reason" {
  (row, reason) = each(
    (",1,2", "This row doesn't name its file."),
    ("b,,2", "This row has no start."),
    ("b,1", "This row has no end."),
    ("b,soon,2", "“soon” under “start” should be a time within the load, such as 250 or 1.2 s."),
    ("b,5,4", "This download ends before it starts."),
    ("b,5,9,6", "This download starts before it's found."),
    ("b,5,9,,,10", "The first byte has to come between the start and the end."),
    ("b,5,9,,,4", "The first byte has to come between the start and the end."),
    ("b,5,9,,6", "The connection's setup doesn't fit before the file arrives."),
    ("b,5,9,,,,0", "“0” under “limit” should be a whole number above 0."),
    (
      "b,5,9,,,,,x",
      "This row has more cells than the header. Put quotes around any cell that has a comma.",
    ),
    ("\"b,5,9", "The quotes in this row don't pair up."),
    ("first-paint", "The first paint needs a time, as in “first paint, 1200”."),
  )
  expect complaint("url,start,end,found,setup,first byte,limit\na,0,1\n\n{row}") == "4: {reason}"
}

test "a setup may run over by the millisecond that rounding can add" {
  expect complaint("url,start,end,setup\na,5,9,5") == "accepted"
}

test "no text makes the reader panic" (text: Text) {
  _ = complaint(text)
  _ = complaint("url,start,end,size\n{text}")
}
