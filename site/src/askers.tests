import ./load { read_load }
import ./timeline { estimate }

type Folder = js | lib
type Name = app | map

table Query | written: Str {
  absent    | ""
  version   | "?v=4"
  longer    | "?v=41"
  marked    | "?family=A+B/C:400"
}

// With so few addresses, rows often have the same one, or the same name.
data Address { folder: Folder, name: Name, query: Query }

type Form = whole | path | short
data Mention { address: Address, form: Form, has_line: Bool, has_remark: Bool }
type Mentions = List<Mention> where it.size <= 2
data Row { address: Address, asked_by: Mentions, length: u8 }
type Rows = List<Row> where it.size <= 16

fn Address.written(self, form: Form) -> Text {
  front = match form {
    :whole => "https://shop.example/{@folder.name}/"
    :path => "/{@folder.name}/"
    :short => ""
  }

  "{front}{@name.name}.js{@query.written}"
}

fn Mention.written(self) -> Text {
  var words = @address.written(@form)
  if @has_line { words += ":12" }

  // A remark would make a list of a query that has a plus in it.
  if @has_remark and @address.query != :marked { words += " (fetch)" }
  words
}

fn table_of(rows: [Row]) -> Text {
  var table = "url,asked by,start,duration"
  for id, row in rows {
    askers = row.asked_by.map(it => it.written())
    table += "\n{row.address.written(:whole)},\"{askers.join(" + ")}\",{id * 50},{row.length}"
  }

  table
}

fn Mention.fits(self, other: Address) -> Bool {
  takes_any_query = @address.query == :absent and @form != :whole
  other.name == @address.name
    and (@form == :short or other.folder == @address.folder)
    and (takes_any_query or other.query == @address.query)
}

// Each mention means the first address that it fits, and so every other row with that address. One
// that fits no row can't be struck out, so the file doesn't depend on the rest.
fn plain_askers(rows: [Row], id: FileId) -> List<FileId> {
  if rows[id].asked_by.any(mention => not rows.any(it => mention.fits(it.address))) { return [] }
  others = List.filled_by(rows.size, it => FileId(it)).filter(it => it != id)
  addresses = others.map(it => rows[it].address)
  meant = rows[id].asked_by.filter_map(mention => addresses.first_where(it => mention.fits(it)))
  askers = others.filter(it => meant.has(rows[it].address))
  if askers.any(it => it < id) { askers } else { [] }
}

test "a file's askers are all the rows that it names, and it stays while any of them does" (
  rows: Rows,
  choice: u8,
) {
  if rows.is_empty() { return }
  load = read_load(table_of(rows))
  struck = FileId(Int(choice) % rows.size)
  left = estimate(load, [struck]).downloads.map(it => it.file)
  for id, file in load.recording.files {
    askers = plain_askers(rows, id)
    expect file.askers.sorted() == askers
    expect left.has(id) == (id != struck and (askers.is_empty() or askers.any(it => left.has(it))))
  }
}

const two_versions = """
  url,asked by,start,end
  https://shop.example/,,0,100
  https://shop.example/js/app.js?v=3,/,100,200
  https://shop.example/js/app.js?v=4,/,100,250
  a.json,app.js?v=4,260,300
  b.json,/js/app.js?v=4:12,260,300
  """

test "a name or a path with a query means the row that has that query" {
  load = read_load(two_versions)
  expect load.notes == []
  expect estimate(load, [2]).downloads.map(it => it.file) == [0, 1]
  expect estimate(load, [1]).downloads.map(it => it.file) == [0, 2, 3, 4]
}

test "an asker is unknown if no row has its query" {
  load = read_load(two_versions.replace("a.json,app.js?v=4", "a.json,app.js?v=5"))
  expect load.notes == [
    "a.json is asked for by “app.js?v=5”, which isn't another file in the table, so it's taken to load by itself.",
  ]
  expect load.recording.files[3].askers.is_empty()
}

test "a query that looks like a list is one asker, with or without a line" {
  asker = each("app.js?v=4,5", "app.js?v=4,5:12")
  load = read_load("{two_versions}\n\"/js/app.js?v=4,5#top\",/,300,400\nc.json,\"{asker}\",400,500")
  expect load.recording.files[6].askers == [5] and load.notes.is_empty()
}

test "a whole address wins over an earlier row's short name" {
  load = read_load("url,asked by,start,end\n/old/app.js,,0,10\napp.js,,10,20\na.json,app.js,20,30")
  expect load.recording.files[2].askers == [1] and load.notes.is_empty()
}

test "a file goes with an asker that started in the same millisecond, on a later line" {
  load = read_load("url,asked by,start,end\n/,,0,100\na.json,app.js,100,300\napp.js,/,100,100")
  expect load.recording.files.map(it => it.name) == ["/", "app.js", "a.json"] and load.notes == []
  expect estimate(load, [1]).downloads.map(it => it.file) == [0]
}

// Each is asked for by an earlier one, and may start with it.
data Branch { asker: u8, is_later: Bool, line: u8 }
type Branches = List<Branch> where 1 <= it.size <= 10

test "the order of a table's lines doesn't change what goes with a file" (
  branches: Branches,
  choice: u8,
) {
  struck = Int(choice) % branches.size
  var starts = List<Int>(), lines = List<(u8, Text)>(), left = List<Text>()
  for id, it in branches {
    asker = if id == 0 { none } else { some(Int(it.asker) % id) }
    starts.push(asker.map(other => starts[other] + Int(it.is_later)) else 0)
    asked_by = asker.map(other => "f{other}") else ""
    lines.push((it.line, "f{id},{asked_by},{starts[id]},50,h2"))
    if id != struck and (id == 0 or left.has(asked_by)) { left.push("f{id}") }
  }

  load = read_load("url,asked by,start,end,protocol\n{lines.sorted().map(it => it.1).join("\n")}")
  names = load.recording.files.map(it => it.name)
  estimated = estimate(load, [names.find("f{struck}") else panic("it has a row")])
  expect estimated.downloads.map(it => names[it.file]).sorted() == left.sorted()
  expect names[0] == "f0" and load.notes == []
}

fn menu_asked_by(askers: Str) -> Text {
  "url,asked by,start,end\n/,,0,100\nchat.js,/,100,200\nmenu.json,\"{askers}\",210,300"
}

test "a file stays if one of its askers isn't in the table" {
  load = read_load(menu_asked_by(each("chat.js + parser", "parser + chat.js", "parser")))
  expect estimate(load, [1]).download_of(2).map(it => [it.start, it.end]) == [210, 300]
  expect load.notes == [
    "menu.json is asked for by “parser”, which isn't another file in the table, so it's taken to load by itself.",
  ]
}

test "stray words don't keep a file, and nor does its own name" {
  askers = each("chat.js:12 (fetch)", "chat.js, parser", "chat.js + menu.json")
  expect estimate(read_load(menu_asked_by(askers)), [1]).downloads.map(it => it.file) == [0]
}
