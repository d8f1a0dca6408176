// Times, sizes, failed requests and what blocks the paint. har_askers.tests and
// har_connections.tests have the rest.
import ./har_files {
  Fetch, deferred_script, har_of, hung_script, load_of, outcome, over, real_export, service_worker,
  table_of, through_worker,
}
import ./lazy
import ./load { read_load }
import ./timeline { estimate }

test "a browser's export becomes a table" {
  fetches = [
    Fetch {
      url: "https://a/",
      began: 100,
      blocked: 2,
      dns: 10,
      connect: 30,
      ssl: 20,
      wait: 8,
      redirects_to: "/en",
    },
    Fetch {
      url: "https://a/en",
      began: 150,
      dns: -1,
      send: 0.4,
      wait: 49.4,
      receive: 20,
      kind: "document",
      transfer_size: 900,
    },
    Fetch {
      url: "https://b/x,y.js",
      began: 210,
      connect: 50,
      wait: 10,
      receive: 10,
      asked_by: "https://a/en",
    },
    Fetch {
      url: "https://b/z.css",
      began: 215,
      blocked: 46,
      wait: 9,
      receive: 5,
      referrer: "https://a/en",
    },
    Fetch {
      url: "https://b/api",
      began: 300,
      blocked: 7,
      wait: 3,
      stack: [[], ["https://b/x,y.js"]],
    },
    Fetch { url: "data:image/png,", began: 310 },
    Fetch { url: "https://a/next", began: 900, page: "two" },
  ]
  table = to_table(har_of(over("h2", fetches).map(it => Fetch { ..it, body_size: -1 }), paint: 190))
  expect table.lines()[1..] == [
    "https://a/,,0,0,2,40,50,50,,h2",
    "https://a/en,https://a/,900,50,50,0,100,120,document,h2",
    `"https://b/x,y.js",https://a/en,0,110,110,50,170,180,,h2`,
    "https://b/z.css,https://a/en,0,115,115,46,170,175,,h2",
    `https://b/api,"https://b/x,y.js",0,200,207,0,210,210,,h2`,
    "first paint,190",
  ]
  expect read_load(table).recording.files.map(it => it.askers) == [[], [0], [1], [1], [2]]
}

test "times count from the earliest request, wherever that is in the file" {
  load = load_of([
    Fetch { url: "https://a/2", began: 300, wait: 5 },
    Fetch { url: "https://a/1", began: 100, wait: 5 },
  ])
  expect load.recording.downloads.map(it => it.start) == [0, 200]
}

test "a size is what was transferred, or else the body's" {
  page = Fetch { url: "https://a/", body_size: 700 }
  expect load_of([page]).recording.files[0].bytes == 700
  expect load_of([Fetch { ..page, transfer_size: 900 }]).recording.files[0].bytes == 900
}

expect to_table(each(`{"log": `, `{}`, `{"log": {"entries": [3]}}`)) fails Problem { .. }

test "a damaged export is refused or estimated, and nothing panics" (at: u16, instead: Text) {
  parts = real_export.split(':').list().map(it => Text(it))
  var damaged = copy parts
  damaged[Int(at) % parts.size] = each(instead, "9", "-", "1e9") + parts[Int(at) % parts.size]
  load = read_load(to_table(damaged.join(":"))) catch _ { return }
  expect estimate(load, []).downloads == load.recording.downloads
}

test "a script that hangs and then fails holds up the paint, with a note" {
  (blocked, end) = each((3000.0, 3060), (500.0, 560))
  load = load_of(hung_script(blocked))
  expect load.recording.downloads.map(it => (it.start, it.end)) == [(0, 50), (60, 200), (60, end)]
  expect load.notes == ["tag.js got no response."]
  expect outcome(load, []) == [3, end, end] and outcome(load, [2]) == [2, 200, 200]
}

test "a request that fails unsent in under 500 ms is left out" {
  load = load_of(hung_script(each(499.0, 499.9)))
  expect outcome(load, []) == [2, 200, 200] and load.notes == []
}

fn blockers(table: Str) -> List<Text> {
  read_load(table).recording.files.filter(it => it.blocks_paint).map(it => it.name)
}

test "scripts and style sheets of low priority aren't guessed to block the paint" {
  table = table_of(deferred_script) + each("", "first paint,3000")
  expect blockers(table) == ["shop", "theme.css", "ab.js"]
}

type Extension = html | js | css | png

table Priority | written: Str?   | is_low: Bool {
  missing      | none            | false
  very_high    | "VeryHigh"      | false
  medium       | "Medium"        | false
  unknown      | "Lowish, maybe" | false
  low          | "Low"           | true
  very_low     | "VeryLow"       | true
  lowest       | "Lowest"        | true
  small        | "verylow"       | true
  capitals     | "LOW"           | true
}

data DrawnFile { extension: Extension, priority: Priority, asker: u8 }
type DrawnFiles = List<DrawnFile> where it.size <= 12

test "priorities take away just the low scripts and style sheets, and what blocked for them" (
  drawn: DrawnFiles,
  paint: u8?,
) {
  var fetches = List<Fetch>()
  for id, it in drawn {
    fetches.push(Fetch {
      url: "https://shop/{id}.{it.extension.name}",
      began: id * 10,
      receive: 10,
      bare_initiator: if id == 0 { none } else { fetches[Int(it.asker) % id].url },
      priority: it.priority.written.map(name => Text(name)),
    })
  }

  if fetches.is_empty() { return }
  paint_row = paint.map(ms => "first paint,{ms}") else ""
  files = read_load(table_of(fetches) + paint_row).recording.files
  usual = blockers(table_of(fetches.map(it => Fetch { ..it, priority: none })) + paint_row)
  for id, file in files {
    is_deferred = drawn[id].priority.is_low and drawn[id].extension is :js | :css
    finder = file.askers.first() else 0
    is_needed = finder == 0 or files[finder].blocks_paint
    expect file.blocks_paint == (usual.has(file.name) and not is_deferred and is_needed)
  }
}

test "a style sheet blocks the paint, though it's found through a worker's copy of the page" {
  load = load_of(service_worker)
  expect load.recording.files.map(it => it.blocks_paint) == [true, false, true]
  expect lazy.obstacle(load.recording, 2) == :blocker
  expect outcome(load, [])[1] == 1070 and outcome(load, [2])[1] == 60

  low = service_worker[..2] + [Fetch { ..service_worker[2], priority: "Low" }]
  expect blockers(table_of(low)) == ["shop.example"] and outcome(load_of(low), [])[1] == 60
}

test "a real export's script, style sheet and import block the paint, and its worker's copies don't" {
  load = read_load(to_table(through_worker))
  files = load.recording.files
  expect files.filter(it => it.blocks_paint).map(it => it.name)
    == ["sw", "site.css", "a.js", "more.css"]
  expect files.filter(it => not it.blocks_paint).map(it => it.kind) == [:data, :data, :data, :data]
  expect outcome(load, [])[1] == 701
}
