import ./download { FileId }
import ./har_files {
  Fetch, deferred_script, har_of, hung_script, load_of, over, preflight, service_worker, table_of,
  wrapped_fetch,
}
import ./lazy
import ./load { Load, read_load }
import ./sheet
import ./timeline { estimate }

test "a browser's export becomes a table" {
  fetches = [
    Fetch {
      url: "https://a/",
      began: 100,
      blocked: 2,
      dns: 10,
      connect: 30,
      ssl: 20,
      wait: 8,
      redirects_to: "/en",
    },
    Fetch {
      url: "https://a/en",
      began: 150,
      dns: -1,
      send: 0.4,
      wait: 49.4,
      receive: 20,
      kind: "document",
      transfer_size: 900,
    },
    Fetch {
      url: "https://b/x,y.js",
      began: 210,
      connect: 50,
      wait: 10,
      receive: 10,
      asked_by: "https://a/en",
    },
    Fetch {
      url: "https://b/z.css",
      began: 215,
      blocked: 46,
      wait: 9,
      receive: 5,
      referrer: "https://a/en",
    },
    Fetch {
      url: "https://b/api",
      began: 300,
      blocked: 7,
      wait: 3,
      stack: [[], ["https://b/x,y.js"]],
    },
    Fetch { url: "data:image/png,", began: 310 },
    Fetch { url: "https://a/next", began: 900, page: "two" },
  ]
  table = to_table(har_of(over("h2", fetches).map(it => Fetch { ..it, body_size: -1 }), paint: 190))
  expect table.lines()[1..] == [
    "https://a/,,0,0,2,40,50,50,,h2",
    "https://a/en,https://a/,900,50,50,0,100,120,document,h2",
    `"https://b/x,y.js",https://a/en,0,110,110,50,170,180,,h2`,
    "https://b/z.css,https://a/en,0,115,115,46,170,175,,h2",
    `https://b/api,"https://b/x,y.js",0,200,207,0,210,210,,h2`,
    "first paint,190",
  ]
  expect read_load(table).recording.files.map(it => it.askers) == [[], [0], [1], [1], [2]]
}

test "a request that's blocked long after its connection has opened isn't waiting for setup" {
  fetches = [
    Fetch { url: "https://a/1", connect: 50 },
    Fetch { url: "https://a/2", began: 10, blocked: 300 },
  ]
  expect table_of(over("h2", fetches)).lines()[2] == "https://a/2,,0,10,310,0,310,310,,h2"
}

test "two redirects to one address each ask for their own download of it, or share the only one" {
  fetches = [
    Fetch { url: "https://a/", wait: 50 },
    Fetch { url: "https://a/old.js", began: 100, wait: 50, redirects_to: "/lib.js" },
    Fetch { url: "https://a/lib.js", began: 150, wait: 50 },
    Fetch { url: "https://a/latest.js", began: 300, wait: 50, redirects_to: "/lib.js" },
    Fetch { url: "https://a/lib.js", began: 350, wait: 50 },
  ]
  expect left_without([1], fetches) == [0, 3, 4]
  expect left_without([3], fetches) == [0, 1, 2]
  expect left_without([1], fetches[..4]) == [0, 3, 2]
  expect left_without([1, 3], fetches) == [0]
}

test "a file that the page asks for itself stays without a redirect to it" {
  by_page = Fetch { url: "https://a/lib.js", wait: 50, bare_initiator: "https://a/" }
  fetches = [
    Fetch { url: "https://a/", wait: 50 },
    Fetch { ..by_page, url: "https://a/old.js", began: 100, redirects_to: "/lib.js" },
    Fetch { ..by_page, began: 150 },
    Fetch { ..by_page, began: 300 },
  ]
  expect left_without([1], fetches) == [0, 3]
  expect left_without([1], fetches[..3]) == [0]
}

test "redirects that end together don't take the same download, or one that began before them" {
  fetches = [
    Fetch { url: "https://a/lib.js", began: 95, wait: 50 },
    Fetch { url: "https://a/old.js", began: 100, wait: 5, redirects_to: "/lib.js" },
    Fetch { url: "https://a/latest.js", began: 100, wait: 5, redirects_to: "/lib.js" },
    Fetch { url: "https://a/lib.js", began: 900, wait: 50 },
    Fetch { url: "https://a/lib.js", began: 150, wait: 50 },
    Fetch { url: "https://a/lib.js", began: 160, wait: 50 },
  ]
  expect left_without([1], fetches) == [0, 2, 4, 5]
  expect left_without([1, 2], fetches) == [0, 5]
}

fn left_without(struck: [FileId], fetches: [Fetch]) -> List<FileId> {
  estimate(load_of(fetches), struck).downloads.map(it => it.file)
}

test "a request shares a setup if it's let go within 20 ms of that, on a shared connection" {
  (protocol, blocked, start, setup) =
    each(("h2", 60.0, 10, 60), ("h2", 61.0, 71, 0), ("http/1.1", 60.0, 70, 0))
  fetches = [
    Fetch { url: "https://a/1", connect: 50 },
    Fetch { url: "https://a/2", began: 10, blocked, receive: 5 },
  ]
  second = load_of(over(protocol, fetches)).recording.downloads[1]
  expect second.start == start and second.setup() == setup
}

test "a request over http shares no setup and no connection with one over https" {
  (protocol, connect, wait) = each(("h2", 50.0, 0.0), ("http/1.1", 0.0, 90.0))
  fetches = [
    Fetch { url: "http://a/1", connect, wait, connection_id: "7" },
    Fetch { url: "https://a/2", began: 10, blocked: 45, wait: 5, connection_id: "7" },
  ]
  downloads = load_of(over(protocol, fetches)).recording.downloads
  expect downloads[0].end == (if protocol == "h2" { 50 } else { 90 }) and downloads[1].start == 55
}

test "times count from the earliest request, wherever that is in the file" {
  load = load_of([
    Fetch { url: "https://a/2", began: 300, wait: 5 },
    Fetch { url: "https://a/1", began: 100, wait: 5 },
  ])
  expect load.recording.downloads.map(it => it.start) == [0, 200]
}

test "a size is what was transferred, or else the body's" {
  page = Fetch { url: "https://a/", body_size: 700 }
  expect load_of([page]).recording.files[0].bytes == 700
  expect load_of([Fetch { ..page, transfer_size: 900 }]).recording.files[0].bytes == 900
}

expect to_table(each(`{"log": `, `{}`, `{"log": {"entries": [3]}}`)) fails Problem { .. }

fn blockers(table: Str) -> List<Text> {
  read_load(table).recording.files.filter(it => it.blocks_paint).map(it => it.name)
}

test "scripts and style sheets of low priority aren't guessed to block the paint" {
  table = table_of(deferred_script) + each("", "first paint,3000")
  expect blockers(table) == ["shop", "theme.css", "ab.js"]
}

type Extension = html | js | css | png

table Priority | written: Str?   | is_low: Bool {
  missing      | none            | false
  very_high    | "VeryHigh"      | false
  medium       | "Medium"        | false
  unknown      | "Lowish, maybe" | false
  low          | "Low"           | true
  very_low     | "VeryLow"       | true
  lowest       | "Lowest"        | true
  small        | "verylow"       | true
  capitals     | "LOW"           | true
}

data DrawnFile { extension: Extension, priority: Priority, asker: u8 }
type DrawnFiles = List<DrawnFile> where it.size <= 12

test "priorities take away just the low scripts and style sheets, and what blocked for them" (
  drawn: DrawnFiles,
  paint: u8?,
) {
  var fetches = List<Fetch>()
  for id, it in drawn {
    fetches.push(Fetch {
      url: "https://shop/{id}.{it.extension.name}",
      began: id * 10,
      receive: 10,
      bare_initiator: if id == 0 { none } else { fetches[Int(it.asker) % id].url },
      priority: it.priority.written.map(name => Text(name)),
    })
  }

  if fetches.is_empty() { return }
  paint_row = paint.map(ms => "first paint,{ms}") else ""
  files = read_load(table_of(fetches) + paint_row).recording.files
  usual = blockers(table_of(fetches.map(it => Fetch { ..it, priority: none })) + paint_row)
  for id, file in files {
    is_deferred = drawn[id].priority.is_low and drawn[id].extension is :js | :css
    finder = file.askers.first() else 0
    is_needed = finder == 0 or files[finder].blocks_paint
    expect file.blocks_paint == (usual.has(file.name) and not is_deferred and is_needed)
  }
}

// Chromium's own export of a small HTTP/1.1 site, less most headers and its server's address. The
// first request is redirected to /en/#top. The page was painted at 368 ms, soon after app.js came.
const real_export: Str = embed "recorded/chromium.har"

test "a real export's redirect leads to its page, whose style sheet and script block the paint" {
  load = read_load(to_table(real_export))
  expect estimate(load, [0]).downloads.map(it => it.file) == []
  expect estimate(load, []).first_paint == 333
}

// p9.gif was queued behind six others. Loaded again without hero.gif, the site was 188 ms quicker.
test "a real export's queue is put down to its host's six connections, and moves up" {
  load = read_load(to_table(real_export))
  expect load.recording.hosts.map(it => it.limit) == [6] and load.notes == []
  expect load.recording.files[4].name == "hero.gif" and load.recording.files[12].name == "p9.gif"
  expect load.recording.downloads[12].start - load.recording.downloads[12].ready == 299
  expect estimate(load, [4]).download_of(12)?.start == 436
}

// A picture that the page asks for at once. Its end is reported `lag` ms after it really came.
type Lag = u8 where it <= 15
type Length = u8 where 20 <= it <= 80
data Picture { length: Length, lag: Lag }
type Pictures = List<Picture> where 7 <= it.size <= 30

// What a browser exports after fetching them over six connections.
fn over_six_connections(pictures: [Picture]) -> List<Fetch> {
  var free_at = List.filled(6, 0), fetches = List<Fetch>()
  for id, it in pictures {
    start = free_at.min() else panic("there are six")
    connection = free_at.find(start) else panic("it's one of them")
    free_at[connection] = start + it.length
    fetches.push(Fetch {
      url: "https://a/{id}.png",
      blocked: F64(start),
      wait: F64(it.length - 5),
      receive: F64(5 + it.lag),
      protocol: "http/1.1",
      connection_id: "{connection + 1}",
    })
  }

  fetches
}

test "a queue for six connections is seen as that, however late the ends are reported" (
  pictures: Pictures,
) {
  load = load_of(over_six_connections(pictures))
  expect load.recording.hosts[0].limit == 6 and load.notes == []
  for id, it in load.recording.downloads {
    expect it.held() == 0 and 0 <= it.end - it.start - pictures[id].length <= pictures[id].lag
  }
}

test "downloads that share a connection, or don't name one, keep their ends" (pictures: Pictures) {
  sent = over_six_connections(pictures)
  unnamed =
    sent.map(it => Fetch { ..it, connection_id: none, standard_connection: it.connection_id })
  fetches = each(over("h2", sent), unnamed, unnamed.map(it => Fetch { ..it, connection_id: "0" }))
  expect load_of(fetches).recording.downloads.map(it => it.end - it.start)
    == pictures.map(it => Int(it.length + it.lag))
}

test "downloads whose connection is 0 don't cut each other short" {
  fetches = [
    Fetch { url: "https://a/", wait: 100, connection_id: "7" },
    Fetch { url: "https://a/a.js", began: 100, wait: 400, connection_id: "0" },
    Fetch { url: "https://a/b.js", began: 200, wait: 100, connection_id: "0" },
  ]
  expect load_of(over("http/1.1", fetches)).recording.downloads.map(it => it.end) == [100, 500, 300]
}

// An entry that never reached the network.
type Bypass = memory | disk | canceled

fn Bypass.fetch(self, began: Int, length: F64) -> Fetch {
  icon = Fetch { url: "https://a/icon", began, protocol: "http/1.1", status: 200 }
  match self {
    :memory => Fetch { ..icon, receive: length, cache: "memory" }
    :disk => Fetch { ..icon, wait: length, cache: "disk", connection_id: "1" }
    :canceled => Fetch { ..icon, blocked: length, status: 0 }
  }
}

fn network_part(fetches: [Fetch]) -> List<(Text, Size, List<Int>)> {
  recording = load_of(fetches).recording
  recording.downloads.filter(it => recording.files[it.file].name.ends_with(".png")).map(it => {
    times: List<Int> = [it.found, it.ready, it.start, it.sent, it.end]
    (recording.files[it.file].name, recording.hosts[it.host].limit, times)
  })
}

test "what never reached the network changes no other download's waits or limit" (
  pictures: Pictures,
  others: List<(Bypass, u8, Lag)>,
) {
  sent = over_six_connections(pictures)
  unsent = others.map(((it, began, length)) => it.fetch(began, F64(length)))
  expect network_part(unsent + sent) == network_part(sent)
  expect load_of(unsent + sent).notes == []
  expect load_of(unsent + sent).recording.files.size
    == pictures.size + others.count(it => it.0 != :canceled)
}

test "a request shares a setup, though an earlier one came from the cache" {
  fetches = [
    Fetch { url: "https://a/1", cache: "memory" },
    Fetch { url: "https://a/2", began: 5, connect: 150 },
    Fetch { url: "https://a/3", began: 10, blocked: 146, wait: 5 },
  ]
  recording = load_of(over("h2", fetches)).recording
  expect recording.downloads[2].start == 10 and recording.downloads[2].setup() == 146
}

test "all who wait for a shared connection wait for setup, wherever its opener is listed" (
  others: List<(Length, Bool)>,
  place: u8,
) {
  var fetches = others.map(((began, is_cached)) => if is_cached {
    Fetch { url: "https://a/kept", began: began - 20, cache: "disk" }
  } else {
    Fetch { url: "https://a/new", began, blocked: F64(101 - began) }
  })

  opener = Fetch { url: "https://a/new", began: 10, connect: 90 }
  fetches.insert(Int(place) % (others.size + 1), opener)
  recording = load_of(over("h2", fetches)).recording
  for it in recording.downloads {
    expect it.start == it.found
    expect (it.setup() > 0) == (recording.files[it.file].name == "new")
  }
}

test "a damaged export is refused or estimated, and nothing panics" (at: u16, instead: Text) {
  parts = real_export.split(':').list().map(it => Text(it))
  var damaged = copy parts
  damaged[Int(at) % parts.size] = each(instead, "9", "-", "1e9") + parts[Int(at) % parts.size]
  load = read_load(to_table(damaged.join(":"))) catch _ { return }
  expect estimate(load, []).downloads == load.recording.downloads
}

// How many downloads are left, and when the page is painted and fully loaded.
fn outcome(load: Load, struck: [FileId]) -> List<Int> {
  left = estimate(load, struck)
  [left.downloads.size, left.first_paint else panic("the page stays"), left.finish]
}

test "a script that wraps fetch doesn't ask for another script's request" {
  load = load_of(wrapped_fetch)
  expect load.recording.files[3].askers == [2]
  expect outcome(load, [1]) == [3, 260, 1100]
  expect outcome(load, [2]) == [2, 200, 200]
}

test "of scripts that began together, the asker is the later in the file, wherever its frame is" {
  (monitor, app) = (wrapped_fetch[1].url, wrapped_fetch[2].url)
  (frames, asker) = each(
    ([app, monitor].list(), 2),
    ([monitor, app, monitor].list(), 2),
    ([monitor, "http://other.example/x.js"].list(), 1),
  )
  load = load_of(wrapped_fetch[..3] + [Fetch { ..wrapped_fetch[3], stack: [frames] }])
  expect load.recording.files[3].askers == [asker]
}

type Script = a | b | c | d
type Soon = u8 where it <= 3
data ScriptEntry { script: Script, began: Soon, is_canceled: Bool }
type ScriptEntries = List<ScriptEntry> where it.size <= 6
type Frames = List<Script> where it.size <= 4

fn Script.url(self) -> Text { "https://a/{@name}.js" }

test "a request goes with the script in its stack that began last, and with no other" (
  drawn: ScriptEntries,
  frames: Frames,
  parent: Frames,
) {
  fragment = each("", "#main")
  stack = [frames.map(it => it.url() + fragment), parent.map(it => it.url())]
  var fetches: List<Fetch> = [
    Fetch { url: "https://a/", wait: 50 },
    Fetch { url: "https://a/data", began: 500, wait: 50, stack },
  ]
  for it in drawn {
    script = Fetch { url: it.script.url(), began: 100 + it.began }
    fetches.push(
      if it.is_canceled { Fetch { ..script, status: 0 } } else { Fetch { ..script, wait: 50 } }
    )
  }

  var loaded = List<Script>()
  for moment in 0..=3 {
    for it in drawn {
      if it.began == moment and not it.is_canceled and not loaded.has(it.script) {
        loaded.push(it.script)
      }
    }
  }

  asker = loaded.last_where(it => frames.has(it)) else frames.first() else parent.first()
  files = load_of(fetches).recording.files
  for script in loaded {
    copies =
      List.filled_by(files.size, id => FileId(id)).filter(id => files[id].url == script.url())
    expect left_without(copies, fetches).has(files.size - 1) == (asker != script)
  }
}

test "a script that hangs and then fails holds up the paint, with a note" {
  (blocked, end) = each((3000.0, 3060), (500.0, 560))
  load = load_of(hung_script(blocked))
  expect load.recording.downloads.map(it => (it.start, it.end)) == [(0, 50), (60, 200), (60, end)]
  expect load.notes == ["tag.js got no response."]
  expect outcome(load, []) == [3, end, end] and outcome(load, [2]) == [2, 200, 200]
}

test "a request that fails unsent in under 500 ms is left out" {
  load = load_of(hung_script(each(499.0, 499.9)))
  expect outcome(load, []) == [2, 200, 200] and load.notes == []
}

type Failure = plain | aborted | timed_out | from_cache

fn Failure.of(self, fetch: Fetch) -> Fetch {
  failed = Fetch { ..fetch, status: 0 }
  match self {
    :plain => failed
    :aborted => Fetch { ..failed, connection_id: "1", error: "net::ERR_ABORTED" }
    :timed_out => Fetch {
      ..failed,
      connection_id: "2",
      error: "net::ERR_TIMED_OUT",
      transfer_size: 90,
    }
    :from_cache => Fetch { ..failed, cache: "disk", error: "net::ERR_FAILED" }
  }
}

type Blocked = Int where 0 <= it <= 1000
type Failures = List<(Failure, u8, Blocked)> where it.size <= 5

test "no long wait for a response is lost, and none changes another download's row" (
  pictures: Pictures,
  failures: Failures,
) {
  protocol = each("http/1.1", "h2")
  sent = over_six_connections(pictures) + [
    Fetch { url: "https://b/opener", began: 5, connect: 150, protocol: "h2" },
    Fetch { url: "https://b/sharer", began: 10, blocked: 146, wait: 5, protocol: "h2" },
  ]
  var failed = List<Fetch>(), expected = List<(Text, List<Int>)>()
  for id, (it, began, blocked) in failures {
    url = "https://{if id % 2 == 0 { "b" } else { "a" }}/lost{id}"
    failed.push(it.of(Fetch { url, began, blocked: F64(blocked), protocol }))
    if blocked >= 500 {
      expected.push(("lost{id}", [began, began, began + blocked, 0]))
    }
  }

  table = table_of(sent + failed)
  expect sheet.read_sheet(table).entries[..sent.size] == sheet.read_sheet(table_of(sent)).entries

  load = read_load(table)
  lost = load.recording.downloads.filter_map(it => {
    file = load.recording.files[it.file]
    figures: List<Int> = [it.found, it.start, it.end, file.bytes]
    if file.name.starts_with("lost") { (file.name, figures) } else { none }
  })

  expect lost.sorted() == expected
  expect load.notes.filter(it => it.contains("no response")).sorted()
    == expected.map(it => "{it.0} got no response.")
}

test "a preflight goes with the script that made its request" {
  load = load_of(preflight)
  expect load.notes == []
  expect outcome(load, []) == [4, 300, 911] and outcome(load, [1]) == [1, 50, 50]
}

// Chromium's export of a page whose tag.js hangs. Through monitor.js's wrapper, app.js fetches
// a.js, and two addresses on another host. One of those preflights refuses, so its request is never
// sent.
const third_parties: Str = embed "recorded/third_parties.har"

test "a real export's fetches and preflights go with their script, and not with a wrapper" {
  load = read_load(to_table(third_parties))
  names = load.recording.files.map(it => it.name)
  expect names == ["api", "tag.js", "monitor.js", "app.js", "cart", "a.js", "refused", "cart"]
  expect load.notes == ["tag.js got no response."]
  expect outcome(load, [2]) == [7, 1574, 1574]
  expect estimate(load, [3]).downloads.map(it => it.file) == [0, 1, 2]
}

type Role = sent | redirected | canceled | preflight
type Tick = u8 where it <= 6
data Call { role: Role, is_cart: Bool, began: Tick }
type Calls = List<Call> where it.size <= 7

// Each call has a script of its own, which has a redirect on the way if the call was redirected.
fn fetches_of(calls: [Call]) -> List<Fetch> {
  var fetches: List<Fetch> = [Fetch { url: "https://a/", wait: 5 }]
  for id, it in calls {
    url = if it.is_cart { "https://b/cart" } else { "https://b/user" }
    (script, began) = ("https://a/{id}.js", 100 + Int(it.began))
    fetches.push(Fetch { url: script, began: 10, wait: 5 })
    fetches.push(match it.role {
      :sent | :redirected => Fetch { url, began, blocked: 20, wait: 5, bare_initiator: script }
      :canceled => Fetch { url, began, bare_initiator: script, status: 0 }
      :preflight => Fetch {
        url,
        began,
        wait: 5,
        asked_by: url,
        kind: "preflight",
        transfer_size: 1000 + id,
      }
    })

    if it.role == :redirected {
      old_url = "https://a/old{id}"
      fetches.push(Fetch {
        url: old_url,
        began: 90,
        wait: 9,
        bare_initiator: script,
        redirects_to: url,
      })
    }
  }

  fetches
}

test "a preflight has the asker of the nearest request for its address, and changes no other's" (
  calls: Calls,
) {
  rows = sheet.read_sheet(table_of(fetches_of(calls))).entries
  requests =
    calls.map(it => if it.role == :preflight { Call { ..it, role: :canceled } } else { it })
  expect rows.filter(it => it.bytes == 0)
    == sheet.read_sheet(table_of(fetches_of(requests))).entries

  for id, it in calls {
    if it.role != :preflight { continue }
    var nearest = List<Size>()
    for gap in 0..=6 {
      for moment in [Int(it.began) - gap, Int(it.began) + gap] {
        for other, call in calls {
          if call.role != :preflight and call.is_cart == it.is_cart and call.began == moment {
            nearest.push(other)
          }
        }
      }
    }

    own = rows.first_where(row => row.bytes == 1000 + id) else panic("a preflight has a row")
    expect own.asked_by == match nearest.first() {
      none => [own.url].list()
      some(other) if calls[other].role == :canceled => [Text("https://a/{other}.js")].list()
      some(other) => rows.filter(row => row.url.starts_with("https://b/"))[
        calls[..other].count(call => call.role != :canceled)
      ].asked_by
    }
  }
}

test "a style sheet blocks the paint, though it's found through a worker's copy of the page" {
  load = load_of(service_worker)
  expect load.recording.files.map(it => it.blocks_paint) == [true, false, true]
  expect lazy.obstacle(load.recording, 2) == :blocker
  expect outcome(load, [])[1] == 1070 and outcome(load, [2])[1] == 60

  low = service_worker[..2] + [Fetch { ..service_worker[2], priority: "Low" }]
  expect blockers(table_of(low)) == ["shop.example"] and outcome(load_of(low), [])[1] == 60
}

// Chromium's export of a second visit to a site whose service worker passes every request on.
const through_worker: Str = embed "recorded/worker.har"

test "a real export's script, style sheet and import block the paint, and its worker's copies don't" {
  load = read_load(to_table(through_worker))
  files = load.recording.files
  expect files.filter(it => it.blocks_paint).map(it => it.name)
    == ["sw", "site.css", "a.js", "more.css"]
  expect files.filter(it => not it.blocks_paint).map(it => it.kind) == [:data, :data, :data, :data]
  expect outcome(load, [])[1] == 701
}
