import ./download { FileId }
import ./examples {
  Fetch, deferred_script, har_of, hung_script, preflight, service_worker, wrapped_fetch,
}
import ./lazy
import ./load { read_load }
import ./sheet
import ./timeline { estimate }

fn entry(
  ms: Str,
  link: Str,
  timings: Str,
  more: Str = "",
  response: Str = "",
  headers: Str = "",
) -> Text {
  """
    \{{more} "startedDateTime": "2027-01-08T10:00:00.{ms}+01:00", "timings": \{{timings}},
    "request": \{"url": "{link}", "headers": [{headers}]},
    "response": \{{response} "httpVersion": "h2", "bodySize": -1}}
    """
}

test "a browser's export becomes a table" {
  entries = [
    entry(
      "100",
      "https://a/",
      `"blocked": 2, "dns": 10, "connect": 30, "ssl": 20, "wait": 8`,
      response: `"redirectURL": "/en",`,
    ),
    entry(
      "150",
      "https://a/en",
      `"dns": -1, "send": 0.4, "wait": 49.4, "receive": 20`,
      more: `"_resourceType": "document",`,
      response: `"_transferSize": 900,`,
    ),
    entry(
      "210",
      "https://b/x,y.js",
      `"connect": 50, "wait": 10, "receive": 10`,
      more: `"_initiator": {"url": "https://a/en"},`,
    ),
    entry(
      "215",
      "https://b/z.css",
      `"blocked": 46, "wait": 9, "receive": 5`,
      headers: `{"name": "Referer", "value": "https://a/en"}`,
    ),
    entry(
      "300",
      "https://b/api",
      `"blocked": 7, "wait": 3`,
      more: `"_initiator": {"stack": {"callFrames": [], "parent": {"callFrames": [{"url": "https://b/x,y.js"}]}}},`,
    ),
    entry("310", "data:image/png,", ""),
    entry("900", "https://a/next", "", more: `"pageref": "two",`),
  ]
  pages = `[{"id": "one", "pageTimings": {"_startRender": 190}}]`
  table = to_table("\{\"log\": \{\"pages\": {pages}, \"entries\": [{entries.join(",")}]}}")
  expect table.lines()[1..] == [
    "https://a/,,0,0,2,40,50,50,,h2",
    "https://a/en,https://a/,900,50,50,0,100,120,document,h2",
    `"https://b/x,y.js",https://a/en,0,110,110,50,170,180,,h2`,
    "https://b/z.css,https://a/en,0,115,115,46,170,175,,h2",
    `https://b/api,"https://b/x,y.js",0,200,207,0,210,210,,h2`,
    "first paint,190",
  ]
  expect read_load(table).recording.files.map(it => it.askers) == [[], [0], [1], [1], [2]]
}

test "a request that's blocked long after its connection has opened isn't waiting for setup" {
  first = entry("000", "https://a/1", `"connect": 50`)
  second = entry("010", "https://a/2", `"blocked": 300`)
  table = to_table("\{\"log\": \{\"entries\": [{first}, {second}]}}")
  expect table.lines()[2] == "https://a/2,,0,10,310,0,310,310,,h2"
}

test "two redirects to one address each ask for their own download of it, or share the only one" {
  redirect = `"redirectURL": "/lib.js",`
  entries = [
    entry("000", "https://a/", `"wait": 50`),
    entry("100", "https://a/old.js", `"wait": 50`, response: redirect),
    entry("150", "https://a/lib.js", `"wait": 50`),
    entry("300", "https://a/latest.js", `"wait": 50`, response: redirect),
    entry("350", "https://a/lib.js", `"wait": 50`),
  ]
  expect left_without([1], entries) == [0, 3, 4]
  expect left_without([3], entries) == [0, 1, 2]
  expect left_without([1], entries[..4]) == [0, 3, 2]
  expect left_without([1, 3], entries) == [0]
}

test "a file that the page asks for itself stays without a redirect to it" {
  by_page = `"_initiator": "https://a/",`
  entries = [
    entry("000", "https://a/", `"wait": 50`),
    entry(
      "100",
      "https://a/old.js",
      `"wait": 50`,
      more: by_page,
      response: `"redirectURL": "/lib.js",`,
    ),
    entry("150", "https://a/lib.js", `"wait": 50`, more: by_page),
    entry("300", "https://a/lib.js", `"wait": 50`, more: by_page),
  ]
  expect left_without([1], entries) == [0, 3]
  expect left_without([1], entries[..3]) == [0]
}

test "redirects that end together don't take the same download, or one that began before them" {
  redirect = `"redirectURL": "/lib.js",`
  entries = [
    entry("095", "https://a/lib.js", `"wait": 50`),
    entry("100", "https://a/old.js", `"wait": 5`, response: redirect),
    entry("100", "https://a/latest.js", `"wait": 5`, response: redirect),
    entry("900", "https://a/lib.js", `"wait": 50`),
    entry("150", "https://a/lib.js", `"wait": 50`),
    entry("160", "https://a/lib.js", `"wait": 50`),
  ]
  expect left_without([1], entries) == [0, 2, 4, 5]
  expect left_without([1, 2], entries) == [0, 5]
}

fn left_without(struck: [FileId], entries: [Text]) -> List<FileId> {
  estimate(read_load(table_of(entries)), struck).downloads.map(it => it.file)
}

fn table_of(entries: [Text]) -> Text {
  to_table("\{\"log\": \{\"entries\": [{entries.join(",")}]}}")
}

test "a request shares a setup if it's let go within 20 ms of that, on a shared connection" {
  (protocol, blocked, start, setup) =
    each(("h2", 60, 10, 60), ("h2", 61, 71, 0), ("http/1.1", 60, 70, 0))
  entries = [
    entry("000", "https://a/1", `"connect": 50`),
    entry("010", "https://a/2", "\"blocked\": {blocked}, \"receive\": 5"),
  ]
  second = read_load(table_of(entries.map(it => it.replace("h2", protocol)))).recording.downloads[1]
  expect second.start == start and second.setup() == setup
}

test "a request over http shares no setup and no connection with one over https" {
  (protocol, first_timings) = each(("h2", `"connect": 50`), ("http/1.1", `"wait": 90`))
  entries = [
    entry("000", "http://a/1", first_timings, more: `"_connectionId": "7",`),
    entry("010", "https://a/2", `"blocked": 45, "wait": 5`, more: `"_connectionId": "7",`),
  ]
  downloads = read_load(table_of(entries.map(it => it.replace("h2", protocol)))).recording.downloads
  expect downloads[0].end == (if protocol == "h2" { 50 } else { 90 }) and downloads[1].start == 55
}

test "times count from the earliest request, wherever that is in the file" {
  table =
    table_of([entry("300", "https://a/2", `"wait": 5`), entry("100", "https://a/1", `"wait": 5`)])
  expect read_load(table).recording.downloads.map(it => it.start) == [0, 200]
}

test "a size is what was transferred, or else the body's" {
  (response, bytes) = each(("", 700), (`"_transferSize": 900,`, 900))
  table = table_of([entry("000", "https://a/", "", response: response).replace(": -1", ": 700")])
  expect read_load(table).recording.files[0].bytes == bytes
}

expect to_table(each(`{"log": `, `{}`, `{"log": {"entries": [3]}}`)) fails Problem { .. }

fn blockers(table: Str) -> List<Text> {
  read_load(table).recording.files.filter(it => it.blocks_paint).map(it => it.name)
}

test "scripts and style sheets of low priority aren't guessed to block the paint" {
  table = to_table(har_of(deferred_script)) + each("", "first paint,3000")
  expect blockers(table) == ["shop", "theme.css", "ab.js"]
}

type Extension = html | js | css | png

table Priority | written: Str?   | is_low: Bool {
  missing      | none            | false
  very_high    | "VeryHigh"      | false
  medium       | "Medium"        | false
  unknown      | "Lowish, maybe" | false
  low          | "Low"           | true
  very_low     | "VeryLow"       | true
  lowest       | "Lowest"        | true
  small        | "verylow"       | true
  capitals     | "LOW"           | true
}

data DrawnFile { extension: Extension, priority: Priority, asker: u8 }
type DrawnFiles = List<DrawnFile> where it.size <= 12

test "priorities take away just the low scripts and style sheets, and what blocked for them" (
  drawn: DrawnFiles,
  paint: u8?,
) {
  var fetches = List<Fetch>()
  for id, it in drawn {
    fetches.push(Fetch {
      path: "{id}.{it.extension.name}",
      priority: it.priority.written.map(name => Text(name)),
      start: id * 10,
      end: id * 10 + 10,
      asker: if id == 0 { none } else { fetches[Int(it.asker) % id].path },
    })
  }

  if fetches.is_empty() { return }
  paint_row = paint.map(ms => "first paint,{ms}") else ""
  files = read_load(to_table(har_of(fetches)) + paint_row).recording.files
  usual = blockers(to_table(har_of(fetches.map(it => Fetch { ..it, priority: none }))) + paint_row)
  for id, file in files {
    is_deferred = drawn[id].priority.is_low and drawn[id].extension is :js | :css
    finder = file.askers.first() else 0
    is_needed = finder == 0 or files[finder].blocks_paint
    expect file.blocks_paint == (usual.has(file.name) and not is_deferred and is_needed)
  }
}

// Chromium's own export of a small HTTP/1.1 site, less most headers and its server's address. The
// first request is redirected to /en/#top. The page was painted at 368 ms, soon after app.js came.
const real_export: Str = embed "recorded/chromium.har"

test "a real export's redirect leads to its page, whose style sheet and script block the paint" {
  load = read_load(to_table(real_export))
  expect estimate(load, [0]).downloads.map(it => it.file) == []
  expect estimate(load, []).first_paint == 333
}

// p9.gif was queued behind six others. Loaded again without hero.gif, the site was 188 ms quicker.
test "a real export's queue is put down to its host's six connections, and moves up" {
  load = read_load(to_table(real_export))
  expect load.recording.hosts.map(it => it.limit) == [6] and load.notes == []
  expect load.recording.files[4].name == "hero.gif" and load.recording.files[12].name == "p9.gif"
  expect load.recording.downloads[12].start - load.recording.downloads[12].ready == 299
  expect estimate(load, [4]).download_of(12)?.start == 436
}

// A picture that the page asks for at once. Its end is reported `lag` ms after it really came.
type Lag = u8 where it <= 15
type Length = u8 where 20 <= it <= 80
data Picture { length: Length, lag: Lag }
type Pictures = List<Picture> where 7 <= it.size <= 30

// What a browser exports after fetching them over six connections.
fn over_six_connections(pictures: [Picture]) -> List<Text> {
  var free_at = List.filled(6, 0), entries = List<Text>()
  for id, it in pictures {
    start = free_at.min() else panic("there are six")
    connection = free_at.find(start) else panic("it's one of them")
    free_at[connection] = start + it.length
    timings = "\"blocked\": {start}, \"wait\": {it.length - 5}, \"receive\": {5 + it.lag}"
    more = "\"_connectionId\": \"{connection + 1}\","
    entries.push(entry("000", "https://a/{id}.png", timings, more: more).replace("h2", "http/1.1"))
  }

  entries
}

test "a queue for six connections is seen as that, however late the ends are reported" (
  pictures: Pictures,
) {
  load = read_load(table_of(over_six_connections(pictures)))
  expect load.recording.hosts[0].limit == 6 and load.notes == []
  for id, it in load.recording.downloads {
    expect it.held() == 0 and 0 <= it.end - it.start - pictures[id].length <= pictures[id].lag
  }
}

test "downloads that share a connection, or don't name one, keep their ends" (pictures: Pictures) {
  (written, instead) = each(
    ("http/1.1", "h2"),
    ("_connectionId", "connection"),
    ("_connectionId", `_connectionId": "0", "connection`),
  )
  entries = over_six_connections(pictures).map(it => it.replace(written, instead))
  expect read_load(table_of(entries)).recording.downloads.map(it => it.end - it.start)
    == pictures.map(it => Int(it.length + it.lag))
}

test "downloads whose connection is 0 don't cut each other short" {
  entries = [
    entry("000", "https://a/", `"wait": 100`, more: `"_connectionId": "7",`),
    entry("100", "https://a/a.js", `"wait": 400`, more: `"_connectionId": "0",`),
    entry("200", "https://a/b.js", `"wait": 100`, more: `"_connectionId": "0",`),
  ]
  recording = read_load(table_of(entries.map(it => it.replace("h2", "http/1.1")))).recording
  expect recording.downloads.map(it => it.end) == [100, 500, 300]
}

// An entry that never reached the network.
table Bypass | fields: Str               | response: Str                        | phase: Str {
  memory     | `"_fromCache": "memory",` | `"status": 200,`                     | "receive"
  disk       | `"_fromCache": "disk", "_connectionId": "1",` | `"status": 200,` | "wait"
  canceled   | ""                        | `"status": 0,`                       | "blocked"
}

fn network_part(entries: [Text]) -> List<(Text, Size, List<Int>)> {
  recording = read_load(table_of(entries)).recording
  recording.downloads.filter(it => recording.files[it.file].name.ends_with(".png")).map(it => {
    times: List<Int> = [it.found, it.ready, it.start, it.sent, it.end]
    (recording.files[it.file].name, recording.hosts[it.host].limit, times)
  })
}

test "what never reached the network changes no other download's waits or limit" (
  pictures: Pictures,
  others: List<(Bypass, u8, Lag)>,
) {
  sent = over_six_connections(pictures)
  unsent = others.map(((it, began, length)) => {
    timings = "\"{it.phase}\": {length}"
    entry(began.zero_pad(3), "https://a/icon", timings, more: it.fields, response: it.response)
      .replace("h2", "http/1.1")
  })

  expect network_part(unsent + sent) == network_part(sent)
  expect read_load(table_of(unsent + sent)).notes == []
  expect read_load(table_of(unsent + sent)).recording.files.size
    == pictures.size + others.count(it => it.0 != :canceled)
}

test "a request shares a setup, though an earlier one came from the cache" {
  recording = read_load(table_of([
    entry("000", "https://a/1", "", more: `"_fromCache": "memory",`),
    entry("005", "https://a/2", `"connect": 150`),
    entry("010", "https://a/3", `"blocked": 146, "wait": 5`),
  ])).recording
  expect recording.downloads[2].start == 10 and recording.downloads[2].setup() == 146
}

test "all who wait for a shared connection wait for setup, wherever its opener is listed" (
  others: List<(Length, Bool)>,
  place: u8,
) {
  var entries = others.map(((began, is_cached)) => if is_cached {
    entry((began - 20).zero_pad(3), "https://a/kept", "", more: `"_fromCache": "disk",`)
  } else {
    entry(began.zero_pad(3), "https://a/new", "\"blocked\": {101 - began}")
  })

  entries.insert(Int(place) % (others.size + 1), entry("010", "https://a/new", `"connect": 90`))
  recording = read_load(table_of(entries)).recording
  for it in recording.downloads {
    expect it.start == it.found
    expect (it.setup() > 0) == (recording.files[it.file].name == "new")
  }
}

test "a damaged export is refused or estimated, and nothing panics" (at: u16, instead: Text) {
  parts = real_export.split(':').list().map(it => Text(it))
  var damaged = copy parts
  damaged[Int(at) % parts.size] = each(instead, "9", "-", "1e9") + parts[Int(at) % parts.size]
  load = read_load(to_table(damaged.join(":"))) catch _ { return }
  expect estimate(load, []).downloads == load.recording.downloads
}

// How many downloads are left, and when the page is painted and fully loaded.
fn outcome(har: Str, struck: [FileId]) -> List<Int> {
  left = estimate(read_load(to_table(har)), struck)
  [left.downloads.size, left.first_paint else panic("the page stays"), left.finish]
}

test "a script that wraps fetch doesn't ask for another script's request" {
  expect read_load(to_table(wrapped_fetch)).recording.files[3].askers == [2]
  expect outcome(wrapped_fetch, [1]) == [3, 260, 1100]
  expect outcome(wrapped_fetch, [2]) == [2, 200, 200]
}

fn stack_of(urls: [Text], parent: Str = "null") -> Text {
  frames = urls.map(it => "\{\"url\": \"{it}\"}")
  "\{\"callFrames\": [{frames.join(",")}], \"parent\": {parent}}"
}

test "of scripts that began together, the asker is the later in the file, wherever its frame is" {
  (monitor, app) = ("http://shop.example/monitor.js", "http://shop.example/app.js")
  (stack, asker) = each(
    (stack_of([app, monitor]), 2),
    (stack_of([monitor, app, monitor]), 2),
    (stack_of([monitor, "http://other.example/x.js"]), 1),
  )
  har = wrapped_fetch.cut_text(`{"callFrames"`).0 + stack + "}}]}}"
  expect read_load(to_table(har)).recording.files[3].askers == [asker]
}

type Script = a | b | c | d
type Soon = u8 where it <= 3
data ScriptEntry { script: Script, began: Soon, is_canceled: Bool }
type ScriptEntries = List<ScriptEntry> where it.size <= 6
type Frames = List<Script> where it.size <= 4

fn Script.url(self) -> Text { "https://a/{@name}.js" }

test "a request goes with the script in its stack that began last, and with no other" (
  drawn: ScriptEntries,
  frames: Frames,
  parent: Frames,
) {
  fragment = each("", "#main")
  stack =
    stack_of(frames.map(it => it.url() + fragment), parent: stack_of(parent.map(it => it.url())))
  var entries: List<Text> = [
    entry("000", "https://a/", `"wait": 50`),
    entry("500", "https://a/data", `"wait": 50`, more: "\"_initiator\": \{\"stack\": {stack}},"),
  ]
  for it in drawn {
    (timings, response) = if it.is_canceled { ("", `"status": 0,`) } else { (`"wait": 50`, "") }
    entries.push(entry("10{it.began}", it.script.url(), timings, response: response))
  }

  var loaded = List<Script>()
  for moment in 0..=3 {
    for it in drawn {
      if it.began == moment and not it.is_canceled and not loaded.has(it.script) {
        loaded.push(it.script)
      }
    }
  }

  asker = loaded.last_where(it => frames.has(it)) else frames.first() else parent.first()
  files = read_load(table_of(entries)).recording.files
  for script in loaded {
    copies =
      List.filled_by(files.size, id => FileId(id)).filter(id => files[id].url == script.url())
    expect left_without(copies, entries).has(files.size - 1) == (asker != script)
  }
}

test "a script that hangs and then fails holds up the paint, with a note" {
  (blocked, end) = each((3000, 3060), (500, 560))
  har = hung_script.replace("3000", "{blocked}")
  load = read_load(to_table(har))
  expect load.recording.downloads.map(it => (it.start, it.end)) == [(0, 50), (60, 200), (60, end)]
  expect load.notes == ["tag.js got no response."]
  expect outcome(har, []) == [3, end, end] and outcome(har, [2]) == [2, 200, 200]
}

test "a request that fails unsent in under 500 ms is left out" {
  har = hung_script.replace("3000", each("499", "499.9"))
  expect outcome(har, []) == [2, 200, 200] and read_load(to_table(har)).notes == []
}

table Failure | fields: Str             | response: Str {
  plain       | ""                      | ""
  aborted     | `"_connectionId": "1",` | `"_error": "net::ERR_ABORTED",`
  timed_out   | `"_connectionId": "2",` | `"_error": "net::ERR_TIMED_OUT", "_transferSize": 90,`
  from_cache  | `"_fromCache": "disk",` | `"_error": "net::ERR_FAILED",`
}

type Blocked = Int where 0 <= it <= 1000
type Failures = List<(Failure, u8, Blocked)> where it.size <= 5

test "no long wait for a response is lost, and none changes another download's row" (
  pictures: Pictures,
  failures: Failures,
) {
  protocol = each("http/1.1", "h2")
  sent = over_six_connections(pictures) + [
    entry("005", "https://b/opener", `"connect": 150`),
    entry("010", "https://b/sharer", `"blocked": 146, "wait": 5`),
  ]
  var failed = List<Text>(), expected = List<(Text, List<Int>)>()
  for id, (it, began, blocked) in failures {
    link = "https://{if id % 2 == 0 { "b" } else { "a" }}/lost{id}"
    response = "\"status\": 0, {it.response}"
    failed.push(
      entry(began.zero_pad(3), link, "\"blocked\": {blocked}", more: it.fields, response: response)
        .replace("h2", protocol)
    )
    if blocked >= 500 {
      expected.push(("lost{id}", [began, began, began + blocked, 0]))
    }
  }

  table = table_of(sent + failed)
  expect sheet.read_sheet(table).entries[..sent.size] == sheet.read_sheet(table_of(sent)).entries

  load = read_load(table)
  lost = load.recording.downloads.filter_map(it => {
    file = load.recording.files[it.file]
    figures: List<Int> = [it.found, it.start, it.end, file.bytes]
    if file.name.starts_with("lost") { (file.name, figures) } else { none }
  })

  expect lost.sorted() == expected
  expect load.notes.filter(it => it.contains("no response")).sorted()
    == expected.map(it => "{it.0} got no response.")
}

test "a preflight goes with the script that made its request" {
  expect read_load(to_table(preflight)).notes == []
  expect outcome(preflight, []) == [4, 300, 911] and outcome(preflight, [1]) == [1, 50, 50]
}

// Chromium's export of a page whose tag.js hangs. Through monitor.js's wrapper, app.js fetches
// a.js, and two addresses on another host. One of those preflights refuses, so its request is never
// sent.
const third_parties: Str = embed "recorded/third_parties.har"

test "a real export's fetches and preflights go with their script, and not with a wrapper" {
  load = read_load(to_table(third_parties))
  names = load.recording.files.map(it => it.name)
  expect names == ["api", "tag.js", "monitor.js", "app.js", "cart", "a.js", "refused", "cart"]
  expect load.notes == ["tag.js got no response."]
  expect outcome(third_parties, [2]) == [7, 1574, 1574]
  expect estimate(load, [3]).downloads.map(it => it.file) == [0, 1, 2]
}

type Role = sent | redirected | canceled | preflight
type Tick = u8 where it <= 6
data Call { role: Role, is_cart: Bool, began: Tick }
type Calls = List<Call> where it.size <= 7

// Each call has a script of its own, which has a redirect on the way if the call was redirected.
fn entries_of(calls: [Call]) -> List<Text> {
  var entries: List<Text> = [entry("000", "https://a/", `"wait": 5`)]
  for id, it in calls {
    link = if it.is_cart { "https://b/cart" } else { "https://b/user" }
    by_script = "\"_initiator\": \"https://a/{id}.js\","
    entries.push(entry("010", "https://a/{id}.js", `"wait": 5`))
    entries.push(match it.role {
      :sent | :redirected =>
        entry("10{it.began}", link, `"blocked": 20, "wait": 5`, more: by_script)
      :canceled => entry("10{it.began}", link, "", more: by_script, response: `"status": 0,`)
      :preflight => entry(
        "10{it.began}",
        link,
        `"wait": 5`,
        more: "\"_resourceType\": \"preflight\", \"_initiator\": \{\"url\": \"{link}\"},",
        response: "\"_transferSize\": {1000 + id},",
      )
    })

    if it.role == :redirected {
      target = "\"redirectURL\": \"{link}\","
      entries.push(
        entry("090", "https://a/old{id}", `"wait": 9`, more: by_script, response: target)
      )
    }
  }

  entries
}

test "a preflight has the asker of the nearest request for its address, and changes no other's" (
  calls: Calls,
) {
  rows = sheet.read_sheet(table_of(entries_of(calls))).entries
  requests =
    calls.map(it => if it.role == :preflight { Call { ..it, role: :canceled } } else { it })
  expect rows.filter(it => it.bytes == 0)
    == sheet.read_sheet(table_of(entries_of(requests))).entries

  for id, it in calls {
    if it.role != :preflight { continue }
    var nearest = List<Size>()
    for gap in 0..=6 {
      for moment in [Int(it.began) - gap, Int(it.began) + gap] {
        for other, call in calls {
          if call.role != :preflight and call.is_cart == it.is_cart and call.began == moment {
            nearest.push(other)
          }
        }
      }
    }

    own = rows.first_where(row => row.bytes == 1000 + id) else panic("a preflight has a row")
    expect own.asked_by == match nearest.first() {
      none => [own.url].list()
      some(other) if calls[other].role == :canceled => [Text("https://a/{other}.js")].list()
      some(other) => rows.filter(row => row.url.starts_with("https://b/"))[
        calls[..other].count(call => call.role != :canceled)
      ].asked_by
    }
  }
}

test "a style sheet blocks the paint, though it's found through a worker's copy of the page" {
  recording = read_load(to_table(service_worker)).recording
  expect recording.files.map(it => it.blocks_paint) == [true, false, true]
  expect lazy.obstacle(recording, 2) == :blocker
  expect outcome(service_worker, [])[1] == 1070 and outcome(service_worker, [2])[1] == 60

  low = service_worker.replace(`"stylesheet",`, `"stylesheet","_priority":"Low",`)
  expect blockers(to_table(low)) == ["shop.example"] and outcome(low, [])[1] == 60
}

// Chromium's export of a second visit to a site whose service worker passes every request on.
const through_worker: Str = embed "recorded/worker.har"

test "a real export's script, style sheet and import block the paint, and its worker's copies don't" {
  files = read_load(to_table(through_worker)).recording.files
  expect files.filter(it => it.blocks_paint).map(it => it.name)
    == ["sw", "site.css", "a.js", "more.css"]
  expect files.filter(it => not it.blocks_paint).map(it => it.kind) == [:data, :data, :data, :data]
  expect outcome(through_worker, [])[1] == 701
}
