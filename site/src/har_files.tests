// The HAR files that tests share. Every made-up one is a list of Fetch, which `har_of` writes out.
import json
import ./download { FileId }
import ./har
import ./load { Load, read_load }
import ./timeline { estimate }

// An entry of a HAR file. Whatever is none is left out of it. Times are in milliseconds.
pub data Fetch {
  url: Text,
  began: Int = 0,
  blocked: F64? = none,
  dns: F64? = none,
  connect: F64? = none,
  ssl: F64? = none,
  send: F64? = none,
  wait: F64? = none,
  receive: F64? = none,
  asked_by: Text? = none,        // The initiator's address, as Chromium gives it.
  stack: List<List<Text>> = [],  // The scripts in the initiator's stack, and then in its parents.
  bare_initiator: Text? = none,  // As WebPageTest gives it, in place of those two.
  referrer: Text? = none,
  cookie: Text? = none,
  kind: Text? = none,
  priority: Text? = none,
  protocol: Text? = none,
  connection_id: Text? = none,
  standard_connection: Text? = none,
  cache: Text? = none,
  page: Text? = none,
  status: Int? = none,
  error: Text? = none,
  redirects_to: Text? = none,
  transfer_size: Int? = none,
  body_size: Int? = none,
}

pub fn over(protocol: Str, fetches: [Fetch]) -> List<Fetch> {
  fetches.map(it => Fetch { ..it, protocol })
}

// With a `paint`, the log lists its first page, whose id is "one".
pub fn har_of(fetches: [Fetch], paint: Int? = none) -> Text {
  pages = paint.map(ms => "[\{\"id\": \"one\", \"pageTimings\": \{\"_startRender\": {ms}}}]")
  entries = "[{fetches.map(it => it.written()).join(", ")}]"
  "\{\"log\": {object([("pages", pages), ("entries", entries)]) else ""}}"
}

pub fn table_of(fetches: [Fetch]) -> Text { har.to_table(har_of(fetches)) }
pub fn load_of(fetches: [Fetch]) -> Load { read_load(table_of(fetches)) }

// How many downloads are left, and when the page is painted and fully loaded.
pub fn outcome(load: Load, struck: [FileId]) -> List<Int> {
  left = estimate(load, struck)
  [left.downloads.size, left.first_paint else panic("the page stays"), left.finish]
}

fn Fetch.written(self) -> Text {
  fraction = if @began % 1000 == 0 { "" } else { ".{(@began % 1000).zero_pad(3)}" }
  timings = object([
    ("blocked", member(@blocked)),
    ("dns", member(@dns)),
    ("connect", member(@connect)),
    ("ssl", member(@ssl)),
    ("send", member(@send)),
    ("wait", member(@wait)),
    ("receive", member(@receive)),
  ])
  initiator = object([("url", member(@asked_by)), ("stack", written_stack(@stack))])
  headers = @referrer.map(it => "[\{\"name\": \"Referer\", \"value\": \"{it}\"}]")
  cookies = @cookie.map(it => "[\{\"value\": \"{it}\"}]")
  response = object([
    ("status", member(@status)),
    ("_error", member(@error)),
    ("redirectURL", member(@redirects_to)),
    ("httpVersion", member(@protocol)),
    ("_transferSize", member(@transfer_size)),
    ("bodySize", member(@body_size)),
  ])
  object([
    ("startedDateTime", "\"2027-01-08T10:00:{(@began / 1000).zero_pad(2)}{fraction}+01:00\""),
    ("timings", timings),
    ("request", object([("url", json.encode(@url)), ("headers", headers), ("cookies", cookies)])),
    ("response", response),
    ("_initiator", if @bare_initiator is none { initiator } else { member(@bare_initiator) }),
    ("_resourceType", member(@kind)),
    ("_priority", member(@priority)),
    ("_connectionId", member(@connection_id)),
    ("connection", member(@standard_connection)),
    ("_fromCache", member(@cache)),
    ("pageref", member(@page)),
  ]) else panic("it has a time")
}

fn written_stack(stack: [List<Text>]) -> Text? {
  frames = (try stack.first()).map(it => "\{\"url\": \"{it}\"}")
  parent = written_stack(stack[1..]) else "null"
  "\{\"callFrames\": [{frames.join(", ")}], \"parent\": {parent}}"
}

fn member<T: json.Json>(value: T?) -> Text? { json.encode(try value) }

// It's none if all of its members are.
fn object(members: [(Str, Text?)]) -> Text? {
  given = members.filter_map(((name, value)) => "\"{name}\": {try value}")
  if given.is_empty() { none } else { "\{{given.join(", ")}}" }
}

// It has no sizes and no paint time.
pub const deferred_script: List<Fetch> = [
  Fetch { url: "https://shop/", receive: 100, priority: "VeryHigh" },
  Fetch { ..asked_at_100("theme.css"), receive: 400, priority: "VeryHigh" },
  Fetch { ..asked_at_100("ab.js"), receive: 700, priority: "High" },
  Fetch { ..asked_at_100("print.css"), receive: 1400, priority: "VeryLow" },
  Fetch { ..asked_at_100("app.js"), receive: 2800, priority: "Low" },
]

fn asked_at_100(name: Str) -> Fetch {
  Fetch { url: "https://shop/{name}", began: 100, bare_initiator: "https://shop/" }
}

const shop = "http://shop.example/"

// monitor.js wraps `fetch`, and app.js fetches products.json through it.
pub const wrapped_fetch: List<Fetch> = [
  Fetch { url: shop, wait: 50 },
  Fetch { url: "{shop}monitor.js", began: 60, wait: 140, asked_by: shop },
  Fetch { url: "{shop}app.js", began: 60, wait: 200, asked_by: shop },
  Fetch {
    url: "{shop}products.json",
    began: 270,
    wait: 830,
    stack: [["{shop}monitor.js", "{shop}app.js"]],
  },
]

// tag.js blocks the page for `blocked` ms, and then fails.
pub fn hung_script(blocked: F64) -> List<Fetch> {
  [
    Fetch { url: shop, wait: 50, kind: "document" },
    Fetch { url: "{shop}site.css", began: 60, wait: 140, kind: "stylesheet", asked_by: shop },
    Fetch {
      url: "http://tags.example/tag.js",
      began: 60,
      blocked,
      dns: -1,
      connect: -1,
      send: 0,
      wait: 0,
      receive: 0,
      asked_by: shop,
      kind: "script",
      priority: "High",
      status: 0,
      error: "net::ERR_EMPTY_RESPONSE",
    },
  ]
}

const cart = "http://api.example/cart"

// app.js fetches from another host, and the browser sends a preflight first.
pub const preflight: List<Fetch> = [
  Fetch { url: shop, wait: 50 },
  Fetch { url: "{shop}app.js", began: 60, wait: 240, asked_by: shop },
  Fetch { url: cart, began: 310, blocked: 301, wait: 300, asked_by: "{shop}app.js" },
  Fetch { url: cart, began: 311, wait: 300, kind: "preflight", asked_by: cart },
]

// A service worker's own fetch of the page is listed too, and ends first.
pub const service_worker: List<Fetch> = [
  Fetch { url: shop, wait: 55, receive: 5, kind: "document" },
  Fetch { url: shop, began: 2, wait: 50, kind: "fetch", asked_by: "{shop}sw.js" },
  Fetch { url: "{shop}site.css", began: 70, wait: 1000, kind: "stylesheet", asked_by: shop },
]

// Chromium's own export of a small HTTP/1.1 site, less most headers and its server's address. The
// first request is redirected to /en/#top. The page was painted at 368 ms, soon after app.js came.
pub const real_export: Str = embed "recorded/chromium.har"

// Chromium's export of a page whose tag.js hangs. Through monitor.js's wrapper, app.js fetches
// a.js, and two addresses on another host. One of those preflights refuses, so its request is never
// sent.
pub const third_parties: Str = embed "recorded/third_parties.har"

// Chromium's export of a second visit to a site whose service worker passes every request on.
pub const through_worker: Str = embed "recorded/worker.har"
