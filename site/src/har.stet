// Turns a HAR file, as a browser's Network panel exports it, into a table. Headers, cookies and
// bodies are left behind, and the person gets something that she can edit.
import csv
import json
import time
import url
import ./address { Origin }
import ./cells
import ./entry { Problem }
import ./preflights

// A request that got no response is `hung` if it waited long enough to have been sent. Otherwise
// it's `unsent`, and gets no row, though its preflight may.
type Outcome = answered | hung | unsent

// Its moments are in milliseconds from the file's earliest request.
data Request {
  url: Text,
  initiator: Text,
  // The scripts that were on the stack when it was made.
  callers: List<Text>,
  redirects_to: Text,
  // It's empty until `name_askers` has weighed the three above, for all of the requests.
  asked_by: Text = "",
  size: Text,
  found: F64,
  start: F64,
  sent: F64,
  first_byte: F64,
  end: F64,
  kind: Text,
  protocol: Text,
  priority: Text,
  connection: Text,
  outcome: Outcome,
}

const usual_columns: List<Text> = [
  "url", "asked by", "size", "found", "start", "setup", "first byte", "end", "type", "protocol",
]

// These come last, and are left off the table's end while they're blank.
const rare_columns: List<Text> = ["browser priority", "no response"]

// A request that starts later than this after its connection opened was waiting for something else.
const sharing_ms = 20.0

// A request that failed sooner than this, with no sign of being sent, was canceled or blocked.
const hang_ms = 500.0

pub fn is_har(text: Str) -> Bool { text.trim().starts_with("\{") }

pub fn to_table(text: Str) -> Text fails Problem {
  file = json.parse(text) catch _ {
    fail Problem { message: "This looks like a HAR file, but it's damaged or cut short." }
  }

  log = file.at("log")
  var requests = read_requests(log)
  name_askers(edit requests)
  requests.retain(it => it.outcome != :unsent)
  share_setups(edit requests)
  end_before_reuse(edit requests)

  rows = requests.map(it => it.cells())
  header = header_for(rows)
  var writer = csv.Writer.for_programs(',', line_ending: :lf)
  writer.write_row(header)
  for row in rows { writer.write_row(row[..header.size]) }
  if log.at("pages").item(0).at("pageTimings").at("_startRender").as_float() is some(paint)
      and paint > 0.0 {
    writer.write_row(["first paint", paint.to_fixed(0)])
  }

  writer.take_text()
}

fn header_for(rows: [List<Text>]) -> List<Text> {
  var header = usual_columns + rare_columns
  while header.size > usual_columns.size and rows.all(row => row[header.size - 1].is_empty()) {
    _ = header.pop()
  }

  header
}

// A log may go on over several pages, and only its first is read.
fn read_requests(log: json.Node) -> List<Request> fails Problem {
  none_found = Problem { message: "This isn't a HAR file with any downloads in it." }
  page = log.at("pages").item(0).at("id").as_text()
  var entries = List<(json.Node, Moment)>()
  for entry in log.at("entries").as_list() else fail none_found {
    began = time.parse(text_at(entry, "startedDateTime")) else continue
    is_on_page = page is none or (entry.at("pageref").as_text() else page) == page
    if is_on_page and url_of(entry).starts_with("http") { entries.push((entry, began)) }
  }

  origin =
    entries.filter(it => outcome_of(it.0) != :unsent).map(it => it.1).min() else fail none_found
  entries.map(((entry, began)) => read_request(entry, F64((began - origin).ms())))
}

fn read_request(entry: json.Node, found: F64) -> Request {
  response = entry.at("response")
  outcome = outcome_of(entry)
  (blocked, hung) = if outcome == :hung {
    (0.0, phase(entry, "blocked"))
  } else {
    (phase(entry, "blocked"), 0.0)
  }

  start = found + blocked
  sent = start + phase(entry, "dns") + phase(entry, "connect")
  first_byte = sent + phase(entry, "send") + phase(entry, "wait") + hung
  Request {
    url: url_of(entry),
    initiator: initiator_of(entry),
    callers: callers_of(entry),
    redirects_to: redirect_of(entry),
    size: if outcome == :answered { size_of(entry) } else { "0" },
    found,
    start,
    sent,
    first_byte,
    end: first_byte + phase(entry, "receive"),
    kind: text_at(entry, "_resourceType"),
    protocol: text_at(response, "httpVersion"),
    priority: text_at(entry, "_priority"),
    // The standard field, "connection", often has just the server's port.
    connection: text_at(entry, "_connectionId"),
    outcome,
  }
}

fn size_of(entry: json.Node) -> Text {
  if entry.at("_fromCache").as_text() is some(cache) { return "({cache} cache)" }
  response = entry.at("response")
  bytes = response.at("_transferSize").as_int() else response.at("bodySize").as_int() else 0
  "{max(0, bytes)}"
}

// Chromium calls all of a request's time blocked if no response came, whether or not it was sent.
fn outcome_of(entry: json.Node) -> Outcome {
  is_unanswered = entry.at("response").at("status").as_int() == 0
    and ["dns", "connect", "send", "wait", "receive"].all(name => phase(entry, name) == 0.0)
  if not is_unanswered { return :answered }
  if phase(entry, "blocked") < hang_ms { :unsent } else { :hung }
}

// A phase that didn't happen is written as -1.
fn phase(entry: json.Node, name: Str) -> F64 {
  max(0.0, entry.at("timings").at(name).as_float() else 0.0)
}

fn text_at(node: json.Node, name: Str) -> Text { node.at(name).as_text() else "" }

fn url_of(entry: json.Node) -> Text { address.normal(text_at(entry.at("request"), "url")) }

fn redirect_of(entry: json.Node) -> Text {
  target = text_at(entry.at("response"), "redirectURL")
  if target.is_empty() {
    ""
  } else {
    address.normal(url.resolve(url_of(entry), target) else target)
  }
}

// WebPageTest gives an address, and Chrome gives one or a script's stack. Others have only a
// referrer.
fn initiator_of(entry: json.Node) -> Text {
  initiator = entry.at("_initiator")
  if (initiator.as_text() else initiator.at("url").as_text()) is some(named) { return named }

  var stack = initiator.at("stack")
  while stack.has_value() {
    script = text_at(stack.at("callFrames").item(0), "url")
    if not script.is_empty() { return script }
    stack = stack.at("parent")
  }

  for field in entry.at("request").at("headers").as_list() else return "" {
    if text_at(field, "name").equals_no_case_ascii("referer") { return text_at(field, "value") }
  }

  ""
}

// An initiator that has an address has named the asker, whatever its stack says.
fn callers_of(entry: json.Node) -> List<Text> {
  initiator = entry.at("_initiator")
  if initiator.at("url").as_text() is not none { return [] }
  frames = initiator.at("stack").at("callFrames").as_list() else return []
  frames.map(frame => address.normal(text_at(frame, "url")))
}

// A request's asker is the first of these that it has:
// 1. A redirect that led to it, since a target repeats its redirect's initiator and stack.
// 2. The script on its stack that began to load last. One that wraps `fetch` is on the stack of
//    others' requests, but to do that it has to have come before them.
// 3. Its initiator.
// A preflight goes by its request's, since Chromium gives it its own address as its initiator. That
// request may be unsent, so those have to be among `requests`.
fn name_askers(edit requests: List<Request>) {
  redirects = redirects_by_target(requests)
  ranks = loading_ranks(requests)
  served = requests_by_preflight(requests)
  for id in 0..requests.size {
    own = served.get(id) else id
    requests[id].asked_by = redirects.get(own)?.join(" + ")
      else requests[own].callers.filter(it => ranks.has(it)).max_by(it => ranks[it])
      else requests[own].initiator
  }
}

// The addresses of the redirects that led to each request. A redirect led to just one request for
// its target. That's the nearest to its end, preferring those that aren't preflights, were sent,
// didn't begin before it and that no other led to.
fn redirects_by_target(requests: [Request]) -> Map<Size, List<Text>> {
  var led_by = Map<Size, List<Text>>()
  for from, redirect in requests {
    if redirect.redirects_to.is_empty() or redirect.outcome == :unsent { continue }
    var targets = List<Size>()
    for id, it in requests {
      if id != from and it.url == redirect.redirects_to { targets.push(id) }
    }

    next = targets.min_by(id => {
      it = requests[id]
      gap = (it.found - redirect.end).abs()
      (it.is_preflight(), it.outcome == :unsent, it.found < redirect.found, led_by.has(id), gap)
    }) else continue

    led_by.get_or_insert(next, []).push(redirect.url)
  }

  led_by
}

// The addresses that get a row, ranked by when they first began to load.
fn loading_ranks(requests: [Request]) -> Map<Text, Size> {
  var ranks = Map<Text, Size>()
  for rank, it in requests.sorted_by(it => it.found) {
    if it.outcome != :unsent and not ranks.has(it.url) { ranks[it.url] = rank }
  }

  ranks
}

fn requests_by_preflight(requests: [Request]) -> Map<Size, Size> {
  var by_address = Map<Text, List<Size>>(), served = Map<Size, Size>()
  for id, it in requests {
    if not it.is_preflight() { by_address.get_or_insert(it.url, []).push(id) }
  }

  for id, it in requests {
    if not it.is_preflight() { continue }
    alike = by_address.get(it.url) else continue
    served[id] = preflights.request_of(id, alike, other => requests[other].found)
      else panic("an address is listed with its first request")
  }

  served
}

// A HAR file calls a request blocked while another is opening the connection that they'll share.
// That wait is really for the connection's setup.
fn share_setups(edit requests: List<Request>) {
  var openings = Map<Origin?, (F64, F64)>()
  for id in connected_in_order(requests) {
    edit request = requests[id]
    if not cells.is_multiplexed(request.protocol) { continue }
    (began, opened) = openings.get_or_insert(request.host(), (request.start, request.sent))
    if began < opened and request.found < opened and began <= request.start <= opened + sharing_ms {
      request.start = max(request.found, began)
    }
  }
}

// Chromium reports an end a little late, when the connection may have gone on to the next request.
// Left like that, a host would seem to have more connections than it does.
fn end_before_reuse(edit requests: List<Request>) {
  var last_on = Map<(Origin?, Text), Int>()
  for id in connected_in_order(requests) {
    next = requests[id]

    // An id of "0" is no connection.
    if next.connection is "" | "0" or cells.is_multiplexed(next.protocol) { continue }
    connection = (next.host(), next.connection)
    if last_on.get(connection) is some(previous) { requests[previous].end_by(next.start) }
    last_on[connection] = id
  }
}

// The positions of the requests that are known to have taken a connection, in the order that they
// did.
fn connected_in_order(requests: [Request]) -> List<Int> {
  List
    .filled_by(requests.size, id => Int(id))
    .filter(id => requests[id].outcome == :answered and not cells.is_cached(requests[id].size))
    .sorted_by(id => requests[id].start)
}

fn Request.end_by(edit self, moment: F64) {
  (@sent, @first_byte, @end) = (min(@sent, moment), min(@first_byte, moment), min(@end, moment))
}

fn Request.is_preflight(self) -> Bool { cells.is_preflight(@kind) }

fn Request.host(self) -> Origin? { address.origin(@url) }

fn Request.cells(self) -> List<Text> {
  setup = @sent.round() - @start.round()
  times = [@found, @start, setup, @first_byte, @end].map(ms => ms.round().to_fixed(0))
  no_response: Text = if @outcome == :hung { "yes" } else { "" }
  [@url, @asked_by, @size] + times + [@kind, @protocol, @priority, no_response]
}
