import ./har_files { preflight }
import ./load { Load, read_load }
import ./waits { earliest_discovery, waits_of }
import ./timeline

const table = """
  url,asked by,found,start,setup,first byte,end,limit,protocol
  //shop/,,0,0,30,50,100,2
  a.css,shop,60,60,20,150,200
  b.png,shop,100,100,0,150,400
  c.png,shop,100,202,0,250,300
  //cdn/d.css,a.css,215,215,40,260,270,,h2
  //cdn/e.css,a.css,220,220,35,260,270,,h2
  f.png,d.css,310,330,0,340,500
  g.png,,320,400,0,410,420
  """

fn story(id: FileId) -> List<Text> {
  recording = read_load(table).recording
  waits_of(recording.downloads[id], earliest_discovery(recording))
    .map(it => "{it.cause.name} {it.from}-{it.to}: {explain(recording, id, it.cause).reason}")
}

test "each wait has its cause and its reason" {
  expect story(0) == [
    "setup 0-30: It's the first download from shop, so the browser had to look that up and connect.",
  ]
  expect story(1) == [
    "discovery 50-60: The browser came across it partway through shop.",
    "setup 60-80: The browser opened another connection to shop for it.",
  ]
  expect story(3) == [
    "discovery 50-100: Nothing asked for it until shop had arrived, at 100 ms.",
    "queue 100-202: shop was at its limit of 2 connections for 102 ms, until a.css finished.",
  ]
  expect story(5) == [
    "discovery 50-220: a.css had to arrive first, at 200 ms, and asked for it 20 ms later.",
    "setup 220-255: It shares the connection that was still being opened for d.css.",
  ]
}

expect chain_to(read_load(table).recording, 6) == [0, 1, 4, 6]

test "a time of discovery that was inferred isn't stated as a fact" {
  recording = read_load("url,asked by,start,end\na,,0,10\nb,a,30,40").recording
  expect explain(recording, 1, :discovery).reason
    .ends_with("seems to have asked for it 20 ms later.")
}

test "a page that came by a redirect isn't told to preload itself" {
  recording = read_load("url,asked by,start,end\n/,,0,9\na.html,/,10,20\nb,a.html,30,40").recording
  expect explain(recording, 1, :discovery).advice.ends_with("so that there's no redirect.")
  expect explain(recording, 2, :discovery).advice.ends_with("nearer the top of the page.")
}

const few_streams = """
  url,asked by,found,start,setup,end,protocol,limit
  //shop/,,0,0,0,100
  //cdn/a.js,shop,100,100,50,300,h2,2
  //cdn/b.js,shop,100,100,50,400,h2
  //cdn/c.js,shop,100,300,0,500,h2
  //cdn/d.woff2,a.js,600,600,50,700,h2
  """

test "a file that's found through a script is told to be preloaded" {
  expect explain(read_load(few_streams).recording, 4, :discovery).advice
    == "If it matters, preload it from the page, so that it needn't wait for a.js."
}

test "a queue on a shared connection is put down to its streams" {
  expect explain(read_load(few_streams).recording, 3, :queue) == Explanation {
    reason: "cdn was at its limit of 2 streams for 200 ms, until a.js finished.",
    advice: "Ask this host for fewer files at once.",
  }
}

test "a host that had room isn't blamed" {
  expect story(6)[1]
    == "queue 310-330: For 20 ms the host had room, so the browser itself was holding it back."
  expect story(7) == [
    "discovery 50-320: The table doesn't show what asked for it at 320 ms.",
    "queue 320-400: For 10 ms the host had room, so the browser itself was holding it back. Then shop was at its limit of 2 connections for 70 ms, until b.png finished.",
  ]
}

test "a queue moves up through handovers of 20 ms, and a longer gap is the browser's" {
  (start, reason, moved) = each(
    (
      920,
      "This site was at its limit of 1 connection for 820 ms, until b.jpg finished.",
      [512, 892],
    ),
    (921, "For 821 ms the host had room, so the browser itself was holding it back.", [921, 1300]),
  )
  load = read_load("""
    url,asked by,found,start,end,limit
    /,,0,0,100,1
    a.jpg,/,100,100,500
    b.jpg,/,100,508,900
    c.jpg,/,100,{start},1300
    """)
  expect explain(load.recording, 3, :queue).reason == reason
  expect timeline.estimate(load, [1]).downloads.map(it => [Int(it.start), it.end])
    == [[0, 100], [100, 492], moved]
}

type Tick = u8 where it <= 6
data Call { is_preflight: Bool, is_cart: Bool, found: Tick, held: Tick, setup: Tick }
type Calls = List<Call> where 1 <= it.size <= 6

fn Call.sent(self) -> Int { Int(@found) + @held + @setup }

// Each row's size is its position in `calls`.
fn load_of(calls: [Call], limit: Int) -> Load {
  var text = "url,size,found,start,setup,end,type,limit"
  for id, it in calls {
    (link, kind) =
      (if it.is_cart { "cart" } else { "user" }, if it.is_preflight { "preflight" } else { "" })
    text += "\n{link},{id},{it.found},{it.found + it.held},{it.setup},{it.sent() + 3},{kind},{limit}"
  }

  read_load(text)
}

test "a host with no name has a capital at the start of a sentence" {
  recording = read_load("""
    url,asked by,found,start,end,limit
    /,,0,0,100,1
    a.jpg,/,100,100,500
    b.jpg,/,100,500,900
    """).recording
  expect explain(recording, 2, :queue).reason
    == "This site was at its limit of 1 connection for 400 ms, until a.jpg finished."
}

test "a host with no name has a capital just where it begins a sentence" (calls: Calls) {
  load = load_of(calls, 1)
  said = load.recording.downloads.flat_map(it => waits_of(it, 0).map(wait => {
    explanation = explain(load.recording, it.file, wait.cause)
    "{explanation.reason} {explanation.advice}"
  }))

  text = ". {(load.notes + said).join(" ")}"
  expect not text.contains(". this site") and not text.replace(". This", "").contains("This site")
}

test "a request that waited for its preflight isn't told to raise its fetchpriority" {
  recording = har_files.load_of(preflight).recording
  expect recording.downloads[3].start == 611
  expect explain(recording, 3, :queue) == Explanation {
    reason: "It waited for its CORS preflight, which ended at 611 ms.",
    advice: "Serve it from the page's own origin, or let the preflight be cached with Access-Control-Max-Age.",
  }
}

test "a request that waited for its preflight and for a setup is told of both" {
  recording = read_load("""
    url,asked by,found,start,setup,end,type
    //shop/,,0,0,0,100
    //api/cart,shop,100,100,50,200,preflight
    //api/cart,shop,100,100,120,400,fetch
    """).recording
  expect explain(recording, 2, :setup) == Explanation {
    reason: "It waited for its CORS preflight, which ended at 200 ms. The browser opened another connection to api for it.",
    advice: "Over HTTP/2, this host's files would share one connection.",
  }
}

test "a request that waited for its preflight and for a full host is told of both" {
  recording = read_load("""
    url,asked by,found,start,end,type,limit
    //shop/,,0,0,100
    //api/cart,shop,100,100,300,preflight,1
    //api/cart,shop,100,300,400,fetch
    """).recording
  expect explain(recording, 2, :queue) == Explanation {
    reason: "It waited for its CORS preflight, which ended at 300 ms. api was at its limit of 1 connection for 200 ms, until cart finished.",
    advice: "Serve this host over HTTP/2, or load the files ahead of it lazily.",
  }
}

test "a request's waits name its preflight, and not fetchpriority, just if that ran during them" (
  calls: Calls,
) {
  recording = load_of(calls, each(1, 6)).recording
  rows = recording.files.map(it => calls[it.bytes])
  for id, it in rows {
    has_waited = it.found < it.sent() and rows.any(other => {
      requests = List
        .filled_by(rows.size, at => FileId(at))
        .filter(at => not rows[at].is_preflight and rows[at].is_cart == other.is_cart)
        .sorted_by(at => rows[at].found)
      other.is_preflight
        and requests.min_by(at => (Int(rows[at].found) - other.found).abs()) == id
        and other.found < it.sent()
        and it.found < other.sent() + 3
    })

    words = waits_of(recording.downloads[id], 0).map(wait => explain(recording, id, wait.cause))
    expect words.count(said => said.reason.contains("preflight")) == Int(has_waited)
    expect not (has_waited and words.any(said => said.advice.contains("fetchpriority")))
  }
}

test "a second connection to a host that shares one is put down to crossorigin" {
  expect explain(read_load(few_streams).recording, 4, :setup) == Explanation {
    reason: "The browser opened another connection to cdn for it.",
    advice: "Check whether a crossorigin setting keeps it off the first connection.",
  }
}

test "a redirect to https leads to another host, whose setup is its first" {
  recording = read_load("""
    url,asked by,start,setup,end,protocol
    http://shop.example/,,0,40,100,http/1.1
    https://shop.example/en,http://shop.example/,100,120,400,h2
    //shop.example/app.js,https://shop.example/en,400,0,500,h2
    """).recording
  expect recording.hosts.map(it => "{it.name} {it.limit}")
    == ["http://shop.example 6", "shop.example 100"]
  expect recording.downloads.map(it => it.host) == [0, 1, 1]

  explanation = explain(recording, 1, :setup)
  expect explanation.reason.starts_with("It's the first download from shop.example,")
  expect recording.downloads[1].setup() == 120 and not explanation.advice.contains("crossorigin")
}

test "a page that came by a redirect isn't told to preconnect to its own host" {
  recording = read_load("""
    url,asked by,start,setup,end
    https://shop.example/,,0,40,100
    https://www.shop.example/,https://shop.example/,100,120,400
    app.js,https://www.shop.example/,400,0,500
    """).recording
  expect recording.page == 1 and recording.downloads[1].setup() == 120
  expect explain(recording, 1, :setup).advice
    == "A server that's nearer to the reader would connect sooner."
}

type Site = shop | www | cdn
data Hop { site: Site, gap: Tick, setup: Tick, is_document: Bool, is_asked_for: Bool }
type Hops = List<Hop> where 1 <= it.size <= 5

// Each is asked for by the one before it or by nothing, so the first few are often redirects.
fn recording_of(hops: [Hop]) -> Recording {
  var text = "url,asked by,start,setup,duration,type,protocol", start = 0
  for id, it in hops {
    start += it.gap
    asker = if it.is_asked_for { "f{id - 1}" } else { "" }
    kind = if it.is_document { "document" } else { "image" }
    protocol = if it.site == :www { "http/1.1" } else { "h2" }
    text += "\n//{it.site.name}/f{id},{asker},{start},{it.setup},9,{kind},{protocol}"
  }

  read_load(text).recording
}

test "a preconnect is advised just where the page could send one in time" (hops: Hops) {
  recording = recording_of(hops)
  for it in recording.downloads.filter(it => it.setup() > 0) {
    said = explain(recording, it.file, :setup)
    is_possible = it.file > recording.page and it.host != recording.downloads[recording.page].host
    expect said.advice.lower_ascii().contains("preconnect")
      == (is_possible and not said.reason.contains("another connection"))
  }
}
