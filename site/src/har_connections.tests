// What a HAR file's times say of its connections: who shared a setup, queued, or took none.
import ./har { to_table }
import ./har_files { Fetch, load_of, over, real_export, table_of }
import ./load { read_load }
import ./sheet
import ./timeline { estimate }

test "a request shares a setup if it's let go within 20 ms of that, on a shared connection" {
  (protocol, blocked, start, setup) =
    each(("h2", 60.0, 10, 60), ("h2", 61.0, 71, 0), ("http/1.1", 60.0, 70, 0))
  fetches = [
    Fetch { url: "https://a/1", connect: 50 },
    Fetch { url: "https://a/2", began: 10, blocked, receive: 5 },
  ]
  second = load_of(over(protocol, fetches)).recording.downloads[1]
  expect second.start == start and second.setup() == setup
}

test "a request that's blocked long after its connection has opened isn't waiting for setup" {
  fetches = [
    Fetch { url: "https://a/1", connect: 50 },
    Fetch { url: "https://a/2", began: 10, blocked: 300 },
  ]
  expect table_of(over("h2", fetches)).lines()[2] == "https://a/2,,0,10,310,0,310,310,,h2"
}

test "a request over http shares no setup and no connection with one over https" {
  (protocol, connect, wait) = each(("h2", 50.0, 0.0), ("http/1.1", 0.0, 90.0))
  fetches = [
    Fetch { url: "http://a/1", connect, wait, connection_id: "7" },
    Fetch { url: "https://a/2", began: 10, blocked: 45, wait: 5, connection_id: "7" },
  ]
  downloads = load_of(over(protocol, fetches)).recording.downloads
  expect downloads[0].end == (if protocol == "h2" { 50 } else { 90 }) and downloads[1].start == 55
}

test "a request shares a setup, though an earlier one came from the cache" {
  fetches = [
    Fetch { url: "https://a/1", cache: "memory" },
    Fetch { url: "https://a/2", began: 5, connect: 150 },
    Fetch { url: "https://a/3", began: 10, blocked: 146, wait: 5 },
  ]
  recording = load_of(over("h2", fetches)).recording
  expect recording.downloads[2].start == 10 and recording.downloads[2].setup() == 146
}

// A picture that the page asks for at once. Its end is reported `lag` ms after it really came.
type Lag = u8 where it <= 15
type Length = u8 where 20 <= it <= 80
data Picture { length: Length, lag: Lag }
type Pictures = List<Picture> where 7 <= it.size <= 30

test "all who wait for a shared connection wait for setup, wherever its opener is listed" (
  others: List<(Length, Bool)>,
  place: u8,
) {
  var fetches = others.map(((began, is_cached)) => if is_cached {
    Fetch { url: "https://a/kept", began: began - 20, cache: "disk" }
  } else {
    Fetch { url: "https://a/new", began, blocked: F64(101 - began) }
  })

  opener = Fetch { url: "https://a/new", began: 10, connect: 90 }
  fetches.insert(Int(place) % (others.size + 1), opener)
  recording = load_of(over("h2", fetches)).recording
  for it in recording.downloads {
    expect it.start == it.found
    expect (it.setup() > 0) == (recording.files[it.file].name == "new")
  }
}

// What a browser exports after fetching them over six connections.
fn over_six_connections(pictures: [Picture]) -> List<Fetch> {
  var free_at = List.filled(6, 0), fetches = List<Fetch>()
  for id, it in pictures {
    start = free_at.min() else panic("there are six")
    connection = free_at.find(start) else panic("it's one of them")
    free_at[connection] = start + it.length
    fetches.push(Fetch {
      url: "https://a/{id}.png",
      blocked: F64(start),
      wait: F64(it.length - 5),
      receive: F64(5 + it.lag),
      protocol: "http/1.1",
      connection_id: "{connection + 1}",
    })
  }

  fetches
}

test "a queue for six connections is seen as that, however late the ends are reported" (
  pictures: Pictures,
) {
  load = load_of(over_six_connections(pictures))
  expect load.recording.hosts[0].limit == 6 and load.notes == []
  for id, it in load.recording.downloads {
    expect it.held() == 0 and 0 <= it.end - it.start - pictures[id].length <= pictures[id].lag
  }
}

// p9.gif was queued behind six others. Loaded again without hero.gif, the site was 188 ms quicker.
test "a real export's queue is put down to its host's six connections, and moves up" {
  load = read_load(to_table(real_export))
  expect load.recording.hosts.map(it => it.limit) == [6] and load.notes == []
  expect load.recording.files[4].name == "hero.gif" and load.recording.files[12].name == "p9.gif"
  expect load.recording.downloads[12].start - load.recording.downloads[12].ready == 299
  expect estimate(load, [4]).download_of(12)?.start == 436
}

test "downloads that share a connection, or don't name one, keep their ends" (pictures: Pictures) {
  sent = over_six_connections(pictures)
  unnamed =
    sent.map(it => Fetch { ..it, connection_id: none, standard_connection: it.connection_id })
  fetches = each(over("h2", sent), unnamed, unnamed.map(it => Fetch { ..it, connection_id: "0" }))
  expect load_of(fetches).recording.downloads.map(it => it.end - it.start)
    == pictures.map(it => Int(it.length + it.lag))
}

test "downloads whose connection is 0 don't cut each other short" {
  fetches = [
    Fetch { url: "https://a/", wait: 100, connection_id: "7" },
    Fetch { url: "https://a/a.js", began: 100, wait: 400, connection_id: "0" },
    Fetch { url: "https://a/b.js", began: 200, wait: 100, connection_id: "0" },
  ]
  expect load_of(over("http/1.1", fetches)).recording.downloads.map(it => it.end) == [100, 500, 300]
}

// An entry that never reached the network.
type Bypass = memory | disk | canceled

fn Bypass.fetch(self, began: Int, length: F64) -> Fetch {
  icon = Fetch { url: "https://a/icon", began, protocol: "http/1.1", status: 200 }
  match self {
    :memory => Fetch { ..icon, receive: length, cache: "memory" }
    :disk => Fetch { ..icon, wait: length, cache: "disk", connection_id: "1" }
    :canceled => Fetch { ..icon, blocked: length, status: 0 }
  }
}

fn network_part(fetches: [Fetch]) -> List<(Text, Size, List<Int>)> {
  recording = load_of(fetches).recording
  recording.downloads.filter(it => recording.files[it.file].name.ends_with(".png")).map(it => {
    times: List<Int> = [it.found, it.ready, it.start, it.sent, it.end]
    (recording.files[it.file].name, recording.hosts[it.host].limit, times)
  })
}

test "what never reached the network changes no other download's waits or limit" (
  pictures: Pictures,
  others: List<(Bypass, u8, Lag)>,
) {
  sent = over_six_connections(pictures)
  unsent = others.map(((it, began, length)) => it.fetch(began, F64(length)))
  expect network_part(unsent + sent) == network_part(sent)
  expect load_of(unsent + sent).notes == []
  expect load_of(unsent + sent).recording.files.size
    == pictures.size + others.count(it => it.0 != :canceled)
}

type Failure = plain | aborted | timed_out | from_cache

fn Failure.of(self, fetch: Fetch) -> Fetch {
  failed = Fetch { ..fetch, status: 0 }
  match self {
    :plain => failed
    :aborted => Fetch { ..failed, connection_id: "1", error: "net::ERR_ABORTED" }
    :timed_out => Fetch {
      ..failed,
      connection_id: "2",
      error: "net::ERR_TIMED_OUT",
      transfer_size: 90,
    }
    :from_cache => Fetch { ..failed, cache: "disk", error: "net::ERR_FAILED" }
  }
}

type Blocked = Int where 0 <= it <= 1000
type Failures = List<(Failure, u8, Blocked)> where it.size <= 5

test "no long wait for a response is lost, and none changes another download's row" (
  pictures: Pictures,
  failures: Failures,
) {
  protocol = each("http/1.1", "h2")
  sent = over_six_connections(pictures) + [
    Fetch { url: "https://b/opener", began: 5, connect: 150, protocol: "h2" },
    Fetch { url: "https://b/sharer", began: 10, blocked: 146, wait: 5, protocol: "h2" },
  ]
  var failed = List<Fetch>(), expected = List<(Text, List<Int>)>()
  for id, (it, began, blocked) in failures {
    url = "https://{if id % 2 == 0 { "b" } else { "a" }}/lost{id}"
    failed.push(it.of(Fetch { url, began, blocked: F64(blocked), protocol }))
    if blocked >= 500 {
      expected.push(("lost{id}", [began, began, began + blocked, 0]))
    }
  }

  table = table_of(sent + failed)
  expect sheet.read_sheet(table).entries[..sent.size] == sheet.read_sheet(table_of(sent)).entries

  load = read_load(table)
  lost = load.recording.downloads.filter_map(it => {
    file = load.recording.files[it.file]
    figures: List<Int> = [it.found, it.start, it.end, file.bytes]
    if file.name.starts_with("lost") { (file.name, figures) } else { none }
  })

  expect lost.sorted() == expected
  expect load.notes.filter(it => it.contains("no response")).sorted()
    == expected.map(it => "{it.0} got no response.")
}
