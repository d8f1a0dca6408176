import ./download { finish }

fn file(has_found_time: Bool) -> Resource {
  Resource {
    url: "a",
    name: "a",
    kind: :image,
    bytes: 0,
    askers: [],
    blocks_paint: false,
    has_found_time,
    has_first_byte: true,
  }
}

fn given(file: FileId, found: Ms, start: Ms, end: Ms) -> Download {
  Download {
    file,
    host: 0,
    found,
    ready: found,
    start,
    sent: start,
    first_byte: start,
    end,
    released: end,
  }
}

// The host has two connections, and both are taken from 20 to 150, apart from 100 to 110.
fn busy_host(has_found_time: Bool) -> Recording {
  host = Host { name: "example.com", limit: 2, is_multiplexed: false, usual_setup: 0 }
  downloads = [
    given(0, 0, 0, 50), given(1, 5, 20, 200), given(2, 5, 50, 100), given(3, 5, 110, 150),
    given(4, 120, 150, 160),
  ]
  Recording(List.filled(5, file(has_found_time)), [host], downloads)
}

test "a download was ready from when its host last filled up, or it was found if that's later" {
  downloads = busy_host(true).downloads
  expect downloads.map(it => it.ready) == [0, 20, 20, 110, 120]
  expect downloads.map(it => it.found) == [0, 5, 5, 5, 120]
}

test "a file with no time of discovery was found when it was ready" {
  expect busy_host(false).downloads.map(it => it.found) == [0, 20, 20, 110, 120]
}

test "a connection is taken from a download's start up to its release" {
  downloads = busy_host(true).downloads
  expect [19, 20, 50, 99, 100, 200].map(moment => in_use(downloads, 0, moment))
    == [1, 2, 2, 2, 1, 0]
  expect in_use(downloads, 1, 50) == 0
  expect finish(downloads) == 200
}
