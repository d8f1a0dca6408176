// Who asked for each of a HAR file's requests: a redirect, a script on its stack, or for a
// preflight, its request's asker.
import ./download { FileId }
import ./har { to_table }
import ./har_files {
  Fetch, load_of, outcome, preflight, real_export, table_of, third_parties, wrapped_fetch,
}
import ./load { read_load }
import ./sheet
import ./timeline { estimate }

fn left_without(struck: [FileId], fetches: [Fetch]) -> List<FileId> {
  estimate(load_of(fetches), struck).downloads.map(it => it.file)
}

test "two redirects to one address each ask for their own download of it, or share the only one" {
  fetches = [
    Fetch { url: "https://a/", wait: 50 },
    Fetch { url: "https://a/old.js", began: 100, wait: 50, redirects_to: "/lib.js" },
    Fetch { url: "https://a/lib.js", began: 150, wait: 50 },
    Fetch { url: "https://a/latest.js", began: 300, wait: 50, redirects_to: "/lib.js" },
    Fetch { url: "https://a/lib.js", began: 350, wait: 50 },
  ]
  expect left_without([1], fetches) == [0, 3, 4]
  expect left_without([3], fetches) == [0, 1, 2]
  expect left_without([1], fetches[..4]) == [0, 3, 2]
  expect left_without([1, 3], fetches) == [0]
}

test "a file that the page asks for itself stays without a redirect to it" {
  by_page = Fetch { url: "https://a/lib.js", wait: 50, bare_initiator: "https://a/" }
  fetches = [
    Fetch { url: "https://a/", wait: 50 },
    Fetch { ..by_page, url: "https://a/old.js", began: 100, redirects_to: "/lib.js" },
    Fetch { ..by_page, began: 150 },
    Fetch { ..by_page, began: 300 },
  ]
  expect left_without([1], fetches) == [0, 3]
  expect left_without([1], fetches[..3]) == [0]
}

test "redirects that end together don't take the same download, or one that began before them" {
  fetches = [
    Fetch { url: "https://a/lib.js", began: 95, wait: 50 },
    Fetch { url: "https://a/old.js", began: 100, wait: 5, redirects_to: "/lib.js" },
    Fetch { url: "https://a/latest.js", began: 100, wait: 5, redirects_to: "/lib.js" },
    Fetch { url: "https://a/lib.js", began: 900, wait: 50 },
    Fetch { url: "https://a/lib.js", began: 150, wait: 50 },
    Fetch { url: "https://a/lib.js", began: 160, wait: 50 },
  ]
  expect left_without([1], fetches) == [0, 2, 4, 5]
  expect left_without([1, 2], fetches) == [0, 5]
}

test "a real export's redirect leads to its page, whose style sheet and script block the paint" {
  load = read_load(to_table(real_export))
  expect estimate(load, [0]).downloads.map(it => it.file) == []
  expect estimate(load, []).first_paint == 333
}

test "a script that wraps fetch doesn't ask for another script's request" {
  load = load_of(wrapped_fetch)
  expect load.recording.files[3].askers == [2]
  expect outcome(load, [1]) == [3, 260, 1100]
  expect outcome(load, [2]) == [2, 200, 200]
}

test "an initiator's own address wins over its stack" {
  shop = "http://shop.example/"
  load = load_of([
    Fetch { url: shop, wait: 50 },
    Fetch { url: "{shop}a.js", began: 60, wait: 100, asked_by: shop },
    Fetch { url: "{shop}b.js", began: 70, wait: 100, asked_by: shop },
    Fetch {
      url: "{shop}c.json",
      began: 200,
      wait: 100,
      asked_by: "{shop}a.js",
      stack: [["{shop}b.js"]],
    },
  ])
  expect outcome(load, [2]) == [3, 160, 300]
  expect outcome(load, [1]) == [2, 170, 170]
}

test "of scripts that began together, the asker is the later in the file, wherever its frame is" {
  (monitor, app) = (wrapped_fetch[1].url, wrapped_fetch[2].url)
  (frames, asker) = each(
    ([app, monitor].list(), 2),
    ([monitor, app, monitor].list(), 2),
    ([monitor, "http://other.example/x.js"].list(), 1),
  )
  load = load_of(wrapped_fetch[..3] + [Fetch { ..wrapped_fetch[3], stack: [frames] }])
  expect load.recording.files[3].askers == [asker]
}

type Script = a | b | c | d
type Soon = u8 where it <= 3
data ScriptEntry { script: Script, began: Soon, is_canceled: Bool }
type ScriptEntries = List<ScriptEntry> where it.size <= 6
type Frames = List<Script> where it.size <= 4

fn Script.url(self) -> Text { "https://a/{@name}.js" }

test "a request goes with the script in its stack that began last, and with no other" (
  drawn: ScriptEntries,
  frames: Frames,
  parent: Frames,
) {
  fragment = each("", "#main")
  stack = [frames.map(it => it.url() + fragment), parent.map(it => it.url())]
  var fetches: List<Fetch> = [
    Fetch { url: "https://a/", wait: 50 },
    Fetch { url: "https://a/data", began: 500, wait: 50, stack },
  ]
  for it in drawn {
    script = Fetch { url: it.script.url(), began: 100 + it.began }
    fetches.push(
      if it.is_canceled { Fetch { ..script, status: 0 } } else { Fetch { ..script, wait: 50 } }
    )
  }

  var loaded = List<Script>()
  for moment in 0..=3 {
    for it in drawn {
      if it.began == moment and not it.is_canceled and not loaded.has(it.script) {
        loaded.push(it.script)
      }
    }
  }

  asker = loaded.last_where(it => frames.has(it)) else frames.first() else parent.first()
  files = load_of(fetches).recording.files
  for script in loaded {
    copies =
      List.filled_by(files.size, id => FileId(id)).filter(id => files[id].url == script.url())
    expect left_without(copies, fetches).has(files.size - 1) == (asker != script)
  }
}

test "a preflight goes with the script that made its request" {
  load = load_of(preflight)
  expect load.notes == []
  expect outcome(load, []) == [4, 300, 911] and outcome(load, [1]) == [1, 50, 50]
}

test "a real export's fetches and preflights go with their script, and not with a wrapper" {
  load = read_load(to_table(third_parties))
  names = load.recording.files.map(it => it.name)
  expect names == ["api", "tag.js", "monitor.js", "app.js", "cart", "a.js", "refused", "cart"]
  expect load.notes == ["tag.js got no response."]
  expect outcome(load, [2]) == [7, 1574, 1574]
  expect estimate(load, [3]).downloads.map(it => it.file) == [0, 1, 2]
}

type Role = sent | redirected | canceled | preflight
type Tick = u8 where it <= 6
data Call { role: Role, is_cart: Bool, began: Tick }
type Calls = List<Call> where it.size <= 7

// Each call has a script of its own, which has a redirect on the way if the call was redirected.
fn fetches_of(calls: [Call]) -> List<Fetch> {
  var fetches: List<Fetch> = [Fetch { url: "https://a/", wait: 5 }]
  for id, it in calls {
    url = if it.is_cart { "https://b/cart" } else { "https://b/user" }
    (script, began) = ("https://a/{id}.js", 100 + Int(it.began))
    fetches.push(Fetch { url: script, began: 10, wait: 5 })
    fetches.push(match it.role {
      :sent | :redirected => Fetch { url, began, blocked: 20, wait: 5, bare_initiator: script }
      :canceled => Fetch { url, began, bare_initiator: script, status: 0 }
      :preflight => Fetch {
        url,
        began,
        wait: 5,
        asked_by: url,
        kind: "preflight",
        transfer_size: 1000 + id,
      }
    })

    if it.role == :redirected {
      old_url = "https://a/old{id}"
      fetches.push(Fetch {
        url: old_url,
        began: 90,
        wait: 9,
        bare_initiator: script,
        redirects_to: url,
      })
    }
  }

  fetches
}

test "a preflight has the asker of the nearest request for its address, and changes no other's" (
  calls: Calls,
) {
  rows = sheet.read_sheet(table_of(fetches_of(calls))).entries
  requests =
    calls.map(it => if it.role == :preflight { Call { ..it, role: :canceled } } else { it })
  expect rows.filter(it => it.bytes == 0)
    == sheet.read_sheet(table_of(fetches_of(requests))).entries

  for id, it in calls {
    if it.role != :preflight { continue }
    var nearest = List<Size>()
    for gap in 0..=6 {
      for moment in [Int(it.began) - gap, Int(it.began) + gap] {
        for other, call in calls {
          if call.role != :preflight and call.is_cart == it.is_cart and call.began == moment {
            nearest.push(other)
          }
        }
      }
    }

    own = rows.first_where(row => row.bytes == 1000 + id) else panic("a preflight has a row")
    expect own.asked_by == match nearest.first() {
      none => [own.url].list()
      some(other) if calls[other].role == :canceled => [Text("https://a/{other}.js")].list()
      some(other) => rows.filter(row => row.url.starts_with("https://b/"))[
        calls[..other].count(call => call.role != :canceled)
      ].asked_by
    }
  }
}
