import ./entry { Entry, Sheet }
import ./fixes { Fix }
import ./load { assemble }
import ./timeline { estimate }

type Ticks = u8 where it <= 9
type Few = u8 where it <= 3

// There are too few to queue, and they have no bytes, so only their setups can change.
data Request { begins: Ticks, length: Ticks, is_struck: Bool }
type Requests = List<Request> where it.size <= 6

// What a browser does with `open` connections to begin with, if another takes 30 ms to set up.
// They can be used from `open_at` on.
fn fetched(requests: [Request], open: Int, is_multiplexed: Bool, open_at: Int = 0) -> List<Entry> {
  var usable_at = List.filled(open, open_at), entries = List<Entry>()
  for it in requests {
    start = 20 * Int(it.begins)
    connection = usable_at.find_where(at => is_multiplexed or entries.is_empty() or at <= start)
      else usable_at.size
    if connection == usable_at.size { usable_at.push(start + 30) }
    setup = max(0, usable_at[connection] - start)
    end = start + setup + 10 + 10 * Int(it.length)
    if not is_multiplexed { usable_at[connection] = end }
    entries.push(Entry { url: "a", start, setup, end, is_multiplexed })
  }

  entries
}

test "an estimate has the setups of a second load, however many connections were open at first" (
  drawn: Requests,
  open: Few,
  is_multiplexed: Bool,
) {
  requests = drawn.sorted_by(it => it.begins)
  load = assemble(Sheet { entries: fetched(requests, open, is_multiplexed) })
  struck = load.recording.downloads.map(it => it.file).filter(id => requests[id].is_struck)
  again = fetched(requests.filter(it => not it.is_struck), open, is_multiplexed)
  expect estimate(load, struck).downloads.map(it => it.setup()) == again.map(it => it.setup)
}

// The page's first byte comes at 0, so the connection is set up by 30.
test "a preconnect gives the setups of a second load that has one connection on its way" (
  drawn: Requests,
  is_multiplexed: Bool,
) {
  requests = drawn.sorted_by(it => it.begins)
  page = Entry { url: "//page/", start: 0, first_byte: 0, end: 1 }
  files = fetched(requests, 0, is_multiplexed).map(it => Entry { ..it, url: "//cdn/a" })
  load = assemble(Sheet { entries: [page].list() + files })
  struck = load.recording.downloads[1..].map(it => it.file).filter(id => requests[id - 1].is_struck)
  all = [Fix.preconnect(1)].filter(fix => fix.suits(load.recording))
  expect all.is_empty() == requests.is_empty()

  again = fetched(requests.filter(it => not it.is_struck), 1, is_multiplexed, open_at: 30)
  expect estimate(load, struck, fixes: all).downloads[1..].map(it => it.setup())
    == again.map(it => it.setup)
}
