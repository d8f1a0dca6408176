// Works out each host's connections from the downloads that used them.
import ./download { Download, HostId, Ms, in_use, is_in_order, under_way, was_as_busy }
import ./entry { Entry }
import ./faithful
import ./recording { Host, cache_host, has_seen_setup, opening_name }

part proofs/hosts

// Browsers open six connections to a host, and servers usually allow 100 streams on a shared one.
const usual_connections = 6
const usual_streams = 100

// A browser takes up to this long to pass a connection on to the next download.
const handover_ms = 20

// Keeps a connection taken through its handover. Without this, a busy host would seem to have room
// for a moment after each download, and no long wait could be blamed on its limit.
pub fn bridge_handovers(edit downloads: List<Download>) {
  proved require is_in_order(downloads)
  proved require every id, it in downloads { it.file == id and it.released == it.end }
  claim faithful.has_brief_handovers(downloads)
  claim never_adds_to_peak(downloads)
  claim downloads.size == (old downloads).size
  claim every id, it in downloads {
    it == Download { ..(old downloads)[id], released: it.released }
  }

  var unclaimed = List<Size>()
  for next in 0..downloads.size {
    invariant next == downloads.size
      or is_settled(downloads[..next], unclaimed, downloads[next].start)
    invariant downloads[next..] == (old downloads)[next..]

    // This is why handovers don't add to the peak. proofs/hosts.stet has the argument.
    invariant reserves_within_peak(downloads[..next], unclaimed, old downloads)

    spec done = downloads[..next]
    spec waiting = unclaimed
    (host, start) = (downloads[next].host, downloads[next].start)
    just_ended = unclaimed.filter(
      id => downloads[id].host == host and start - handover_ms <= downloads[id].end <= start
    )
    if just_ended.min_by(id => downloads[id].end) is some(previous) {
      downloads[previous].released = start
      unclaimed.retain(id => id != previous)
      proof claiming_keeps_peak(
        done,
        waiting,
        downloads[..next],
        unclaimed,
        previous,
        start,
        old downloads,
      )
    } else {
      proof only_running_reserve(done, unclaimed, old downloads, downloads[next])
    }

    proof starting_takes_one(downloads[..next], unclaimed, old downloads, downloads[next])
    unclaimed.push(next)
  }

  proof use_is_reserved(downloads, unclaimed, old downloads)
}

// Handovers never make a host seem busier than it was at some moment.
pub spec fn never_adds_to_peak(downloads: [Download]) -> Bool {
  every it in downloads {
    was_as_busy(downloads, it.host, in_use(downloads, it.host, it.start))
  }
}

// What's known of connections lasts while a download's other times are filled in.
pub proof fn same_connections(before: [Download], after: [Download]) {
  require before.size == after.size
  require every id, it in after {
    was = before[id]
    it.host == was.host
      and it.start == was.start
      and it.end == was.end
      and it.released == was.released
  }

  claim every host: HostId {
    every moment: Ms {
      under_way(after, host, moment) == under_way(before, host, moment)
    }
  }

  claim if never_adds_to_peak(before) { never_adds_to_peak(after) }
  claim if faithful.has_brief_handovers(before) { faithful.has_brief_handovers(after) }
}

// `entries` has the row for each of `downloads`.
pub fn describe_host(
  id: HostId,
  name: Str,
  entries: [Entry],
  downloads: [Download],
  edit notes: List<Text>,
) -> Host {
  proved require faithful.has_times_of(downloads, entries) and never_adds_to_peak(downloads)
  claim result.name == name and faithful.has_limit_of(result, id, downloads, entries)
  claim has_seen_setup(result, id, downloads)

  own = downloads.filter(it => it.host == id)
  is_multiplexed = own.any(it => entries[it.file].is_multiplexed)
  usual = if is_multiplexed { usual_streams } else { usual_connections }
  stated = own.filter_map(it => entries[it.file].limit).max()
  expected: Size = if name == cache_host { max(1, entries.size) } else { stated else usual }
  peak = own.map(it => in_use(own, id, it.start)).max() else 0
  prove every it in own { in_use(own, id, it.start) == in_use(downloads, id, it.start) }
  prove peak == 0 or was_as_busy(downloads, id, peak)
  prove is_multiplexed == (any i, row in entries { downloads[i].host == id and row.is_multiplexed })
  if peak > expected {
    notes.push(
      "{opening_name(name)} ran {peak} downloads at once, so its limit is taken to be {peak} and not {expected}."
    )
  }

  setups = own.map(it => it.setup())
  prove every it in downloads { it.host != id or setups.has(it.setup()) }
  prove every ms in setups {
    any it in downloads { it.host == id and it.setup() == ms }
  }

  Host {
    name,
    limit: max(expected, peak),
    is_multiplexed,
    usual_setup: usual_setup(setups, is_multiplexed),
    unseen_connections: count_unseen(own, id),
  }
}

// The most connections that a host ever had in use, beyond those that had been set up by then.
fn count_unseen(own: [Download], id: HostId) -> Size {
  var opened = 0, unseen: Size = 0
  for at, it in own {
    if it.setup() > 0 { opened += 1 }
    unseen = max(unseen, in_use(own[..at + 1], id, it.start) - opened)
  }

  unseen
}

// On a shared connection, the shorter setups are of downloads that joined it partway.
fn usual_setup(setups: [Ms], is_multiplexed: Bool) -> Ms {
  claim result == 0 or setups.has(result)
  claim if result == 0 or is_multiplexed {
    every ms in setups { ms <= result }
  }

  sorted = setups.filter(ms => ms > 0).sorted()
  (if is_multiplexed { sorted.last() } else { sorted.get(sorted.size / 2) }) else 0
}
