// Works out each host's connections from the downloads that used them.
import ./download { Download, HostId, Ms, in_use }
import ./entry { Entry }
import ./recording { Host }

// Browsers open six connections to a host, and servers usually allow 100 streams on a shared one.
const usual_connections = 6
const usual_streams = 100

// A browser takes up to this long to pass a connection on to the next download.
const handover_ms = 5

// Keeps a connection taken through its handover. Without this, a busy host would seem to have room
// for a moment after each download, and no long wait could be blamed on its limit.
pub fn bridge_handovers(edit downloads: List<Download>) {
  claim downloads.size == (old downloads).size
  claim every id, it in downloads {
    it == Download { ..(old downloads)[id], released: it.released }
  }

  var unclaimed = List<Size>()
  for next in 0..downloads.size {
    (host, start) = (downloads[next].host, downloads[next].start)
    just_ended = unclaimed.filter(
      id => downloads[id].host == host and start - handover_ms <= downloads[id].end <= start
    )
    if just_ended.min_by(id => downloads[id].end) is some(previous) {
      downloads[previous].released = start
      unclaimed.retain(id => id != previous)
    }

    unclaimed.push(next)
  }
}

// `entries` has the row for each of `downloads`.
pub fn describe_host(
  id: HostId,
  name: Str,
  entries: [Entry],
  downloads: [Download],
  edit notes: List<Text>,
) -> Host {
  claim result.name == name

  own = downloads.filter(it => it.host == id)
  is_multiplexed = own.any(it => entries[it.file].is_multiplexed)
  usual = if is_multiplexed { usual_streams } else { usual_connections }
  expected = own.filter_map(it => entries[it.file].limit).max() else usual
  peak = own.map(it => in_use(own, id, it.start)).max() else 0
  if peak > expected {
    notes.push(
      "{name} ran {peak} downloads at once, so its limit is taken to be {peak} and not {expected}."
    )
  }

  // On a shared connection, the shorter setups are of downloads that joined it partway.
  setups = own.map(it => it.setup()).filter(ms => ms > 0).sorted()
  usual_setup = (if is_multiplexed { setups.last() } else { setups.get(setups.size / 2) }) else 0
  Host { name, limit: max(expected, peak), is_multiplexed, usual_setup }
}
