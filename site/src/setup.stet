// Who pays for setting up a connection, once the downloads that did so have moved or gone.
import ./download { Download, FileId, HostId, Ms, is_in_order, under_way }
import ./fixes { hint_time }
import ./recording { Host, Recording }

// A download keeps its recorded setup if it finds its host as it did then. Browsers open and reuse
// connections for reasons that a table doesn't show, and this keeps those. `hint` is the hint time,
// if the host is preconnected to and the page has started.
pub fn estimated_setup(
  recording: Recording,
  recorded: Download,
  earlier: [Download],
  start: Ms,
  hint: Ms?,
) -> Ms {
  require recorded.file < recording.downloads.size and recorded.host < recording.hosts.size
  proved require recorded == recording.downloads[recorded.file]
  claim if earlier == recording.downloads[..recorded.file]
      and start == recorded.start
      and hint is none {
    result == recorded.setup()
  }

  claim result == setup_due(recording, recorded.file, earlier, start, hint)

  then = likely_setup(
    recording,
    recorded.host,
    recording.downloads[..recorded.file],
    recorded.start,
    none,
  )
  now = likely_setup(recording, recorded.host, earlier, start, hint)
  setup = if now == then { recorded.setup() } else { now }
  if hint is some(begun) and not earlier.any(it => it.host == recorded.host) {
    return min(setup, max(0, begun + recording.hosts[recorded.host].usual_setup - start))
  }

  setup
}

fn likely_setup(recording: Recording, id: HostId, earlier: [Download], start: Ms, hint: Ms?) -> Ms {
  host = recording.hosts[id]

  // A connection that's only changing hands is about to be free, so no other is opened for that.
  taken = earlier.count(it => it.host == id and it.start <= start < it.end)
  began_open = recording.downloads.first_where(it => it.host == id)?.setup() == 0
  if began_open and (host.is_multiplexed or taken == 0) { return 0 }

  opener = earlier.first_where(it => it.host == id) else return host.usual_setup
  if host.is_multiplexed { return max(0, opener.sent - start) }
  var opened = host.unseen_connections + earlier.count(it => it.host == id and it.setup() > 0)

  // If the first download waited for the preconnected one, that has been counted as its setup.
  if hint is some(begun)
      and begun + host.usual_setup <= start
      and (opener.setup() == 0 or opener.start < begun) {
    opened += 1
  }

  if opened > taken { 0 } else { host.usual_setup }
}

// How long a download would wait for a connection, if it started after `earlier`.
spec fn wait_to_connect(
  recording: Recording,
  id: HostId,
  earlier: [Download],
  start: Ms,
  hint: Ms?,
) -> Int {
  host = recording.hosts.get(id) else return 0
  if was_connected(recording, id) and (host.is_multiplexed or under_way(earlier, id, start) == 0) {
    return 0
  }

  opener = earlier.first_where(it => it.host == id) else return host.usual_setup
  if host.is_multiplexed { return max(start, opener.sent) - start }
  idle = earlier.count(it => it.host == id and it.start < it.sent) - under_way(earlier, id, start)
  has_spare = hint is some(begun)
    and start - begun >= host.usual_setup
    and not (begun <= opener.start < opener.sent)
  if idle + host.unseen_connections + Int(has_spare) > 0 { 0 } else { host.usual_setup }
}

// A file's setup is that wait, unless it would have been the same in the recording. The first on a
// preconnected host is sent once that connection is set up, if that's sooner.
pub spec fn setup_due(
  recording: Recording,
  file: FileId,
  earlier: [Download],
  start: Ms,
  hint: Ms?,
) -> Int {
  was = recording.downloads.get(file) else return 0
  wait = wait_to_connect(recording, was.host, earlier, start, hint)
  is_same =
    wait == wait_to_connect(recording, was.host, recording.downloads[..file], was.start, none)
  unaided = if is_same { was.sent - was.start } else { wait }
  begun = hint else return unaided
  if (any it in earlier { it.host == was.host }) { return unaided }
  min(start + unaided, max(start, begun + recording.hosts[was.host].usual_setup)) - start
}

pub spec fn has_due_setups(
  downloads: [Download],
  recording: Recording,
  preconnected: [HostId],
) -> Bool {
  every i, it in downloads {
    hint = if preconnected.has(it.host) { hint_time(recording, downloads[..i]) } else { none }
    it.file < recording.downloads.size
      and it.host == recording.downloads[it.file].host
      and it.setup() == setup_due(recording, it.file, downloads[..i], it.start, hint)
  }
}

pub proof fn setups_are_bounded(
  downloads: [Download],
  recording: Recording,
  preconnected: [HostId],
) {
  require has_due_setups(downloads, recording, preconnected) and is_in_order(downloads)
  claim every it in downloads {
    it.setup() <= max(recording.downloads[it.file].setup(), recording.hosts[it.host].usual_setup)
  }

  if downloads.size > 0 {
    setups_are_bounded(downloads[..downloads.size - 1], recording, preconnected)
  }
}

// In the recording, a connection had been set up on this download's host, and no other was under
// way.
pub spec fn reused_connection(recording: Recording, was: Download) -> Bool {
  (any it in recording.downloads {
    it.file < was.file and it.host == was.host and it.setup() > 0
  })
    and (every it in recording.downloads {
      it.file >= was.file or it.host != was.host or it.end <= was.start
    })
}

// A download that reused a connection, and is now the first on its host, has to open one, unless
// one was open before the load. With a preconnect, it still waits out a whole setup from the hint
// time, or else from its own start.
pub spec fn opens_each_host(
  downloads: [Download],
  recording: Recording,
  preconnected: [HostId],
) -> Bool {
  every i, it in downloads {
    is_first = every earlier in downloads[..i] { earlier.host != it.host }
    if is_first
        and recording.downloads.get(it.file) is some(was)
        and reused_connection(recording, was)
        and not was_connected(recording, was.host) {
      usual = recording.hosts[was.host].usual_setup
      hint = if preconnected.has(it.host) { hint_time(recording, downloads[..i]) } else { none }
      usual > 0 and it.sent == max(it.start, min(it.start, hint else it.start) + usual)
    }
  }
}

// The host's first request in the recording went out at once.
pub spec fn was_connected(recording: Recording, host: HostId) -> Bool {
  recording.downloads.first_where(it => it.host == host) is some(first)
    and first.sent == first.start
}

// On such a host, a download that runs alone never takes longer to connect than it did.
pub spec fn keeps_open_connections(downloads: [Download], recording: Recording) -> Bool {
  every i, it in downloads {
    if was_connected(recording, it.host)
        and under_way(downloads[..i], it.host, it.start) == 0
        and recording.downloads.get(it.file) is some(was) {
      it.setup() <= was.setup()
    }
  }
}

pub proof fn first_download_connects(
  downloads: [Download],
  recording: Recording,
  preconnected: [HostId],
) {
  require has_due_setups(downloads, recording, preconnected)
  claim opens_each_host(downloads, recording, preconnected)
  claim keeps_open_connections(downloads, recording)
}
