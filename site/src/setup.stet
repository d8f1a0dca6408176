// Who pays for setting up a connection, once the downloads that did so have moved or gone.
import ./download { Download, HostId, Ms, in_use }
import ./recording { Host, Recording }

// A download keeps its recorded setup if it finds its host as it did then. Browsers open and reuse
// connections for reasons that a table doesn't show, and this keeps those.
pub fn estimated_setup(
  recording: Recording,
  recorded: Download,
  earlier: [Download],
  start: Ms,
) -> Ms {
  require recorded.file < recording.downloads.size and recorded.host < recording.hosts.size
  claim if earlier == recording.downloads[..recorded.file] and start == recorded.start {
    result == recorded.setup()
  }

  host = recording.hosts[recorded.host]
  then = likely_setup(host, recorded.host, recording.downloads[..recorded.file], recorded.start)
  now = likely_setup(host, recorded.host, earlier, start)
  if now == then { recorded.setup() } else { now }
}

fn likely_setup(host: Host, id: HostId, earlier: [Download], start: Ms) -> Ms {
  if host.is_multiplexed {
    opener = earlier.first_where(it => it.host == id) else return host.usual_setup
    return max(0, opener.sent - start)
  }

  opened = earlier.count(it => it.host == id and it.setup() > 0)
  if opened > in_use(earlier, id, start) { 0 } else { host.usual_setup }
}
