// The words for an estimate: what becomes of each file, and a fix's name or why it's refused.
import ./download { Download, FileId }
import ./fixes { Fix, Refusal }
import ./lazy { Obstacle }
import ./recording { Recording }
import ./timeline { Timeline }
import ./units { ms }

// What becomes of a file in an estimate.
pub fn explain_fate(
  recording: Recording,
  id: FileId,
  struck: [FileId],
  estimate: Timeline,
  fixes: [Fix] = [],
) -> Text {
  if struck.has(id) { return "It's struck out of the estimate." }
  download = estimate.download_of(id)
    else return "It's gone from the estimate, since nothing that's left asks for it."
  change = units.time_change(recording.downloads[id].end, download.end)
  var arrival = "In the estimate it arrives at {ms(download.end)} ({change})."
  if estimate.arrivals.first_where(it => it.file == id) is some(it) and it.needed > download.end {
    arrival += " That's early, since it's needed at {ms(it.needed)}."
  }

  if fixes.has(:lazy(id)) { arrival = "{explain_laziness(download, estimate)} {arrival}" }

  askers = recording.files[id].askers
  survivor =
    askers.first_where(asker => estimate.download_of(asker) is not none) else return arrival
  if survivor == askers[0] { return arrival }
  "It stays, since {recording.files[survivor].name} still asks for it. {arrival}"
}

fn explain_laziness(download: Download, estimate: Timeline) -> Text {
  painted =
    estimate.first_paint else return "Without the page, there's no paint to put it off until."
  opening = "It was put off until the first paint, at {ms(painted)}"
  if download.found > (estimate.lazy_from else painted) {
    "{opening}, though it isn't needed until {ms(download.found)} anyway."
  } else {
    "{opening}."
  }
}

pub fn explain_obstacle(recording: Recording, obstacle: Obstacle) -> Text {
  reason = match obstacle {
    :redirect => "it's a redirect on the way to the page"
    :page => "it's the page itself"
    :blocker => "it blocks the first paint"
    :leads_to(file) => "it leads to {recording.files[file].name}, which the first paint waits for"
  }

  "It can't be loaded lazily, since {reason}."
}

// A fix as something to do.
pub fn fix_name(recording: Recording, fix: Fix) -> Text {
  match fix {
    :preload(file) => "Preload {recording.files[file].name}"
    :preconnect(host) => "Preconnect to {recording.hosts[host].name}"
    :shrink(file, bytes) => "Shrink {recording.files[file].name} to {units.size(bytes)}"
    :lazy(file) => "Load {recording.files[file].name} lazily"
  }
}

// A fix as something that's been done.
pub fn fix_outcome(recording: Recording, fix: Fix) -> Text {
  match fix {
    :preload(file) => "{recording.files[file].name} preloaded"
    :preconnect(host) => "{recording.hosts[host].name} preconnected"
    :shrink(file, bytes) => "{recording.files[file].name} shrunk to {units.size(bytes)}"
    :lazy(file) => "{recording.files[file].name} loaded lazily"
  }
}

pub fn explain_refusal(refusal: Refusal, recorded_bytes: Size) -> Text {
  match refusal {
    :not_a_size => "That isn't a size, such as 5120 or 48 kB."
    :empty => "The size has to be above 0. To do without the file, strike it out."
    :no_smaller => "The size has to be below the recorded {recorded_bytes.with_commas()} B."
  }
}
