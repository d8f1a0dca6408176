// Splits the time before a request went out into its causes.
import ./download { Download, Ms }
import ./recording { Recording }

pub table Cause | label: Str                      | short_label: Str {
  discovery     | "Late discovery"                | "Late"
  queue         | "Waiting for a free connection" | "Waiting"
  setup         | "Connection setup"              | "Setup"
}

pub data Wait { key cause: Cause, from: Ms, to: Ms } where from < to

pub fn Wait.length(self) -> Ms { @to - @from }

// Nothing can be discovered before the first download's first byte, so it's late from then on.
pub fn earliest_discovery(recording: Recording) -> Ms {
  recording.downloads.first()?.first_byte else 0
}

pub fn waits_of(download: Download, earliest: Ms) -> List<Wait> {
  // Each moment from when the file could have been known until its request has just one label.
  claim every moment: Ms {
    result.count(it => it.from <= moment < it.to)
      == Int(min(earliest, download.found) <= moment < download.sent)
  }

  claim every it in result {
    match it.cause {
      :discovery => it.to == download.found
      :queue => it.from == download.found and it.to == download.start
      :setup => it.from == download.start
    }
  }

  (found, start, sent) = (download.found, download.start, download.sent)
  var waits = List<Wait>()
  if earliest < found {
    waits.push(Wait { cause: :discovery, from: earliest, to: found })
  }

  if found < start { waits.push(Wait { cause: :queue, from: found, to: start }) }
  if start < sent { waits.push(Wait { cause: :setup, from: start, to: sent }) }
  waits
}

// The download that waited longest for this cause.
pub fn longest(cause: Cause, downloads: [Download], earliest: Ms) -> (Download, Wait)? {
  downloads
    .filter_map(it => (it, try waits_of(it, earliest).first_where(wait => wait.cause == cause)))
    .max_by(((_, wait)) => wait.length())
}
