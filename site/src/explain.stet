// Says in words why a download waited, and what would shorten that.
import ./download { Download, FileId }
import ./fixes { Fix }
import ./preflights
import ./recording { Recording, opening_name }
import ./units { ms }
import ./waits { Cause }

pub data Explanation { reason: Text, advice: Text }

pub fn explain(recording: Recording, id: FileId, cause: Cause) -> Explanation {
  download = recording.downloads[id]
  preflight = preflight_named_in(cause, recording, download)
  match cause {
    :discovery => explain_discovery(recording, download)
    :queue if download.ready == download.start => explain_hold(download, preflight)
    :queue => explain_full_host(recording, download).after(preflight)
    :setup => explain_setup(recording, download).after(preflight)
  }
}

// A preflight is named once, in the first wait after its request was found.
fn preflight_named_in(cause: Cause, recording: Recording, download: Download) -> Download? {
  first_wait: Cause = if download.found < download.start { :queue } else { :setup }
  if cause == first_wait { preflights.awaited_by(download, recording) } else { none }
}

fn Explanation.after(self, preflight: Download?) -> Explanation {
  awaited = preflight else return self
  Explanation { ..self, reason: "{preflight_reason(awaited)} {@reason}" }
}

fn preflight_reason(preflight: Download) -> Text {
  "It waited for its CORS preflight, which ended at {ms(preflight.end)}."
}

// The files through which this one was discovered, from the first down to itself.
pub fn chain_to(recording: Recording, id: FileId) -> List<FileId> {
  var chain: List<FileId> = [id]
  while recording.files[chain[0]].askers.first() is some(finder) { chain.insert(0, finder) }
  chain
}

fn explain_discovery(recording: Recording, download: Download) -> Explanation {
  finder = recording.files[download.file].askers.first() else return Explanation {
    reason: "The table doesn't show what asked for it at {ms(download.found)}.",
    advice: "Name its asker in the table, and it will move with that file.",
  }

  (name, arrived) = (recording.files[finder].name, recording.downloads[finder].end)
  delay = download.found - arrived
  reason = if delay < 0 {
    "The browser came across it partway through {name}."
  } else if delay == 0 {
    "Nothing asked for it until {name} had arrived, at {ms(arrived)}."
  } else {
    asked = if recording.files[download.file].has_found_time {
      "asked"
    } else {
      "seems to have asked"
    }

    "{name} had to arrive first, at {ms(arrived)}, and {asked} for it {ms(delay)} later."
  }

  advice = if download.file <= recording.page {
    "Link straight to the page, so that there's no redirect."
  } else if finder <= recording.page {
    "If it matters, name it nearer the top of the page."
  } else {
    "If it matters, preload it from the page, so that it needn't wait for {name}."
  }

  Explanation { reason, advice }
}

// The host had room all along, so a preflight is the whole reason if there was one.
fn explain_hold(download: Download, preflight: Download?) -> Explanation {
  match preflight {
    some(awaited) => Explanation {
      reason: preflight_reason(awaited),
      advice: "Serve it from the page's own origin, or let the preflight be cached with Access-Control-Max-Age.",
    }
    none => Explanation {
      reason: hold_reason(download),
      advice: "If it matters, raise its fetchpriority.",
    }
  }
}

fn hold_reason(download: Download) -> Text {
  "For {ms(download.held())} the host had room, so the browser itself was holding it back."
}

fn explain_full_host(recording: Recording, download: Download) -> Explanation {
  host = recording.hosts[download.host]
  slots = if host.is_multiplexed {
    host.limit.with_noun("stream", "streams")
  } else {
    host.limit.with_noun("connection", "connections")
  }

  var was_full = "was at its limit of {slots} for {ms(download.start - download.ready)}"
  if recording.downloads.first_where(
    it => it.host == download.host and it.released == download.start
  ) is some(previous) {
    was_full += ", until {recording.files[previous.file].name} finished"
  }

  Explanation {
    reason: if download.held() > 0 {
      "{hold_reason(download)} Then {host.name} {was_full}."
    } else {
      "{opening_name(host.name)} {was_full}."
    },
    advice: if host.is_multiplexed {
      "Ask this host for fewer files at once."
    } else {
      "Serve this host over HTTP/2, or load the files ahead of it lazily."
    },
  }
}

fn explain_setup(recording: Recording, download: Download) -> Explanation {
  host = recording.hosts[download.host]

  // Only the page can ask for a preconnect, so that comes too late for its own host and redirects.
  can_preconnect = download.file > recording.page and Fix.preconnect(download.host).suits(recording)
  nearer = "A server that's nearer to the reader would connect sooner."
  opener = recording.downloads[..download.file].first_where(it => it.host == download.host)
    else return Explanation {
      reason: "It's the first download from {host.name}, so the browser had to look that up and connect.",
      advice: if can_preconnect {
        "Preconnect to this host, or serve the file from one that's already connected."
      } else {
        nearer
      },
    }

  if host.is_multiplexed and download.start < opener.sent {
    return Explanation {
      reason: "It shares the connection that was still being opened for {recording.files[opener.file].name}.",
      advice: if can_preconnect { "Preconnect to {host.name}." } else { nearer },
    }
  }

  Explanation {
    reason: "The browser opened another connection to {host.name} for it.",
    advice: if host.is_multiplexed {
      "Check whether a crossorigin setting keeps it off the first connection."
    } else {
      "Over HTTP/2, this host's files would share one connection."
    },
  }
}
