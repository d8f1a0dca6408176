// Spells out the longer claims of `timeline.estimate`, in the order of README.md's rules. It's only
// for the proofs.
import ./bandwidth { Line }
import ./discovery
import ./download { Arrival, Download, Ms }
import ./fixes { Fix, lazy_among, preloaded_among }
import ./load { Load }
import ./paint
import ./recording { Recording }
import ./timeline { Timeline }

// Rule 5. Only the files that stay are preloaded or lazy.
pub spec fn finds_each_in_time(estimate: Timeline, recording: Recording, fixes: [Fix]) -> Bool {
  staying = estimate.arrivals.map(it => it.file)
  discovery.finds_each_in_time(
    estimate.downloads,
    estimate.arrivals,
    recording,
    preloaded_among(fixes, staying),
    lazy_among(fixes, staying, recording.page),
    estimate.lazy_from,
  )
}

// However discovery is modeled, a file never starts before one that asks for it is needed and a
// byte of that has come, unless it's preloaded and a byte of the page has.
pub spec fn starts_after_askers(estimate: Timeline, recording: Recording, fixes: [Fix]) -> Bool {
  every it in estimate.downloads {
    follows_asker(it, estimate.downloads, estimate.arrivals, recording)
      or (fixes.has(:preload(it.file)) and follows_page(it, estimate.downloads, recording))
  }
}

pub spec fn follows_asker(
  it: Download,
  downloads: [Download],
  arrivals: [Arrival],
  recording: Recording,
) -> Bool {
  file = recording.files.get(it.file) else return false
  file.askers.is_empty()
    or (any asker in downloads {
      file.askers.has(asker.file)
        and asker.first_byte <= it.start
        and (any used in arrivals { used.file == asker.file and used.needed <= it.start })
    })
}

pub spec fn follows_page(it: Download, downloads: [Download], recording: Recording) -> Bool {
  any page in downloads { page.file == recording.page and page.first_byte <= it.start }
}

// Nor is any file needed before one that asks for it, so a preloaded one asks for nothing early.
pub spec fn needs_after_askers(estimate: Timeline, recording: Recording) -> Bool {
  every it in estimate.arrivals {
    askers = recording.files[it.file].askers
    askers.is_empty()
      or (any asker in estimate.arrivals { askers.has(asker.file) and asker.needed <= it.needed })
  }
}

// Rule 6. However connections are counted, no more downloads are under way on a host than it
// allows.
pub spec fn never_crowds_a_host(estimate: Timeline, recording: Recording) -> Bool {
  every id, host in recording.hosts {
    every moment: Ms {
      estimate.downloads.count(it => it.host == id and it.start <= moment < it.end) <= host.limit
    }
  }
}

// Rule 8. However setup is modeled, it doesn't grow past the host's usual setup, which is one that
// was recorded.
pub spec fn bounds_setups(estimate: Timeline, recording: Recording) -> Bool {
  every it in estimate.downloads {
    it.setup() <= max(recording.downloads[it.file].setup(), recording.hosts[it.host].usual_setup)
  }
}

// Rule 9. A server takes just as long as it did, and a transfer never takes longer.
pub spec fn never_slows_a_response(estimate: Timeline, recording: Recording) -> Bool {
  every it in estimate.downloads {
    was = recording.downloads[it.file]
    it.server_time() == was.server_time() and it.transfer() <= was.transfer()
  }
}

// A transfer loses its cut. It gains only from what was freed beside it, never more than its cap,
// and not at all if it's lazy.
pub spec fn saves_only_what_is_freed(estimate: Timeline, load: Load, fixes: [Fix]) -> Bool {
  recording = load.recording
  line = Line {
    recording,
    kept: estimate.arrivals.map(it => it.file),
    fixes,
    paint: paint.time_due(recording, load.recorded_paint),
    rate: bandwidth.usual_rate(bandwidth.flows(recording.files, recording.downloads)),
  }

  every it in estimate.downloads {
    was = recording.downloads[it.file]
    line.may_save(was, was.transfer() - it.transfer())
  }
}

// However bandwidth is shared, a download with no bytes has no use for more.
pub spec fn keeps_empty_transfers(estimate: Timeline, recording: Recording) -> Bool {
  every it in estimate.downloads {
    recording.files[it.file].bytes > 0 or it.transfer() == recording.downloads[it.file].transfer()
  }
}

// Rule 10. The paint moves just as the last thing that it awaits does.
pub spec fn moves_paint_with_blockers(estimate: Timeline, load: Load, fixes: [Fix]) -> Bool {
  painted = estimate.first_paint else return true
  painted == max(
    paint.last_preload_needed(load.recording, estimate.arrivals, fixes),
    last_awaited(estimate, load.recording) + paint.delay_due(load.recording, load.recorded_paint),
  )
}

spec fn last_awaited(estimate: Timeline, recording: Recording) -> Ms {
  paint.last_awaited(
    recording.page,
    estimate.arrivals,
    paint.blockers(recording, estimate.arrivals),
  )
}

// However the paint is modeled, it doesn't come before what it awaits unless the table's did. Nor
// does it come longer after the whole load, or a preloaded file's need, than it did after its last
// blocker.
pub spec fn bounds_paint(estimate: Timeline, load: Load, fixes: [Fix]) -> Bool {
  painted = estimate.first_paint else return true
  delay = paint.delay_due(load.recording, load.recorded_paint)
  blocking = paint.blockers(load.recording, estimate.arrivals)
  if delay >= 0 {
    (painted <= estimate.finish + delay
        or (any it in estimate.arrivals {
          fixes.has(:preload(it.file)) and painted == it.needed + delay
        }))
      and (every it in estimate.downloads {
        (it.file != load.recording.page or it.first_byte <= painted)
          and (not blocking.has(it.file) or it.end <= painted)
      })
  } else {
    true
  }
}

// Whatever the table's paint did, it never comes before a preloaded blocker is needed.
pub spec fn paints_after_preloads_are_needed(
  estimate: Timeline,
  recording: Recording,
  fixes: [Fix],
) -> Bool {
  painted = estimate.first_paint else return true
  blocking = paint.blockers(recording, estimate.arrivals)
  every it in estimate.arrivals {
    if fixes.has(:preload(it.file)) and blocking.has(it.file) { it.needed <= painted }
  }
}

// Rule 11. A lazy file never starts before the paint.
pub spec fn starts_lazy_files_after_paint(estimate: Timeline, fixes: [Fix]) -> Bool {
  painted = estimate.first_paint else return true
  every it in estimate.downloads {
    if fixes.has(:lazy(it.file)) { painted <= it.start }
  }
}

// Nor does it wait any longer, unless the table's paint came before what it awaits. Then it waits
// no longer than that takes.
pub spec fn lets_lazy_files_go_at_paint(estimate: Timeline, load: Load) -> Bool {
  moment = estimate.lazy_from else return true
  painted = estimate.first_paint else return false
  if paint.delay_due(load.recording, load.recorded_paint) >= 0 {
    moment == painted
  } else {
    painted <= moment <= last_awaited(estimate, load.recording)
  }
}
