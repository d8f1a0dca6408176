// A whole load with its headline figures, as it was recorded or as it's estimated.
import ./bandwidth { Line }
import ./discovery { has_all_that_is_asked_for, has_only_what_is_asked_for }
import ./download { Arrival, Download, FileId, Ms, arrivals_of, finish }
import ./fixes { Fix, lazy_among, preconnected_hosts, preloaded_among, size_with }
import ./lazy { LazyFiles, paint_comes_without }
import ./load { Load }
import ./paint
import ./recording { Recording, keeps_limits, waits_only_when_full }
import ./replay { Plan, Played, replay }
import ./setup

part proofs/timeline

pub data Timeline {
  downloads: List<Download>,
  arrivals: List<Arrival>,
  first_paint: Ms?,
  lazy_from: Ms?,  // When the lazy files were let go, if any are left.
  finish: Ms,
  bytes: Int,
}

pub fn recorded(load: Load) -> Timeline {
  downloads = load.recording.downloads
  timeline(load, Played { downloads, arrivals: arrivals_of(downloads) }, [])
}

// The load without the struck files, and with the fixes. These claims are the rules in SPEC.md and
// README.md.
pub fn estimate(load: Load, struck: [FileId], fixes: [Fix] = []) -> Timeline {
  require every fix in fixes { fix.suits(load.recording) }
  claim terminates
  claim has_only_what_is_asked_for(result.arrivals, load.recording, struck)
  claim has_all_that_is_asked_for(result.arrivals, load.recording, struck)
  claim discovery.needs_each_at_first_asking(result.arrivals, load.recording)
  spec staying = result.arrivals.map(it => it.file)
  spec preloads = preloaded_among(fixes, staying)
  spec lazy_ids = lazy_among(fixes, staying, load.recording.page)
  claim discovery.finds_each_in_time(
    result.downloads, result.arrivals, load.recording, preloads, lazy_ids, result.lazy_from,
  )
  claim discovery.keeps_hosts_and_holds(result.downloads, load.recording)
  claim discovery.are_paired(result.downloads, result.arrivals)
  claim keeps_limits(result.downloads, load.recording.hosts)
  claim waits_only_when_full(result.downloads, load.recording.hosts)
  claim if struck.is_empty() and fixes.is_empty() {
    result.downloads == load.recording.downloads and result == recorded(load)
  }

  // However discovery is modeled, a file never starts before one that asks for it is needed and a
  // byte of that has come, unless it's preloaded and a byte of the page has.
  claim every it in result.downloads {
    follows_asker(it, result.downloads, result.arrivals, load.recording)
      or (fixes.has(:preload(it.file)) and follows_page(it, result.downloads, load.recording))
  }

  // Nor is any file needed before one that asks for it, so a preloaded one asks for nothing early.
  claim every it in result.arrivals {
    askers = load.recording.files[it.file].askers
    askers.is_empty()
      or (any asker in result.arrivals { askers.has(asker.file) and asker.needed <= it.needed })
  }

  // However connections are counted, no more downloads are under way on a host than it allows.
  claim every id, host in load.recording.hosts {
    every moment: Ms {
      result.downloads.count(it => it.host == id and it.start <= moment < it.end) <= host.limit
    }
  }

  claim setup.has_due_setups(result.downloads, load.recording, preconnected_hosts(fixes))

  // However setup is modeled, it's not saved just by striking out the download that paid for it.
  // Nor does it grow past the host's usual setup, which is one that was recorded.
  claim setup.opens_each_host(result.downloads, load.recording, preconnected_hosts(fixes))
  claim every it in result.downloads {
    it.setup()
      <= max(load.recording.downloads[it.file].setup(), load.recording.hosts[it.host].usual_setup)
  }

  // Nor is a connection that was open before the load paid for.
  claim setup.keeps_open_connections(result.downloads, load.recording)

  // A server takes just as long as it did, and a transfer never takes longer.
  claim every it in result.downloads {
    was = load.recording.downloads[it.file]
    it.server_time() == was.server_time() and it.transfer() <= was.transfer()
  }

  // However bandwidth is shared, a download with no bytes has no use for more.
  claim every it in result.downloads {
    load.recording.files[it.file].bytes > 0
      or it.transfer() == load.recording.downloads[it.file].transfer()
  }

  // A transfer loses its cut. It gains only from what was freed beside it, never more than its cap,
  // and not at all if it's lazy.
  spec page = load.recording.page
  spec as_recorded = arrivals_of(load.recording.downloads)
  spec was_painted = paint.time_due(load.recording, load.recorded_paint)
  spec rate = bandwidth.usual_rate(bandwidth.flows(load.recording.files, load.recording.downloads))
  claim every it in result.downloads {
    was = load.recording.downloads[it.file]
    Line { recording: load.recording, kept: staying, fixes, paint: was_painted, rate }.may_save(
      was,
      was.transfer() - it.transfer(),
    )
  }

  // The paint moves just as the last thing that it needs does, and there's none without the page.
  spec blocking = paint.blockers(load.recording, result.arrivals)
  spec delay = paint.delay_due(load.recording, load.recorded_paint)
  claim (result.first_paint is none) == (every it in result.downloads { it.file != page })
  claim if struck.has(page) { result.first_paint is none }
  claim if result.first_paint is none {
    load.recording.files.is_empty() or (any id in struck { id <= page })
  }

  claim if result.first_paint is some(painted) {
    painted == max(
      paint.last_preload_needed(load.recording, result.arrivals, fixes),
      paint.last_awaited(page, result.arrivals, blocking) + delay,
    )
  }

  // However the paint is modeled, it doesn't come before what it needs unless the table's did. Nor
  // does it come longer after the whole load, or a preloaded file's need, than it did after its
  // last blocker.
  claim if result.first_paint is some(painted) and delay >= 0 {
    (painted <= result.finish + delay
        or (any it in result.arrivals {
          fixes.has(:preload(it.file)) and painted == it.needed + delay
        }))
      and (every it in result.downloads {
        (it.file != page or it.first_byte <= painted)
          and (not blocking.has(it.file) or it.end <= painted)
      })
  }

  // Whatever the table's paint did, it never comes before a preloaded blocker is needed.
  claim every it in result.arrivals {
    if fixes.has(:preload(it.file))
        and blocking.has(it.file)
        and result.first_paint is some(painted) {
      it.needed <= painted
    }
  }

  // A lazy file never starts before the paint.
  claim every it in result.downloads {
    if fixes.has(:lazy(it.file)) and result.first_paint is some(painted) { painted <= it.start }
  }

  // Nor is it put off any longer, unless the table's paint came before what it needs. Then it's put
  // off no longer than that takes.
  claim if result.lazy_from is some(moment) {
    result.first_paint is some(painted)
      and if delay >= 0 {
        moment == painted
      } else {
        painted <= moment <= paint.last_awaited(page, result.arrivals, blocking)
      }
  }

  // The first replay shows which files go. The second gives their bandwidth to the rest, and has
  // the fixes.
  recording = load.recording
  first = replay(recording, Plan { struck }, List.filled(recording.files.size, Ms(0)))
  kept = first.arrivals.map(it => it.file)
  plan = Plan {
    struck,
    preloaded: preloaded_among(fixes, kept),
    preconnected: preconnected_hosts(fixes),
    lazy: lazy_files(load, lazy_among(fixes, kept, recording.page), first.arrivals),
  }

  savings =
    bandwidth.time_freed(recording, kept, fixes, paint.as_recorded(recording, load.recorded_paint))
  second = replay(recording, plan, savings)
  proof lazy_files_are_let_go(plan.lazy, first.arrivals, second.arrivals, recording, struck, fixes)
  proof setup.setups_are_bounded(second.downloads, recording, plan.preconnected)
  proof setup.first_download_connects(second.downloads, recording, plan.preconnected)
  proof page_stays_unless_struck(second.arrivals, recording, struck)
  proof discovery.askers_come_first(second.arrivals, recording, struck)
  proof discovery.same_files_stay(first.arrivals, second.arrivals, recording, struck)
  proof discovery.same_files_stay(second.arrivals, first.arrivals, recording, struck)
  prove every file: FileId {
    kept.has(file) == second.arrivals.map(it => it.file).has(file)
  }

  proof lets_go_at_the_paint(
    plan.lazy,
    first.arrivals,
    second,
    recording,
    paint.blockers(recording, second.arrivals),
    delay,
  )
  proof each_download_arrives(second)
  proof lazy_files_wait(second, recording, plan.preloaded, plan.lazy.ids)
  proof downloads_follow_askers(second, recording, struck, plan.preloaded, plan.lazy.ids)
  proof last_awaited_bounds_downloads(
    second,
    recording,
    plan.preloaded,
    plan.lazy.ids,
    paint.blockers(recording, second.arrivals),
  )
  proof transfers_keep_savings(
    second.downloads,
    recording,
    savings,
    kept,
    second.arrivals.map(it => it.file),
    fixes,
    was_painted,
    rate,
  )
  prove if struck.is_empty() and fixes.is_empty() {
    second.downloads == recording.downloads
      and second.arrivals == as_recorded
      and second.lazy_from is none
  }

  timeline(load, second, fixes)
}

// Which files block the paint depends on which of them stay, and not on their times.
fn lazy_files(load: Load, ids: [FileId], staying: [Arrival]) -> LazyFiles {
  claim result.ids == ids
  claim ids.is_empty() or paint.are_the_blockers(result.blocking, load.recording, staying)
  claim ids.is_empty() or result.delay == paint.delay_due(load.recording, load.recorded_paint)

  if ids.is_empty() { return LazyFiles {} }
  delay = paint.recorded_delay(load.recording, load.recorded_paint)
  LazyFiles { ids, blocking: paint.blockers(load.recording, staying), delay }
}

spec fn follows_asker(
  it: Download,
  downloads: [Download],
  arrivals: [Arrival],
  recording: Recording,
) -> Bool {
  file = recording.files.get(it.file) else return false
  file.askers.is_empty()
    or (any asker in downloads {
      file.askers.has(asker.file)
        and asker.first_byte <= it.start
        and (any used in arrivals { used.file == asker.file and used.needed <= it.start })
    })
}

spec fn follows_page(it: Download, downloads: [Download], recording: Recording) -> Bool {
  any page in downloads { page.file == recording.page and page.first_byte <= it.start }
}

// Fixes never add or remove a download.
pub proof fn strikes_alone_decide(load: Load, struck: [FileId], fixes: [Fix]) {
  require every fix in fixes { fix.suits(load.recording) }

  claim if estimate(load, struck) returns plain
      and estimate(load, struck, fixes: fixes) returns fixed {
    every file: FileId {
      fixed.downloads.count(it => it.file == file) == plain.downloads.count(it => it.file == file)
    }
  }

  if estimate(load, struck) returns plain and estimate(load, struck, fixes: fixes) returns fixed {
    discovery.same_files_stay(plain.arrivals, fixed.arrivals, load.recording, struck)
    discovery.same_files_stay(fixed.arrivals, plain.arrivals, load.recording, struck)
    discovery.arrive_once(plain.arrivals, load.recording, struck)
    discovery.arrive_once(fixed.arrivals, load.recording, struck)
  }
}

fn timeline(load: Load, played: Played, fixes: [Fix]) -> Timeline {
  Played { downloads, arrivals, lazy_from } = played
  Timeline {
    downloads,
    arrivals,
    first_paint: paint.first_paint(load.recording, load.recorded_paint, arrivals, fixes),
    lazy_from,
    finish: finish(downloads),
    bytes: downloads.sum(it => size_with(fixes, load.recording, it.file)),
  }
}

pub fn Timeline.download_of(self, file: FileId) -> Download? {
  @downloads.first_where(it => it.file == file)
}

pub fn Timeline.last_moment(self) -> Ms { max(@finish, @first_paint else 0) }

proof fn page_stays_unless_struck(arrivals: [Arrival], recording: Recording, struck: [FileId]) {
  require has_only_what_is_asked_for(arrivals, recording, struck)
  require has_all_that_is_asked_for(arrivals, recording, struck)

  spec is_spared = not recording.files.is_empty() and (every id in struck { id > recording.page })
  claim if is_spared {
    any it in arrivals { it.file == recording.page }
  }

  if is_spared {
    prove every id in 0..recording.page + 1 {
      any it in arrivals { it.file == id }
    }
  }
}
