// A whole load with its headline figures, as it was recorded or as it's estimated.
import ./bandwidth { Line, time_freed }
import ./discovery { has_all_that_is_asked_for, has_only_what_is_asked_for }
import ./download { Arrival, Download, FileId, Ms, arrivals_of, finish }
import ./fixes { Fix, lazy_among, preconnected_hosts, preloaded_among, size_with }
import ./lazy { LazyFiles, paint_comes_without }
import ./load { Load }
import ./paint
import ./recording { Recording, keeps_limits, waits_only_when_full }
import ./replay { Plan, Played, replay }
import ./rules
import ./setup

part proofs/timeline

pub data Timeline {
  downloads: List<Download>,
  arrivals: List<Arrival>,
  first_paint: Ms?,
  lazy_from: Ms?,  // When the lazy files were let go, if any are left.
  finish: Ms,
  bytes: Int,
}

pub fn recorded(load: Load) -> Timeline {
  downloads = load.recording.downloads
  timeline(load, Played { downloads, arrivals: arrivals_of(downloads) }, [])
}

// The load without the struck files, and with the fixes. The rules are numbered as in README.md,
// and include SPEC.md's.
pub fn estimate(load: Load, struck: [FileId], fixes: [Fix] = []) -> Timeline {
  require every fix in fixes { fix.suits(load.recording) }
  claim terminates

  // Rule 4: striking out removes exactly the downloads that nothing else asked for.
  claim has_only_what_is_asked_for(result.arrivals, load.recording, struck)
  claim has_all_that_is_asked_for(result.arrivals, load.recording, struck)
  claim discovery.are_paired(result.downloads, result.arrivals)

  // Rule 5: no download starts before it's discovered.
  claim discovery.needs_each_at_first_asking(result.arrivals, load.recording)
  claim rules.finds_each_in_time(result, load.recording, fixes)
  claim rules.starts_after_askers(result, load.recording, fixes)
  claim rules.needs_after_askers(result, load.recording)

  // Rule 6: no host has more downloads under way than its limit.
  claim discovery.keeps_hosts_and_holds(result.downloads, load.recording)
  claim keeps_limits(result.downloads, load.recording.hosts)
  claim waits_only_when_full(result.downloads, load.recording.hosts)
  claim rules.never_crowds_a_host(result, load.recording)

  // Rule 7: with no strikes or fixes, the estimate matches the recording.
  claim if struck.is_empty() and fixes.is_empty() {
    result.downloads == load.recording.downloads and result == recorded(load)
  }

  // Rule 8: each connection's setup is as README.md says. However setup is modeled, it's not saved
  // just by striking out the download that paid for it, and nor is an open connection paid for.
  claim setup.has_due_setups(result.downloads, load.recording, preconnected_hosts(fixes))
  claim setup.opens_each_host(result.downloads, load.recording, preconnected_hosts(fixes))
  claim setup.keeps_open_connections(result.downloads, load.recording)
  claim rules.bounds_setups(result, load.recording)

  // Rule 9: a transfer never gets longer, and a server takes just as long as it did.
  claim rules.never_slows_a_response(result, load.recording)
  claim rules.saves_only_what_is_freed(result, load, fixes)
  claim rules.keeps_empty_transfers(result, load.recording)

  // Rule 10: the first paint moves with the last thing that it awaits, and there's none without the
  // page.
  spec page = load.recording.page
  claim (result.first_paint is none) == (every it in result.downloads { it.file != page })
  claim if struck.has(page) { result.first_paint is none }
  claim if result.first_paint is none {
    load.recording.files.is_empty() or (any id in struck { id <= page })
  }

  claim rules.moves_paint_with_blockers(result, load, fixes)
  claim rules.bounds_paint(result, load, fixes)
  claim rules.paints_after_preloads_are_needed(result, load.recording, fixes)

  // Rule 11: a lazy file never starts before the estimate's first paint.
  claim rules.starts_lazy_files_after_paint(result, fixes)
  claim rules.lets_lazy_files_go_at_paint(result, load)

  // The first replay shows which files go. The second gives their bandwidth to the rest, and has
  // the fixes.
  recording = load.recording
  first = replay(recording, Plan { struck }, List.filled(recording.files.size, Ms(0)))
  kept = first.arrivals.map(it => it.file)
  plan = plan_of(load, struck, fixes, first.arrivals)
  savings = time_freed(recording, kept, fixes, paint.as_recorded(recording, load.recorded_paint))
  second = replay(recording, plan, savings)

  // These carry what the replays claim over to the rules.
  proof {
    lazy_files_are_let_go(first, second, recording, plan, fixes)
    both_keep_the_same_files(first, second, recording, struck)
    page_stays_unless_struck(second.arrivals, recording, struck)
    each_download_arrives(second)
    discovery.askers_come_first(second.arrivals, recording, struck)
    downloads_follow_askers(second, recording, plan)
    setup.setups_are_bounded(second.downloads, recording, plan.preconnected)
    setup.first_download_connects(second.downloads, recording, plan.preconnected)
    transfers_keep_savings(second, load, kept, fixes, savings)
    blocking = paint.blockers(recording, second.arrivals)
    last_awaited_bounds_downloads(second, recording, plan, blocking)
    lets_go_at_the_paint(first, second, load, plan.lazy, blocking)
    lazy_files_wait(second, recording, plan)
    prove if struck.is_empty() and fixes.is_empty() {
      second
        == Played { downloads: recording.downloads, arrivals: arrivals_of(recording.downloads) }
    }
  }

  timeline(load, second, fixes)
}

// A preload or a lazy file does nothing unless it's among `staying`.
fn plan_of(load: Load, struck: [FileId], fixes: [Fix], staying: [Arrival]) -> Plan {
  kept = staying.map(it => it.file)
  Plan {
    struck,
    preloaded: preloaded_among(fixes, kept),
    preconnected: preconnected_hosts(fixes),
    lazy: lazy_files(load, lazy_among(fixes, kept, load.recording.page), staying),
  }
}

// Which files block the paint depends on which of them stay, and not on their times.
fn lazy_files(load: Load, ids: [FileId], staying: [Arrival]) -> LazyFiles {
  claim result.ids == ids
  claim ids.is_empty() or paint.are_the_blockers(result.blocking, load.recording, staying)
  claim ids.is_empty() or result.delay == paint.delay_due(load.recording, load.recorded_paint)

  if ids.is_empty() { return LazyFiles {} }
  delay = paint.recorded_delay(load.recording, load.recorded_paint)
  LazyFiles { ids, blocking: paint.blockers(load.recording, staying), delay }
}

// The rest of rule 4: fixes never add or remove a download.
pub proof fn strikes_alone_decide(load: Load, struck: [FileId], fixes: [Fix]) {
  require every fix in fixes { fix.suits(load.recording) }

  claim if estimate(load, struck) returns plain
      and estimate(load, struck, fixes: fixes) returns fixed {
    every file: FileId {
      fixed.downloads.count(it => it.file == file) == plain.downloads.count(it => it.file == file)
    }
  }

  if estimate(load, struck) returns plain and estimate(load, struck, fixes: fixes) returns fixed {
    discovery.same_files_stay(plain.arrivals, fixed.arrivals, load.recording, struck)
    discovery.same_files_stay(fixed.arrivals, plain.arrivals, load.recording, struck)
    discovery.arrive_once(plain.arrivals, load.recording, struck)
    discovery.arrive_once(fixed.arrivals, load.recording, struck)
  }
}

fn timeline(load: Load, played: Played, fixes: [Fix]) -> Timeline {
  Played { downloads, arrivals, lazy_from } = played
  Timeline {
    downloads,
    arrivals,
    first_paint: paint.first_paint(load.recording, load.recorded_paint, arrivals, fixes),
    lazy_from,
    finish: finish(downloads),
    bytes: downloads.sum(it => size_with(fixes, load.recording, it.file)),
  }
}

pub fn Timeline.download_of(self, file: FileId) -> Download? {
  @downloads.first_where(it => it.file == file)
}

pub fn Timeline.last_moment(self) -> Ms { max(@finish, @first_paint else 0) }
