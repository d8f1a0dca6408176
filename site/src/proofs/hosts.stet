// Why handovers can't raise a host's limit. Count each unclaimed connection as taken for the whole
// of a handover. That count rises only when a download finds none to claim, and at that moment it's
// just the downloads under way.
part of hosts

spec fn is_reserving(it: Download, unclaimed: [Size], host: HostId, moment: Int) -> Bool {
  it.host == host
    and it.start <= moment
    and (moment < it.released or (unclaimed.has(it.file) and moment <= it.end + handover_ms))
}

spec fn reserved(done: [Download], unclaimed: [Size], host: HostId, moment: Int) -> Int {
  done.count(it => is_reserving(it, unclaimed, host, moment))
}

spec fn reserves_within_peak(done: [Download], unclaimed: [Size], given: [Download]) -> Bool {
  every host: HostId {
    every moment: Ms {
      was_as_busy(given, host, reserved(done, unclaimed, host, moment))
    }
  }
}

// Each of `done` had started by `now`, and only a claimed one is kept past its end, until `now` at
// most.
spec fn is_settled(done: [Download], unclaimed: [Size], now: Ms) -> Bool {
  every id, it in done {
    it.file == id
      and it.start <= now
      and (if unclaimed.has(id) { it.released == it.end } else { it.released <= now })
  }
}

proof fn claiming_keeps_peak(
  done: [Download],
  unclaimed: [Size],
  after: [Download],
  left: [Size],
  previous: Size,
  now: Ms,
  given: [Download],
) {
  require is_settled(done, unclaimed, now) and previous < done.size and unclaimed.has(previous)
  require done[previous].end <= now <= done[previous].end + handover_ms
  require after == done.with_item_at(previous, Download { ..done[previous], released: now })
  require every id: Size { left.has(id) == (unclaimed.has(id) and id != previous) }
  require reserves_within_peak(done, unclaimed, given)
  claim reserves_within_peak(after, left, given) and is_settled(after, left, now)
  claim was_as_busy(given, done[previous].host, reserved(after, left, done[previous].host, now) + 1)

  prove every host: HostId {
    every moment: Ms {
      reserved(after, left, host, moment)
        <= reserved(done, unclaimed, host, moment)
          - Int(host == done[previous].host and moment == now)
    }
  } by {
    // Only the claimed connection counts differently.
    count_differs_at(
      after,
      previous,
      it => is_reserving(it, left, host, moment),
      it => is_reserving(it, unclaimed, host, moment),
    )
  }
}

proof fn only_running_reserve(
  done: [Download],
  unclaimed: [Size],
  given: [Download],
  next: Download,
) {
  require done.size < given.size
    and next == given[done.size]
    and is_settled(done, unclaimed, next.start)
  require every id, it in done { it == Download { ..given[id], released: it.released } }
  require every id, it in done {
    not (unclaimed.has(id)
      and it.host == next.host
      and next.start - handover_ms <= it.end <= next.start)
  }

  claim was_as_busy(given, next.host, reserved(done, unclaimed, next.host, next.start) + 1)

  prove under_way(done, next.host, next.start)
    == under_way(given[..done.size], next.host, next.start)
}

proof fn starting_takes_one(
  done: [Download],
  unclaimed: [Size],
  given: [Download],
  next: Download,
) {
  require is_settled(done, unclaimed, next.start) and next.file == done.size
  require reserves_within_peak(done, unclaimed, given)
  require was_as_busy(given, next.host, reserved(done, unclaimed, next.host, next.start) + 1)
  claim reserves_within_peak(done + [next], unclaimed + [next.file], given)

  prove every host: HostId {
    every moment: Ms {
      was_as_busy(given, host, reserved(done + [next], unclaimed + [next.file], host, moment))
    }
  } by {
    prove reserved(done, unclaimed + [next.file], host, moment)
      == reserved(done, unclaimed, host, moment)

    // After the latest start, the count only falls.
    prove if moment >= next.start {
      reserved(done, unclaimed, host, moment) <= reserved(done, unclaimed, host, next.start)
    }
  }
}

proof fn use_is_reserved(done: [Download], unclaimed: [Size], given: [Download]) {
  require done.size == given.size and reserves_within_peak(done, unclaimed, given)
  require every id, it in done { it == Download { ..given[id], released: it.released } }
  claim never_adds_to_peak(done)

  prove every it in done { was_as_busy(done, it.host, in_use(done, it.host, it.start)) } by {
    prove in_use(done, it.host, it.start) <= reserved(done, unclaimed, it.host, it.start)
    prove every moment: Ms {
      under_way(done, it.host, moment) == under_way(given, it.host, moment)
    }
  }
}
