// Plays a recording again without some of its files, or with fixes, in a model of a browser.
import ./discovery { Needs, Status }
import ./download {
  Arrival, Download, FileId, HostId, Ms, arrivals_of, in_use, is_in_order, use_only_falls,
}
import ./fixes { hint_time }
import ./lazy { LazyFiles }
import ./recording { Recording, is_full, keeps_limits, waits_only_when_full }
import ./setup { estimated_setup, has_due_setups }

// The downloads are in the order that they start, and the arrivals in the order that they're used.
// `lazy_from` is when the lazy files were let go, if there are any.
pub data Played { downloads: List<Download>, arrivals: List<Arrival>, lazy_from: Ms? = none }

// `savings` has the time that's taken off each file's transfer. A preloaded file is downloaded even
// if nothing asks for it, and then has no arrival.
pub fn replay(
  recording: Recording,
  struck: [FileId],
  preloaded: [FileId],
  preconnected: [HostId],
  lazy: LazyFiles,
  savings: [Ms],
) -> Played {
  require savings.size == recording.files.size
  require every file in preloaded { file < recording.files.size }
  require every file in lazy.ids { file < recording.files.size }
  claim discovery.has_only_what_is_asked_for(result.arrivals, recording, struck)
  claim discovery.has_all_but(result.arrivals, recording, struck, lazy.ids)
  claim if lazy.ids.is_empty() or lazy.has_all_it_awaits(recording.page, result.arrivals) {
    discovery.has_all_that_is_asked_for(result.arrivals, recording, struck)
  }

  claim if result.lazy_from is some(moment) {
    not lazy.ids.is_empty() and lazy.ends_at(recording.page, result.arrivals, moment)
  }

  claim discovery.needs_each_at_first_asking(result.arrivals, recording)
  claim discovery.finds_each_in_time(
    result.downloads, result.arrivals, recording, preloaded, lazy.ids, result.lazy_from,
  )
  claim discovery.keeps_hosts_and_holds(result.downloads, recording)
  claim if (every file in preloaded {
    any it in result.arrivals { it.file == file }
  }) {
    discovery.are_paired(result.downloads, result.arrivals)
  }

  claim is_in_order(result.downloads) and has_due_setups(result.downloads, recording, preconnected)
  claim keeps_limits(result.downloads, recording.hosts)
    and waits_only_when_full(result.downloads, recording.hosts)
  claim every it in result.downloads {
    it.is_move_of(recording.downloads[it.file], savings[it.file])
  }

  claim if changes_nothing(struck, preloaded, preconnected, lazy, savings) {
    result.downloads == recording.downloads and result.arrivals == arrivals_of(recording.downloads)
  }

  var browser = Browser(recording, struck, preloaded, preconnected, lazy)
  loop {
    decreases (
      browser.unstarted(),
      browser.unused(),
      Int(browser.lazy_from is none),
      max(0, browser.last_change() - browser.now),
    )
    invariant browser.plays(recording, struck, preloaded, preconnected, lazy)
    invariant browser.uses_at_once() and browser.lets_go_at_once()
    invariant every it in browser.started {
      it.is_move_of(recording.downloads[it.file], savings[it.file])
    }

    invariant if changes_nothing(struck, preloaded, preconnected, lazy, savings) {
      browser.is_on_track()
    }

    if preloaded.first_where(file => browser.can_use(file)) is some(file) {
      browser.use(file)
    } else if browser.can_let_go() {
      browser.let_go()
    } else if browser.next_to_start() is some(file) {
      browser.start(file, savings[file])

      // Any other file was found because it's needed.
      if not preloaded.has(file) { browser.use(file) }
    } else if not browser.wait() {
      return Played {
        downloads: browser.started,
        arrivals: browser.needs.arrivals,
        lazy_from: browser.lazy_from,
      }
    }
  }
}

spec fn changes_nothing(
  struck: [FileId],
  preloaded: [FileId],
  preconnected: [HostId],
  lazy: LazyFiles,
  savings: [Ms],
) -> Bool {
  struck.is_empty()
    and preloaded.is_empty()
    and preconnected.is_empty()
    and lazy.ids.is_empty()
    and (every ms in savings { ms == 0 })
}

// Its clock only moves forward, and each download starts at `now`.
type Browser {
  recording: read Recording,
  preloaded: [FileId],
  preconnected: [HostId],
  lazy: read LazyFiles,
  needs: Needs,
  started: List<Download> = [],
  by_file: List<Download?>,
  ready: List<Ms?>,  // It's none unless the file has been found and hasn't started.
  hint: Ms? = none,
  lazy_from: Ms? = none,  // It's none until the paint's time is known.
  now: Ms = 0,
}
  claim identical(@needs.recording, @recording)
  claim @by_file.size == @recording.files.size and @ready.size == @recording.files.size
  claim every file in @preloaded { file < @recording.files.size }
  claim every file in @lazy.ids { file < @recording.files.size }
  claim @hint == hint_time(@recording, @started)
  claim if @lazy_from is some(moment) {
    not @lazy.ids.is_empty()
      and @lazy.has_all_it_awaits(@recording.page, @needs.arrivals)
      and @lazy.ends_at(@recording.page, @needs.arrivals, moment)
  }
  claim every it in @started {
    it.start <= @now and it.file < @by_file.size and @by_file[it.file] == it
  }
  claim every file, begun in @by_file {
    @started.count(it => it.file == file) == Int(begun is not none)
  }
  claim every file, begun in @by_file {
    is_in_step(
      @recording.downloads[file],
      @needs.statuses[file],
      if @preloaded.has(file) { @hint } else { none },
      not_before(@lazy, @lazy_from, file),
      begun,
      @ready[file],
      @now,
    )
  }
  claim every it in @needs.arrivals {
    it.needed <= @now and @by_file[it.file] is some(download) and it == download.arrival(it.needed)
  }
  claim discovery.keeps_hosts_and_holds(@started, @recording)
  claim is_in_order(@started) and has_due_setups(@started, @recording, @preconnected)
  claim keeps_limits(@started, @recording.hosts)
  claim waits_only_when_full(@started, @recording.hosts)
  claim every file, due in @ready {
    host = @recording.downloads[file].host
    if due is some(moment) {
      is_full(@started, host, @recording.hosts[host].limit, moment, @now)
    }
  }

// What a file's status and hint say of when it's ready agrees with its download, or else with its
// place in the queue. The clock hasn't passed the moment at which it could ask for other files.
spec fn is_in_step(
  recorded: Download,
  status: Status,
  hint: Ms?,
  earliest: Ms?,
  begun: Download?,
  ready: Ms?,
  now: Ms,
) -> Bool {
  it = begun
    else return is_ready_at(recorded, status, hint, earliest, ready) and status is not :used(_)
  ready is none
    and is_ready_at(recorded, status, hint, earliest, it.ready)
    and it.file == recorded.file
    and it.held() == recorded.held()
    and it.start <= now
    and (if status is :needed(moment) { now <= max(moment, it.first_byte) } else { true })
}

spec fn Browser.plays(
  self,
  recording: Recording,
  struck: [FileId],
  preloaded: [FileId],
  preconnected: [HostId],
  lazy: LazyFiles,
) -> Bool {
  identical(@recording, recording)
    and @needs.struck == struck
    and @preloaded == preloaded
    and @preconnected == preconnected
    and identical(@lazy, lazy)
}

spec fn Browser.plays_as(self, other: Browser) -> Bool {
  @plays(other.recording, other.needs.struck, other.preloaded, other.preconnected, other.lazy)
}

// Only a preloaded file can have started and not yet be used.
spec fn Browser.uses_at_once(self) -> Bool {
  every file, begun in @by_file {
    begun is none or @needs.statuses[file] is :used(_) or @preloaded.has(file)
  }
}

// The clock doesn't move on between the last thing that the paint awaits and the letting go.
spec fn Browser.lets_go_at_once(self) -> Bool {
  not @can_let_go()
    or (any it in @needs.arrivals {
      @lazy.awaits(@recording.page, it.file) and @now <= it.first_byte
    })
}

fn Browser.new(
  recording: Recording,
  struck: [FileId],
  preloaded: [FileId],
  preconnected: [HostId],
  lazy: LazyFiles,
) -> Browser {
  proved require every file in preloaded { file < recording.files.size }
  proved require every file in lazy.ids { file < recording.files.size }
  claim result.plays(recording, struck, preloaded, preconnected, lazy) and result.started.is_empty()
  claim result.uses_at_once() and not result.can_let_go()
  claim if struck.is_empty()
      and preloaded.is_empty()
      and preconnected.is_empty()
      and lazy.ids.is_empty() {
    result.is_on_track()
  }

  needs = Needs(recording, struck)
  by_file = List<Download?>.filled(recording.files.size, none)
  ready = List.filled_by(
    recording.files.size,
    file => ready_at(
      recording.downloads[file],
      needs.statuses[file],
      none,
      not_before(lazy, none, file),
    ),
  )
  Browser { recording, preloaded, preconnected, lazy, needs, by_file, ready }
}

// So far it has done just what was recorded.
spec fn Browser.is_on_track(self) -> Bool { @is_on_track_but_for(0) }

// The same, though it has yet to use the last `unused` downloads.
spec fn Browser.is_on_track_but_for(self, unused: Int) -> Bool {
  (done, recorded) = (@started.size, @recording.downloads)
  @needs.is_on_track()
    and @preloaded.is_empty()
    and @preconnected.is_empty()
    and @lazy.ids.is_empty()
    and done == @needs.arrivals.size + unused
    and done <= recorded.size
    and @started == recorded[..done]
    and (done == recorded.size or @now <= recorded[done].start)
}

// The soonest that a file may be found. For a lazy one, that's none until it's let go.
fn not_before(lazy: LazyFiles, lazy_from: Ms?, file: FileId) -> Ms? {
  if lazy.ids.has(file) { lazy_from } else { 0 }
}

// When a file is ready, as far as is known. `hint` is the hint time, if it's preloaded.
fn ready_at(recorded: Download, status: Status, hint: Ms?, earliest: Ms?) -> Ms? {
  claim is_ready_at(recorded, status, hint, earliest, result)

  found = match status {
    :struck_out => return none
    :unasked => try hint
    :needed(moment) | :used(moment) => min(moment, hint else moment)
  }

  max(found, try earliest) + recorded.held()
}

spec fn is_ready_at(
  recorded: Download,
  status: Status,
  hint: Ms?,
  earliest: Ms?,
  ready: Ms?,
) -> Bool {
  least = earliest else return ready is none
  moment = ready else return status is :struck_out or (status is :unasked and hint is none)
  found = moment - recorded.held()
  match status {
    :struck_out => false
    :unasked => hint is some(hinted) and found == max(least, hinted)
    :needed(asked) | :used(asked) => found == max(least, min(asked, hint else asked))
  }
}

fn Browser.can_use(self, file: FileId) -> Bool {
  @by_file[file] is not none and @needs.statuses[file] is :needed(moment) and moment <= @now
}

fn Browser.use(edit self, file: FileId) {
  proved require file < @by_file.size and @can_use(file)
  claim @plays_as(old self) and @started == old @started and @by_file == old @by_file
  claim every id, was in old @needs.statuses {
    (@needs.statuses[id] is :used(_)) == (id == file or was is :used(_))
  }

  claim @unused() < (old self).unused()
  claim if (old self).lets_go_at_once() { @lets_go_at_once() }
  claim if (old self).is_on_track_but_for(1) { @is_on_track() }

  @needs.use(@by_file[file] else never)
  asked_for = @recording.asks_for[file]
  for at, asked in asked_for {
    invariant @ready.size == @by_file.size
    invariant every id, was in old @ready {
      if asked_for[..at].has(id) and @by_file[id] is none {
        is_ready_at(
          @recording.downloads[id],
          @needs.statuses[id],
          if @preloaded.has(id) { @hint } else { none },
          not_before(@lazy, @lazy_from, id),
          @ready[id],
        )
      } else {
        @ready[id] == was
      }
    }

    if @by_file[asked] is not none { continue }
    hint = if @preloaded.has(asked) { @hint } else { none }
    @ready[asked] = ready_at(
      @recording.downloads[asked],
      @needs.statuses[asked],
      hint,
      not_before(@lazy, @lazy_from, asked),
    )
  }
}

// There are lazy files to let go, and nothing that's still to come can move the paint.
fn Browser.can_let_go(self) -> Bool {
  @lazy_from is none
    and not @lazy.ids.is_empty()
    and @needs.statuses.get(@recording.page) is some(:used(_))
    and @lazy.blocking.all(file => @needs.statuses.get(file) is some(:used(_)))
}

fn Browser.let_go(edit self) {
  proved require @can_let_go() and @lets_go_at_once()
  claim @plays_as(old self) and identical(@needs, old @needs)
  claim @started == old @started and @by_file == old @by_file and @lazy_from is not none

  // The paint is already past only if the table's was before its page's first byte.
  @lazy_from = max(@now, @lazy.paint(@recording.page, @needs.arrivals))
  for at, id in @lazy.ids {
    invariant @ready.size == @by_file.size
    invariant every other, was in old @ready {
      if @lazy.ids[..at].has(other) {
        is_ready_at(
          @recording.downloads[other],
          @needs.statuses[other],
          if @preloaded.has(other) { @hint } else { none },
          @lazy_from,
          @ready[other],
        )
      } else {
        @ready[other] == was
      }
    }

    hint = if @preloaded.has(id) { @hint } else { none }
    @ready[id] = ready_at(@recording.downloads[id], @needs.statuses[id], hint, @lazy_from)
  }
}

spec fn Browser.can_start(self, file: FileId) -> Bool {
  if file >= @needs.statuses.size { return false }
  recorded = @recording.downloads[file]
  @ready[file] is some(ready)
    and ready <= @now
    and in_use(@started, recorded.host, @now) < @recording.hosts[recorded.host].limit
}

// Files that could start together keep their recorded order.
fn Browser.next_to_start(self) -> FileId? {
  claim if result is some(file) { @can_start(file) }
  claim every earlier in 0..(result else @needs.statuses.size) { not @can_start(earlier) }

  // Counting a full host's connections again for each file in its queue would be slow.
  var full_hosts = Set<HostId>()
  for file in 0..@needs.statuses.size {
    invariant every host in 0..@recording.hosts.size {
      if full_hosts.has(host) { in_use(@started, host, @now) >= @recording.hosts[host].limit }
    }

    ready = @ready[file] else continue
    host = @recording.downloads[file].host
    if ready > @now or full_hosts.has(host) { continue }
    if in_use(@started, host, @now) < @recording.hosts[host].limit { return file }
    full_hosts.add(host)
  }

  none
}

fn Browser.start(edit self, file: FileId, saving: Ms) {
  proved require @can_start(file) and (every earlier in 0..file { not @can_start(earlier) })
  claim @plays_as(old self) and identical(@needs, old @needs) and @lazy_from == old @lazy_from
  claim @started.last() is some(it)
    and @started == old @started + [it]
    and @by_file == (old @by_file).with_item_at(file, it)
    and it.file == file
    and it.is_move_of(@recording.downloads[file], saving)
  claim @preloaded.has(file) or @can_use(file)
  claim @unstarted() < (old self).unstarted()
  claim if (old self).is_on_track() and saving == 0 { @is_on_track_but_for(1) }

  proof starts_as_recorded(self, file)
  recorded = @recording.downloads[file]
  found = (@ready[file] else never) - recorded.held()
  hint = if @preconnected.has(recorded.host) { @hint } else { none }
  setup = estimated_setup(@recording, recorded, @started, @now, hint)
  download = recorded.moved(found, @now, setup, saving)

  proof use_only_falls(@started, download.host, @now)
  @started.push(download)
  @by_file[file] = download
  @ready[file] = none
  if file != @recording.page { return }
  @hint = hint_time(@recording, @started)
  spec before = @ready
  for at, id in @preloaded {
    invariant @ready.size == before.size
    invariant every other, was in before {
      if @preloaded[..at].has(other) and @by_file[other] is none {
        is_ready_at(
          @recording.downloads[other],
          @needs.statuses[other],
          @hint,
          not_before(@lazy, @lazy_from, other),
          @ready[other],
        )
      } else {
        @ready[other] == was
      }
    }

    if @by_file[id] is none {
      @ready[id] = ready_at(
        @recording.downloads[id],
        @needs.statuses[id],
        @hint,
        not_before(@lazy, @lazy_from, id),
      )
    }
  }
}

// Moves on to when a file is next ready, a preloaded one is next needed or a connection is next
// freed. Returns false if none of those will happen again.
fn Browser.wait(edit self) -> Bool {
  proved require every file in 0..@needs.statuses.size { not @can_start(file) }
  proved require @uses_at_once() and (every file in @preloaded { not @can_use(file) })
  claim @plays_as(old self) and identical(@needs, old @needs) and @lazy_from == old @lazy_from
  claim @started == old @started and @by_file == old @by_file and @ready == old @ready
  claim if not result {
    every file, status in @needs.statuses {
      @ready[file] is none
        and (status is not :needed(_) or not_before(@lazy, @lazy_from, file) is none)
    }
  }

  claim if (old self).is_on_track() { @is_on_track() }
  claim if result { old @now < @now <= @last_change() }

  next = @next_change() else return false
  proof waits_as_recorded(self, next)  // Without this, the search only just finds the proof.
  @now = next
  true
}

spec fn Browser.unstarted(self) -> Size { @by_file.count(begun => begun is none) }
spec fn Browser.unused(self) -> Size { @needs.statuses.count(status => status is not :used(_)) }

// Unless another download starts or is used, nothing happens after this.
spec fn Browser.last_change(self) -> Int {
  claim every it in @started { it.released <= result }
  claim every due in @ready { (due else 0) <= result }
  claim every status in @needs.statuses {
    if status is :needed(moment) { moment <= result }
  }

  needed = @needs.statuses
      .map(status => if status is :needed(moment) { moment } else { Ms(0) })
      .max()
    else 0
  ready = @ready.map(due => due else Ms(0)).max() else 0
  max(max(needed, ready), @started.map(it => it.released).max() else 0)
}

spec fn Browser.is_quiet_before(self, next: Ms?) -> Bool {
  (every it in @started { not is_between(@now, it.released, next) })
    and (every due in @ready { not (due is some(moment) and is_between(@now, moment, next)) })
    and (every file in @preloaded {
      not (@needs.statuses[file] is :needed(moment) and is_between(@now, moment, next))
    })
}

spec fn is_between(now: Ms, moment: Ms, next: Ms?) -> Bool {
  now < moment and (next is none or (next is some(then) and moment < then))
}

fn Browser.next_change(self) -> Ms? {
  claim @is_quiet_before(result)
  claim if result is some(next) { @now < next <= @last_change() }

  var next: Ms? = none
  for download in @started {
    if download.released > @now { next = min(download.released, next else download.released) }
  }

  for file in 0..@needs.statuses.size {
    if @ready[file] is some(ready) and ready > @now { next = min(ready, next else ready) }
  }

  for file in @preloaded {
    if @needs.statuses[file] is :needed(moment) and moment > @now {
      next = min(moment, next else moment)
    }
  }

  next
}

// The next file is ready just when it was, and no other is ready sooner than it was.
proof fn queues_as_recorded(browser: Browser) {
  require browser.is_on_track()

  spec (done, recorded) = (browser.started.size, browser.recording.downloads)
  claim every file, due in browser.ready {
    if due is some(moment) { file >= done and moment >= recorded[file].ready }
  }

  claim done == recorded.size or browser.ready[done] == recorded[done].ready

  prove every file, begun in browser.by_file { (begun is none) == (file >= done) }
}

proof fn starts_as_recorded(browser: Browser, file: FileId) {
  require browser.can_start(file) and (every earlier in 0..file { not browser.can_start(earlier) })
  claim if browser.is_on_track() {
    file == browser.started.size and browser.now == browser.recording.downloads[file].start
  }

  (started, recorded) = (browser.started, browser.recording.downloads)
  if browser.is_on_track() {
    queues_as_recorded(browser)
    due = recorded[started.size]
    (host, now) = (recorded[file].host, browser.now)
    prove if now < due.start { in_use(started, host, now) == in_use(recorded, host, now) }
    prove browser.now == due.start
    prove in_use(started, due.host, due.start) < in_use(recorded, due.host, due.start)
  }
}

// The next download's host had room at its recorded start, so the clock can't skip that moment.
proof fn waits_as_recorded(browser: Browser, next: Ms) {
  require browser.is_quiet_before(next) and not browser.can_start(browser.started.size)
  claim if browser.is_on_track()
      and browser.recording.downloads.get(browser.started.size) is some(due) {
    next <= due.start
  }

  (started, recorded) = (browser.started, browser.recording.downloads)
  if browser.is_on_track() and recorded.get(started.size) is some(due) {
    queues_as_recorded(browser)
    prove in_use(started, due.host, due.start) < in_use(recorded, due.host, due.start)
  }
}
