// Plays a recording again without some of its files, or with fixes, in a model of a browser.
import ./discovery { Needs, Status }
import ./download {
  Arrival, Download, FileId, HostId, Ms, arrivals_of, in_use, is_in_order, use_only_falls,
}
import ./fixes { hint_time }
import ./lazy { LazyFiles }
import ./paint
import ./recording { Recording, is_full, keeps_limits, waits_only_when_full }
import ./setup { estimated_setup, has_due_setups }

// What a replay does differently from the recording.
pub data Plan {
  struck: List<FileId> = [],
  preloaded: List<FileId> = [],
  preconnected: List<HostId> = [],
  lazy: LazyFiles = LazyFiles {},
}

spec fn Plan.is_empty(self) -> Bool {
  @struck.is_empty() and @preloaded.is_empty() and @preconnected.is_empty() and @lazy.ids.is_empty()
}

fn Plan.suits(self, recording: Recording) -> Bool {
  @preloaded.all(file => file < recording.files.size)
    and @lazy.ids.all(file => file < recording.files.size)
}

// The downloads are in the order that they start, and the arrivals in the order that they're used.
// `lazy_from` is when the lazy files were let go, if there are any.
pub data Played { downloads: List<Download>, arrivals: List<Arrival>, lazy_from: Ms? = none }

// `savings` has the time that's taken off each file's transfer. A preloaded file is downloaded even
// if nothing asks for it, and then has no arrival.
pub fn replay(recording: Recording, plan: Plan, savings: [Ms]) -> Played {
  require savings.size == recording.files.size and plan.suits(recording)
  claim discovery.has_only_what_is_asked_for(result.arrivals, recording, plan.struck)
  claim discovery.has_all_but(result.arrivals, recording, plan.struck, plan.lazy.ids)
  claim if plan.lazy.ids.is_empty()
      or plan.lazy.has_all_it_awaits(recording.page, result.arrivals) {
    discovery.has_all_that_is_asked_for(result.arrivals, recording, plan.struck)
  }

  claim if result.lazy_from is some(moment) {
    not plan.lazy.ids.is_empty() and plan.lazy.ends_at(recording.page, result.arrivals, moment)
  }

  claim discovery.needs_each_at_first_asking(result.arrivals, recording)
  claim discovery.finds_each_in_time(
    result.downloads, result.arrivals, recording, plan.preloaded, plan.lazy.ids, result.lazy_from,
  )
  claim discovery.keeps_hosts_and_holds(result.downloads, recording)
  claim if (every file in plan.preloaded {
    any it in result.arrivals { it.file == file }
  }) {
    discovery.are_paired(result.downloads, result.arrivals)
  }

  claim is_in_order(result.downloads)
    and has_due_setups(result.downloads, recording, plan.preconnected)
  claim keeps_limits(result.downloads, recording.hosts)
    and waits_only_when_full(result.downloads, recording.hosts)
  claim every it in result.downloads {
    it.is_move_of(recording.downloads[it.file], savings[it.file])
  }

  claim if changes_nothing(plan, savings) {
    result.downloads == recording.downloads and result.arrivals == arrivals_of(recording.downloads)
  }

  var browser = Browser(recording, plan)
  loop {
    decreases (
      browser.unstarted(),
      browser.unused(),
      Int(browser.cues.lazy_from is none),
      max(0, browser.last_change() - browser.now),
    )

    // The browser keeps to the plan, and only moves the recorded downloads.
    invariant browser.plays(recording, plan)
    invariant every it in browser.started {
      it.is_move_of(recording.downloads[it.file], savings[it.file])
    }

    invariant browser.uses_at_once() and browser.lets_go_at_once()
    invariant if changes_nothing(plan, savings) { browser.is_on_track() }

    if plan.preloaded.first_where(file => browser.can_use(file)) is some(file) {
      browser.use(file)
    } else if browser.can_let_go() {
      browser.let_go()
    } else if browser.next_to_start() is some(file) {
      browser.start(file, savings[file])

      // Any other file was found because it's needed.
      if not plan.preloaded.has(file) { browser.use(file) }
    } else if not browser.wait() {
      // All that's left over is lazy files that were never let go, and preloaded ones never needed.
      prove every file, status in browser.needs.statuses {
        if status is :needed(_) { plan.lazy.ids.has(file) and browser.cues.lazy_from is none }
      }

      prove every file, begun in browser.by_file {
        if begun is not none and browser.needs.statuses[file] is not :used(_) {
          plan.preloaded.has(file)
        }
      }

      return Played {
        downloads: browser.started,
        arrivals: browser.needs.arrivals,
        lazy_from: browser.cues.lazy_from,
      }
    }
  }
}

spec fn changes_nothing(plan: Plan, savings: [Ms]) -> Bool {
  plan.is_empty() and (every ms in savings { ms == 0 })
}

// The moments that the fixes go by. Each is none until the replay has got far enough to know it.
data Cues { hint: Ms? = none, lazy_from: Ms? = none }

// Its clock only moves forward, and each download starts at `now`.
type Browser {
  recording: read Recording,
  plan: read Plan,
  needs: Needs,
  started: List<Download> = [],
  by_file: List<Download?>,
  ready: List<Ms?>,  // It's none unless the file has been found and hasn't started.
  cues: Cues = Cues {},
  now: Ms = 0,
}
  claim identical(@needs.recording, @recording) and @needs.struck == @plan.struck
  claim @by_file.size == @recording.files.size and @ready.size == @recording.files.size
  claim @plan.suits(@recording)
  claim @cues.hint == hint_time(@recording, @started)
  claim if @cues.lazy_from is some(moment) {
    not @plan.lazy.ids.is_empty()
      and @plan.lazy.has_all_it_awaits(@recording.page, @needs.arrivals)
      and @plan.lazy.ends_at(@recording.page, @needs.arrivals, moment)
  }
  claim every it in @started {
    it.start <= @now and it.file < @by_file.size and @by_file[it.file] == it
  }
  claim every file, begun in @by_file {
    @started.count(it => it.file == file) == Int(begun is not none)
  }
  claim every file, begun in @by_file {
    is_in_step(
      @recording.downloads[file],
      @needs.statuses[file],
      @plan.hint_for(file, @cues),
      @plan.not_before(file, @cues),
      begun,
      @ready[file],
      @now,
    )
  }
  claim every it in @needs.arrivals {
    it.needed <= @now and @by_file[it.file] is some(download) and it == download.arrival(it.needed)
  }
  claim discovery.keeps_hosts_and_holds(@started, @recording)
  claim is_in_order(@started) and has_due_setups(@started, @recording, @plan.preconnected)
  claim keeps_limits(@started, @recording.hosts)
  claim waits_only_when_full(@started, @recording.hosts)
  claim every file, due in @ready {
    host = @recording.downloads[file].host
    if due is some(moment) {
      is_full(@started, host, @recording.hosts[host].limit, moment, @now)
    }
  }

// What a file's status and hint say of when it's ready agrees with its download, or else with its
// place in the queue. The clock hasn't passed the moment at which it could ask for other files.
spec fn is_in_step(
  recorded: Download,
  status: Status,
  hint: Ms?,
  earliest: Ms?,
  begun: Download?,
  ready: Ms?,
  now: Ms,
) -> Bool {
  it = begun
    else return is_ready_at(recorded, status, hint, earliest, ready) and status is not :used(_)
  ready is none
    and is_ready_at(recorded, status, hint, earliest, it.ready)
    and it.file == recorded.file
    and it.held() == recorded.held()
    and it.start <= now
    and (if status is :needed(moment) { now <= max(moment, it.first_byte) } else { true })
}

spec fn Browser.plays(self, recording: Recording, plan: Plan) -> Bool {
  identical(@recording, recording) and identical(@plan, plan)
}

spec fn Browser.plays_as(self, other: Browser) -> Bool { @plays(other.recording, other.plan) }

// Only a preloaded file can have started and not yet be used.
spec fn Browser.uses_at_once(self) -> Bool {
  every file, begun in @by_file {
    begun is none or @needs.statuses[file] is :used(_) or @plan.preloaded.has(file)
  }
}

// The clock doesn't move on between the last thing that the paint awaits and the letting go.
spec fn Browser.lets_go_at_once(self) -> Bool {
  not @can_let_go()
    or (any it in @needs.arrivals {
      @plan.lazy.awaits(@recording.page, it.file) and @now <= it.first_byte
    })
}

fn Browser.new(recording: Recording, plan: Plan) -> Browser {
  proved require plan.suits(recording)
  claim result.plays(recording, plan) and result.started.is_empty()
  claim result.uses_at_once() and not result.can_let_go()
  claim if plan.is_empty() { result.is_on_track() }

  needs = Needs(recording, plan.struck)
  by_file = List<Download?>.filled(recording.files.size, none)
  ready = List.filled_by(recording.files.size, file => ready_at(file, needs, plan, Cues {}))
  Browser { recording, plan, needs, by_file, ready }
}

// So far it has done just what was recorded.
spec fn Browser.is_on_track(self) -> Bool { @is_on_track_but_for(0) }

// The same, though it has yet to use the last `unused` downloads.
spec fn Browser.is_on_track_but_for(self, unused: Int) -> Bool {
  (done, recorded) = (@started.size, @recording.downloads)
  @needs.is_on_track()
    and @plan.is_empty()
    and done == @needs.arrivals.size + unused
    and done <= recorded.size
    and @started == recorded[..done]
    and (done == recorded.size or @now <= recorded[done].start)
}

// The hint time, if the file is preloaded.
fn Plan.hint_for(self, file: FileId, cues: Cues) -> Ms? {
  if @preloaded.has(file) { cues.hint } else { none }
}

// The soonest that a file may be found. For a lazy one, that's none until it's let go.
fn Plan.not_before(self, file: FileId, cues: Cues) -> Ms? {
  if @lazy.ids.has(file) { cues.lazy_from } else { 0 }
}

// When a file is ready, as far as is known.
fn ready_at(file: FileId, needs: Needs, plan: Plan, cues: Cues) -> Ms? {
  claim is_up_to_date(result, file, needs, plan, cues)

  hint = plan.hint_for(file, cues)
  found = match needs.statuses[file] {
    :struck_out => return none
    :unasked => try hint
    :needed(moment) | :used(moment) => min(moment, hint else moment)
  }

  max(found, try plan.not_before(file, cues)) + needs.recording.downloads[file].held()
}

// Works out again when each of `files` is ready, unless it has started. A Browser's claims don't
// hold until this is done, so it can't be a method.
fn update_ready(
  edit ready: List<Ms?>,
  files: [FileId],
  by_file: [Download?],
  needs: Needs,
  plan: Plan,
  cues: Cues,
) {
  proved require ready.size == by_file.size

  for at, file in files {
    invariant ready.size == by_file.size
    invariant every id, was in old ready {
      if files[..at].has(id) and by_file[id] is none {
        is_up_to_date(ready[id], id, needs, plan, cues)
      } else {
        ready[id] == was
      }
    }

    if by_file[file] is none { ready[file] = ready_at(file, needs, plan, cues) }
  }
}

spec fn is_up_to_date(ready: Ms?, file: FileId, needs: Needs, plan: Plan, cues: Cues) -> Bool {
  file < needs.statuses.size
    and is_ready_at(
      needs.recording.downloads[file],
      needs.statuses[file],
      plan.hint_for(file, cues),
      plan.not_before(file, cues),
      ready,
    )
}

spec fn is_ready_at(
  recorded: Download,
  status: Status,
  hint: Ms?,
  earliest: Ms?,
  ready: Ms?,
) -> Bool {
  least = earliest else return ready is none
  moment = ready else return status is :struck_out or (status is :unasked and hint is none)
  found = moment - recorded.held()
  match status {
    :struck_out => false
    :unasked => hint is some(hinted) and found == max(least, hinted)
    :needed(asked) | :used(asked) => found == max(least, min(asked, hint else asked))
  }
}

fn Browser.can_use(self, file: FileId) -> Bool {
  @by_file[file] is not none and @needs.statuses[file] is :needed(moment) and moment <= @now
}

fn Browser.use(edit self, file: FileId) {
  proved require file < @by_file.size and @can_use(file)
  claim @plays_as(old self) and @started == old @started and @by_file == old @by_file
  claim every id, was in old @needs.statuses {
    (@needs.statuses[id] is :used(_)) == (id == file or was is :used(_))
  }

  claim @unused() < (old self).unused()
  claim if (old self).lets_go_at_once() { @lets_go_at_once() }
  claim if (old self).is_on_track_but_for(1) { @is_on_track() }

  @needs.use(@by_file[file] else never)
  update_ready(edit @ready, @recording.asks_for[file], @by_file, @needs, @plan, @cues)
}

// There are lazy files to let go, and nothing that's still to come can move the paint.
fn Browser.can_let_go(self) -> Bool {
  @cues.lazy_from is none
    and not @plan.lazy.ids.is_empty()
    and @needs.statuses.get(@recording.page) is some(:used(_))
    and @plan.lazy.blocking.all(file => @needs.statuses.get(file) is some(:used(_)))
}

fn Browser.let_go(edit self) {
  proved require @can_let_go() and @lets_go_at_once()
  claim @plays_as(old self) and identical(@needs, old @needs)
  claim @started == old @started and @by_file == old @by_file and @cues.lazy_from is not none

  unblocked = paint.unblocked_at(@recording.page, @needs.arrivals, @plan.lazy.blocking)

  // The paint is already past only if the table's was before its page's first byte.
  @cues.lazy_from = max(@now, unblocked + @plan.lazy.delay)
  update_ready(edit @ready, @plan.lazy.ids, @by_file, @needs, @plan, @cues)
}

spec fn Browser.can_start(self, file: FileId) -> Bool {
  if file >= @needs.statuses.size { return false }
  recorded = @recording.downloads[file]
  @ready[file] is some(ready)
    and ready <= @now
    and in_use(@started, recorded.host, @now) < @recording.hosts[recorded.host].limit
}

// Files that could start together keep their recorded order.
fn Browser.next_to_start(self) -> FileId? {
  claim if result is some(file) { @can_start(file) }
  claim every earlier in 0..(result else @needs.statuses.size) { not @can_start(earlier) }

  // Counting a full host's connections again for each file in its queue would be slow.
  var full_hosts = Set<HostId>()
  for file in 0..@needs.statuses.size {
    invariant every host in 0..@recording.hosts.size {
      if full_hosts.has(host) { in_use(@started, host, @now) >= @recording.hosts[host].limit }
    }

    ready = @ready[file] else continue
    host = @recording.downloads[file].host
    if ready > @now or full_hosts.has(host) { continue }
    if in_use(@started, host, @now) < @recording.hosts[host].limit { return file }
    full_hosts.add(host)
  }

  none
}

fn Browser.start(edit self, file: FileId, saving: Ms) {
  proved require @can_start(file) and (every earlier in 0..file { not @can_start(earlier) })
  claim @plays_as(old self)
    and identical(@needs, old @needs)
    and @cues.lazy_from == old @cues.lazy_from
  claim @started.last() is some(it)
    and @started == old @started + [it]
    and @by_file == (old @by_file).with_item_at(file, it)
    and it.file == file
    and it.is_move_of(@recording.downloads[file], saving)
  claim @plan.preloaded.has(file) or @can_use(file)
  claim @unstarted() < (old self).unstarted()
  claim if (old self).is_on_track() and saving == 0 { @is_on_track_but_for(1) }

  proof starts_as_recorded(self, file)
  recorded = @recording.downloads[file]
  found = (@ready[file] else never) - recorded.held()
  hint = if @plan.preconnected.has(recorded.host) { @cues.hint } else { none }
  setup = estimated_setup(@recording, recorded, @started, @now, hint)
  download = recorded.moved(found, @now, setup, saving)

  proof use_only_falls(@started, download.host, @now)
  @started.push(download)
  @by_file[file] = download
  @ready[file] = none

  // The page's own times settle the hint time, which the preloaded files were waiting for.
  if file == @recording.page {
    prove @cues.hint is none
    @cues.hint = hint_time(@recording, @started)
    prove @cues.hint is some(moment) and moment >= download.first_byte
    update_ready(edit @ready, @plan.preloaded, @by_file, @needs, @plan, @cues)
  }

  prove is_up_to_date(download.ready, file, @needs, @plan, @cues)
  prove every id, begun in @by_file {
    is_up_to_date(if begun is some(it) { it.ready } else { @ready[id] }, id, @needs, @plan, @cues)
  }
}

// Moves on to when a file is next ready, a preloaded one is next needed or a connection is next
// freed. Returns false if none of those will happen again.
fn Browser.wait(edit self) -> Bool {
  proved require every file in 0..@needs.statuses.size { not @can_start(file) }
  proved require @uses_at_once() and (every file in @plan.preloaded { not @can_use(file) })
  claim @plays_as(old self) and identical(@needs, old @needs) and @cues == old @cues
  claim @started == old @started and @by_file == old @by_file and @ready == old @ready
  claim if not result {
    every file, status in @needs.statuses {
      @ready[file] is none and (status is not :needed(_) or @plan.not_before(file, @cues) is none)
    }
  }

  claim if (old self).is_on_track() { @is_on_track() }
  claim if result { old @now < @now <= @last_change() }

  next = @next_change() else return false
  proof waits_as_recorded(self, next)  // Without this, the search only just finds the proof.
  @now = next
  true
}

spec fn Browser.unstarted(self) -> Size { @by_file.count(begun => begun is none) }
spec fn Browser.unused(self) -> Size { @needs.statuses.count(status => status is not :used(_)) }

// Unless another download starts or is used, nothing happens after this.
spec fn Browser.last_change(self) -> Int {
  claim every it in @started { it.released <= result }
  claim every due in @ready { (due else 0) <= result }
  claim every status in @needs.statuses {
    if status is :needed(moment) { moment <= result }
  }

  needed = @needs.statuses
      .map(status => if status is :needed(moment) { moment } else { Ms(0) })
      .max()
    else 0
  ready = @ready.map(due => due else Ms(0)).max() else 0
  max(max(needed, ready), @started.map(it => it.released).max() else 0)
}

spec fn Browser.is_quiet_before(self, next: Ms?) -> Bool {
  (every it in @started { not is_between(@now, it.released, next) })
    and (every due in @ready { not (due is some(moment) and is_between(@now, moment, next)) })
    and (every file in @plan.preloaded {
      not (@needs.statuses[file] is :needed(moment) and is_between(@now, moment, next))
    })
}

spec fn is_between(now: Ms, moment: Ms, next: Ms?) -> Bool {
  now < moment and (next is none or (next is some(then) and moment < then))
}

fn Browser.next_change(self) -> Ms? {
  claim @is_quiet_before(result)
  claim if result is some(next) { @now < next <= @last_change() }

  var next: Ms? = none
  for download in @started {
    if download.released > @now { next = min(download.released, next else download.released) }
  }

  for file in 0..@needs.statuses.size {
    if @ready[file] is some(ready) and ready > @now { next = min(ready, next else ready) }
  }

  for file in @plan.preloaded {
    if @needs.statuses[file] is :needed(moment) and moment > @now {
      next = min(moment, next else moment)
    }
  }

  next
}

// The next file is ready just when it was, and no other is ready sooner than it was.
proof fn queues_as_recorded(browser: Browser) {
  require browser.is_on_track()

  spec (done, recorded) = (browser.started.size, browser.recording.downloads)
  claim every file, due in browser.ready {
    if due is some(moment) { file >= done and moment >= recorded[file].ready }
  }

  claim done == recorded.size or browser.ready[done] == recorded[done].ready

  prove every file, begun in browser.by_file { (begun is none) == (file >= done) }
}

proof fn starts_as_recorded(browser: Browser, file: FileId) {
  require browser.can_start(file) and (every earlier in 0..file { not browser.can_start(earlier) })
  claim if browser.is_on_track() {
    file == browser.started.size and browser.now == browser.recording.downloads[file].start
  }

  (started, recorded) = (browser.started, browser.recording.downloads)
  if browser.is_on_track() {
    queues_as_recorded(browser)
    due = recorded[started.size]
    (host, now) = (recorded[file].host, browser.now)
    prove if now < due.start { in_use(started, host, now) == in_use(recorded, host, now) }
    prove browser.now == due.start
    prove in_use(started, due.host, due.start) < in_use(recorded, due.host, due.start)
  }
}

// The next download's host had room at its recorded start, so the clock can't skip that moment.
proof fn waits_as_recorded(browser: Browser, next: Ms) {
  require browser.is_quiet_before(next) and not browser.can_start(browser.started.size)
  claim if browser.is_on_track()
      and browser.recording.downloads.get(browser.started.size) is some(due) {
    next <= due.start
  }

  (started, recorded) = (browser.started, browser.recording.downloads)
  if browser.is_on_track() and recorded.get(started.size) is some(due) {
    queues_as_recorded(browser)
    prove in_use(started, due.host, due.start) < in_use(recorded, due.host, due.start)
  }
}
