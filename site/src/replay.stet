// Plays a recording again without some of its files, in a model of a browser.
import ./discovery { Status, ask, first_status, is_found_at, is_unknown_before, is_wanted }
import ./download { Download, FileId, HostId, Ms, in_use, is_in_order, use_only_falls }
import ./recording { Recording, is_full, keeps_limits, waits_only_when_full }
import ./setup { estimated_setup, has_due_setups }

// Returns the estimated downloads, in the order that they start. `savings` has the time that's
// taken off each file's transfer.
pub fn replay(recording: Recording, struck: [FileId], savings: [Ms]) -> List<Download> {
  require savings.size == recording.files.size
  claim discovery.has_only_what_is_asked_for(result, recording, struck)
  claim discovery.has_all_that_is_asked_for(result, recording, struck)
  claim discovery.finds_each_at_first_asking(result, recording)
  claim is_in_order(result) and has_due_setups(result, recording)
  claim keeps_limits(result, recording.hosts) and waits_only_when_full(result, recording.hosts)
  claim every it in result {
    it.is_move_of(recording.downloads[it.file], savings[it.file])
  }

  claim if changes_nothing(struck, savings) { result == recording.downloads }

  var browser = Browser(recording, struck)
  loop {
    decreases (browser.unstarted(), max(0, browser.last_change() - browser.now))
    invariant identical(browser.recording, recording) and browser.struck == struck
    invariant every it in browser.started {
      it.is_move_of(recording.downloads[it.file], savings[it.file])
    }

    invariant if changes_nothing(struck, savings) { browser.is_on_track() }

    if browser.next_to_start() is some(file) {
      browser.start(file, savings[file])
    } else if not browser.wait() {
      return browser.started
    }
  }
}

spec fn changes_nothing(struck: [FileId], savings: [Ms]) -> Bool {
  struck.is_empty() and (every ms in savings { ms == 0 })
}

// Its clock only moves forward, and each download starts at `now`.
type Browser {
  recording: read Recording,
  struck: [FileId],
  statuses: List<Status>,
  started: List<Download> = [],
  now: Ms = 0,
}
  claim @statuses.size == @recording.files.size
  claim every it in @started {
    it.file < @statuses.size
      and it.host == @recording.downloads[it.file].host
      and it.held() == @recording.downloads[it.file].held()
      and it.start <= @now
      and not @struck.has(it.file)
  }
  claim every i, it in @started { is_found_at(@recording, it.file, it.found, @started[..i]) }
  claim discovery.finds_each_at_first_asking(@started, @recording)
  claim is_in_order(@started) and has_due_setups(@started, @recording)
  claim keeps_limits(@started, @recording.hosts)
  claim waits_only_when_full(@started, @recording.hosts)
  claim every file, status in @statuses { (status is :struck_out) == @struck.has(file) }
  claim every file, status in @statuses {
    @started.count(it => it.file == file) == Int(status is :started)
  }
  claim every file, status in @statuses {
    if status is :undiscovered { not is_wanted(@recording, file, @started) }
  }
  claim every file, status in @statuses {
    if status is :found(moment) { is_found_at(@recording, file, moment, @started) }
  }
  claim every file, status in @statuses {
    if status is :found(moment) { is_unknown_before(@recording, file, moment, @started) }
  }
  claim every file, status in @statuses {
    recorded = @recording.downloads[file]
    limit = @recording.hosts[recorded.host].limit
    if status is :found(moment) {
      is_full(@started, recorded.host, limit, moment + recorded.held(), @now)
    }
  }

fn Browser.new(recording: Recording, struck: [FileId]) -> Browser {
  claim identical(result.recording, recording) and result.struck == struck
  claim if struck.is_empty() { result.is_on_track() }

  statuses = List.filled_by(recording.files.size, file => first_status(recording, struck, file))
  Browser { recording, struck, statuses }
}

// So far it has done just what was recorded, and has found nothing sooner or later than it was.
spec fn Browser.is_on_track(self) -> Bool {
  (done, recorded) = (@started.size, @recording.downloads)
  @struck.is_empty()
    and done <= recorded.size
    and @started == recorded[..done]
    and (done == recorded.size or @now <= recorded[done].start)
    and (every file, status in @statuses { (status is :started) == (file < done) })
    and (every file in done..recorded.size {
      is_due = (@recording.files[file].askers.first() else -1) < done
      match @statuses[file] {
        :found(moment) => if is_due {
          moment == recorded[file].found
        } else {
          moment >= recorded[file].found
        }
        else => not is_due
      }
    })
}

// It's none unless the file has been found and hasn't started.
fn Browser.ready_at(self, file: FileId) -> Ms? {
  :found(moment) = @statuses[file] else return none
  moment + @recording.downloads[file].held()
}

spec fn Browser.can_start(self, file: FileId) -> Bool {
  if file >= @statuses.size { return false }
  recorded = @recording.downloads[file]
  @statuses[file] is :found(moment)
    and moment + recorded.held() <= @now
    and in_use(@started, recorded.host, @now) < @recording.hosts[recorded.host].limit
}

// Files that could start together keep their recorded order.
fn Browser.next_to_start(self) -> FileId? {
  claim if result is some(file) { @can_start(file) }
  claim every earlier in 0..(result else @statuses.size) { not @can_start(earlier) }

  // Counting a full host's connections again for each file in its queue would be slow.
  var full_hosts = Set<HostId>()
  for file in 0..@statuses.size {
    invariant every host in 0..@recording.hosts.size {
      if full_hosts.has(host) { in_use(@started, host, @now) >= @recording.hosts[host].limit }
    }

    ready = @ready_at(file) else continue
    host = @recording.downloads[file].host
    if ready > @now or full_hosts.has(host) { continue }
    if in_use(@started, host, @now) < @recording.hosts[host].limit { return file }
    full_hosts.add(host)
  }

  none
}

fn Browser.start(edit self, file: FileId, saving: Ms) {
  proved require @can_start(file) and (every earlier in 0..file { not @can_start(earlier) })
  claim identical(@recording, old @recording) and @struck == old @struck
  claim @started.last() is some(it)
    and @started == old @started + [it]
    and it.file == file
    and it.is_move_of(@recording.downloads[file], saving)
  claim @unstarted() < (old self).unstarted()
  claim if (old self).is_on_track() and saving == 0 { @is_on_track() }

  proof starts_as_recorded(self, file)
  :found(found) = @statuses[file] else never
  recorded = @recording.downloads[file]
  setup = estimated_setup(@recording, recorded, @started, @now)
  download = recorded.moved(found, @now, setup, saving)

  proof use_only_falls(@started, download.host, @now)
  @statuses[file] = :started
  ask(@recording, download, edit @statuses)

  // Without this, only the longer search finds the proof.
  prove every id, status in @statuses { (status is :struck_out) == @struck.has(id) }
  @started.push(download)
}

// Moves on to when a file is next ready or a connection is next freed. Returns false if neither
// will happen again.
fn Browser.wait(edit self) -> Bool {
  proved require every file in 0..@statuses.size { not @can_start(file) }
  claim identical(@recording, old @recording) and @struck == old @struck
  claim if not result {
    every status in @statuses { status is not :found(_) }
  }

  claim if (old self).is_on_track() { @is_on_track() }
  claim @statuses == old @statuses and @started == old @started
  claim if result { old @now < @now <= @last_change() }

  next = @next_change() else return false
  proof waits_as_recorded(self, next)  // Without this, the search only just finds the proof.
  @now = next
  true
}

spec fn Browser.unstarted(self) -> Size { @statuses.count(status => status is not :started) }

// Unless another download starts, nothing happens after this.
spec fn Browser.last_change(self) -> Int {
  claim every it in @started { it.released <= result }
  claim every file, status in @statuses {
    if status is :found(moment) { moment + @recording.downloads[file].held() <= result }
  }

  found =
    @statuses.map(status => if status is :found(moment) { moment } else { Ms(0) }).max() else 0
  held = @recording.downloads.map(it => it.held()).max() else 0
  max(found + held, @started.map(it => it.released).max() else 0)
}

spec fn Browser.is_quiet_before(self, next: Ms?) -> Bool {
  (every it in @started {
    it.released <= @now or (next is some(then) and then <= it.released)
  })
    and (every file, status in @statuses {
      if status is :found(moment) {
        ready = moment + @recording.downloads[file].held()
        ready <= @now or (next is some(then) and then <= ready)
      } else {
        true
      }
    })
}

fn Browser.next_change(self) -> Ms? {
  claim @is_quiet_before(result)
  claim if result is some(next) { @now < next <= @last_change() }

  var next: Ms? = none
  for download in @started {
    if download.released > @now { next = min(download.released, next else download.released) }
  }

  for file in 0..@statuses.size {
    if @ready_at(file) is some(ready) and ready > @now { next = min(ready, next else ready) }
  }

  next
}

proof fn starts_as_recorded(browser: Browser, file: FileId) {
  require browser.can_start(file) and (every earlier in 0..file { not browser.can_start(earlier) })
  claim if browser.is_on_track() {
    file == browser.started.size and browser.now == browser.recording.downloads[file].start
  }
}

// The next download's host had room at its recorded start, so the clock can't skip that moment.
proof fn waits_as_recorded(browser: Browser, next: Ms) {
  require browser.is_quiet_before(next) and not browser.can_start(browser.started.size)
  claim if browser.is_on_track()
      and browser.recording.downloads.get(browser.started.size) is some(due) {
    next <= due.start
  }

  (started, recorded) = (browser.started, browser.recording.downloads)
  if browser.is_on_track() and recorded.get(started.size) is some(due) {
    prove in_use(started, due.host, due.start) < in_use(recorded, due.host, due.start)
  }
}
