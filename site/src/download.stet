// One file's trip over the network, whether it was recorded or estimated.

// Whole milliseconds. A moment is counted from the start of the page's load.
pub type Ms = Int where it >= 0

// Positions in a recording's lists of files and of hosts.
pub type FileId = Size
pub type HostId = Size

pub data Download {
  key file: FileId,
  host: HostId,
  found: Ms,  // The browser discovers that it needs the file.
  ready: Ms,  // It stops holding the file back, and would start if the host had room.
  start: Ms,  // It takes one of the host's connections, which may have to be set up.
  sent: Ms,   // The request goes out.
  first_byte: Ms,
  end: Ms,
  released: Ms,  // The connection is free again, at the end or a moment after.
} where found <= ready <= start <= sent <= first_byte < end <= released

pub fn Download.held(self) -> Ms { @ready - @found }
pub fn Download.setup(self) -> Ms { @sent - @start }
pub fn Download.server_time(self) -> Ms { @first_byte - @sent }
pub fn Download.transfer(self) -> Ms { @end - @first_byte }

// The same download at another time, with another setup, and with `saving` taken off its transfer.
pub fn Download.moved(self, found: Ms, start: Ms, setup: Ms, saving: Ms) -> Download {
  sent = start + setup
  first_byte = sent + @server_time()
  end = first_byte + max(1, @transfer() - saving)
  released = end + (@released - @end)
  Download { ..self, found, ready: found + @held(), start, sent, first_byte, end, released }
}

// From its request on, it takes as long as `recorded` did, apart from the saving on its transfer.
pub spec fn Download.is_move_of(self, recorded: Download, saving: Ms) -> Bool {
  @first_byte - @sent == recorded.first_byte - recorded.sent
    and @end - @first_byte == max(1, recorded.end - recorded.first_byte - saving)
    and @released - @end == recorded.released - recorded.end
}

// A download as it counts for the files that it asks for, and for the paint.
pub data Arrival { key file: FileId, needed: Ms, first_byte: Ms, end: Ms }
  where needed <= first_byte <= end

// Nothing is done with a file before it's needed, however early it came.
pub fn Download.arrival(self, needed: Ms) -> Arrival {
  claim result.file == @file and result.needed == needed
  claim result.first_byte == max(@first_byte, needed) and result.end == max(@end, needed)

  Arrival { file: @file, needed, first_byte: max(@first_byte, needed), end: max(@end, needed) }
}

// In a recording, each file was needed when it was found.
pub fn arrivals_of(recorded: [Download]) -> List<Arrival> {
  recorded.map(it => it.arrival(it.found))
}

pub fn Download.occupies(self, host: HostId, moment: Int) -> Bool {
  @host == host and @start <= moment < @released
}

// How many of a host's connections are taken at a moment.
pub fn in_use(downloads: [Download], host: HostId, moment: Int) -> Size {
  downloads.count(download => download.occupies(host, moment))
}

// Unlike `in_use`, this goes by a table's own times, and leaves out handovers.
pub spec fn under_way(downloads: [Download], host: HostId, moment: Int) -> Int {
  downloads.count(it => it.host == host and it.start <= moment < it.end)
}

pub spec fn was_as_busy(downloads: [Download], host: HostId, count: Int) -> Bool {
  any moment: Ms { under_way(downloads, host, moment) >= count }
}

pub spec fn is_in_order(downloads: [Download]) -> Bool {
  every i, it in downloads {
    every earlier in 0..i { downloads[earlier].start <= it.start }
  }
}

// The end of the last download, or 0 if there are none.
pub fn finish(downloads: [Download]) -> Ms {
  claim every it in downloads { it.end <= result }
  claim result == 0 or (any it in downloads { it.end == result })

  downloads.map(download => download.end).max() else 0
}

// Once all of a host's downloads have started, its connections only come free.
pub proof fn use_only_falls(downloads: [Download], host: HostId, from: Int) {
  require every download in downloads { download.host != host or download.start <= from }
  claim every earlier: Ms {
    every later: Ms {
      if from <= earlier <= later {
        in_use(downloads, host, later) <= in_use(downloads, host, earlier)
      }
    }
  }
}
