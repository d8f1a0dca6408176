// The waterfall's figures as a table, to sort and search.
import fields
import extra/data_table { column }
import /site/src/download { Download }
import /site/src/study
import /site/src/units
import /site/src/waits { Cause, waits_of }
import ./details { FileLink }
import ./fixing { FixMarks }

data Figures {
  id: Int,
  name: Text,
  host: Text,
  bytes: Int,
  discovery: Int,
  queue: Int,
  setup: Int,
  end: Int,
  estimated_end: Int?,
}

pub Figures is fields.Fields

const columns = [
  column("name", "File", width: 190, also_shows: ["host"]),
  column("bytes", "Size", width: 90),
  column("discovery", "Late discovery", width: 140),
  column("queue", "No free connection", width: 165),
  column("setup", "Setup", width: 95),
  column("end", "Arrived", width: 105),
  column("estimated_end", "Estimated", width: 115),
]

pub view Numbers() {
  live rows = study.recorded.downloads.map(it => figures_of(it))
  live table = data_table.table(@rows, row => "{row.id}", columns, is_paged: false)

  <div class="numbers">
    <data_table.Search table={@table} label="Find a file or a host"/>
    <data_table.Table table={@table} label="Downloads" cards={false} class="pin-first">
      view cell(row, field) {
        match field {
          "name" => {
            <FileLink id={row.id}/>
            <small>
              {row.host} if study.recorded.downloads.get(row.id) is some(it) {
                <FixMarks download={it}/>
              }
            </small>
          }
          "bytes" => "{units.size(row.bytes)}"
          "discovery" => "{units.ms(row.discovery)}"
          "queue" => "{units.ms(row.queue)}"
          "setup" => "{units.ms(row.setup)}"
          "end" => "{units.ms(row.end)}"
          else => "{row.estimated_end.map(units.ms) else "gone"}"
        }
      }
    </data_table.Table>
  </div>
}

fn figures_of(download: Download) -> Figures {
  file = study.recording.files[download.file]
  Figures {
    id: download.file,
    name: file.name,
    host: study.recording.hosts[download.host].name,
    bytes: file.bytes,
    discovery: waited(download, :discovery),
    queue: waited(download, :queue),
    setup: waited(download, :setup),
    end: download.end,
    estimated_end: study.estimate.download_of(download.file).map(it => Int(it.end)),
  }
}

fn waited(download: Download, cause: Cause) -> Int {
  waits_of(download, study.earliest_discovery)
    .filter(it => it.cause == cause)
    .sum(it => it.length())
}
