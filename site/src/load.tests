import ./examples { Sketch, sketched }
import ./samples { Sample }

fn names(load: Load, is_wanted: fn(Resource) -> Bool) -> List<Text> {
  load.recording.files.filter(is_wanted).map(file => file.name)
}

test "rows are put in order, and askers are found by address, path or name" {
  load = read_load("""
    url,asked by,start,end
    https://cdn.example/lib.js,/js/late.js + app.js:12,300,400
    /js/late.js,https://shop.example/,500,600
    /js/app.js,/,100,200
    https://shop.example/,,0,100
    """)
  expect names(load, _ => true) == ["shop.example", "app.js", "lib.js", "late.js"]
  expect load.recording.files.map(file => file.askers) == [[], [0], [1, 3], [0]]
  expect load.recording.hosts.map(host => host.name) == ["shop.example", "cdn.example"]
  expect load.recording.downloads.map(it => it.host) == [0, 0, 1, 0]
  expect load.notes.is_empty()
}

test "an asker that's unknown, unclear or too late gets a note" {
  load = read_load("""
    url,asked by,start,end
    /a/x.js,,0,10
    /b/x.js,parser,20,30
    early.js,late.js,40,50
    late.js,x.js,60,70
    """)
  expect load.recording.files.map(file => file.askers) == [[], [], [], [0]]
  expect load.notes == [
    "x.js is asked for by “parser”, which isn't another file in the table, so it's taken to load by itself.",
    "early.js started before any file that asked for it, so it's taken to load by itself.",
    "Several files are called “x.js”. late.js is taken to mean /a/x.js.",
  ]
}

test "only a yes under no response gets a note, and other words there aren't refused" {
  table = """
    url,asked by,start,end,no response
    /,,0,100
    a.js,/,100,900,Y
    b.js,/,100,200,maybe
    c.js,/,100,200,no
    """
  expect read_load(table).notes == ["a.js got no response."]
  expect read_load(table.replace("no response", "blocking")) fails Problem {
    line: some(4),
    message: "“maybe” under “blocking” should be yes or no.",
  }
}

test "a file that started before its asker's first byte still depends on it" {
  load = read_load("url,asked by,start,setup,first byte,end\n/,,0,60,80,100\na.css,/,50,0,90,95")
  expect load.recording.files[1].askers == [0] and load.recording.downloads[0].first_byte == 50
  expect load.notes
    == ["a.css started before its asker's first byte, so that byte is taken to have come by then."]
}

test "a first byte that's moved by up to 2 ms gets no note" {
  (start, notes) = each((78, 0), (77, 1))
  load = read_load("url,asked by,start,first byte,end\n/,,0,80,100\na.css,/,{start},90,95")
  expect load.recording.downloads[0].first_byte == start and load.notes.size == notes
}

test "a file keeps its time of discovery if any of its askers had begun to arrive by then" {
  recording = read_load("""
    url,asked by,found,start,first byte,end
    /,,0,0,50,500
    app.js,/,60,60,200,250
    lib.js,app.js + /,100,300,350,400
    """).recording
  expect recording.downloads[2].found == 100
  expect recording.files[2].askers == [0, 1]
}

test "several askers can be listed in any usual way" {
  list = each("a + b", "a+b", "a; b", "a b", "a|b", `"a, b"`, "a:1; b:2", "a:1 b:2")
  load = read_load("url,asked by,start,end\na,,0,1\nb,,0,2\nc,{list},5,9")
  expect load.recording.files[2].askers == [0, 1]
}

test "a host's limit is the table's, or its protocol's, and never less than it was seen to run" {
  load = read_load("""
    url,start,setup,end,protocol,limit
    //old/1,0,9,10
    //new/1,0,0,10,h2
    //busy/1,0,1,10,,2
    //busy/2,0,8,10
    //busy/3,0,3,10
    //busy/4,10,0,20
    """)
  expect load.recording.hosts.map(it => (it.limit, it.usual_setup)) == [(6, 9), (100, 0), (3, 3)]
  expect load.notes == ["busy ran 3 downloads at once, so its limit is taken to be 3 and not 2."]
}

test "a queue is seen through the short gaps in which a connection changes hands" {
  load = read_load("""
    url,asked by,start,end,limit
    /,,0,100,1
    a.png,/,102,200
    b.png,/,220,300
    c.png,/,321,400
    """)
  expect load.recording.downloads.map(it => it.found) == [0, 100, 100, 321]
}

const blockers = """
  url,asked by,start,end,blocking
  /,,0,100
  a.css,/,100,200
  b.css,a.css,200,300
  c.js,/,100,200
  d.js,c.js,200,300
  e.png,/,100,200
  f.js,/,100,900
  """

test "the page's style sheets and scripts are taken to block its paint, if they came in time" {
  expect names(read_load(blockers), it => it.blocks_paint)
    == ["/", "a.css", "c.js", "f.js", "b.css"]
  painted = read_load("{blockers}\nfirst paint,300")
  expect names(painted, it => it.blocks_paint) == ["/", "a.css", "c.js", "b.css"]
}

test "the page's redirect blocks the paint, but a frame or a script's style sheet doesn't" {
  load = read_load("""
    url,asked by,start,end
    /,,0,50
    en.html,/,50,100
    app.js,en.html,100,200
    frame.html,en.html,110,300
    widget.css,app.js,200,300
    """)
  expect names(load, it => it.blocks_paint) == ["/", "en.html", "app.js"]
}

test "a redirect's target is the page, though it has no extension" {
  load = read_load("url,asked by,start,end\n/,,0,50\n/en/,/,50,200\nsite.css,/en/,200,900")
  expect names(load, it => it.blocks_paint) == ["/", "en", "site.css"]
}

test "redirects can come back to the first address, and data alone isn't a page" {
  head = "url,asked by,start,end,type\n/,,0,50\n/login,/,50,100"
  expect read_load("{head}\n/,/login,100,200,document\nsite.css,/,200,300").recording.page == 2
  expect read_load("{head}\nface.png,/login,100,200").recording.page == 0
}

test "a frame isn't a redirect just because it starts first" {
  load = read_load("url,asked by,start,end\n/,,0,50\nad.html,/,50,900\nsite.css,/,60,200")
  expect names(load, it => it.blocks_paint) == ["/", "site.css"]
}

test "a row's type counts for more than its extension" {
  load = read_load("url,asked by,start,end,type\n/,,0,9\na.js,/,9,20,fetch\nb.json,/,9,20,script")
  expect names(load, it => it.blocks_paint) == ["/", "b.json"]
}

test "a page that was painted as it arrived still has its blockers" {
  load = read_load("url,asked by,start,end\n/,,0,900\na.css,/,50,200\nfirst paint,250")
  expect names(load, it => it.blocks_paint) == ["a.css"]
}

test "a table that marks its blockers is believed, unless the paint came first" {
  load = read_load("{blockers},yes\ng.png,/,100,250,yes\nfirst paint,300")
  expect names(load, it => it.blocks_paint) == ["/", "g.png"]
  expect load.notes == ["f.js is marked as blocking, but the page painted before it arrived."]
}

test "a mark counts for more than a low priority" {
  load = read_load("url,asked by,start,end,browser priority,blocking\n/,,0,9\na.js,/,9,20,Low,yes")
  expect names(load, it => it.blocks_paint) == ["/", "a.js"]
}

test "any times that the reader lets through make a recording" {
  times: List<Text> = ["", "0", "1", "2", "3", "4"]
  var accepted = 0
  for found in times {
    for setup in times {
      for first_byte in times {
        for end in times {
          row = "{found},2,{setup},{first_byte},{end}"
          table = "url,asked by,found,start,setup,first byte,end\na,,{row}\nb,a,{row}"
          load = read_load(table) catch _ { continue }
          expect load.recording.files[1].askers == [0]
          accepted += 1
        }
      }
    }
  }

  // Four of the found times are in order, and 34 ways to choose the rest.
  expect accepted == 4 * 34
}

test "any rows make a recording, with a download for each" (sketches: List<Sketch>) {
  expect sketched(sketches).recording.downloads.size == sketches.size + 1
}

test "a file from the cache doesn't take one of its host's connections" {
  load = read_load("""
    url,asked by,size,start,end,limit
    /,,9 kB,0,100,1
    a.png,/,9 kB,100,200
    logo.png,/,(memory cache),100,100
    b.png,/,9 kB,200,300
    """)
  expect load.recording.hosts[0].limit == 1 and load.notes == []
  expect load.recording.downloads[3].found == 100
}

type Extension = js | css | png | html

// A worker's copy of a file starts just after it, and may end before or after it.
data Asset { extension: Extension, asker: u8, is_low: Bool, copy_length: u8? }
type Assets = List<Asset> where it.size <= 8

// A picture comes first, so that the page isn't taken for a redirect.
fn site_of(assets: [Asset], page_copy: u8?, has_worker: Bool) -> Load {
  all = [
    Asset { extension: :html, asker: 0, is_low: false, copy_length: page_copy },
    Asset { extension: :png, asker: 0, is_low: false, copy_length: none },
  ].list() + assets
  var table = "url,asked by,size,start,duration,type,browser priority"
  for id, it in all {
    (url, asker) = ("//shop/{id}", if id == 0 { "" } else { "//shop/{Int(it.asker) % id}" })
    table += "\n{url},{asker},1,{id * 300},100,{it.extension.name},{if it.is_low { "Low" } else { "" }}"
    if has_worker and it.copy_length is some(length) {
      table += "\n{url}#copy,sw.js,0,{id * 300 + 1},{length},fetch"
    }
  }

  read_load(table)
}

test "a worker's copies neither block the paint nor change which other files do" (
  assets: Assets,
  page_copy: u8?,
) {
  blocking = [true, false].map(has_worker => {
    site_of(assets, page_copy, has_worker).recording.files
      .filter(it => it.blocks_paint)
      .map(it => it.url)
  })

  expect blocking[0] == blocking[1]
}

test "a script isn't guessed to block the paint for an asker that it wasn't discovered through" {
  load = read_load("url,asked by,start,end\n/,,0,900\na.js,/,50,100\nb.js,a.js + /,100,200")
  expect names(load, it => it.blocks_paint) == ["/", "a.js"]
}

test "the samples read with nothing odd in them" {
  for sample in Sample.all { expect read_load(sample.text).notes.is_empty() }
}
