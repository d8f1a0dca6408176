import ./examples { Sketch, library_twice, sketched }
import ./load { read_load }

fn strike(name: Str, load: Load) -> Timeline {
  estimate(load, [
    load.recording.files.find_where(file => file.name == name) else panic("no such file"),
  ])
}

// Each download that's left, as its name, start and end.
fn without(name: Str, table: Str) -> List<Text> {
  load = read_load(table)
  strike(name, load).downloads.map(it => "{load.recording.files[it.file].name} {it.start}-{it.end}")
}

const shared_library = """
  url,asked by,start,end
  /,,0,100
  chat.js,/,100,200
  map.js,/,100,500
  emoji.png,chat.js,210,300
  lib.js,chat.js + map.js,220,300
  lib.css,lib.js,310,400
  """

test "a file that something else asks for stays, and waits to be asked for" {
  expect without("chat.js", shared_library)
    == ["/ 0-100", "map.js 100-500", "lib.js 500-580", "lib.css 590-680"]
}

test "of the askers that are left, the one that asks soonest counts, though it started later" {
  table = """
    url,asked by,start,end
    /,,0,100
    chat.js,/,100,200
    map.js,/,100,500
    menu.js,/,150,400
    film.js,/,160,600
    lib.js,chat.js + map.js + menu.js + film.js,220,300
    """
  expect without("chat.js", table).last() == "lib.js 400-480"
}

test "a file stays until every copy of its asker has gone" {
  expect without("chat.js", library_twice)
    == ["/ 0-100", "map.js 100-600", "lib.js 600-700", "tiles.json 710-800"]
  expect without("map.js", library_twice)
    == ["/ 0-100", "chat.js 100-200", "lib.js 200-300", "tiles.json 710-800"]

  load = read_load(library_twice)
  expect load.notes.is_empty()
  expect estimate(load, [1, 2]).downloads.map(it => it.file) == [0]
  expect estimate(load, [3]).downloads.map(it => it.file) == [0, 1, 2, 4, 5]
}

test "in the largest table, the last of 1,500 copies keeps what they ask for" {
  set_time_limit(120s)
  load = read_load(
    "url,asked by,start,end" + "\npoll.js,,0,10".repeat(1500) + "\na.png,poll.js,10,20".repeat(1500)
  )
  expect estimate(load, List.filled_by(1499, id => FileId(id))).downloads.size == 1501
}

test "without the page, there's nothing" { expect without("/", shared_library).is_empty() }

test "there's no paint without the page that a redirect leads to" {
  load = read_load("url,asked by,start,end\n/,,0,50\nen.html,/,50,200\nsite.css,en.html,200,900")
  expect strike("en.html", load).first_paint is none
}

test "files that only ask for each other go together" {
  table = """
    url,asked by,start,end
    /,,0,100
    main.js,/,100,200
    a.js,main.js + b.js,200,300
    b.js,a.js,300,400
    """
  expect without("main.js", table) == ["/ 0-100"]
}

test "a queue moves up, and a page that's read as it arrives asks at the same point in it" {
  table = """
    url,asked by,start,first byte,end,limit
    /,,0,50,100,1
    big.png,/,100,120,600
    frame.html,/,603,650,700
    //other/ad.png,frame.html,660,670,680
    """
  expect without("big.png", table) == ["/ 0-100", "frame.html 100-197", "ad.png 157-177"]
}

test "the next download sets up the connection that a struck one had opened" {
  table = """
    url,asked by,start,setup,end,protocol
    /,,0,0,100
    //cdn/a.js,/,100,80,200,{each("h2", "http/1.1")}
    //cdn/b.js,/,300,0,350
    //cdn/c.js,/,500,0,550
    """
  expect without("a.js", table) == ["/ 0-100", "b.js 300-430", "c.js 500-550"]
}

test "downloads that share a connection wait for whichever now opens it" {
  table = """
    url,asked by,start,setup,end,protocol
    /,,0,0,100
    //cdn/a.js,/,100,80,200,h2
    //cdn/b.js,/,300,0,350
    //cdn/c.js,/,320,0,330
    """
  expect without("a.js", table) == ["/ 0-100", "b.js 300-430", "c.js 320-390"]
}

test "a shared connection takes as long to open, whoever had joined it partway" {
  table = """
    url,asked by,start,setup,end,protocol
    /,,0,0,100
    //cdn/a.js,/,100,80,200,h2
    //cdn/b.js,/,160,20,200
    //cdn/c.js,/,170,10,200
    """
  expect without("a.js", table) == ["/ 0-100", "b.js 160-260", "c.js 170-260"]
}

test "a download that now finds an open connection free skips its setup" {
  table = """
    url,asked by,start,setup,end
    /,,0,60,100
    a.js,/,100,0,200
    b.js,/,100,60,260
    """
  expect without("a.js", table) == ["/ 0-100", "b.js 100-200"]
}

test "a connection that was open before the load isn't set up again" {
  table = """
    url,asked by,start,setup,end
    /,,0,0,200
    a.js,/,100,80,300
    b.css,/,400,0,450
    """
  expect without("a.js", table) == ["/ 0-200", "b.css 400-450"]
}

test "a connection that's only changing hands doesn't make a download open another" {
  table = """
    url,start,setup,end
    a.png,20,0,50
    b.png,40,30,100
    c.png,80,0,90
    d.png,120,0,130
    """
  expect without("a.png", table) == ["b.png 40-70", "c.png 80-90", "d.png 120-130"]
}

test "a struck file's bandwidth goes to the others, but only while the line was busy" {
  table = """
    url,asked by,start,first byte,end,size
    /,,0,0,100,0
    film.mp4,/,100,100,500,300 kB
    app.js,/,100,100,500,100 kB
    ping,/,600,600,700,1 kB
    pong,/,600,600,700,1 kB
    """
  expect without("film.mp4", table)[1] == "app.js 100-200"
  expect without("ping", table)[3] == "pong 600-700"
}

test "small files that were waiting for their servers barely move" {
  table = """
    url,asked by,size,start,end
    /,,10 kB,0,200
    hero.jpg,/,1 MB,200,1200
    site.css,/,5 kB,200,500
    fonts.css,site.css,1 kB,500,800
    //api.example/stock.json,/,1 kB,200,1100
    first paint,850
    """
  expect without("hero.jpg", table)
    == ["/ 0-200", "site.css 200-495", "stock.json 200-1099", "fonts.css 495-794"]
  expect strike("hero.jpg", read_load(table)).first_paint == 844
}

test "the cap grows with each removed download, and is only for a row with no first byte" {
  table = """
    url,asked by,size,start,end,first byte
    /,,0,0,100
    a.jpg,/,150 kB,100,500
    b.jpg,/,150 kB,100,500
    app.js,/,100 kB,100,500
    """
  expect without("a.jpg", table) == ["/ 0-100", "b.jpg 100-350", "app.js 100-400"]
  expect estimate(read_load(table), [1, 2]).download_of(3)?.end == 300
  expect estimate(read_load("{table},100"), [1, 2]).download_of(3)?.end == 200
}

test "the paint follows the last file that still blocks it" {
  load = read_load("""
    url,asked by,start,end,blocking
    /,,0,100
    a.css,/,100,200,yes
    b.js,/,100,300,yes
    ads.js,/,100,900
    lib.js,b.js + ads.js,300,400,yes
    first paint,450
    """)
  paints = ["a.css", "lib.js", "b.js", "ads.js", "/"].map(name => strike(name, load).first_paint)
  expect paints == [450, 350, 250, 450, none]
}

test "a file still blocks the paint for a blocker that starts after it" {
  load = read_load("""
    url,asked by,start,end,blocking
    /,,0,100
    chat.js,/,100,200,yes
    ads.js,/,100,200
    menu.js,/,{each(190, 210)},300,yes
    lib.js,chat.js + ads.js + menu.js,200,900,yes
    first paint,950
    """)
  expect strike("chat.js", load).first_paint == 950
}

test "with nothing struck out, the estimate is the recording" (sketches: List<Sketch>) {
  load = sketched(sketches)
  expect estimate(load, []) == recorded(load)
}

// Follows the askers until nothing more turns up, with no thought of time.
fn plain_survivors(recording: Recording, struck: [FileId]) -> List<FileId> {
  var kept = List<FileId>()
  for _ in recording.files {
    for id, file in recording.files {
      is_asked = file.askers.is_empty() or file.askers.any(asker => kept.has(asker))
      if is_asked and not struck.has(id) and not kept.has(id) { kept.push(id) }
    }
  }

  kept.sorted()
}

test "an estimate ends, and keeps the rules" (sketches: List<Sketch>, first: u8, second: u8) {
  load = sketched(sketches)
  recording = load.recording
  struck = [first, second].map(it => FileId((Int(it) + 1) % recording.files.size))
  downloads = estimate(load, struck).downloads
  expect downloads.map(it => it.file).sorted() == plain_survivors(recording, struck)
  for download in downloads {
    askers = recording.files[download.file].askers
    expect askers.is_empty()
      or downloads.any(it => askers.has(it.file) and it.first_byte <= download.start)
    beside = downloads.count(it => it.host == download.host and it.start <= download.start < it.end)
    expect beside <= recording.hosts[download.host].limit
  }
}

// A picture's connection takes `handover` ms to pass to the next.
type Handover = u8 where it <= 20
data Picture { length: u8, handover: Handover, is_struck: Bool }

// What a browser does with pictures that are all found at once, if it has one connection.
fn queued(pictures: [Picture]) -> Load {
  var table = "url,asked by,found,start,duration,limit\n/,,0,0,100,1", start = 100
  for it in pictures {
    table += "\na.png,/,100,{start},{Int(it.length) + 1}"
    start += Int(it.length) + 1 + it.handover
  }

  read_load(table)
}

test "a queue moves up as it would in a second load, however slow its handovers" (
  pictures: List<Picture>,
) {
  load = queued(pictures)
  struck = load.recording.downloads[1..].map(it => it.file).filter(id => pictures[id - 1].is_struck)
  again = queued(pictures.filter(it => not it.is_struck)).recording
  expect load.recording.downloads.all(it => it.held() == 0)
  expect estimate(load, struck).downloads.map(it => (it.start, it.end))
    == again.downloads.map(it => (it.start, it.end))
}
