import ./examples { Sketch, sketched }
import ./load { read_load }

// Each download that's left, as its name, start and end.
fn without(name: Str, table: Str) -> List<Text> {
  recording = read_load(table).recording
  struck = recording.files.find_where(file => file.name == name) else panic("no such file")
  replay(recording, [struck]).map(it => "{recording.files[it.file].name} {it.start}-{it.end}")
}

const shared_library = """
  url,asked by,start,end
  /,,0,100
  chat.js,/,100,200
  map.js,/,100,500
  emoji.png,chat.js,210,300
  lib.js,chat.js + map.js,220,300
  lib.css,lib.js,310,400
  """

test "a file that something else asks for stays, and waits to be asked for" {
  expect without("chat.js", shared_library)
    == ["/ 0-100", "map.js 100-500", "lib.js 500-580", "lib.css 590-680"]
}

test "without the page, there's nothing" { expect without("/", shared_library).is_empty() }

test "files that only ask for each other go together" {
  table = """
    url,asked by,start,end
    /,,0,100
    main.js,/,100,200
    a.js,main.js + b.js,200,300
    b.js,a.js,300,400
    """
  expect without("main.js", table) == ["/ 0-100"]
}

test "a queue moves up, and a page that's read as it arrives asks at the same point in it" {
  table = """
    url,asked by,start,first byte,end,limit
    /,,0,50,100,1
    big.png,/,100,120,600
    frame.html,/,603,650,700
    //other/ad.png,frame.html,660,670,680
    """
  expect without("big.png", table) == ["/ 0-100", "frame.html 100-197", "ad.png 157-177"]
}

test "with nothing struck out, the replay is the recording" (sketches: List<Sketch>) {
  recording = sketched(sketches).recording
  expect replay(recording, []) == recording.downloads
}

// Follows the askers until nothing more turns up, with no thought of time.
fn plain_survivors(recording: Recording, struck: [FileId]) -> List<FileId> {
  var kept = List<FileId>()
  for _ in recording.files {
    for id, file in recording.files {
      is_asked = file.askers.is_empty() or file.askers.any(asker => kept.has(asker))
      if is_asked and not struck.has(id) and not kept.has(id) { kept.push(id) }
    }
  }

  kept.sorted()
}

test "a replay ends, and keeps the rules" (sketches: List<Sketch>, first: u8, second: u8) {
  recording = sketched(sketches).recording
  struck = [first, second].map(it => FileId((Int(it) + 1) % recording.files.size))
  downloads = replay(recording, struck)
  expect downloads.map(it => it.file).sorted() == plain_survivors(recording, struck)
  for download in downloads {
    askers = recording.files[download.file].askers
    expect askers.is_empty()
      or downloads.any(it => askers.has(it.file) and it.first_byte <= download.start)
    beside = downloads.count(it => it.host == download.host and it.start <= download.start < it.end)
    expect beside <= recording.hosts[download.host].limit
  }
}
