// Loads that several files' tests share.
import ./download { Ms }
import ./entry { Entry, Sheet }
import ./load { Load, assemble }

pub const library_twice = """
  url,asked by,start,end
  /,,0,100
  chat.js,/,100,200
  map.js,/,100,600
  lib.js,chat.js,200,300
  lib.js,map.js,600,700
  tiles.json,lib.js,710,800
  """

pub const script_chain = """
  url,asked by,start,end,blocking
  /,,0,100,yes
  main.js,/,100,400,yes
  view.js,main.js,410,600,yes
  data.json,view.js,620,700,yes
  first paint,750
  """

pub const late_font = """
  url,asked by,found,start,first byte,end,limit
  /,,0,0,60,200,2
  site.css,/,80,80,150,300
  font.woff2,site.css,300,300,350,450
  first paint,320
  """

pub const three_hosts = """
  url,asked by,start,setup,first byte,end,protocol
  //shop.example/,,0,50,100,150
  //cdn.example/a.js,shop.example,160,100,300,400,h2
  //cdn.example/b.js,shop.example,200,60,300,500,h2
  //api.example/c.json,b.js,500,120,650,700
  //api.example/d.json,c.json,730,0,760,800
  """

pub const heavy_pair = """
  url,asked by,size,start,first byte,end
  /,,10 kB,0,50,100
  hero.jpg,/,500 kB,100,200,1200
  app.js,/,500 kB,100,200,1200
  """

pub const photo_first = """
  url,asked by,found,start,first byte,end,blocking,limit
  /,,0,0,60,200,yes,2
  photo.jpg,/,80,80,150,700,no
  app.js,/,90,200,250,500,yes
  site.css,/,100,500,550,600,yes
  first paint,620
  """

pub const chat_widget = """
  url,asked by,start,setup,end,blocking
  //shop.example/,,0,0,100,yes
  //shop.example/site.css,shop.example,100,0,500,yes
  //chat.example/chat.js,shop.example,100,80,300,no
  //chat.example/face.png,chat.js,330,0,400,no
  first paint,550
  """

pub const heavy_three = """
  url,asked by,size,start,first byte,end,blocking
  /,,10 kB,0,50,100,yes
  app.js,/,300 kB,100,200,800,yes
  news.json,/,500 kB,100,200,1200,no
  hero.jpg,/,500 kB,100,200,1200,no
  first paint,830
  """

type Few = u8 where it <= 3
type Brief = u8 where it <= 12

// Few hosts, low limits and short times make ties, queues and cycles of askers common.
pub data Sketch {
  host: Bool,
  askers: List<u8>,
  gap: Brief,
  held: Brief?,
  setup: Few,
  server: Few,
  transfer: Brief,
  kilobytes: u8,
}

// With no `blocking`, it's guessed which of them block the paint.
pub fn sketched(sketches: [Sketch], blocking: [Bool] = [], paint: Ms? = none) -> Load {
  var entries = [Entry { url: "//a/0", start: 0, first_byte: 1, end: 4 }].list(), start = 1
  for i, sketch in sketches {
    start += sketch.gap / 2
    first_byte = start + sketch.setup + sketch.server
    entries.push(Entry {
      url: "//{if sketch.host { "a" } else { "b" }}/{i + 1}",
      asked_by: sketch.askers[..min(3, sketch.askers.size)].map(it => "{Int(it) % (i + 3)}"),
      bytes: Int(sketch.kilobytes) * 1000,
      found: sketch.held.map(held => max(0, start - held)),
      start,
      setup: sketch.setup,
      first_byte,
      end: first_byte + sketch.transfer,
      kind: :style,
      blocks_paint: blocking.get(i),
      is_multiplexed: sketch.host and sketches.size % 2 == 0,
      limit: 1,
    })
  }

  assemble(Sheet { entries, first_paint: paint })
}

// It has no sizes, and the browser held hero.jpg back until app.js had come.
pub const held_picture = """
  url,asked by,found,start,end,blocking
  /,,0,0,100,yes
  app.js,/,100,100,1000,yes
  hero.jpg,/,100,1000,1200,no
  first paint,1020
  """
