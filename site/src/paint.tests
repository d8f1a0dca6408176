import ./load { Load, read_load }
import ./suggestions { candidate_strikes }
import ./timeline { estimate }

type Extension = html | js | css | png
data Asset { extension: Extension, asker: u8, length: u8 }
type Assets = List<Asset> where it.size <= 6

// Each says whether that address has an extension.
type Redirects = List<Bool> where it.size <= 3

// Each redirect takes 100 ms. The page ends with a style sheet, so it can't be taken for another.
fn site(redirects: [Bool], assets: [Asset], length: u8, paint: u8?) -> Load {
  var table = "url,asked by,start,duration", page = "/", asker = ""
  for hop, has_extension in redirects {
    table += "\n{page},{asker},{100 * hop},100"
    (asker, page) = (page, "/hop{hop}{if has_extension { ".html" } else { "/" }}")
  }

  from = 100 * redirects.size
  table += "\n{page},{asker},{from},{length}"
  var urls: List<Text> = [page]
  for id, it in assets {
    url = "//host{id}/{id}.{it.extension.name}"
    table += "\n{url},{urls[Int(it.asker) % urls.size]},{from + 10 + 10 * id},{it.length}"
    urls.push(url)
  }

  table += "\n//cdn/site.css,{page},{from + 80},10"
  read_load(table + (paint.map(ms => "\nfirst paint,{from + ms}") else ""))
}

test "redirects ahead of a page only delay its paint, whatever is struck out" (
  redirects: Redirects,
  assets: Assets,
  length: u8,
  paint: u8?,
) {
  (direct, moved) = (site([], assets, length, paint), site(redirects, assets, length, paint))
  hops = redirects.size
  for id in 0..hops { expect estimate(moved, [id]).first_paint is none }
  for id, file in direct.recording.files {
    expect id == 0 or file.kind != :document or not file.blocks_paint
    expect estimate(moved, [id + hops]).first_paint.map(ms => ms - 100 * hops)
      == estimate(direct, [id]).first_paint.map(ms => Int(ms))
  }

  expect candidate_strikes(moved.recording)
    == candidate_strikes(direct.recording).map(id => FileId(id + hops))
}

test "a script that takes no time doesn't put the paint before the page's first byte" {
  load = read_load("url,asked by,start,end\n/,,100,200\na.js,/,110,110\nfirst paint,110")
  expect estimate(load, [1]).first_paint == 110
}

const plainest = """
  url,start,end
  /,0,100
  site.css,100,900
  app.js,100,600
  hero.jpg,100,1500
  """

test "in a table with no askers, the scripts and style sheets block the paint" {
  expect estimate(read_load(plainest), []).first_paint == 900

  painted = read_load("{plainest}\nfirst paint,950")
  expect estimate(painted, [1]).first_paint == 650 and estimate(painted, [3]).first_paint == 950
}

// The ways in which a file comes to load by itself. last.png starts after all the rest.
table Alone     | asked_by: Str {
  blank         | ""
  unknown       | "parser"
  partly_known  | "/ + parser"
  started_first | "last.png"
}

// With no `asker`, it's one of the page's own files.
data Part { extension: Extension, asker: u8?, alone: Alone, length: u8, is_low: Bool, mark: Bool? }
type Parts = List<Part> where it.size <= 6

// The page's own files either name it as their asker, or load by themselves.
fn page_of(parts: [Part], names_page: Bool, is_redirected: Bool, paint: u8?) -> Load {
  var table = "url,asked by,start,duration,browser priority,blocking", page = "/"
  if is_redirected { (table, page) = ("{table}\n/,,0,5", "/en.html") }
  table += "\n{page},{if is_redirected { "/" } else { "" }},5,20\nlogo.png,{page},6,9"
  var urls = List<Text>()
  for id, it in parts {
    var asker = if names_page { page } else { Text(it.alone.asked_by) }
    if it.asker is some(choice) and id > 0 { asker = urls[Int(choice) % id] }
    urls.push("{id}.{it.extension.name}")
    table += "\n{urls[id]},{asker},{10 + id},{it.length},{if it.is_low { "Low" } else { "" }},"
    table += it.mark.map(blocks => "{blocks}") else ""
  }

  read_load("{table}\nlast.png,{page},50,9" + (paint.map(ms => "\nfirst paint,{ms}") else ""))
}

test "a file that loads by itself blocks the paint just if it would for the page" (
  drawn: Parts,
  is_redirected: Bool,
  paint: u8?,
) {
  parts = each(drawn, drawn.map(it => Part { ..it, mark: none }))
  alone = page_of(parts, false, is_redirected, paint)
  asked = page_of(parts, true, is_redirected, paint)
  expect alone.recording.files.map(it => it.blocks_paint)
    == asked.recording.files.map(it => it.blocks_paint)
  expect estimate(alone, []).first_paint == estimate(asked, []).first_paint
}
