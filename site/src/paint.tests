import ./load { Load, read_load }
import ./suggestions { candidates }
import ./timeline { estimate }

type Extension = html | js | css | png
data Asset { extension: Extension, asker: u8, length: u8 }
type Assets = List<Asset> where it.size <= 6

// Each says whether that address has an extension.
type Redirects = List<Bool> where it.size <= 3

// Each redirect takes 100 ms. The page ends with a style sheet, so it can't be taken for another.
fn site(redirects: [Bool], assets: [Asset], length: u8, paint: u8?) -> Load {
  var table = "url,asked by,start,duration", page = "/", asker = ""
  for hop, has_extension in redirects {
    table += "\n{page},{asker},{100 * hop},100"
    (asker, page) = (page, "/hop{hop}{if has_extension { ".html" } else { "/" }}")
  }

  from = 100 * redirects.size
  table += "\n{page},{asker},{from},{length}"
  var urls: List<Text> = [page]
  for id, it in assets {
    url = "//host{id}/{id}.{it.extension.name}"
    table += "\n{url},{urls[Int(it.asker) % urls.size]},{from + 10 + 10 * id},{it.length}"
    urls.push(url)
  }

  table += "\n//cdn/site.css,{page},{from + 80},10"
  read_load(table + (paint.map(ms => "\nfirst paint,{from + ms}") else ""))
}

test "redirects ahead of a page only delay its paint, whatever is struck out" (
  redirects: Redirects,
  assets: Assets,
  length: u8,
  paint: u8?,
) {
  (direct, moved) = (site([], assets, length, paint), site(redirects, assets, length, paint))
  hops = redirects.size
  for id in 0..hops { expect estimate(moved, [id]).first_paint is none }
  for id, file in direct.recording.files {
    expect id == 0 or file.kind != :document or not file.blocks_paint
    expect estimate(moved, [id + hops]).first_paint.map(ms => ms - 100 * hops)
      == estimate(direct, [id]).first_paint.map(ms => Int(ms))
  }

  expect candidates(moved.recording) == candidates(direct.recording).map(id => FileId(id + hops))
}

test "a script that takes no time doesn't put the paint before the page's first byte" {
  load = read_load("url,asked by,start,end\n/,,100,200\na.js,/,110,110\nfirst paint,110")
  expect estimate(load, [1]).first_paint == 110
}

const plainest = """
  url,start,end
  /,0,100
  site.css,100,900
  app.js,100,600
  hero.jpg,100,1500
  """

test "in a table with no askers, the scripts and style sheets block the paint" {
  expect estimate(read_load(plainest), []).first_paint == 900

  painted = read_load("{plainest}\nfirst paint,950")
  expect estimate(painted, [1]).first_paint == 650 and estimate(painted, [3]).first_paint == 950
}
