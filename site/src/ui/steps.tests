// What the page tests share.
import test_tabs { BrowserTab, css, open_tab, wait }

// The chart's figures are easy to work out by hand for this load. Its host has two connections.
pub const small_site = """
  url,asked by,size,found,start,setup,first byte,end,blocking,limit
  //shop/,,10 kB,0,0,50,100,200,yes,2
  film.mp4,shop,400 kB,100,100,50,200,600
  app.js,shop,150 kB,200,200,0,250,550,yes
  site.css,shop,20 kB,200,550,0,600,700,yes
  //cdn/lib.js,app.js + late.js,10 kB,600,600,100,750,850
  //cdn/ad.png,app.js,5 kB,720,720,0,750,800
  late.js,shop,10 kB,850,850,0,900,1000
  first paint,750
  """

pub fn open_with(table: Str) -> BrowserTab {
  tab = open_tab("/")
  tab.resize(1400, 900)
  tab.paste(css("h1"), table)
  wait(100ms)
  tab
}

pub fn replace_with(tab: BrowserTab, table: Str) {
  tab.paste(css("h1"), table)
  tab.click("Replace")
}

pub fn file_names(tab: BrowserTab) -> List<Text> { tab.texts(css(".file .name")) }
pub fn figures(tab: BrowserTab) -> List<Text> { tab.texts(css(".figure")) }

// The ruler's first tick, where that is on the screen, and how many pixels a millisecond takes.
fn scale(tab: BrowserTab) -> (F64, F64, F64) {
  labels = tab.texts(css(".tick"))[..2].list()
  times =
    labels.map(it => it.replace(",", "").replace(" ms", "").to_float() else panic("not a time"))
  places =
    labels.map(it => tab.bounding_box(css(".tick:nth-of-type({(labels.find(it) else 0) + 1})")).x)
  (times[0], places[0], (places[1] - places[0]) / (times[1] - times[0]))
}

// Reads where an element begins and ends off the ruler, to the nearest 5 ms.
pub fn times_of(tab: BrowserTab, selector: Str) -> List<Int> {
  (time, x, pixels) = scale(tab)
  box = tab.bounding_box(css(selector))
  [box.x, box.x + box.width].map(
    edge => 5 * ((time + (edge - x) / pixels) / 5.0).round().to_int_clamped(-9999, 9999)
  )
}

// Puts the pointer on a moment, in the middle of a row.
pub fn point_to(tab: BrowserTab, moment: Int, row: Int = 0) {
  (time, x, pixels) = scale(tab)
  left = tab.bounding_box(css("#tracks")).x
  tab.point_at(css("#tracks"), x - left + (F64(moment) - time) * pixels, F64(row * 26 + 13))
}
