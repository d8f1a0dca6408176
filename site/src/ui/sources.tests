import test_tabs { css, open_tab, role }
import /site/src/har_files { Fetch, har_of }
import ./steps { file_names, open_with, small_site }

with test_tabs

const field = "Table of downloads"

test "a mistake is pointed out, the draft is kept, and the mended table is drawn" {
  tab = open_tab("/")
  tab.click("Paste a table")
  tab.type(field, "url,start,end\na.js,0,10\nb.js,30,20")
  tab.click("Draw the waterfall")
  expect tab.texts(css(".editor .alert")) == ["Line 3: This download ends before it starts."]

  tab.click("Cancel")
  expect file_names(tab)[0] == "courier.example"
  tab.click("Paste a table")
  tab.type(field, "{tab.value(field)}0")
  expect tab.count(css(".editor .alert")) == 0
  tab.click("Draw the waterfall")
  expect file_names(tab) == ["a.js", "b.js"]
}

test "the example can be drawn as it is" {
  tab = open_tab("/")
  tab.click("Paste a table")
  tab.click("Fill in an example")
  tab.click("Draw the waterfall")
  expect file_names(tab) == ["/", "site.css", "app.js", "chat.js", "shared.js"]
}

test "a bad table that's pasted on the page opens the editor" {
  tab = open_with("hello\nthere")
  expect tab.value(field) == "hello\nthere" and tab.has_text(css(".editor .alert"), "Line 1")
}

test "a table outlasts a look at a sample and a reload, until it's forgotten" {
  tab = open_with(small_site)
  tab.click("Choose a load")
  tab.click("Pottery shop")
  expect file_names(tab)[0] == "kilnworks.example"
    and tab.texts(css("#source")) == ["Sample: Pottery shop"]
  tab.click("Choose a load")
  tab.click("Your table")
  expect file_names(tab)[0] == "shop"
  tab.reload()
  expect file_names(tab)[0] == "shop"

  tab.click("Choose a load")
  tab.click("Forget your table")
  tab.click("Forget")
  expect file_names(tab)[0] == "courier.example" and tab.stored(:local, "table") is none
}

test "a table that can't be kept is still drawn, with a warning" {
  tab = open_tab("/")
  tab.set_storage_full(true)
  tab.paste(css("h1"), small_site)
  expect file_names(tab)[0] == "shop"
  expect tab.is_visible("This browser wouldn't keep your table for next time.")
}

test "a dropped file is opened, unless it isn't text" {
  tab = open_tab("/")
  tab.add_file("photo.png", "image/png", [0xff, 0xfe, 0xff])
  tab.add_file("site.csv", "text/csv", small_site.bytes)
  tab.click("Paste a table")
  tab.drop_files(css(".drop-zone"), ["photo.png"])
  expect tab.texts(css(".editor .alert")) == ["photo.png isn't a text file."]
  tab.drop_files(css(".drop-zone"), ["site.csv"])
  expect file_names(tab).size == 7
}

test "a HAR file is drawn, and only its table is kept" {
  tab = open_with(har_of([Fetch { url: "https://a/b.js", receive: 40, cookie: "secret" }]))
  expect file_names(tab) == ["b.js"]
  expect (tab.stored(:local, "table") else "").lines()[1..] == ["https://a/b.js,,0,0,0,0,0,40,,"]
}

test "a stray paste doesn't wipe out a draft" {
  tab = open_tab("/")
  tab.click("Paste a table")
  tab.type(field, "url,start,end\na.js,0,")
  tab.click("Cancel")
  tab.paste(css("h1"), "milk\neggs")
  tab.press("escape")
  tab.click("Paste a table")
  expect tab.value(field) == "url,start,end\na.js,0,"
}

type Mishap = paste_list | paste_table | drop_file | reload | sample | other_draws | other_forgets

test "neither a table nor a draft is lost unless the person agrees" {
  set_time_limit(120s)
  (saved, typed, stray) = ("url,start,end\na,0,1", "url,start,end\nb,0,", "url,start,end\nc,0,1")
  other = open_with(small_site)
  tab = open_tab("/")
  tab.click("Paste a table")
  tab.type(field, saved)
  tab.click("Draw the waterfall")
  tab.click("Paste a table")
  tab.type(field, typed)
  tab.click("Cancel")

  match each(Mishap.all) {
    :paste_list => tab.paste(css("h1"), "milk\neggs")
    :paste_table => tab.paste(css("h1"), stray)
    :drop_file => {
      tab.add_file("site.csv", "text/csv", stray.bytes)
      tab.click("Paste a table")
      tab.drop_files(css(".drop-zone"), ["site.csv"])
    }
    :reload => tab.reload()
    :sample => for label in ["Choose a load", "Pottery shop"] { tab.click(label) }
    :other_draws => for label in ["Paste a table", "Draw the waterfall"] { other.click(label) }
    :other_forgets => for label in ["Choose a load", "Forget your table", "Forget"] {
      other.click(label)
    }
  }

  for _ in 0..2 { tab.press("escape") }
  tab.click("Paste a table")
  expect tab.stored(:local, "table") == saved and tab.value(field) == typed
}

test "a HAR file that can't be read isn't stored as a draft" {
  tab = open_with(`{"log": {"cookie": "secret"`)
  expect tab.has_text(css(".editor .alert"), "damaged") and tab.stored(:session, "draft") is none
  tab.type(field, "url")
  expect tab.stored(:session, "draft") == "url"
}

test "a saved table that can't be read says so, and can be put back in the editor" {
  tab = open_tab("/")
  tab.store(:local, "table", "url,start,end\na,9,0")
  tab.reload()
  tab.click("Choose a load")
  tab.click("Your table")
  expect tab.has_text(css("body"), "This download ends before it starts.")
  tab.click("Paste a table")
  tab.type(field, "")
  tab.click("Fill in your table")
  expect tab.value(field) == "url,start,end\na,9,0"
}
