import test_tabs { css, open_tab, wait }
import ./steps { figures, open_with, replace_with }

// Each file has a host of its own and no bytes, so only the chains decide what's gained.
const chains = """
  url,asked by,start,end,blocking
  //a/,,0,100,yes
  //b/b.css,a,100,200,yes
  //c/c.js,a,100,400,yes
  //d/d.js,c.js,400,500,yes
  //e/e.png,a,100,600
  //f/f.png,a,100,900
  """

test "the files that are worth striking out are ranked, and can be struck from there"
    with test_tabs {
  tab = open_with(chains)
  wait(1s)
  expect tab.texts(css(".suggested-strike")) == [
    "c.js Paint: 300 ms sooner Loaded: no change",
    "d.js Paint: 100 ms sooner Loaded: no change",
    "f.png Paint: no change Loaded: 300 ms sooner",
  ]
  tab.click("Try without c.js")
  expect tab.texts(css(".file.removed .name")) == ["c.js", "d.js"]

  replace_with(tab, "url,start,end\na,0,9")
  wait(1s)
  expect tab.is_visible("No one file seems to make a difference.")
}

test "fixes are suggested above the strikes, and a press applies one" with test_tabs {
  tab = open_tab("/")
  tab.click("Choose a load")
  tab.click("Dashboard app")
  wait(1s)
  expect tab.texts(css(".inspector h3"))[2..]
    == ["Worth fixing, each by itself", "Worth striking out, each by itself"]
  expect tab.texts(css(".suggested-fix strong"))
    == ["Preload session.json", "Preload dashboard.js", "Preconnect to api.tally.example"]
  expect tab.texts(css(".suggested-fix span:first-of-type .change"))
    == ["311 ms sooner", "249 ms sooner", "160 ms sooner"]
  tab.click("Preload session.json")
  expect figures(tab)[0] == "First paint 311 ms sooner 2,123 ms → 1,812 ms"

  tab.paste(css("h1"), "url,start,end\na,0,9")
  wait(1s)
  expect tab.is_visible("No one preload or preconnect seems to bring the paint forward.")
}

test "the notes are counted, and folded if there are more than three" with test_tabs {
  three = """
    url,asked by,start,end
    /,,0,100
    a.js,w,100,200
    b.js,x,100,200
    c.js,y,100,200
    """
  tab = open_with("{three}\nd.js,z,100,200")
  expect tab.is_visible("4 things to check in the table") and tab.count(css(".notes[open]")) == 0
  replace_with(tab, three)
  expect tab.is_visible("3 things to check in the table") and tab.count(css(".notes[open]")) == 1
}
