import test_tabs { css, open_tab, wait }
import ./ui/steps { figures, file_names, open_with, replace_with }

test "the page opens on a sample, with its waits labeled" with test_tabs {
  tab = open_tab("/")
  expect tab.texts(css(".file .name"))[..3] == ["courier.example", "site.css", "ab-test.js"]
  tab.resize(1800, 800)
  wait(100ms)
  expect tab.texts(css("[data-file='11'] .discovery")) == ["Late discovery 440 ms"]
  tab.resize(900, 800)
  wait(100ms)
  expect tab.texts(css("[data-file='11'] .discovery")) == ["Late 440 ms"]
}

fn long_queue(count: Int) -> Text {
  var table = "url,asked by,size,start,end\n/,,1000,0,100"
  for i in 0..count {
    start = 100 + i / 6 * 50
    table += "\n{i}.png,/,0,{start},{start + 50}"
  }

  table
}

test "a long load is estimated, and scrolls to the file that's chosen" with test_tabs {
  set_time_limit(120s)
  tab = open_with(long_queue(601))
  tab.click("Strike out 0.png")
  expect figures(tab)[1] == "Fully loaded 50 ms sooner 5,150 ms → 5,100 ms"

  tab.click(css(".explained button", text: "600.png"))
  wait(100ms)
  (name, track) =
    (tab.bounding_box(css(".file.selected")), tab.bounding_box(css(".track.selected")))
  expect name.y == track.y and name.overlaps(tab.bounding_box(css("#chart")))

  replace_with(tab, long_queue(300))
  wait(100ms)
  expect file_names(tab)[0] == "/"
}

test "no clicking around breaks the page" with test_tabs {
  set_time_limit(120s)
  open_tab("/").run_random_steps(80)
}
