import test_tabs { BrowserTab, css, wait }
import ./helpers { open_calm }

with test_tabs

fn bar_of(tab: BrowserTab, title: Str) -> Text {
  tab.attribute(css(".tile[aria-label='{title}'] .fill"), "style")
    else panic("the bar has no width")
}

test "choosing a bird turns the binoculars on it" {
  tab = open_calm()
  tab.click("Ovenbird")
  expect tab.texts(css(".binoculars h2, .facts")) == ["Ovenbird", "19 g · needs 92 mm of line"]
  expect tab.name_of(css(".tile[aria-pressed=true]")) == "Ovenbird"
}

test "the tally and the tiles agree with the picture" {
  tab = open_calm()
  expect tab.texts(css(".tally")) == ["12 perched, 0 flying"]
  tab.click("Pluck hard")
  wait(3s)
  flying = tab.count(css("#scene .flying"))
  expect flying > 0 and flying != 6
  expect tab.texts(css(".tally")) == ["{12 - flying} perched, {flying} flying"]
  expect tab.count(css(".tile.away")) == flying and tab.count(css(".away .kind-redstart")) == 1
}

test "a bird's bar is its shaking as a share of the tolerance that it has now" {
  set_time_limit(120s)
  (rest, tolerance) = each((0s, 160), (90s, 128))
  tab = open_calm()
  wait(rest)
  tab.click("Blackpoll Warbler")
  expect bar_of(tab, "Blackpoll Warbler").contains(" 0%")
  tab.click("Pluck firmly")
  wait(2s)
  reading = tab.texts(css(".shaking"))[0].replace(",", "").words().list()
  shaking = reading[1].to_int() else panic("the reading has no number")
  expect shaking > 10 and bar_of(tab, "Blackpoll Warbler").contains(" {shaking * 100 / tolerance}%")
}
