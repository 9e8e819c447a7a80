import test_tabs { BrowserTab, css, wait }
import ./helpers/tabs { open_calm, open_rested }

with test_tabs

fn bar_of(tab: BrowserTab, title: Str) -> Text {
  tab.attribute(css(".tile[aria-label='{title}'] .fill"), "style")
    else panic("the bar has no width")
}

test "choosing a bird turns the binoculars on it" {
  tab = open_calm()
  tab.click("Ovenbird")
  expect tab.texts(css(".binoculars h2, .facts")) == ["Ovenbird", "19 g · needs 92 mm of line"]
  expect tab.name_of(css(".tile[aria-pressed=true]")) == "Ovenbird"
}

test "the tally and the tiles agree with the picture" {
  tab = open_calm()
  expect tab.texts(css(".tally")) == ["12 perched, 0 flying"]
  tab.click("Pluck hard")
  wait(3s)
  flying = tab.count(css("#scene .flying"))
  expect flying > 0 and flying != 6
  expect tab.texts(css(".tally")) == ["{12 - flying} perched, {flying} flying"]
  expect tab.count(css(".tile.away")) == flying and tab.count(css(".away .kind-redstart")) == 1
}

test "a bird's bar is its shaking as a share of the tolerance that it has now" {
  set_time_limit(120s)
  (rest, tolerance) = each((0s, 160), (90s, 128))
  tab = open_calm()
  wait(rest)
  tab.click("Blackpoll Warbler")
  expect bar_of(tab, "Blackpoll Warbler").contains(" 0%")
  tab.click("Pluck firmly")
  wait(2s)
  reading = tab.texts(css(".shaking"))[0].replace(",", "").words().list()
  shaking = reading[1].to_int() else panic("the reading has no number")
  expect shaking > 10 and bar_of(tab, "Blackpoll Warbler").contains(" {shaking * 100 / tolerance}%")
}

test "each tile shows its own bird's strength" {
  tab = open_calm()
  expect tab.texts(css(".strength")) == List.filled(12, Text("Tired, strength 40"))
  tab.click("Pluck hard")
  wait(5s)
  strengths = tab.texts(css(".strength"))
  expect Set.of(strengths).size > 2
  for i, warbler in Warbler.all {
    tab.click(warbler.title)
    expect tab.texts(css(".condition")) == [strengths[i]]
  }
}

test "a kind that's been seen off keeps its place and its mark, and its newcomer takes the tile" {
  set_time_limit(120s)
  tab = open_rested()
  expect tab.count(css(".seen-off")) == 0
  tab.click("Pluck hard")
  wait(5s)
  gone = Warbler.all.filter(warbler => tab.count(css(".away .kind-{warbler.name}")) == 1)
  expect 0 < gone.size < 12
  expect tab.texts(css(".away .strength .sr-only")) == gone.map(_ => Text("Flown on"))

  wait(20s)
  for i, warbler in Warbler.all {
    tile = ".tile:nth-child({i + 1})"
    expect tab.name_of(css(tile)) == warbler.title
    expect tab.count(css("{tile} .seen-off")) == Int(gone.has(warbler))
    expect tab.count(css("{tile} .spent")) == Int(gone.has(warbler))
  }
}
