import test_tabs { BrowserTab, becomes_true, css, wait }
import ./helpers/gestures { click_in_scene, press_in_scene }
import ./helpers/readings { is_paused, is_perched, numbers_in, part_of, sag, watched }
import ./helpers/tabs { open_calm, open_rested }
import ./warblers { Warbler }

with test_tabs

// How far a trace moves up and down. Its numbers are pairs of x and y.
fn spread_of(tab: BrowserTab, trace: Str) -> F64 {
  heights = numbers_in(tab, "path.{trace}", "d")
    .chunks(2)
    .map(point => point[1])
    .sorted_by(y => y.ordered_bits())
  heights[heights.size - 1] - heights[0]
}

test "the binoculars describe a bird at rest" {
  tab = open_calm()
  tab.click("Blackburnian Warbler")
  expect tab.texts(css(".binoculars h2, .facts, .condition, .activity, .shaking")) == [
    "Blackburnian Warbler",
    "10 g · needs 76 mm of line",
    "Tired, strength 40",
    "Head held still",
    "Shaking 0, tolerates 70",
  ]
  expect tab.count(css(".lens .kind-blackburnian")) == 1
}

fn reading_of(tab: BrowserTab, title: Str) -> List<Text> {
  tab.click(title)
  tab.texts(css(".condition, .shaking"))
}

test "birds that are left in peace become rested, and tolerate less" {
  set_time_limit(120s)
  tab = open_calm()
  wait(79s)
  expect reading_of(tab, "American Redstart") == ["Tired, strength 79", "Shaking 0, tolerates 24"]
  wait(2s)
  expect reading_of(tab, "American Redstart") == ["Rested, strength 80", "Shaking 0, tolerates 19"]
  expect reading_of(tab, "Northern Parula") == ["Rested, strength 80", "Shaking 0, tolerates 25"]
  expect reading_of(tab, "Hooded Warbler") == ["Rested, strength 80", "Shaking 0, tolerates 65"]
  expect reading_of(tab, "Blackpoll Warbler") == ["Rested, strength 80", "Shaking 0, tolerates 128"]
}

fn redstart_entries(tab: BrowserTab) -> List<Text> {
  tab.texts(css(".entries span"))
    .filter(entry => entry.contains("Redstart"))
    .map(entry => Text(entry))
}

test "the binoculars see a bird fly on, and then watch its newcomer" {
  set_time_limit(120s)
  tab = open_rested()
  tab.click("Pluck hard")
  wait(3s)
  expect tab.texts(css(".condition, .activity, .shaking")) == ["", "Flown on", ""]
  expect tab.count(css(".lens .kind-redstart.flying")) == 1 and tab.count(css(".watched")) == 1
  [farewell] = redstart_entries(tab) else panic("it should have one entry")
  expect farewell.ends_with(", past its 19, and flew on.")

  wait(12s)
  expect tab.texts(css(".condition, .activity, .shaking")) == ["", "Flown on", ""]
  expect tab.count(css("#scene .kind-redstart, .lens .kind-redstart, .watched")) == 0
  expect tab.count(css("path.of-feet")) == 1

  expect becomes_true(3s, () => tab.texts(css(".activity")) != ["Flown on"])
  expect tab.texts(css(".condition, .shaking")) == ["Spent, strength 9", "Tolerates 36"]
  expect tab.count(css("path.of-feet")) == 0

  expect becomes_true(15s, () => is_perched(tab, "redstart"))
  expect tab.texts(css(".condition"))[0].starts_with("Spent, ")
  expect tab.texts(css(".shaking"))[0].ends_with(", tolerates 36")
  expect redstart_entries(tab)[0].starts_with("A new Redstart fitted its 72 mm into a gap of ")
  expect redstart_entries(tab)[1] == farewell

  // It's unseated while it's spent, and comes back like any other bird.
  tab.press("6")
  wait(3s)
  expect tab.texts(css(".activity")) == ["Circling"]
  expect redstart_entries(tab)[0].ends_with(", past its 36.")
  expect becomes_true(15s, () => is_perched(tab, "redstart"))
  expect redstart_entries(tab)[0].starts_with("Redstart fitted its 72 mm into a gap of ")
}

test "a pause stops a bird's resting, and slow motion slows it" {
  tab = open_calm()
  wait(21s)
  expect tab.texts(css(".condition")) == ["Tired, strength 50"]
  tab.click("Pause")
  wait(30s)
  expect tab.texts(css(".condition")) == ["Tired, strength 50"]
  tab.click("Pause")
  tab.click("Slow motion")
  wait(20s)
  expect tab.texts(css(".condition")) == ["Tired, strength 52"]
}

test "the trace shows the feet moving under a still head" {
  tab = open_calm()
  tab.type("Tension", "24")
  wait(3s)
  expect spread_of(tab, "of-feet") > 2.0 and spread_of(tab, "of-head") == 0.0
}

test "a tap on a bird turns the binoculars on it, and leaves the line alone" {
  tab = open_calm()
  rest = sag(tab)
  body = part_of(tab, "redstart", "body")
  click_in_scene(tab, body.x, body.y)
  wait(300ms)
  expect watched(tab) == "American Redstart" and sag(tab) == rest

  tab.click("Pluck hard")
  wait(3s)
  expect tab.texts(css(".activity, .shaking")) == ["Circling", "Tolerates 24"]
  expect tab.count(css(".lens .kind-redstart.flying")) == 1
}

test "a click on a flying bird turns the binoculars on it, though it moves on before the release" {
  tab = open_calm()
  tab.click("Blackpoll Warbler")
  tab.click("Pluck hard")
  wait(4s)
  body = part_of(tab, "redstart", "body")
  press_in_scene(tab, body.x, body.y)
  wait(200ms)
  tab.pointer_up()
  expect watched(tab) == "American Redstart"
}

// Clicks a point on the drawing of a resting bird's "head" or "body".
fn click_on(tab: BrowserTab, kind: Str, part: Str, x: F64, y: F64) {
  [left, top, across, down, ..] =
    numbers_in(tab, "#scene .kind-{kind} .{part}", "transform") else panic("it isn't placed")
  click_in_scene(tab, left + across * x, top + down * y)
}

test "a click on a bird's tail turns the binoculars on it" {
  tab = open_calm()
  tab.click("Blackpoll Warbler")
  click_on(tab, "redstart", "body", -31.0, 36.0)
  expect watched(tab) == "American Redstart"
}

test "every bird can be picked by any part that's drawn, without plucking the line" {
  set_time_limit(120s)
  tab = open_calm()
  tab.click("Pause")
  tail_wing_belly_and_beak: List<(Text, F64, F64)> = [
    ("body", -31.0, 36.0),
    ("body", -24.0, 22.0),
    ("body", 18.0, 5.0),
    ("head", 22.0, 0.5),
  ]
  for (part, x, y) in tail_wing_belly_and_beak {
    for warbler in Warbler.all {
      click_on(tab, warbler.name, part, x, y)
      expect watched(tab) == warbler.title
    }
  }

  // A pluck would have ended the pause.
  expect is_paused(tab)
}
