import test_tabs { BrowserTab, becomes_true, css, role, wait }
import ./helpers/gestures { click_in_scene, press_in_scene }
import ./helpers/readings { is_paused, numbers_in, part_of, sag, watched }
import ./helpers/tabs { open_calm, open_rested }
import ./motion { Vector }
import ./warblers { Warbler }

with test_tabs

// How far a trace moves up and down. Its numbers are pairs of x and y.
fn spread_of(tab: BrowserTab, trace: Str) -> F64 {
  heights = numbers_in(tab, "path.{trace}", "d")
    .chunks(2)
    .map(point => point[1])
    .sorted_by(y => y.ordered_bits())
  heights[heights.size - 1] - heights[0]
}

test "the binoculars describe a bird at rest" {
  tab = open_calm()
  tab.click("Blackburnian Warbler")
  expect tab.texts(css(".binoculars h2, .facts, .condition, .activity, .shaking")) == [
    "Blackburnian Warbler",
    "10 g · needs 76 mm of line",
    "Tired, strength 40",
    "Head held still",
    "Shaking 0, tolerates 70",
  ]
  expect tab.count(css(".lens .kind-blackburnian")) == 1
}

fn reading_of(tab: BrowserTab, title: Str) -> List<Text> {
  tab.click(title)
  tab.texts(css(".condition, .shaking"))
}

test "birds that are left in peace become rested, and tolerate less" {
  set_time_limit(120s)
  tab = open_calm()
  wait(79s)
  expect reading_of(tab, "American Redstart") == ["Tired, strength 79", "Shaking 0, tolerates 24"]
  wait(2s)
  expect reading_of(tab, "American Redstart") == ["Rested, strength 80", "Shaking 0, tolerates 19"]
  expect reading_of(tab, "Northern Parula") == ["Rested, strength 80", "Shaking 0, tolerates 25"]
  expect reading_of(tab, "Hooded Warbler") == ["Rested, strength 80", "Shaking 0, tolerates 65"]
  expect reading_of(tab, "Blackpoll Warbler") == ["Rested, strength 80", "Shaking 0, tolerates 128"]
}

fn redstart_entries(tab: BrowserTab) -> List<Text> {
  tab.texts(css(".entries span"))
    .filter(entry => entry.contains("Redstart"))
    .map(entry => Text(entry))
}

fn is_redstart_perched(tab: BrowserTab) -> Bool {
  tab.count(css("#scene .kind-redstart:not(.flying)")) == 1
}

test "the binoculars see a bird fly on, and then watch its newcomer" {
  set_time_limit(120s)
  tab = open_rested()
  tab.click("Pluck hard")
  wait(3s)
  expect tab.texts(css(".condition, .activity, .shaking")) == ["", "Flown on", ""]
  expect tab.count(css(".lens .kind-redstart.flying")) == 1 and tab.count(css(".watched")) == 1
  [farewell] = redstart_entries(tab) else panic("it should have one entry")
  expect farewell.ends_with(", past its 19, and flew on.")

  wait(12s)
  expect tab.texts(css(".condition, .activity, .shaking")) == ["", "Flown on", ""]
  expect tab.count(css("#scene .kind-redstart, .lens .kind-redstart, .watched")) == 0
  expect tab.count(css("path.of-feet")) == 1

  expect becomes_true(3s, () => tab.texts(css(".activity")) != ["Flown on"])
  expect tab.texts(css(".condition, .shaking")) == ["Spent, strength 9", "Tolerates 36"]
  expect tab.count(css("path.of-feet")) == 0

  expect becomes_true(15s, () => is_redstart_perched(tab))
  expect tab.texts(css(".condition"))[0].starts_with("Spent, ")
  expect tab.texts(css(".shaking"))[0].ends_with(", tolerates 36")
  expect redstart_entries(tab)[0].starts_with("A new Redstart fitted its 72 mm into a gap of ")
  expect redstart_entries(tab)[1] == farewell

  // It's unseated while it's spent, and comes back like any other bird.
  tab.press("6")
  wait(3s)
  expect tab.texts(css(".activity")) == ["Circling"]
  expect redstart_entries(tab)[0].ends_with(", past its 36.")
  expect becomes_true(15s, () => is_redstart_perched(tab))
  expect redstart_entries(tab)[0].starts_with("Redstart fitted its 72 mm into a gap of ")
}

test "a pause stops a bird's resting, and slow motion slows it" {
  tab = open_calm()
  wait(21s)
  expect tab.texts(css(".condition")) == ["Tired, strength 50"]
  tab.click("Pause")
  wait(30s)
  expect tab.texts(css(".condition")) == ["Tired, strength 50"]
  tab.click("Pause")
  tab.click("Slow motion")
  wait(20s)
  expect tab.texts(css(".condition")) == ["Tired, strength 52"]
}

test "the trace shows the feet moving under a still head" {
  tab = open_calm()
  tab.type("Tension", "24")
  wait(3s)
  expect spread_of(tab, "of-feet") > 2.0 and spread_of(tab, "of-head") == 0.0
}

test "a tap on a bird turns the binoculars on it, and leaves the line alone" {
  tab = open_calm()
  rest = sag(tab)
  body = part_of(tab, "redstart", "body")
  click_in_scene(tab, body.x, body.y)
  wait(300ms)
  expect watched(tab) == "American Redstart" and sag(tab) == rest

  tab.click("Pluck hard")
  wait(3s)
  expect tab.texts(css(".activity, .shaking")) == ["Circling", "Tolerates 24"]
  expect tab.count(css(".lens .kind-redstart.flying")) == 1
}

test "a click on a flying bird turns the binoculars on it, though it moves on before the release" {
  tab = open_calm()
  tab.click("Blackpoll Warbler")
  tab.click("Pluck hard")
  wait(4s)
  body = part_of(tab, "redstart", "body")
  press_in_scene(tab, body.x, body.y)
  wait(200ms)
  tab.pointer_up()
  expect watched(tab) == "American Redstart"
}

// Clicks a point on the drawing of a resting bird's "head" or "body".
fn click_on(tab: BrowserTab, kind: Str, part: Str, x: F64, y: F64) {
  [left, top, across, down, ..] =
    numbers_in(tab, "#scene .kind-{kind} .{part}", "transform") else panic("it isn't placed")
  click_in_scene(tab, left + across * x, top + down * y)
}

test "a click on a bird's tail turns the binoculars on it" {
  tab = open_calm()
  tab.click("Blackpoll Warbler")
  click_on(tab, "redstart", "body", -31.0, 36.0)
  expect watched(tab) == "American Redstart"
}

test "every bird can be picked by any part that's drawn, without plucking the line" {
  set_time_limit(120s)
  tab = open_calm()
  tab.click("Pause")
  tail_wing_belly_and_beak: List<(Text, F64, F64)> = [
    ("body", -31.0, 36.0),
    ("body", -24.0, 22.0),
    ("body", 18.0, 5.0),
    ("head", 22.0, 0.5),
  ]
  for (part, x, y) in tail_wing_belly_and_beak {
    for warbler in Warbler.all {
      click_on(tab, warbler.name, part, x, y)
      expect watched(tab) == warbler.title
    }
  }

  // A pluck would have ended the pause.
  expect is_paused(tab)
}

fn tin_of(tab: BrowserTab) -> Text { tab.texts(css(".feeding button"))[0] }

fn can_feed(tab: BrowserTab) -> Bool { not tab.is_disabled(css(".feeding button")) }

fn meal_of(tab: BrowserTab) -> Text { tab.texts(css(".meal"))[0] }

fn strengths(tab: BrowserTab) -> List<Int> {
  tab.texts(css(".strength")).filter_map(text => text.cut_last(' ').1?.to_int())
}

// Gives the Redstart a mealworm at 0:10.
fn open_and_feed() -> BrowserTab {
  tab = open_calm()
  tab.click("American Redstart")
  wait(10.2s)
  expect meal_of(tab) == ""
  tab.click("Feed, 12 left")
  tab
}

test "a mealworm adds 20 to the watched bird alone, and gets no entry" {
  tab = open_and_feed()
  wait(2s)
  expect tab.texts(css(".meal, .activity")) == ["Eating", "Head held still"]
  expect strengths(tab)[0] == 56
  wait(9s)
  expect meal_of(tab) == "" and strengths(tab) == [70] + List.filled(11, 50)
  expect tin_of(tab) == "Feed, 11 left" and can_feed(tab)
  expect tab.count(css(".entries li")) == 1 and tab.count(css(".entries .quiet")) == 1
}

test "a bird that still has a mealworm isn't given another" {
  tab = open_and_feed()
  wait(2s)
  expect not can_feed(tab) and tab.is_focused("Feed, 11 left")
  tab.press("f")
  wait(9s)
  expect strengths(tab)[0] == 70 and tin_of(tab) == "Feed, 11 left"
}

test "two birds eat at once, and one goes on when the binoculars leave it" {
  tab = open_and_feed()
  tab.click("Northern Parula")
  wait(1s)
  expect meal_of(tab) == ""
  tab.press("f")
  wait(10s)
  expect strengths(tab) == [70, 70] + List.filled(10, 50) and tin_of(tab) == "Feed, 10 left"
}

test "a bird that's rested by feeding flies on like any other" {
  set_time_limit(120s)
  tab = open_and_feed()
  wait(5s)
  tab.click("Feed, 11 left")
  wait(6s)
  expect tab.texts(css(".condition, .activity, .shaking"))
    == ["Rested, strength 90", "Head held still", "Shaking 0, tolerates 19"]

  tab.press("6")
  wait(4s)
  expect tab.texts(css(".activity, .count")) == ["Flown on", "1 of 12"] and not can_feed(tab)
  tab.press("f")
  expect tin_of(tab) == "Feed, 10 left"

  // It flies in with 10, and has lost a little of that by the first frame that shows it.
  expect becomes_true(15s, () => tab.texts(css(".activity")) != ["Flown on"])
  expect tab.texts(css(".condition, .meal")) == ["", "Spent, strength 9"] and can_feed(tab)
}

test "strength stops at 100, and a bird that has it isn't fed" {
  set_time_limit(120s)
  tab = open_calm()
  tab.click("Blackpoll Warbler")
  wait(111.2s)
  expect strengths(tab) == List.filled(12, 95)
  tab.click("Feed, 12 left")
  wait(5s)
  expect strengths(tab) == List.filled(11, 98) + [100]
  expect meal_of(tab) == "" and not can_feed(tab)
  tab.press("f")
  expect tin_of(tab) == "Feed, 11 left"
  tab.click("Ovenbird")
  expect can_feed(tab)
}

test "the tin has one mealworm for each bird, and only a reload refills it" {
  set_time_limit(120s)
  tab = open_calm()
  wait(5.2s)
  for warbler in Warbler.all {
    tab.click(warbler.title)
    tab.press("f")
    wait(2s)
  }

  wait(12s)
  expect tab.texts(css(".strength")) == List.filled(12, Text("Rested, strength 80"))
  expect tab.texts(css(".tally, .score")) == ["12 perched, 0 flying", "0 of 5 feats"]
  expect tab.count(css(".takeoff")) == 0
  tab.press("f")
  expect tin_of(tab) == "Feed, 0 left" and not can_feed(tab) and meal_of(tab) == ""
  tab.reload()
  expect tin_of(tab) == "Feed, 12 left" and can_feed(tab)
}

test "a pause stops a meal, and only a press that gives a mealworm ends it" {
  set_time_limit(120s)
  tab = open_and_feed()
  pause = role(:button, "Pause")
  wait(2s)
  tab.click(pause)
  tab.press("f")
  wait(1m)
  expect strengths(tab)[0] == 56 and meal_of(tab) == "Eating"
  tab.click(pause)
  wait(9s)
  expect strengths(tab)[0] == 70

  tab.click(pause)
  tab.press("f")
  expect not is_paused(tab) and tin_of(tab) == "Feed, 10 left"
}

test "slow motion slows a meal" {
  set_time_limit(120s)
  tab = open_and_feed()
  tab.click("Slow motion")
  wait(10s)
  expect strengths(tab)[0] == 56 and meal_of(tab) == "Eating"
  wait(45s)
  expect strengths(tab)[0] == 70 and meal_of(tab) == ""
}

test "a flying bird holds its mealworm, and eats it once it has landed" {
  tab = open_calm()
  tab.click("American Redstart")
  tab.click("Pluck hard")
  wait(3s)
  before = strengths(tab)[0]
  tab.click("Feed, 12 left")
  wait(1s)
  expect tab.texts(css(".meal, .activity")) == ["Holding a mealworm", "Circling"]
  expect strengths(tab)[0] == before - 2 and not can_feed(tab)
  expect tab.count(css("#scene .flying .mealworm")) == 1
  expect becomes_true(15s, () => meal_of(tab) == "Eating")
  expect is_redstart_perched(tab)
}

// How long the Redstart's mealworm is drawn, in the "#scene" or the ".lens".
fn mealworm_length(tab: BrowserTab, picture: Str) -> F64 {
  points = numbers_in(tab, "{picture} .kind-redstart .mealworm .flesh", "d")
    .chunks(2)
    .map(point => Vector { x: point[0], y: point[1] })
  var length = 0.0
  for i in 1..points.size { length += (points[i] - points[i - 1]).length() }
  length
}

test "the mealworm is drawn in the fed bird's beak alone, and gets shorter until it's gone" {
  tab = open_and_feed()
  picture = each("#scene", ".lens")
  whole = mealworm_length(tab, picture)
  expect whole > 25.0 and tab.count(css(".mealworm")) == 2
  wait(2s)
  half = mealworm_length(tab, picture)
  expect (half / whole).is_near(0.5, 0.03)

  tab.press("p")
  wait(1m)
  expect mealworm_length(tab, picture) == half
  tab.press("p")
  wait(1s)
  expect (mealworm_length(tab, picture) / whole).is_near(0.25, 0.05)
  wait(1.3s)
  expect tab.count(css(".mealworm")) == 0
}
