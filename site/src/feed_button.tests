// Feeding from the page: the button, its key, and what's shown of a meal.
import test_tabs { BrowserTab, becomes_true, css, role, wait }
import ./helpers/readings { is_paused, is_perched, numbers_in }
import ./helpers/tabs { open_calm }
import ./motion { Vector }
import ./warblers { Warbler }

with test_tabs

fn tin_of(tab: BrowserTab) -> Text { tab.texts(css(".feeding button"))[0] }

fn can_feed(tab: BrowserTab) -> Bool { not tab.is_disabled(css(".feeding button")) }

fn meal_of(tab: BrowserTab) -> Text { tab.texts(css(".meal"))[0] }

fn strengths(tab: BrowserTab) -> List<Int> {
  tab.texts(css(".strength")).filter_map(text => text.cut_last(' ').1?.to_int())
}

// Gives the Redstart a mealworm at 0:10.
fn open_and_feed() -> BrowserTab {
  tab = open_calm()
  tab.click("American Redstart")
  wait(10.2s)
  expect meal_of(tab) == ""
  tab.click("Feed, 12 left")
  tab
}

test "a mealworm adds 20 to the watched bird alone, and gets no entry" {
  tab = open_and_feed()
  wait(2s)
  expect tab.texts(css(".meal, .activity")) == ["Eating", "Head held still"]
  expect strengths(tab)[0] == 56
  wait(9s)
  expect meal_of(tab) == "" and strengths(tab) == [70] + List.filled(11, 50)
  expect tin_of(tab) == "Feed, 11 left" and can_feed(tab)
  expect tab.count(css(".entries li")) == 1 and tab.count(css(".entries .quiet")) == 1
}

test "a bird that still has a mealworm isn't given another" {
  tab = open_and_feed()
  wait(2s)
  expect not can_feed(tab) and tab.is_focused("Feed, 11 left")
  tab.press("f")
  wait(9s)
  expect strengths(tab)[0] == 70 and tin_of(tab) == "Feed, 11 left"
}

test "two birds eat at once, and one goes on when the binoculars leave it" {
  tab = open_and_feed()
  tab.click("Northern Parula")
  wait(1s)
  expect meal_of(tab) == ""
  tab.press("f")
  wait(10s)
  expect strengths(tab) == [70, 70] + List.filled(10, 50) and tin_of(tab) == "Feed, 10 left"
}

test "a bird that's rested by feeding flies on like any other" {
  set_time_limit(120s)
  tab = open_and_feed()
  wait(5s)
  tab.click("Feed, 11 left")
  wait(6s)
  expect tab.texts(css(".condition, .activity, .shaking"))
    == ["Rested, strength 90", "Head held still", "Shaking 0, tolerates 19"]

  tab.press("6")
  wait(4s)
  expect tab.texts(css(".activity, .count")) == ["Flown on", "1 of 12"] and not can_feed(tab)
  tab.press("f")
  expect tin_of(tab) == "Feed, 10 left"

  // It flies in with 10, and has lost a little of that by the first frame that shows it.
  expect becomes_true(15s, () => tab.texts(css(".activity")) != ["Flown on"])
  expect tab.texts(css(".condition, .meal")) == ["", "Spent, strength 9"] and can_feed(tab)
}

test "strength stops at 100, and a bird that has it isn't fed" {
  set_time_limit(120s)
  tab = open_calm()
  tab.click("Blackpoll Warbler")
  wait(111.2s)
  expect strengths(tab) == List.filled(12, 95)
  tab.click("Feed, 12 left")
  wait(5s)
  expect strengths(tab) == List.filled(11, 98) + [100]
  expect meal_of(tab) == "" and not can_feed(tab)
  tab.press("f")
  expect tin_of(tab) == "Feed, 11 left"
  tab.click("Ovenbird")
  expect can_feed(tab)
}

test "the tin has one mealworm for each bird, and only a reload refills it" {
  set_time_limit(120s)
  tab = open_calm()
  wait(5.2s)
  for warbler in Warbler.all {
    tab.click(warbler.title)
    tab.press("f")
    wait(2s)
  }

  wait(12s)
  expect tab.texts(css(".strength")) == List.filled(12, Text("Rested, strength 80"))
  expect tab.texts(css(".tally, .score")) == ["12 perched, 0 flying", "0 of 5 feats"]
  expect tab.count(css(".takeoff")) == 0
  tab.press("f")
  expect tin_of(tab) == "Feed, 0 left" and not can_feed(tab) and meal_of(tab) == ""
  tab.reload()
  expect tin_of(tab) == "Feed, 12 left" and can_feed(tab)
}

test "a pause stops a meal, and only a press that gives a mealworm ends it" {
  set_time_limit(120s)
  tab = open_and_feed()
  pause = role(:button, "Pause")
  wait(2s)
  tab.click(pause)
  tab.press("f")
  wait(1m)
  expect strengths(tab)[0] == 56 and meal_of(tab) == "Eating"
  tab.click(pause)
  wait(9s)
  expect strengths(tab)[0] == 70

  tab.click(pause)
  tab.press("f")
  expect not is_paused(tab) and tin_of(tab) == "Feed, 10 left"
}

test "slow motion slows a meal" {
  set_time_limit(120s)
  tab = open_and_feed()
  tab.click("Slow motion")
  wait(10s)
  expect strengths(tab)[0] == 56 and meal_of(tab) == "Eating"
  wait(45s)
  expect strengths(tab)[0] == 70 and meal_of(tab) == ""
}

test "a flying bird holds its mealworm, and eats it once it has landed" {
  tab = open_calm()
  tab.click("American Redstart")
  tab.click("Pluck hard")
  wait(3s)
  before = strengths(tab)[0]
  tab.click("Feed, 12 left")
  wait(1s)
  expect tab.texts(css(".meal, .activity")) == ["Holding a mealworm", "Circling"]
  expect strengths(tab)[0] == before - 2 and not can_feed(tab)
  expect tab.count(css("#scene .flying .mealworm")) == 1
  expect becomes_true(15s, () => meal_of(tab) == "Eating")
  expect is_perched(tab, "redstart")
}

// How long the Redstart's mealworm is drawn, in the "#scene" or the ".lens".
fn mealworm_length(tab: BrowserTab, picture: Str) -> F64 {
  points = numbers_in(tab, "{picture} .kind-redstart .mealworm .flesh", "d")
    .chunks(2)
    .map(point => Vector { x: point[0], y: point[1] })
  var length = 0.0
  for i in 1..points.size { length += (points[i] - points[i - 1]).length() }
  length
}

test "the mealworm is drawn in the fed bird's beak alone, and gets shorter until it's gone" {
  tab = open_and_feed()
  picture = each("#scene", ".lens")
  whole = mealworm_length(tab, picture)
  expect whole > 25.0 and tab.count(css(".mealworm")) == 2
  wait(2s)
  half = mealworm_length(tab, picture)
  expect (half / whole).is_near(0.5, 0.03)

  tab.press("p")
  wait(1m)
  expect mealworm_length(tab, picture) == half
  tab.press("p")
  wait(1s)
  expect (mealworm_length(tab, picture) / whole).is_near(0.25, 0.05)
  wait(1.3s)
  expect tab.count(css(".mealworm")) == 0
}
