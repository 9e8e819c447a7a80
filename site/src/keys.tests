import test_tabs { css, role, wait }
import ./helpers/readings { hook_x, part_of, sag, tension, watched }
import ./helpers/tabs { open_calm, open_rested }

with test_tabs

test "the number keys pluck, each harder than the last" {
  set_time_limit(120s)
  (key, pull) = each(("1", 26.6), ("2", 78.3), ("3", 156.5))
  tab = open_calm()
  tab.set_frame_rate(50)
  rest = sag(tab)
  tab.press(key)
  var lowest = rest
  for _ in 0..80 {
    wait(20ms)
    lowest = max(lowest, sag(tab))
  }

  expect (lowest - rest).is_near(pull, 8.0)
}

test "the keys change the tension, the weather and the bird, and stop or wrap at the ends" {
  tab = open_calm()
  tab.press("t")
  expect tension(tab) == 20
  for _ in 0..6 { tab.press("e") }
  expect tension(tab) == 0

  tab.click("Gale")
  tab.press("w")
  expect tab.attribute("Calm", "aria-pressed") == "true"

  tab.click("Blackpoll Warbler")
  tab.press("b")
  expect watched(tab) == "American Redstart"
}

test "holding a key lifts once, but keeps tightening" {
  tab = open_calm()
  for key in ["l", "t"] {
    tab.key_down(key)
    tab.key_repeat(key)
    tab.key_up(key)
  }

  expect tab.is_visible("Lower") and tension(tab) == 25
}

test "the help opens by its button or its key, and closes" {
  tab = open_calm()
  tab.click("How it works")
  expect tab.has_text(role(:dialog), "Lift or lower")
  expect tab.has_text(role(:dialog), "A rested bird that lets go flies on for good")
  expect tab.has_text(role(:dialog), "a tin of twelve mealworms")
  expect tab.has_text(role(:dialog), "Feed the watched bird")
  tab.click("Back on deck")
  expect tab.count(role(:dialog)) == 0
  tab.press("?")
  expect tab.count(role(:dialog)) == 1
  tab.press("escape")
  expect tab.count(role(:dialog)) == 0
}

test "the keyboard alone can pluck the line under any bird" {
  set_time_limit(120s)
  tab = open_calm()
  for _ in Warbler.all {
    tab.press("b")
    title = watched(tab)
    warbler = Warbler.all.first_where(bird => bird.title == title) else panic("no such bird")
    tab.press("4")
    wait(200ms)

    // The hook takes the nearest knot, and they're 30 mm apart.
    expect tab.count(css(".boathook")) == 1
    expect hook_x(tab).is_near(part_of(tab, warbler.name, "body").x, 20.0)
    wait(3s)
  }
}

test "the keys that pluck by the watched bird are each harder than the last" {
  lost = ["4", "5", "6"].map(key => {
    tab = open_calm()
    tab.press(key)
    wait(3s)
    flying = tab.count(css("#scene .flying"))
    tab.close()
    flying
  })

  expect 0 == lost[0] < lost[1] < lost[2]
}

test "a pluck by a bird that has flown on is at the middle" {
  set_time_limit(120s)
  tab = open_rested()
  tab.click("Pluck hard")
  wait(each(6s, 15s))
  expect tab.texts(css(".activity")) == ["Flown on"]
  tab.press("4")
  wait(200ms)
  expect hook_x(tab).is_near(700.0, 1.0)
}
