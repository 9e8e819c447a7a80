import test_tabs { becomes_true, css, open_blank_tab, open_tab, wait }
import ./helpers/readings { is_paused, numbers_in, part_of, sag, tension, watched }
import ./helpers/tabs { open_calm, open_sized }

with test_tabs

test "the first visit in README.md goes as it says" {
  set_time_limit(120s)
  tab = open_calm()
  tab.click("Lift")
  wait(5s)
  expect tab.texts(css(".done")) == ["Stretch eight, lose none (done)"]
  tab.click("Lower")
  tab.click(css(".tile:first-child"))
  expect watched(tab) == "American Redstart"
  for _ in 0..2 {
    tab.click(css(".feeding button"))
    expect becomes_true(10s, () => tab.texts(css(".meal")) == [""])
  }

  expect tab.texts(css(".condition"))[0].starts_with("Rested")
  tab.press("6")
  expect becomes_true(5s, () => tab.texts(css(".activity")) == ["Flown on"])
  expect tab.count(css(".tile:first-child .seen-off")) == 1
  wait(15.2s)
  expect tab.texts(css(".condition"))[0].starts_with("Spent")
}

test "a visit starts in a swell that unseats nobody, and a reload seats the birds anew" {
  tab = open_tab("/")
  tab.set_frame_rate(10)
  kinds = ["redstart", "ovenbird", "blackpoll"]
  first_places = kinds.map(kind => part_of(tab, kind, "body").x)
  wait(10s)
  expect tab.attribute("Swell", "aria-pressed") == "true" and tension(tab) == 15
  expect tab.texts(css(".tally")) == ["12 perched, 0 flying"]
  expect tab.count(css(".entries .quiet")) == 1
  tab.reload()
  expect [0, 1, 2].any(i => (part_of(tab, kinds[i], "body").x - first_places[i]).abs() > 60.0)
}

test "tightening the line takes out its sag" {
  tab = open_calm()
  expect sag(tab) > 55.0
  tab.type("Tension", "100")
  wait(8s)
  expect 15.0 < sag(tab) < 35.0
}

test "the deck is still for someone who asks for less motion, until they choose a sea" {
  tab = open_blank_tab()
  tab.set_reduced_motion(true)
  tab.set_frame_rate(10)
  tab.visit("/")
  wait(2s)
  expect tab.attribute("Calm", "aria-pressed") == "true"
  expect numbers_in(tab, ".deck", "transform")[2] == 0.0
  tab.click("Gale")
  wait(2s)
  expect numbers_in(tab, ".deck", "transform")[2].abs() > 1.0
}

test "a small change in the line bobs the birds' bodies, and their heads don't move" {
  tab = open_calm()
  expect tab.count(css("#scene .warbler")) == 12
  (head, body) = (part_of(tab, "ovenbird", "head"), part_of(tab, "ovenbird", "body"))
  tab.type("Tension", "22")
  wait(3s)
  expect part_of(tab, "ovenbird", "head") == head
  expect part_of(tab, "ovenbird", "body").y < body.y - 0.3
  expect numbers_in(tab, "#scene .kind-ovenbird .tail", "transform")[2] < -1.0
}

test "Lift holds the line up, and Lower puts it back" {
  tab = open_calm()
  before = sag(tab)
  tab.click("Lift")
  wait(3s)
  expect sag(tab).is_near(before - 156.5, 2.0) and tab.count(css("#scene .boathook")) == 1
  tab.click("Lower")
  wait(6s)
  expect sag(tab).is_near(before, 3.0) and tab.count(css("#scene .boathook")) == 0
  expect tab.is_visible("Lift")
}

test "a hard pluck sends birds up, and they all come back" {
  tab = open_calm()
  tab.click("Pluck hard")
  wait(3s)
  flying = tab.count(css("#scene .flying"))
  expect 3 <= flying < 12
  expect tab.name_of(css("#scene"))
    == "A line between two masts, with {12 - flying} of 12 warblers on it"
  wait(15s)
  expect tab.count(css("#scene .flying")) == 0
}

test "rested birds are drawn alert, and their spent newcomers sleepy" {
  set_time_limit(120s)
  tab = open_calm()
  expect tab.count(css("#scene .tired .drowsy")) == 12
  wait(130s)
  expect tab.count(css("#scene .rested")) == 12 and tab.count(css("#scene .drowsy")) == 0
  tab.click("Pluck hard")
  wait(3s)
  gone = tab.count(css("#scene .rested.flying"))
  wait(25s)
  expect gone > 0 and tab.count(css("#scene .spent .drowsy")) == gone
  expect tab.count(css("#scene .rested")) == 12 - gone
}

test "a pause freezes the birds in midair, and a pluck ends it" {
  tab = open_calm()
  tab.click("Pluck hard")
  wait(3s)
  tab.click("Pause")
  frozen = part_of(tab, "redstart", "body")
  wait(2s)
  expect part_of(tab, "redstart", "body") == frozen
  tab.click("Pluck softly")
  wait(500ms)
  expect part_of(tab, "redstart", "body") != frozen
  expect not is_paused(tab)
}

test "slow motion runs at a fifth of the speed" {
  tab = open_calm()
  before = sag(tab)
  tab.click("Slow motion")
  tab.click("Lift")
  wait(5s)

  // The hook rises 130 mm a second, and the line is an eighth of a second behind it.
  expect (before - sag(tab)).is_near(114.0, 4.0)
}

test "sound is off at first, and the page carries on with it on" {
  tab = open_calm()
  expect tab.attribute("Sound", "aria-pressed") == "false"
  tab.click("Sound")
  tab.click("Pluck hard")
  wait(3s)
  expect tab.attribute("Sound", "aria-pressed") == "true" and tab.count(css("#scene .flying")) > 0
  tab.press("m")
  expect tab.attribute("Sound", "aria-pressed") == "false"
}

test "on a phone the page fits, and the picture starts at the middle of the line" {
  tab = open_blank_tab()
  tab.resize(390, 800)
  tab.visit("/")
  expect not tab.overflows_horizontally(css("html"))
  scene = tab.bounding_box(css("#scene"))
  expect scene.width > 700.0 and (scene.x + scene.width / 2.0).is_near(195.0, 2.0)
}

test "the page stands up to being clicked and typed at random" {
  set_time_limit(120s)
  open_calm().run_random_steps(40)
}

// The line's ends are 570 to each side of the keel, and 458 above it.
test "the line's ends stay on the masts as the deck rolls" {
  tab = open_calm()
  tab.click("Gale")
  wait(2s)
  [_, heave, degrees, ..] =
    numbers_in(tab, ".deck", "transform") else panic("the deck isn't placed")
  (sin, cos) = (degrees.to_radians().sin(), degrees.to_radians().cos())
  line = numbers_in(tab, "#scene .line", "d")
  expect line[0].is_near(700.0 - 570.0 * cos + 458.0 * sin, 0.3)
  expect line[1].is_near(720.0 + heave - 570.0 * sin - 458.0 * cos, 0.3)
  expect line[77].is_near(720.0 + heave + 570.0 * sin - 458.0 * cos, 0.3)
}

// A finger on the picture pulls the line, so the page can only be scrolled from somewhere else.
test "on a phone that's held sideways, the bar shows under the picture" {
  expect open_sized(844, 340).bounding_box(css(".controls")).y <= 340.0 - 48.0
}

test "the page fits the narrowest phone" {
  expect not open_sized(320, 568).overflows_horizontally(css("html"))
}

test "on a phone the help opens at its top" {
  tab = open_sized(375, 550)
  tab.click("How it works")
  expect tab.bounding_box(css("dialog h2")).y >= 0.0
}

test "in a window of any size, the page fits, can be scrolled, and opens its help at the top" {
  set_time_limit(120s)
  tab = open_sized(1280, 800)
  tab.click("Lift")
  tab.click("Pause")
  for width in [320, 360, 568, 667, 831, 844, 960, 1199, 1280, 1920] {
    for height in [260, 340, 420, 550, 900] {
      tab.resize(width, height)
      expect not tab.overflows_horizontally(css("html"))
      expect tab.bounding_box(css("#stage")).height <= F64(height - 48)
      tab.press("?")
      expect tab.bounding_box(css("dialog h2")).y >= 0.0
      tab.press("escape")
    }
  }
}

// A bird is only drawn inside the picture.
test "on a desktop the title is clear of the picture, and the bar still shows under it" {
  set_time_limit(120s)
  tab = open_sized(1280, 800)
  tab.click("Pause")
  for width in [800, 844, 1024, 1280, 1440, 1920, 2560] {
    for height in [480, 600, 900, 1400] {
      tab.resize(width, height)
      title = tab.bounding_box(css("main > header"))
      expect title.y >= 0.0 and title.y + title.height <= tab.bounding_box(css("#scene")).y
      expect tab.bounding_box(css(".controls")).y <= F64(height - 48)
    }
  }
}

test "on a phone the Feed button is a finger's size, and fits on the screen with the line" {
  set_time_limit(120s)
  (width, height) = each((320, 568), (375, 550), (390, 664), (412, 780))
  tab = open_sized(width, height)
  button = tab.bounding_box("Feed, 12 left")
  expect button.height >= 44.0 and button.width >= 120.0 and button.x + button.width <= F64(width)
  expect button.y + button.height - tab.bounding_box(css("#scene .line")).y <= F64(height - 100)

  // It stays put for the next press, whatever the binoculars say.
  for _ in 0..12 {
    tab.press("b")
    tab.press("f")
    expect tab.bounding_box(css(".feeding button")) == button
  }
}
