import test_tabs { BrowserTab, css, wait }
import ./helpers/gestures { click_in_scene, point_in_scene, press_in_scene }
import ./helpers/readings { is_paused, part_of }
import ./helpers/tabs { open_calm }

with test_tabs

// All that would be lost if the visit started over.
data Progress { feats: List<Text>, entries: List<Text>, seating: List<Warbler> }

fn progress(tab: BrowserTab) -> Progress {
  Progress {
    feats: tab.texts(css(".done")),
    entries: tab.texts(css(".entries li")),
    seating: Warbler.all.sorted_by(bird => part_of(tab, bird.name, "body").x.to_int_clamped(0)),
  }
}

// Earns a feat, loses some birds and waits for them to land, which takes until 0:29.
fn open_well_under_way() -> BrowserTab {
  tab = open_calm()
  tab.click("Lift")
  wait(5s)
  tab.click("Lower")
  wait(4s)
  tab.click("Pluck hard")
  wait(20s)
  expect tab.texts(css(".done")).has("Stretch eight, lose none (done)")
  expect tab.count(css(".takeoff")) > 0 and tab.count(css("#scene .flying")) == 0
  tab
}

fn expect_no_new_start(tab: BrowserTab, before: Progress) {
  wait(100ms)
  expect progress(tab) == before
}

test "choosing a gale doesn't start the visit over, and the clock goes on" {
  tab = open_well_under_way()
  before = progress(tab)
  tab.click("Gale")
  expect_no_new_start(tab, before)

  tab.click("Pluck hard")
  wait(2s)
  expect ["0:29", "0:30", "0:31"].has(tab.texts(css(".entries time"))[0])
}

test "no button starts the visit over, and nor does the slider" {
  set_time_limit(120s)
  tab = open_well_under_way()
  before = progress(tab)
  labels = each<List<Str>>(
    ["Swell", "Gale", "Calm"],
    ["Pluck softly", "Pluck firmly", "Pluck hard"],
    ["Lift", "Lower"],
    ["Slow motion", "Slow motion", "Pause", "Pause"],
    ["Blackpoll Warbler", "Feed, 12 left", "How it works", "Back on deck"],
  )

  for label in labels {
    tab.click(label)
    expect_no_new_start(tab, before)
  }

  for tension in ["0", "100"] {
    tab.type("Tension", tension)
    expect_no_new_start(tab, before)
  }
}

test "no key starts the visit over" {
  set_time_limit(120s)
  tab = open_well_under_way()
  before = progress(tab)
  for key in each("1 2 3", "4 5 6", "l l t e", "w w w b f", "s s p p ? escape").words() {
    tab.press(key)
    expect_no_new_start(tab, before)
  }
}

test "no tap or drag starts the visit over, and nor does the sound or leaving the tab" {
  set_time_limit(120s)
  tab = open_well_under_way()
  before = progress(tab)
  tab.click("Sound")
  click_in_scene(tab, 700.0, 480.0)
  expect_no_new_start(tab, before)

  for is_interrupted in [false, true] {
    press_in_scene(tab, 700.0, 480.0)
    point_in_scene(tab, 700.0, 489.0)
    expect_no_new_start(tab, before)
    if is_interrupted {
      tab.hide()
      tab.show()
    }

    tab.pointer_up()
    expect_no_new_start(tab, before)
  }
}

test "a reload starts the visit over" {
  tab = open_well_under_way()
  tab.reload()
  expect tab.texts(css(".score")) == ["0 of 5 feats"] and tab.count(css(".takeoff")) == 0
}

test "a key for the line or the weather ends a pause, and a key for watching doesn't" {
  set_time_limit(120s)
  key = each("w", "t", "e", "l", "4", "b", "s", "m", "?")
  tab = open_calm()
  tab.click("Pause")
  tab.press(key)
  if key == "?" { tab.press("escape") }
  expect is_paused(tab) == ["b", "s", "m", "?"].has(key)
}

type DragEvent = move | release | menu

test "a pause in mid-drag ends if the pointer moves, and not if the drag only ends" {
  next = each(DragEvent.all)
  tab = open_calm()
  press_in_scene(tab, 700.0, 480.0)
  point_in_scene(tab, 700.0, 489.0)
  tab.press("p")
  match next {
    :move => point_in_scene(tab, 700.0, 491.0)
    :release => tab.pointer_up()
    :menu => tab.fire_event(css("#scene"), "contextmenu")
  }

  expect is_paused(tab) == (next != :move)
}
