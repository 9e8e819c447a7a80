import test_tabs { BrowserTab, css, open_tab, role, wait }
import ./helpers/tabs { open_calm, open_rested }

with test_tabs

test "the logbook starts empty, and then has each takeoff and each landing" {
  tab = open_calm()
  expect tab.count(css(".entries .quiet")) == 1
  tab.click("Pluck hard")
  wait(3s)
  flying = tab.count(css("#scene .flying"))
  expect tab.count(css(".entries li")) == flying and tab.count(css(".takeoff")) == flying
  expect tab.texts(css(".takeoff span")).has("Redstart let go at 25, past its 24.")
  wait(15s)
  expect tab.count(css(".entries li")) == 2 * flying and tab.count(css(".takeoff")) == flying
  expect tab.texts(css(".entries span"))[0].contains("into a gap of")
}

test "a feat is ticked off and announced" {
  tab = open_calm()
  expect tab.texts(css(".score")) == ["0 of 5 feats"] and tab.count(css(".done")) == 0
  tab.click("Lift")
  wait(4s)
  expect tab.texts(css(".score")) == ["1 of 5 feats"]
  expect tab.texts(css(".done")) == ["Stretch eight, lose none (done)"]
  expect tab.has_text(css(".toast"), "Eight birds were out of reach")
  expect tab.count(css(".toast")) == 1
}

test "a gale that's left alone earns nothing, and the page says why" {
  set_time_limit(120s)
  tab = open_tab("/")
  tab.set_frame_rate(10)
  tab.click("Gale")
  for _ in 0..60 {
    wait(2s)
    expect tab.count(css(".toast")) == 0
  }

  expect tab.texts(css(".score")) == ["0 of 5 feats"]
  expect tab.is_visible("Feats must be your own doing, not the weather’s.")
}

test "a gale adds no feat to those that tightening the line earned" {
  set_time_limit(120s)
  tab = open_calm()
  tab.type("Tension", "100")
  wait(10s)
  earned = tab.texts(css(".done"))
  tab.click("Gale")
  for _ in 0..4 {
    latest = tab.texts(css(".takeoff time")).first().map(time => Text(time))
    wait(30s)
    expect tab.texts(css(".takeoff time")).first() != latest
  }

  expect tab.texts(css(".done")) == earned
}

test "changing the weather, watching a bird and asking for the same tension aren't handling" {
  set_time_limit(120s)
  tab = open_calm()
  tab.type("Tension", "100")
  wait(20s)
  earned = tab.texts(css(".done"))
  var most_flying = 0
  for _ in 0..15 {
    tab.click("Gale")
    tab.press("b")
    tab.press("t")
    wait(2s)
    most_flying = max(most_flying, tab.count(css("#scene .flying")))
  }

  expect most_flying == 12 and tab.texts(css(".done")) == earned and earned.size < 2
}

fn toasts_for(tab: BrowserTab, feat: Feat) -> Int {
  tab.texts(css(".toast")).count(text => text.contains(feat.praise))
}

// Waits, and adds the feat of each toast that appears meanwhile to the list.
fn listen(tab: BrowserTab, edit heard: List<Feat>, seconds: Int) {
  for _ in 0..seconds * 2 {
    before = Feat.all.map(feat => toasts_for(tab, feat))
    wait(500ms)
    for i, feat in Feat.all {
      heard.grow_by(max(toasts_for(tab, feat) - before[i], 0), feat)
    }
  }
}

test "a later feat is announced too, and each just once" {
  set_time_limit(120s)
  tab = open_calm()
  var heard = List<Feat>()
  tab.click("Lift")
  listen(tab, edit heard, 5)
  expect heard == [:eight_stretched]

  tab.click("Lower")
  listen(tab, edit heard, 4)
  tab.type("Tension", "100")
  tab.click("Blackpoll Warbler")
  listen(tab, edit heard, 14)

  // It lets go in each round, and is only praised for the first.
  for _ in 0..2 {
    for _ in 0..6 {
      if tab.count(css("#scene .kind-blackpoll.flying")) == 1 { break }
      tab.press("6")
      listen(tab, edit heard, 1)
    }

    expect tab.count(css("#scene .kind-blackpoll.flying")) == 1
    listen(tab, edit heard, 20)
  }

  expect heard.has(:blackpoll)
  expect tab.texts(css(".done"))
    == Feat.all.filter(feat => heard.has(feat)).map(feat => "{feat.label} (done)")
  expect Feat.all.all(feat => heard.count(other => other == feat) <= 1)
}

fn seen_off(tab: BrowserTab) -> Text { tab.texts(css(".count"))[0] }

test "each rested bird that a pluck unseats adds one to the count, and no newcomer adds more" {
  set_time_limit(120s)
  tab = open_rested()
  expect seen_off(tab) == "0 of 12"
  tab.click("Pluck hard")
  wait(5s)
  entries = tab.texts(css(".entries span"))
  expect entries.size >= 5 and entries.all(entry => entry.ends_with(" and flew on."))
  expect seen_off(tab) == "{entries.size} of 12"
  expect tab.texts(css(".tally")) == ["{12 - entries.size} perched, {entries.size} flying"]
  wait(55s)
  expect tab.texts(css(".tally")) == ["12 perched, 0 flying"]
  expect tab.texts(css(".entries span")).count(entry => entry.starts_with("A new ")) == entries.size
  expect seen_off(tab) == "{entries.size} of 12"
}

// Plucks by a bird until it's off the line.
fn pluck_off(tab: BrowserTab, edit heard: List<Feat>, warbler: Warbler) {
  tab.click(role(:button, warbler.title))
  for _ in 0..12 {
    if tab.count(css(".tile.away .kind-{warbler.name}")) == 1 { return }
    tab.press("6")
    listen(tab, edit heard, 2)
  }

  panic("the {warbler.title} won't go")
}

// Reloads until a firm pluck unseats the Redstart alone, whose flight leaves it behind the others.
fn open_with_a_weary_redstart() -> BrowserTab {
  tab = open_calm()
  for _ in 0..40 {
    tab.click("Pluck firmly")
    wait(4s)
    if tab.count(css(".tile.away")) == 1 and tab.count(css(".away .kind-redstart")) == 1 {
      return tab
    }

    tab.reload()
    tab.click("Calm")
  }

  panic("no seating would do")
}

test "the twelfth kind earns the feat only once it's rested, and a reload starts over" {
  set_time_limit(120s)
  tab = open_with_a_weary_redstart()
  var heard = List<Feat>()
  wait(100s)
  tab.type("Tension", "100")
  for warbler in reverse Warbler.all[1..] { pluck_off(tab, edit heard, warbler) }
  listen(tab, edit heard, 30)
  expect seen_off(tab) == "11 of 12"

  pluck_off(tab, edit heard, :redstart)
  expect tab.texts(css(".condition"))[0].starts_with("Tired")
  expect tab.texts(css(".activity")) == ["Circling"]
  listen(tab, edit heard, 15)
  expect tab.texts(css(".activity")) == ["Head held still"] and seen_off(tab) == "11 of 12"

  wait(120s)
  expect tab.texts(css(".condition"))[0].starts_with("Rested") and not heard.has(:all_seen_off)
  pluck_off(tab, edit heard, :redstart)
  expect tab.texts(css(".done")).has("See all twelve off 12 of 12 (done)")
  expect heard.has(:all_seen_off)
  listen(tab, edit heard, 30)
  expect heard.count(feat => feat == :all_seen_off) == 1

  tab.reload()
  expect tab.texts(css(".score, .count")) == ["0 of 5 feats", "0 of 12"]
  for warbler in Warbler.all {
    tab.click(role(:button, warbler.title))
    expect tab.texts(css(".condition")) == ["Tired, strength 40"]
  }
}
