import test_tabs { css, open_blank_tab, wait }
import ./helpers { numbers_in, open_calm, sag }

with test_tabs

test "tightening the line takes out its sag" {
  tab = open_calm()
  expect sag(tab) > 55.0
  tab.type("Tension", "100")
  wait(8s)
  expect 15.0 < sag(tab) < 35.0
}

test "the deck is still for someone who asks for less motion, until they choose a sea" {
  tab = open_blank_tab()
  tab.set_reduced_motion(true)
  tab.set_frame_rate(10)
  tab.visit("/")
  wait(2s)
  expect tab.attribute("Calm", "aria-pressed") == "true"
  expect numbers_in(tab, ".deck", "transform")[2] == 0.0
  tab.click("Gale")
  wait(2s)
  expect numbers_in(tab, ".deck", "transform")[2].abs() > 1.0
}
