import test_tabs { css, open_tab, wait }
import ./helpers { hop, message, spots_with, tally }

with test_tabs

test "a hint rings the next hop, until she moves" {
  tab = open_tab("/")
  hop(tab, [21, 15, 7])
  tab.click("Hint")
  expect spots_with(tab, ".hinted") == [11]
  expect message(tab) == "Hop to the green ring, and she can be home at minute 14."
  hop(tab, [11])
  expect spots_with(tab, ".hinted") == []
}

test "when there's no way home, a hint slides back to her last chance and keeps the route" {
  tab = open_tab("/")
  hop(tab, [7, 1, 3])
  tab.click("Hint")
  expect tally(tab) == ["3", "1/2"] and spots_with(tab, ".hinted") == [7]
  expect message(tab)
    == "That route can’t get her home. Her last chance was here, at minute 3, by the green ring."
  expect tab.count(css(".hop")) == 6
}

test "following every hint gets her home at par" {
  tab = open_tab("/?map=plover-flats")
  for _ in 0..18 {
    tab.press("h")
    tab.press_in(css(".spot:has(.hinted)"), "enter")
  }

  tab.press("h")
  wait(1s)
  expect tab.is_visible("Home in 18 minutes")
}

test "a hint is for the minute that the slider shows" {
  tab = open_tab("/")
  hop(tab, [7, 5])
  tab.type("Time", "1")
  tab.click("Hint")
  expect tally(tab) == ["1", "0/2"] and spots_with(tab, ".hinted") == [7]
}

test "a route is called lost from its first wrong hop, and not while the slider is before that" {
  tab = open_tab("/")
  hop(tab, [7, 1])
  tab.click("Hint")
  expect message(tab).starts_with("That route can’t get her home.") and tally(tab)[0] == "3"
  tab.type("Time", "2")
  tab.click("Hint")
  expect message(tab) == "Hop to the green ring, and she can be home at minute 12."
}
