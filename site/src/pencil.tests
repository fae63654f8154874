import test_tabs { BrowserTab, css, open_tab }
import ./first_ford { quickest }
import ./helpers { countdowns, explanation, hop, message, pencil_line, spots_with, tally, units }

with test_tabs

test "a replaced route is drawn whole in pencil, under the new one, until that's undone" {
  tab = open_tab("/")
  hop(tab, quickest)
  tab.type("Time", "2")
  hop(tab, [10])
  expect pencil_line(tab) == quickest and tab.count(css(".pencil ~ .hop")) == 3
  tab.click("Undo")
  expect pencil_line(tab) == [] and tab.count(css(".hop")) == 12
}

test "a pick that's repeated or refused neither leaves a pencil line nor replaces one" {
  tab = open_tab("/")
  line = each<List<Int>>([], [21])
  hop(tab, line)
  tab.type("Time", "0")
  hop(tab, [16, 7, 11, 5])
  tab.type("Time", "2")
  hop(tab, [each(11, 18)])
  expect pencil_line(tab) == line and tab.count(css(".hop")) == 4
}

test "a line that's a finished trip stays, even for a longer route" {
  tab = open_tab("/")
  hop(tab, quickest)
  tab.type("Time", "0")
  for _ in 0..7 { hop(tab, [21, 15]) }
  tab.type("Time", "0")
  hop(tab, [16])
  expect pencil_line(tab) == quickest and tab.count(css(".hop")) == 1
}

test "the line goes when she gets home by hand, or at Start over, and Undo brings it back" {
  tab = open_tab("/")
  hop(tab, [21, 19])
  tab.type("Time", "0")
  hop(tab, quickest[..11])
  if each(true, false) { hop(tab, [15]) } else { tab.click("Start over") }
  expect pencil_line(tab) == []
  tab.click("Undo")
  expect pencil_line(tab) == [21, 19] and tally(tab) == ["11", "2/2"]
}

fn water(tab: BrowserTab) -> List<Text> { tally(tab) + [units(tab), countdowns(tab)] }

test "the water, the markers, the forecast and hints ignore the line, and looking leaves it" {
  (tab, plain) = (open_tab("/"), open_tab("/", browser: "plain"))
  hop(tab, quickest[..8])
  tab.type("Time", "0")
  for page in [tab, plain] { hop(page, [21, 15]) }
  for minute in ["1", "9", "2"] {
    for page in [tab, plain] { page.type("Time", minute) }
    expect water(tab) == water(plain) and spots_with(tab, ".marker") == [7, 18]
  }

  for key in ["g", "s", "h"] {
    for page in [tab, plain] { page.press(key) }
    expect explanation(tab) == explanation(plain)
  }

  expect message(tab) == "Hop to the green ring, and she can be home at minute 14."
  expect pencil_line(tab) == quickest[..8]
}
