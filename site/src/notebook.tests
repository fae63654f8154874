import test_tabs { open_tab }
import ./first_ford { hop, spots_with, tally }

with test_tabs

test "a reload keeps the route, with its marker and its flip" {
  tab = open_tab("/")
  hop(tab, [16, 7, 11])
  tab.reload()
  expect tally(tab) == ["3", "1/2"] and spots_with(tab, ".sunk") == [6, 14]
}
