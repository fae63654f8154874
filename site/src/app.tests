import test_tabs { open_tab }
import ./first_ford { countdowns, spots_with, units }

with test_tabs

test "each running channel shows its units" { expect units(open_tab("/")) == "6 3 3 3 2 1 5 1 5 1" }

test "the map shows what's under water, how long the rest has, and where the markers are" {
  tab = open_tab("/")
  expect spots_with(tab, ".sunk") == [13, 18]
  expect countdowns(tab) == "2:8 4:5 6:0 8:3 10:9 16:9"
  expect spots_with(tab, ".marker") == [7, 18]
  expect spots_with(tab, ".canvas") == [15] and spots_with(tab, ".wheel") == [11]
}
