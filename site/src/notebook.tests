import test_tabs { BrowserTab, css, open_tab }
import ./first_ford { choose, hop, quickest, spots_with, tally }

with test_tabs

test "a reload keeps the route, with its marker and its flip" {
  tab = open_tab("/")
  hop(tab, [16, 7, 11])
  tab.reload()
  expect tally(tab) == ["3", "1/2"] and spots_with(tab, ".sunk") == [6, 14]
}

type Change = hop | hop_from_earlier | undo | start_over | finish
type Absence = reload | closed_tab | typed_address | back_and_forward | other_map

fn drawn_route(tab: BrowserTab) -> List<Text?> {
  List.filled_by(tab.count(css(".hop")), at => tab.attribute(css("#hop-{at + 1}"), "d"))
}

test "whatever was last done to a route, and however its map is left, it's there on coming back" {
  set_time_limit(180s)
  var tab = open_tab("/?map=plover-flats")
  choose(tab, "First Ford")
  hop(tab, quickest[..3])
  match Change.all[each(0..Change.all.size)] {
    :hop => hop(tab, [5])
    :hop_from_earlier => {
      tab.type("Time", "0")
      hop(tab, [21])
    }
    :undo => tab.click("Undo")
    :start_over => tab.click("Start over")
    :finish => hop(tab, quickest[3..])
  }

  traced = drawn_route(tab)
  match Absence.all[each(0..Absence.all.size)] {
    :reload => tab.reload()
    :closed_tab => {
      tab.close()
      tab = open_tab("/?map=first-ford")
    }
    :typed_address => {
      tab.visit("/?map=plover-flats")
      tab.visit("/?map=first-ford")
    }
    :back_and_forward => {
      tab.back()
      expect drawn_route(tab) == []
      tab.forward()
    }
    :other_map => {
      choose(tab, "Plover Flats")
      hop(tab, [8])
      choose(tab, "First Ford")
    }
  }

  expect drawn_route(tab) == traced and tally(tab)[0] == "{traced.size}"
}
