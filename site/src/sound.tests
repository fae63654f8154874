import test_tabs { open_tab }
import ./helpers { hop, tally }
import ./rules/ford { camp, ford, gate, island, low_stone, walk }

test "each hop has the cue for what happened on it" {
  trip = walk(ford(), [gate, camp, low_stone, island, low_stone, camp])
  cues = [1, 2, 4, 6].map(minute => Cue.after(trip.until(minute)))
  expect cues == [Cue.gate, :hop, :marker, :home]
}

test "sound stays on after a reload, and the game plays with it" with test_tabs {
  tab = open_tab("/")
  tab.click("Turn sound on")
  tab.reload()
  hop(tab, [7, 0, 11])
  expect tab.is_visible("Turn sound off") and tally(tab) == ["3", "1/2"]
}
