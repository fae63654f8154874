// Where the map that's being played lies in the window.
import ../game
import ./chart { Chart }
import ./point { Point }

var is_upright = is_window_tall()

fn is_window_tall() -> Bool {
  (width, height) = Window.size()
  height > width
}

task follow_window {
  loop {
    await Window.wait_for(["resize"])
    @is_upright = is_window_tall()
  }
}

pub live chart = Chart(game.valley, @is_upright)
pub live tent = @chart.knoll(game.valley.spots[game.valley.camp].place)

pub fn position(spot: Size) -> Point { @chart.at(game.valley.spots[spot].place) }
