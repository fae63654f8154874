// Where the map that's being played lies in the window.
import page
import ../game
import ./chart { Chart }
import ./figures { countdown_size }
import ./point { Point }

const smallest_legible_pixels = 8.0

var is_upright = is_window_tall()
var is_phone_sideways = is_wide_touch_screen()

fn is_window_tall() -> Bool {
  (width, height) = Window.size()
  height > width
}

fn is_wide_touch_screen() -> Bool {
  (width, height) = Window.size()
  width > height and Window.matches_media("(pointer: coarse)")
}

task follow_window {
  loop {
    await Window.wait_for(["resize"])
    @is_upright = is_window_tall()
    @is_phone_sideways = is_wide_touch_screen()
  }
}

// The map's box in pixels, which is only measured on a phone's side.
var room: Point? = none

task measure_room {
  run while @is_phone_sideways

  on_exit(() => @room = none)
  await page.watch_rect("#map", box => @room = box.map(it => Point { x: it.width, y: it.height }))
}

pub live needs_turning =
  @room is some(box) and countdown_size * @chart.scale_in(box) < smallest_legible_pixels

pub live chart = Chart(game.valley, @is_upright)
pub live tent = @chart.knoll(game.valley.spots[game.valley.camp].place)

pub fn position(spot: Size) -> Point { @chart.at(game.valley.spots[spot].place) }
