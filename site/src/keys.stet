// The keyboard. The letters round S point the way, as on a compass.
import widgets/shortcuts { Command }
import ./game
import ./moves
import ./picture/gestures
import ./picture/watch
import ./slider

pub type Action =
  | hop(right: Int, down: Int)
  | next_gate
  | next_stone
  | earlier
  | later
  | play
  | hint
  | rejoin
  | undo
  | start_over

pub const commands: List<Command<Action>> = [
  Command { id: :hop(-1, -1), label: "Hop up and left", keys: "q" },
  Command { id: :hop(0, -1), label: "Hop up", keys: "w" },
  Command { id: :hop(1, -1), label: "Hop up and right", keys: "e" },
  Command { id: :hop(-1, 0), label: "Hop left", keys: "a" },
  Command { id: :hop(1, 0), label: "Hop right", keys: "d" },
  Command { id: :hop(-1, 1), label: "Hop down and left", keys: "z" },
  Command { id: :hop(0, 1), label: "Hop down", keys: "x" },
  Command { id: :hop(1, 1), label: "Hop down and right", keys: "c" },
  Command { id: :next_gate, label: "Look at the next gate", keys: "g" },
  Command { id: :next_stone, label: "Look at the next stone", keys: "s" },
  Command { id: :earlier, label: "A minute earlier", keys: "left" },
  Command { id: :later, label: "A minute later", keys: "right" },
  Command { id: :play, label: "Play or pause", keys: "p" },
  Command { id: :hint, label: "Hint", keys: "h" },
  Command { id: :rejoin, label: "Rejoin the pencil line", keys: "j" },
  Command { id: :undo, label: "Undo", keys: "mod+z" },
  Command { id: :start_over, label: "Start over", keys: "r" },
]

var listener = shortcuts.Listener()

pub fn press(event: KeyEvent) {
  action = @listener.press(event, commands) else return
  match action {
    :hop(right, down) => gestures.hop_toward(right, down)
    :next_gate => watch.focus_next(footing => footing is :gate(_))
    :next_stone => watch.focus_next(footing => footing is :stone(_, _))
    :earlier => slide_by(-1)
    :later => slide_by(1)
    :play => slider.play_or_pause(game.trip)
    :hint => moves.ask_for_hint()
    :rejoin => moves.rejoin()
    :undo => moves.take_back()
    :start_over => moves.start_over()
  }
}

fn slide_by(minutes: Int) {
  slider.leave_score_and_pause_at((slider.minute + minutes).clamp(0, game.valley.flood_minute))
}
