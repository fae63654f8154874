import widgets/dialog { Dialog }
import ../game
import ../logbook
import ../moves
import ../slider
import ../stars { Stars }

pub view Result(on.close) {
  var next = game.map.id.next() else game.any_uncharted()
  live score = game.score
  live best = logbook.best_score(game.map)

  <Dialog aria-label="Your score" on.close={on.close()}>
    <div class="result">
      <button class="ghost close" on.click={on.close()}>"Close"</button>
      <p class="award"><Stars count={@score.stars()}/></p>
      <h2>"Home in {@score.minutes} minutes"</h2>
      <p id="verdict">
        if @score.minutes <= @score.par {
          "That’s par. No trip across this stream is quicker."
        } else {
          "Dry boots and every marker, but it can be done in {@score.par}."
        }
        if @best is some(best) and best.minutes < @score.minutes { " Your best is {best.minutes}." }
      </p>
      if @score.minutes > @score.par {
        <p id="repair">
          "You can repair this trip: move the slider back, change a part, and rejoin the rest."
        </p>
      }
      <div class="row">
        <button on.click={slider.replay(game.trip)}>"Watch the trip"</button>
        <button on.click={moves.start_over()}>"Try again"</button>
        <a class="button primary" autofocus href="?map={@next.slug()}">"Next map"</a>
      </div>
    </div>
  </Dialog>
}
