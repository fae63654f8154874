// The bar under the map.
import icons { Icon }
import ./dialogs/modal
import ./game
import ./maps/version { Version }
import ./moves
import ./narration
import ./slider
import ./timeline { Timeline }

live message = if slider.notice is some(notice) {
  narration.explain(notice)
} else if game.offer is some(offer) {
  narration.describe_offer(offer)
} else if slider.play.running {
  "The afternoon wears on, and the water rises."
} else {
  narration.narrate(game.scene, game.trip)
}

live is_teaching = game.map == Version.ordinary(:survey(:first_ford))
  and slider.notice is none
  and game.offer is none
  and slider.minute == game.trip.minutes()

live is_trouble = slider.notice is some(:refused(_, _, _)) or game.scene.trip.is_stranded()

pub view Controls() {
  <footer>
    <Tally/>
    <div class="news">
      <p role="status">
        <span id="message" class.trouble={@is_trouble}>{@message}</span>
        if @is_teaching and narration.tip(game.trip) is some(tip) { <em id="tip">" {tip}"</em> }
      </p>
      if game.offer is not none {
        <button class="primary" aria-keyshortcuts="j" on.click={moves.rejoin()}>"Rejoin"</button>
      }
    </div>
    <div class="buttons">
      if game.trip.is_home() {
        <button class="primary" on.click={modal.open(:score)}>
          <Icon name={icons.star}/>"Score"
        </button>
      } else {
        <button on.click={moves.ask_for_hint()}><Icon name={icons.lightbulb}/>"Hint"</button>
      }
      <button disabled={not game.can_undo} on.click={moves.take_back()}>
        <Icon name={icons.undo_2}/>"Undo"
      </button>
      <button disabled={not game.can_start_over} on.click={moves.start_over()}>
        <Icon name={icons.rotate_ccw}/>"Start over"
      </button>
    </div>
    <Timeline/>
  </footer>
}

view Tally() {
  live trip = game.scene.trip

  <dl class="tally">
    <div><dt>"Minute"</dt><dd>"{game.scene.minute}"</dd></div>
    <div><dt>"Markers"</dt><dd>"{@trip.markers_found()}/{@trip.valley.markers.size}"</dd></div>
  </dl>
}
