import icons { Icon }
import ./dialogs/modal
import ./game
import ./logbook
import ./picture/layout
import ./sound
import ./stars { Stars }

pub view Header() {
  <header>
    <h1 class.covered={layout.needs_turning}>
      <Icon name={icons.mountain_snow}/>"Home Before the Melt"
    </h1>
    if layout.needs_turning {
      <p id="advice">"Turn your phone upright for a larger map."</p>
    }
    <p id="map-title">
      // A long title wraps between its words, and never inside a date.
      <span>
        for i, word in game.map.title().words().list() key i { <span class="word">{word}</span>" " }
      </span>
      if logbook.best_score(game.map) is some(best) { <Stars count={best.stars()}/> }
    </p>
    <nav>
      <button class="ghost" on.click={modal.open(:maps)}>
        <Icon name={icons.map}/>"Maps"
      </button>
      <button class="ghost" aria-label="How to play" on.click={modal.open(:help)}>
        <Icon name={icons.circle_question_mark}/><span class="wide-only">"How to play"</span>
      </button>
      <button
        class="ghost icon"
        aria-label={if sound.is_on { "Turn sound off" } else { "Turn sound on" }}
        on.click={sound.toggle()}
      >
        <Icon name={if sound.is_on { icons.volume_2 } else { icons.volume_x }}/>
      </button>
    </nav>
  </header>
}
