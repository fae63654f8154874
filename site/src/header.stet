import icons { Icon }
import ./dialogs/help { Help }
import ./dialogs/maps { Maps }
import ./game
import ./sound
import ./stars { Stars }

pub view Header() {
  var shows_maps = false
  var shows_help = false

  <header>
    <h1><Icon name={icons.mountain_snow}/>"Home Before the Melt"</h1>
    <p id="map-title">
      // A long title wraps between its words, and never inside a date.
      <span>
        for i, word in game.map.title().words().list() key i { <span class="word">{word}</span>" " }
      </span>
      if game.best_score(game.map) is some(best) { <Stars count={best.stars()}/> }
    </p>
    <nav>
      <button class="ghost" on.click={@shows_maps = true}><Icon name={icons.map}/>"Maps"</button>
      <button class="ghost" aria-label="How to play" on.click={@shows_help = true}>
        <Icon name={icons.circle_question_mark}/><span class="wide-only">"How to play"</span>
      </button>
      <button
        class="ghost icon"
        aria-label={if sound.is_on { "Turn sound off" } else { "Turn sound on" }}
        on.click={sound.toggle()}
      >
        <Icon name={if sound.is_on { icons.volume_2 } else { icons.volume_x }}/>
      </button>
    </nav>
  </header>
  if @shows_help { <Help on.close={@shows_help = false}/> }
  if @shows_maps { <Maps on.close={@shows_maps = false}/> }
}
