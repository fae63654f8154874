import time
import widgets/dialog { Dialog }
import ../game
import ../logbook
import ../maps/atlas { Survey }
import ../maps/version { Version }
import ../stars { Stars }

fn local_date() -> time.Date { time.date(Clock.now() + 1m * Window.utc_offset_minutes()) }

pub view Maps(on.close) {
  var daily = Version.ordinary(:daily(local_date()))
  var uncharted = Version.ordinary(game.any_uncharted())

  <Dialog class="roomy" aria-label="Choose a map" on.close={on.close()}>
    <header class="row">
      <h2>"The season’s surveys"</h2>
      <button class="ghost end" on.click={on.close()}>"Close"</button>
    </header>
    <div class="cards">
      for survey in Survey.all {
        map = Version.ordinary(:survey(survey))
        detail = "{survey.gates.with_noun("gate", "gates")}, {survey.markers} markers"
        <MapLink map={map} title={map.title()} detail={detail} on.follow={on.close()}/>
      }
    </div>
    <h3>"Farther afield"</h3>
    <div class="cards">
      <MapLink
        map={@daily}
        title="Today’s stream"
        detail="The same for everyone"
        on.follow={on.close()}
      />
      <MapLink
        map={@uncharted}
        title="Uncharted"
        detail="A new map each time"
        on.follow={on.close()}
      />
      <OtherVersion on.follow={on.close()}/>
    </div>
    <p class="muted">"To share a map, send its address."</p>
  </Dialog>
}

view OtherVersion(on.follow) {
  live other = game.map.other()

  if game.map.is_turned {
    <MapLink
      map={@other}
      title="Turn the gates back"
      detail="This map as it was"
      on.follow={on.follow()}
    />
  } else if game.puzzle.turned() is not none {
    <MapLink
      map={@other}
      title="Turn the gates"
      detail="Each starts the other way"
      on.follow={on.follow()}
    />
  } else {
    <div class="unplayable">
      <strong>"Turn the gates"</strong>
      <small>"Not on this map, since she’d have no way home."</small>
    </div>
  }
}

view MapLink(map: Version, title: Str, detail: Str, on.follow) {
  live best = logbook.best_score(map)

  <a href="?map={map.slug()}" aria-current={if map == game.map { "page" }} on.click={on.follow()}>
    <strong>{title}</strong>
    <small>{detail}</small>
    <span class="record">
      <Stars count={@best?.stars() else 0}/>
      if @best is some(best) { <small>"{best.minutes} min"</small> }
    </span>
  </a>
}
