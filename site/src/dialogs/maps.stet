import time
import widgets/dialog { Dialog }
import ../game
import ../maps/atlas { MapId, Survey }
import ../stars { Stars }

fn local_date() -> time.Date { time.date(Clock.now() + 1m * Window.utc_offset_minutes()) }

pub view Maps(on.close) {
  var daily = MapId.daily(local_date())
  var uncharted = game.any_uncharted()

  <Dialog class="roomy" aria-label="Choose a map" on.close={on.close()}>
    <header class="row">
      <h2>"The season’s surveys"</h2>
      <button class="ghost end" on.click={on.close()}>"Close"</button>
    </header>
    <div class="cards">
      for survey in Survey.all {
        id = MapId.survey(survey)
        detail = "{survey.gates.with_noun("gate", "gates")}, {survey.markers} markers"
        <MapLink id={id} title={id.title()} detail={detail} on.follow={on.close()}/>
      }
    </div>
    <h3>"Farther afield"</h3>
    <div class="cards">
      <MapLink
        id={@daily}
        title="Today’s stream"
        detail="The same for everyone"
        on.follow={on.close()}
      />
      <MapLink
        id={@uncharted}
        title="Uncharted"
        detail="A new map each time"
        on.follow={on.close()}
      />
    </div>
    <p class="muted">"To share a map, send its address."</p>
  </Dialog>
}

view MapLink(id: MapId, title: Str, detail: Str, on.follow) {
  live best = game.best_score(id)

  <a href="?map={id.slug()}" aria-current={if id == game.map { "page" }} on.click={on.follow()}>
    <strong>{title}</strong>
    <small>{detail}</small>
    <span class="record">
      <Stars count={@best?.stars() else 0}/>
      if @best is some(best) { <small>"{best.minutes} min"</small> }
    </span>
  </a>
}
