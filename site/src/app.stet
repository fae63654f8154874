import ./maps/atlas { MapId }
import ./picture/board { Board }
import ./rules/scene { Scene }

var trip = MapId.survey(:first_ford).build().start()

view Page() {
  <main class="game light">
    <h1>"Home Before the Melt"</h1>
    <Board scene={Scene(@trip, 0)}/>
  </main>
}
