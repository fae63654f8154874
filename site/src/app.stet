import ./controls { Controls }
import ./picture/board { Board }

view Page() {
  <main class="game light">
    <h1>"Home Before the Melt"</h1>
    <Board/>
    <Controls/>
  </main>
}
