import widgets/tooltips
import ./controls { Controls }
import ./keys
import ./picture/board { Board }

view Page() {
  <main class="game light" on.keydown={keys.press(event)}>
    <h1>"Home Before the Melt"</h1>
    <Board/>
    <Controls/>
    <tooltips.Tooltips delay={700ms}/>
  </main>
}
