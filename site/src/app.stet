import widgets/tooltips
import ./controls { Controls }
import ./dialogs/result { Result }
import ./game
import ./keys
import ./picture/board { Board }

view Page() {
  <main class="game light" on.keydown={keys.press(event)}>
    <h1>"Home Before the Melt"</h1>
    <Board/>
    <Controls/>
    if game.shows_result { <Result/> }
    <tooltips.Tooltips delay={700ms}/>
  </main>
}
