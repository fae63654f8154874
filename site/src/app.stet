import site
import widgets/toasts
import ./controls { Controls }
import ./dialogs/result { Result }
import ./game
import ./header { Header }
import ./keys
import ./picture/board { Board }

const config = site.Config { base: "./" }

view Page() {
  <main class="game light" on.keydown={keys.press(event)}>
    <Header/>
    <Board/>
    <Controls/>
    if game.shows_result { <Result/> }
    <toasts.ToastList/>
  </main>
}
