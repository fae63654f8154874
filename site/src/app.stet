import site
import widgets/toasts
import ./controls { Controls }
import ./dialogs/help { Help }
import ./dialogs/maps { Maps }
import ./dialogs/modal
import ./dialogs/result { Result }
import ./game
import ./header { Header }
import ./keys
import ./outing { Outing }
import ./picture/board { Board }
import ./rules/score { Logbook }

// Nothing on the page records a score but an outing, which only enters a finished trip.
claim never uses Logbook.record except [Outing.enter_in]

const config = site.Config { base: "./" }

view Page() {
  <main class="game light" on.keydown={keys.press(event)}>
    <Header/>
    <Board/>
    <Controls/>
    match modal.shown {
      some(:score) => <Result on.close={modal.close()}/>
      some(:maps) => <Maps on.close={modal.close()}/>
      some(:help) => <Help on.close={modal.close()}/>
      none => {}
    }
    <toasts.ToastList/>
  </main>
}
