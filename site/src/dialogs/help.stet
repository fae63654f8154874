import widgets/dialog { Dialog }
import widgets/shortcuts
import ../keys
import ../picture/figures { Cross, Flag, Gate, Stone, Surveyor, Tent }

pub view Help(on.close) {
  <Dialog class="roomy" aria-label="How to play" on.close={on.close()}>
    <header class="row">
      <h2>"How to play"</h2>
      <button class="ghost end" on.click={on.close()}>"Close"</button>
    </header>
    <ul>
      <Topic
        title="Trace her hops."
        text="Drag along the dotted trails, or tap each spot. A hop takes one minute. Its arrow shows which way it runs, and the way back is darker."
      >
        <g transform="translate(0 22)"><Surveyor/></g>
      </Topic>
      <Topic
        title="Bring every marker home."
        text="Be back at the tent before the melt. Par is the quickest trip there is."
      >
        <g transform="translate(-10 10)"><Tent/></g>
        <g transform="translate(17 12)"><Flag/></g>
      </Topic>
      <Topic
        title="Watch the stones."
        text="A number is how many more minutes one stays dry. A blank one lasts until the melt."
      >
        <Stone outlook={:dry_for(3)}/>
      </Topic>
      <Topic
        title="Keep her boots dry."
        text="She can’t land on a drowned stone. Send its water elsewhere, and it comes back up."
      >
        <Stone outlook={:under_water}/>
      </Topic>
      <Topic
        title="Landing on a gate flips it."
        text="All its water takes the other branch, and the stones’ times change. To see how without hopping, point at a gate or hold a finger on it. That works on stones too."
      >
        <Gate downstream={0.0} open={-35.0} shut={35.0}/>
      </Topic>
      <Topic
        title="The water keeps rising."
        text="Slanted numbers count its units. Move the time slider to look ahead, or back along her route."
      >
        <path class="sample-water" d="M -26 12 L 26 -12"/>
        <text>"6"</text>
      </Topic>
      <Topic
        title="Repair a route."
        text="Move the slider back. The same hop just moves it on, but a new one replaces the rest, and the old route stays as a blue pencil line. A line that’s finished or longer is kept instead."
      >
        <path class="sample-pencil" d="M -30 18 Q -14 -30 30 -16 M -10 -21 L 0 -16 L -3 -6"/>
        <path class="sample-route" d="M -30 18 Q 0 2 30 18"/>
      </Topic>
      <Topic
        title="Rejoin the pencil line."
        text="Once she’s back on it, Rejoin or J takes its hops at their new minutes. You’re told first how that ends, and a cross marks where the water stops her."
      >
        <Stone outlook={:dry_until_flood}/>
        <Cross/>
      </Topic>
      <Topic
        title="Play it again, turned."
        text="In Maps, “Turn the gates” opens the same map with every gate starting the other way. It has its own par, best time and route. A few maps can’t be turned, since she’d have no way home."
      >
        <Gate downstream={0.0} open={35.0} shut={-35.0}/>
      </Topic>
    </ul>
    <details>
      <summary>"Keyboard"</summary>
      <shortcuts.Sheet commands={keys.commands}/>
    </details>
  </Dialog>
}

view Topic(title: Str, text: Str, children: view()) {
  <li>
    <svg viewBox="-44 -44 88 88" aria-hidden="true">children()</svg>
    <p><strong>{title}</strong>" {text}"</p>
  </li>
}
