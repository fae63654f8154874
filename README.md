# Home Before the Melt

This is a puzzle for the browser, drawn in HTML and SVG. A surveyor has to fetch her markers from a braided glacial stream and get back to her tent, while the afternoon's meltwater covers the stepping stones. Each sluice gate that she lands on flips, and saves one crossing by drowning another.

## Start it

You need Stet, and Node 22.15 or later. Run this in the project's folder:

    stet run --watch

To try a whole trip, open <http://127.0.0.1:8080/?map=first-ford> in a window that's wider than it is tall. If you've played that map before, press R to start over. Then press these keys, one at a time:

    Q Q W W C C E Z C C Z Z

She fetches one marker, flips the gate to drain the way to the other, and comes home. The score says "Home in 12 minutes", with three stars.

## How to play

**Trace her route.** Drag from the surveyor, or tap a ringed spot. The letters round S on the keyboard hop too, so W goes up and Q goes up and left. Each hop takes a minute, and she can't stand and wait. The button "How to play" lists the other keys.

**Keep her dry.** The water rises every minute, and she can't land on a stone that it covers. A stone's number is how many more minutes it stays dry if no gate is flipped. The slanted numbers are units of water.

**Use the gates.** A flip sends all of a gate's water down its other branch. Point at a gate, or hold a finger on it, to see the minutes that each stone would gain or lose. Do the same at a stone to see how high it is.

**Look ahead, or back.** The slider shows the water at any minute of her route, and forecasts it beyond. To change the route, press Undo, or slide back and hop another way. The old route then stays as a blue pencil line, and once she's back on that, Rejoin takes the rest of it for you. Hints are free.

**Get home quickly.** She's home when she's back in camp with every marker. Par is the quickest trip there is, and earns three stars. Up to four minutes more earns two, and any other finish earns one.

**Choose another map.** Maps has nine surveys, a map for each day, and any number of uncharted ones. "Turn the gates" plays the open map again with every gate starting the other way. The address names the map, so you can share it, and the browser keeps your routes and best times.

## What's proved, and what's only tested

Stet proves these for every map and route. The proofs don't rule out a panic or an endless loop.

- **Water is never lost.** At every fork and gate, the whole units leaving equal those arriving. An open fork shares them evenly, and a gate lets none down its shut side. While the gates are left alone, no channel ever falls.
- **She never lands in the water.** Every hop goes to a neighboring spot that's dry at that minute, given the gates flipped so far. Until she's home, picking any such spot takes her there in one hop. A pick takes at most two hops, and if either is refused, she takes neither.
- **Only her route counts.** Landing on a gate flips it, and nothing else does. She's home just when her route has called at every marker and returned to camp, and the trip ends there. The route and the pencil line are always lawful ones on the map that's open, even after Undo.
- **The numbers are exact.** Each minute of the slider has the water, route and gates of that minute, and a forecast has the gates as she left them. A stone's number and a gate's preview are right to the minute.
- **Every map can be finished.** Par can be met, and no trip is quicker. A turned map differs from the ordinary one only in how its gates start, and exists just when some trip would get her home on it.
- **Hints are the best there are.** There's one until she's home. By its hop she can be home at the minute that it names, and no way on from there is quicker. It goes back along the route only if nothing could get her home from any later minute.
- **Repairs follow their rules.** A pick changes the route and the pencil line as "Repairing a route" says, and Rejoin's way is chosen and offered as it says too. Rejoin does just what it offered, and stops only when she's home, the line ends, or the line's next spot is under water.
- **A saved route is taken up whole,** if the rules allow it, and no pencil line can add a hop to it or take one away. A saved line is taken up whole or not at all.
- **Best times are earned and kept.** Only a finished trip sets one, with its own minutes and its map's par. Entering a trip leaves its map's best time no slower than that trip, or than it was, and changes no other map's. Of the entries found in a saved logbook, each map gets its quickest good one, and a warning is due just when one is bad. Stars are counted as above, without a panic, whatever was saved.
- **No two maps share an address or a best time,** since each map's name, turned or not, leads back to that map.

The compiler also checks that the page enters a score in no other way. That doesn't cover what the page writes straight to storage, as it does to drop bad entries.

The proofs cover the rules, and not the page round them. These things are only tested:

- **The page passes the right things to the rules, and shows their answers.** That includes every gesture and key, the dialogs and the sound. The first two surveys are compared with answers that were worked out by hand, and four large maps with the rules.
- **The browser saves and finds each map's own route, line and best time,** and tabs follow each other.
- **A pick finds the way to a spot that's two hops off, and Undo brings back each earlier route and line.** That the rules allow what Undo brings back is checked on every call.
- **The builder always finishes a map.** It checks its layout as it runs, and a slip would be a panic. It's tried on generated sizes, dates and seeds, and on the first draft of every daily map from 2027 to 2036.
- **A name always gives the same map,** so old addresses and times keep their meaning. Digests pin the nine surveys, every day of 2027 and a few other maps.
- **A map is as it should be,** with the right number of gates and markers, and each stone and gate drawn in its own place. The surveys and twenty uncharted maps each need a flip, and twenty days in a row each have a different map.
- **The page fits and can be read** in a range of windows, from 320 by 568 up. How plainly the pencil line and the way back stand out was only judged from pictures.

Stet's pages are experimental, and this one has only been tried in Chromium. Nobody has listened to the sound, or tried a screen reader or a real phone. The page refuses a held finger's menu and text selection, but no test covers that.

## The fine rules

### The water

The glacier gives one more unit each minute, and the whole stream feels that at once. An open fork halves its water, and any odd unit goes to the stream's left. A stone is under water once its channel carries as many units as the stone is high. Gravel and gates stay dry until the melt, at the slider's end, which covers them all.

### Fingers, keys and dialogs

- **A finger that's held on a spot for half a second looks,** as a mouse does by pointing, and changes nothing. It may wobble or slide on to other spots, and lifting it never hops. What it showed stays, and follows the slider, until the map is touched, the route changes, another map opens, or the mouse or a key turns to another spot. G and S look at each gate and each stone in turn.
- **A finger that lifts sooner hops as it lifts.** One that slides off its spot sooner drags from that spot, and one that's interrupted does nothing. A touch that begins on the surveyor or her spot is always a drag, and a drag may pause. While one finger is on a spot, any other is ignored.
- **The score opens by itself 0.6 seconds after a finish,** unless the player has opened a dialog or another map, pressed Play or moved the slider by then. The finish counts either way, and the Score button shows it. At most one dialog is open at a time, and Close does what Escape does.
- **A press that's meant for a dialog stops there.** For 0.45 seconds after a tap or click in one, or beside it, the map ignores presses, and so does a button in the same place, though not the slider. A spot ignores Enter and Space in the same way after either is pressed in a dialog, and for as long as it's held. Escape holds nothing up.
- **Sound is off until it's turned on.** The latest hop's notes wait up to half a second for the browser to allow sound, and any others are dropped. So in a new tab, the first drag by touch may be silent.
- **On a touch screen that's wider than tall,** the header asks for it to be turned upright whenever the stones' numbers would be under 8 pixels. The advice takes the place of the game's name, and the map can still be played.

### Repairing a route

- **A pick can be one or two hops away.** One that's refused, or only repeats the route, leaves the route, the pencil line and Undo alone. A repeat just moves the slider on, with no sound and no score. Any other pick from an earlier minute replaces the rest of the route. An arrowhead shows which way each hop runs, and the way back along a trail is a darker red.
- **The replaced route becomes the pencil line,** whole from camp. A line that's already there stays instead if it's a finished trip, or has more hops. The line goes when she gets home, and at Start over. Hints, the stones' numbers and the forecast ignore it.
- **Each visit that the line makes to her spot gives one way on.** That's its later hops, judged afresh at their new minutes and with the gates as she'd now leave them. The way that gets her home soonest is chosen, or else the one that leaves fewest markers to fetch. Ties go to the latest visit.
- **Rejoin, or J, is offered** if that way has any hops and the slider is exactly at the route's end, even as Play passes it. The message says how and when the way ends, unless a hint or a refusal takes its place, and a cross marks any spot where the water stops her. Rejoin adds all of the way's hops to the route, and a finish counts like any other.
- **Undo puts back the route and its pencil line,** for up to 1,000 steps. Start over and a whole Rejoin are one step each. A pick of two hops is two, and the line that it left stays until both are undone.

### What the browser keeps

- **A page shows its map's route and pencil line as they were last saved,** from whichever tab or visit, and every change starts from those. So two tabs on one map follow each other, with no score and no sound, and Maps or "How to play" stays open. If nothing was saved elsewhere, coming back to a page changes nothing.
- **If the browser can't save a route,** the page says so once, and plays on from the unsaved route. It says so again only after a save has worked.
- **A damaged route is followed as far as the rules allow.** A saved line is dropped without a word if it can't be read, has no hops or isn't allowed from camp, or if the route is finished.
- **A best time in the logbook is bad** if it can't be read, its par is under 1, or its minutes are under its par. It counts for nothing, and the next finish drops it. While any is bad, or the logbook can't be read at all, the page says so once per load.

### Maps and addresses

- **An address names a survey, a date or a number,** as in `?map=first-ford`, `?map=2027-01-08` or `?map=7`. With no name, the page opens the first survey that has no best time, or else First Ford.
- **A turned map has `-turned` after its name,** and ", turned" after its title. It has its own par, best time, route and pencil line, and may be easier or need no gate. In Maps, its card shows its stars and best time, and on the turned map that card is the ordinary one's, and reads "Turn the gates back".
- **The season goes by the ordinary maps.** Only they have First Ford's tips, or decide which survey opens first. "Next map" leads to the same place from either version.

## Limits

- **Some maps can't be turned,** since no trip would get her home, and nothing else about a map may be changed to give her one. That's so of Five Gates, and of about one daily or uncharted map in thirteen. The card then says so and isn't a link, and the turned address opens the ordinary map with a warning.
- **A daily or uncharted map can be easier than intended.** The builder aims for a map that needs its gates and has a par of 24 or more, but settles for the best of 40 drafts. A date up to 1970-01-01 repeats an uncharted map. None of that can change, since a shared address must keep its map.
- **Undo forgets replaced routes** at a reload, a visit to another map, or a change to the route in another tab. That makes Start over final, though the best time stays. Undo then takes the saved route back a hop at a time, and leaves the pencil line alone, even in camp.
- **If two tabs change one route within a few milliseconds,** one change may be lost, since a browser has no lock on its storage.
- **A logbook that's edited by hand is believed** unless an entry is bad. So 3 minutes against a par of 3 stands on First Ford, and can't be beaten. If an edit leaves it no longer JSON, all of it is unreadable. The next finish then starts a new one, and sets the old text aside under the key `logbook.unread`.
- **The hop keys go by their letters,** and not by their places on the keyboard. Tab and Enter serve other layouts.
- **If the page misses the mouse button's release,** pointing goes on hopping until the next click.
- **In an upright window, a marker that she carries can lie over the next spot,** so a drag from it hops there first. Drag from her body instead.
- **A very narrow window is cramped.** At 320 pixels the game's name touches the Maps icon, and at 280 the message and the buttons run off the edge.
- **Some marks can be hidden.** A gate's preview may cover units of water while it shows. With forced colors, the slider doesn't show how far the route goes.
- **A large map can take a few seconds to open** on a slow device, since the page builds it.

## The code

    stet test --scripts  # Some tests need Chromium, and the scripts need Python 3 too.
    stet prove
    stet release         # This writes the site to site/dist.

The program is in site/src. Its rules have no vars or views, and hold all the claims but the one in app.stet.

| Rules | What they cover |
|-|-|
| rules/ | The water, the trip, the ways on from a pencil line, the solver, hints and the score |
| maps/ | Building the maps, and naming their ordinary and turned versions |
| outing.stet | A map with its trip, pencil line and Undo. A `Sketch` is just a route and its line. |

| The page's state | What it does |
|-|-|
| game.stet | It holds the open outing, and keeps it in step with the address and other tabs. |
| moves.stet | It has the player's moves, and the hint. Each move goes through `game.change`, which catches up first and saves afterward. |
| slider.stet | It holds the slider's minute, Play, and any hint or refusal that's showing. |
| dialogs/modal.stet | It holds the one open dialog, and opens the score after a finish. |
| address.stet | It reads and corrects the address. |
| notebook.stet, logbook.stet | They keep the routes and the best times in the browser. |

app.stet puts the page together. picture/ draws the map and hears its gestures, and dialogs/ has the dialogs and the map's guard against double presses. The other files are the bars round the map, the keys, the words and the sound.

The tests are the .tests files, each named for its subject. The page tests share helpers.tests, and most play the map that's drawn in first_ford.tests.

The scripts in test/ try the built site where the page tests can't. back.py uses Chromium's back/forward cache, and sound.py its rule that a page is silent until it's pressed. Both drive it through support/chromium.py, which passes `--no-sandbox` because Chromium otherwise won't start as root, as in a container. That browser opens only this site, in a throwaway profile.

The page uses Stet's look, icons, dialogs, toasts, shortcuts and extra/undo. It leaves these parts:

- It leaves widgets/tooltips, since a tip beside a spot covered the stones that the player was comparing. A caption at the map's edge does that job.
- It leaves extra/zoomable, since a drag traces the route and can't also pan. The map fits the window, and turns upright on a phone.
- It leaves extra/data_table, since the maps are twelve cards with nothing to sort or filter.
