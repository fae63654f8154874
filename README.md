# Home Before the Melt

A puzzle for the browser, in HTML and SVG. A surveyor has to fetch her markers from a braided glacial stream and get back to her tent, while the afternoon's meltwater covers the stepping stones. Each sluice gate that she lands on flips, and saves one crossing by drowning another.

It's written in Stet, whose pages are experimental. It has only been tried in Chromium.

    stet run --watch    # serves it at http://127.0.0.1:8080, and needs Node 22.15 or later
    stet test --scripts # some of the tests need Chromium, and the scripts need Python 3 too
    stet prove
    stet release        # writes the site to site/dist

## How to play

- **Drag from the surveyor, or tap a ringed spot.** Each hop takes a minute. A tap two hops away takes both. The letters round S hop too, and "How to play" lists the other keys.
- **A stone's number** is how many more minutes it stays dry if no gate is flipped. The slanted numbers are units of water. Point at a gate to see the minutes that each stone would gain or lose, or at a stone to see how high it is. From the keyboard, G goes round the gates and S round the stones.
- **Hold a finger on a spot for half a second to look,** as a mouse does by pointing. It may wobble, or slide on to other spots, and lifting it never hops. Looking never changes the route, the pencil line, the slider's minute or what Undo does next. What it showed stays, and follows the slider, until the map is next touched, the route changes or another map opens, or the mouse or a key turns to another spot.
- **A finger that lifts sooner** is a tap, and hops then. One that slides off its spot sooner is a drag from that spot, and one that's interrupted does nothing. A touch that begins on the surveyor, or the spot under her, is always a drag, and a drag may pause. Once a finger has landed on a spot, any other is ignored until it lifts.
- **The slider** shows the water at any minute of the route, and forecasts it beyond. From an earlier minute, a pick that only repeats the route's next hop or two just moves the slider on, with no sound, no score and no step for Undo. Any other replaces the rest of the route, and leaves a pencil line (see below). An arrowhead on each hop shows which way it runs, and where the route doubles back, the way back is a darker red.
- **Par** is the quickest trip. It earns three stars, up to four minutes more earns two, and any other finish earns one. Hints are free.
- **The score** opens by itself 0.6 seconds after a finish, unless the player has opened a dialog or another map, pressed Play or moved the slider by then. The finish counts either way, and the Score button shows it. Its Close button does what Escape does, and leaves the route as it is. At most one dialog is open at a time.
- **A press that's meant for a dialog stops there.** For just under half a second after a tap or click in one, or beside it, the whole map ignores presses, and so does a button in that same place. The slider doesn't. A spot ignores Enter and Space in the same way after either is pressed in a dialog, and for as long as it's held. Closing a dialog by Escape holds nothing up.
- **Sound** is off until it's turned on. A note that the browser won't play when it's due is dropped, so in a new tab the first drag by touch may be silent. Only the latest hop's notes wait for the sound to start, for half a second at most.
- **On a touch screen that's wider than tall,** whenever the stones' numbers would be under 8 pixels, the header says "Turn your phone upright for a larger map." in place of the game's name. That hides nothing else, and the map can still be played.
- **Maps** has nine surveys, one for each day, and any number of uncharted ones. The address names the map, so it can be shared. The browser keeps your best times, and each map opens with its route as you left it, finished or not. Undo then takes that route back a hop at a time, but has forgotten any that it replaced.
- **A page shows its map's route and pencil line as they were last saved,** from whichever tab or visit, so two tabs on one map follow each other. It takes them up as a reload would, with no score and no sound, and Maps or "How to play" stays open. If nothing changed them elsewhere, coming back to a page changes nothing: not the slider, not Undo, and not a route that the browser couldn't save. A change to a route always starts from the one that was last saved, or from a later one that this page couldn't save.
- **A saved best time is bad** if it can't be read, its par is under 1, or its minutes are under its own par. It counts for nothing, and the others count as usual. While any is bad, or the logbook can't be read at all, the page says so once per load. The next finish is saved with all the good ones and none of the bad. If a map is listed twice, its quickest good time counts.

### Repairing a route

- **The pencil line** is the old route, whole from camp, once a pick has replaced the rest of it. It's thin and blue, and lies under the route. A line that's already there stays instead if it's a finished trip, or has more hops than the old route. It goes when she gets home, and at Start over. It never flips a gate, fetches a marker or earns a score, and hints, the stones' numbers and the forecast ignore it.
- **Each visit that the line makes to her spot gives one way on:** its later hops, judged afresh at their new minutes and with the gates as she'd now leave them. A way ends when she's home, before a refused hop, or where the line ends. The one that gets her home soonest is chosen, or else the one that leaves fewest markers to fetch. Ties go to the latest visit.
- **Rejoin, or J,** is offered if that way has any hops and the slider is exactly at the route's end, even as Play passes it. The message says how the way ends, and at what minute. If the water or the melt stops her, the spot that she couldn't land on is crossed out. A hint or a refusal takes the message's place, and the button and the cross stay. Rejoin keeps the route so far and takes all of the way's hops, and a finish counts like any other.
- **Undo** takes back a whole Rejoin, and always puts the pencil line back as it was. It takes back a pick of two hops one at a time, and the line that the pick left stays until both are undone.
- **The browser keeps each map's line.** Once a map is reopened, Undo leaves that line alone, even back in camp, where Start over still clears it. A saved line is dropped, without a word and at no cost to the route, if it can't be read, has no hops or isn't allowed from camp, or if the saved route is finished.

### Turning the gates

- **"Turn the gates", in Maps,** opens the turned version of the map that's open, where every gate starts the other way. Its channels, stones, markers, camp and melt are the same. It has its own par, and may be easier or need no gate. The card shows that version's stars and best time. On a turned map it reads "Turn the gates back", and is the ordinary map's card.
- **Its address** is the ordinary name and `-turned`, as in `?map=first-ford-turned`, `?map=2027-01-08-turned` or `?map=7-turned`. Its title ends in ", turned".
- **Each version has its own best time, route and pencil line,** and playing one never changes the other's. First Ford's tips are for the ordinary map only. "Next map" leads where it does from the ordinary map, and turned maps play no part in which survey opens without a link.
- **A map has no turned version if no trip would get her home on it,** since every map has to have a trip that works. That's so of Five Gates, and of about one daily or uncharted map in thirteen. The card then says so, and isn't a link. The turned address opens the ordinary map as it was left, with a warning that says why.

### Limits

- **A map that can't be finished turned has no turned version,** and nothing else about it may be changed to give it one.
- **Leaving a map makes Start over final.** Undo can't bring the old route back after a reload, a visit to another map, or a change to that route in another tab. The best time stays.
- **A logbook that's edited by hand** is believed unless an entry is bad. An entry's par isn't compared with its map's, so 3 minutes against a par of 3 stands on First Ford, and can't be beaten. An edit that leaves the logbook no longer JSON, such as a missing quote, makes all of it unreadable. The next finish then starts a new one, and the old text is set aside under the key `logbook.unread`.
- **The hop keys go by their letters,** and not by their places on the keyboard. Tab and Enter serve other layouts.

## The rules

The glacier gives one more unit of water each minute, and the whole stream feels that at once. An open fork halves its water, with any odd unit going to the stream's left, and a gate sends all of it one way. A stone is under water once its channel carries as many units as the stone is high. Gravel and gates stay dry until the melt, at the slider's end, which covers them all. She can't stand and wait.

A shared address must keep its map. So needing the gates, and a par of 24 or more on a daily or uncharted map, are only the builder's aims for an ordinary map, and it settles for the best of 40 drafts. A date up to 1970-01-01 repeats an uncharted map.

### Proved

The claims are in site/src: in rules/, maps/, outing.stet and app.stet. They don't rule out a panic or an endless loop.

They cover the rules, and not the page round them. So for everything below, these parts are only tested:

- Passing the address, each press and the slider's minute to the rules.
- Drawing the rules' answers, and putting them into words.
- Saving routes, pencil lines and best times in the browser, keeping each map's and each version's apart there, and finding them again.

**The water**
- At every fork and gate, the whole units of water leaving equal those arriving. An open fork shares them evenly, and a gate lets none down its shut side.
- While the gates are left alone, no channel ever falls.

**The trip**
- Every hop goes to a neighboring spot that's dry at that minute, given the gates flipped so far. Until she's home, picking any such spot takes her there in just one hop.
- A pick takes at most two hops, and if either is refused, she takes neither. Finding the way to a spot that's two hops off is only tested.
- Landing on a gate flips it, and no other hop does.
- She's home just when she's in camp and has called at every marker, and the trip ends there.
- The trip that's being played is on the map that's open, even after Undo.
- A saved route comes back whole, if the rules allow it.

**The pencil line and Rejoin**
- A pick that's refused, or only repeats the route, leaves the route, the pencil line and Undo as they were. Any other from an earlier minute replaces the rest, and leaves the pencil line that "Repairing a route" describes.
- A pencil line is always a route that the rules allow from camp, on the map that's open. There's none once she's home, or after Start over.
- The way on is chosen in the order that "Repairing a route" gives. It's offered just when it has a hop and the slider is at the route's end.
- Rejoin does just what was offered. It keeps the route so far, adds the line's hops after a visit to her spot, and ends at the offered minute, home or not.
- Every hop that Rejoin takes is dry at its new minute, given the gates flipped so far. It stops only when she's home, the line ends, or the line's next spot is under water.
- A saved line comes back whole or not at all. Even a damaged one adds no hop to the saved route, and takes none from a route that the rules allow.
- Only the route flips gates, fetches markers and earns a score. The pencil line never does.

**The slider**
- Each minute has its own water, with the route and the gates as they stood then. Past the route's end, the gates are as she left them.
- A stone's number is exactly how long it stays dry. A gate's preview is exactly how many minutes a flip would add to that, or take from it.

**Par and hints**
- Every ordinary map is built around a trip that works, whatever its seed and size. That the builder always finishes a map is only tested (see "Checked as it runs").
- Par can be met, and no trip is quicker.
- There's a hint until she's home. By its hop she can be home at the minute that it names, and no way on from there is quicker. It goes back along the route only if nothing could get her home from any later minute.

**Turned maps**
- On a turned map every gate starts on the other side, and nothing else differs from the ordinary one.
- A map has a turned version just when some trip would get her home on it. What's proved above holds there too.

**Addresses**
- Each map's name, turned or not, leads back to that map. So no two maps share an address or a best time. That old addresses and saved times keep their meaning when the program changes is only tested.

**Best times**
- Only a finished trip sets a best time. It's entered in the logbook with its own minutes and its map's par, and the best time is then no slower than that trip.
- Entering a trip changes no other map's best time, not even that of its own map's other version. It never loses a best time, or makes one worse.
- Of the entries found in a saved logbook, each map gets its quickest good one, or no best time if it has none. The player is due a warning just when one of them is bad.
- Stars are counted as "How to play" says, and counting them never panics, whatever was saved.

The compiler checks that the page enters a score in no other way. That check doesn't cover what the page writes straight to the browser's storage, as it does to drop bad entries.

### Checked as it runs

A slip in one of these would be a panic. That none happens is only tested.

- While a map is laid out: that its channels run downhill, that each spot's neighbors and the junction that feeds each stone are on the map, and that the plan can reach each place that it makes for. It's tried on generated sizes, dates and seeds, negative ones too, and on the first draft of every daily map from 2027 to 2036.
- On Undo: that the rules allow the earlier route and its pencil line.

### Only tested

- That a name always gives the same map. Digests pin the nine surveys, every day of 2027, and a few other dates and uncharted numbers. If one changes, so has the meaning of shared addresses and saved times.
- That each day has a map of its own, on twenty days in a row.
- That a map has as many gates and markers as it should.
- That an ordinary map can't be finished without flipping a gate. It's tested for the nine surveys and twenty uncharted maps, and for the rest it's only the builder's aim.
- That each stone is laid in its own channel, and each gate's deck on its own gate.
- That Undo brings back each earlier route in turn, with its pencil line, and takes back a Rejoin in one step. It remembers the last 1,000.
- That a page shows what was last saved, and that each kind of change starts from it, whether or not the page heard of the save. test/back.py tries Back with Chromium's back/forward cache. A browser has no lock on its storage, so if two tabs change one route within a few milliseconds, one change may be lost.
- That no press meant for a dialog reaches the map, by finger, mouse or key, and that the score opens by itself just when it should.
- That no note comes late. test/sound.py checks which notes play, in a Chromium that keeps a page silent until it's pressed.
- That the advice to turn the phone shows just when it should and hides nothing, on four maps in fifteen windows.
- That looking changes nothing, and shows what a mouse does. It's tried on each spot of the first survey, with the slider before, at and beyond the route's end.
- The gestures and keys, and all that the page draws and says. The page tests compare the first survey, and the second, where one gate feeds another, with answers that were worked out by hand. On the largest survey, turned and not, a daily map and an uncharted one, they play the quickest trip, and compare the stones with the rules after each flip.
- That on each survey the slider's par, gate marks and flags keep clear of each other, and the units of water can be read at 360 by 640. On two surveys, that she doesn't hide the number of the stone under her. A gate's preview may cover some units while it shows.
- That the offer and the message for looking back fit in four windows, from 320 by 568 up, and don't move the map. That each hop of the first survey's trip has an arrowhead that points its way. How plainly the pencil line differs from the route, and the way back from the way out, was only judged from pictures.
- That the longest titles and their stars can be read in five windows, from 320 by 568 up, where a title wraps if it has to. That the card "Turn the gates" fits at 360 by 640.

Nobody has listened to the sound, or tried the page with a screen reader or on a real phone. The page refuses a held finger's menu and text selection, but no test covers that, since the tests' browser never offers them.

## The code

In site/src, rules/ has the water, the trip, the ways on from a pencil line, the solver and the score, and maps/ builds the maps, and names their ordinary and turned versions. outing.stet ties a map to the trip across it and its pencil line. None of those has vars or views. game.stet holds the game in progress and the one dialog that's open, notebook.stet keeps its route and line in the browser, picture/ draws the map, and the rest is the bars and dialogs round it.

The page uses Stet's look, icons, dialogs, toasts, shortcuts and extra/undo. It leaves these parts:

- widgets/tooltips, since a tip beside a spot covered the stones that the player was comparing. A caption at the map's edge does that job.
- extra/zoomable, since a drag traces the route and can't also pan. The map fits the window, and turns upright on a phone.
- extra/data_table, since the maps are twelve cards with nothing to sort or filter.
