# Home Before the Melt

A puzzle for the browser, in HTML and SVG. A surveyor has to fetch her markers from a braided glacial stream and get back to her tent, while the afternoon's meltwater covers the stepping stones. Each sluice gate that she lands on flips, and saves one crossing by drowning another.

It's written in Stet, whose pages are experimental. It has only been tried in Chromium.

    stet run --watch    # serves it at http://127.0.0.1:8080, and needs Node 22.15 or later
    stet test           # some of the tests need Chromium
    stet prove
    stet release        # writes the site to site/dist

## How to play

- **Drag from the surveyor, or tap a ringed spot.** Each hop takes a minute. A tap two hops away takes both. The letters round S hop too, and "How to play" lists the other keys.
- **A stone's number** is how many more minutes it stays dry if no gate is flipped. The slanted numbers are units of water. Point at a gate to see the minutes that each stone would gain or lose.
- **The slider** shows the water at any minute of the route, and forecasts it beyond. A hop from an earlier minute replaces the rest of the route, and Undo brings that back.
- **Par** is the quickest trip. It earns three stars, up to four minutes more earns two, and any other finish earns one. Hints are free.
- **Maps** has nine surveys, one for each day, and any number of uncharted ones. The address names the map, so it can be shared. The browser keeps your best times, but not an unfinished route.

## The rules

The glacier gives one more unit of water each minute, and the whole stream feels that at once. An open fork halves its water, with any odd unit going to the stream's left, and a gate sends all of it one way. A stone is under water once its channel carries as many units as the stone is high. Gravel and gates stay dry until the melt, at the slider's end, which covers them all. She can't stand and wait.

### Proved

The claims are in site/src/rules, and are about calls that return.

- At every fork and gate, the whole units of water leaving equal those arriving. An open fork shares them evenly, and a gate lets none down its shut side.
- While the gates are left alone, no channel ever falls.
- Every hop of every route goes to a neighboring spot that's dry at that minute, given the gates flipped so far. Until she's home, every such hop is allowed. A refused hop leaves the route as it was.
- Landing on a gate flips it, and no other hop does.
- She's home just when she's in camp and has called at every marker.
- The number worked out for a stone is exactly how long it stays dry.
- Recording a score never loses a best time, or makes one worse.

### Checked whenever a map is built

Every map is built around a trip that works. The builder plans a trip, and raises its stones to keep it dry. The quickest trip is then walked by the rules above, and it's proved that a `Puzzle` can't exist without such a trip. That the builder always passes this check, and doesn't panic, is only tested, on generated seeds and sizes.

### Only tested

- That no trip beats par. The solver is compared with two slower searches, on small maps.
- That a map can't be finished without flipping a gate. It's tested for the nine surveys and twenty uncharted maps, and for the rest it's only the builder's aim.
- That each stone is laid in its own channel.
- Hints, stars, links, saving, the gestures and keys, and all that the page draws and says. The page tests read back the first survey, and compare it with answers that were worked out by hand.

Nobody has listened to the sound, or tried the page with a screen reader.

## The code

In site/src, rules/ has the water, the trip, the solver and the score, and maps/ builds the maps. Neither has vars or views. game.stet holds the game in progress, picture/ draws the map, and the rest is the bars and dialogs round it.

The page uses Stet's look, icons, dialogs, toasts, shortcuts and extra/undo. It leaves these parts:

- widgets/tooltips, since a tip beside a spot covered the stones that the player was comparing. A caption in the map's corner does that job.
- extra/zoomable, since a drag traces the route and can't also pan. The map fits the window, and turns upright on a phone.
- extra/data_table, since the maps are eleven links with nothing to sort or filter.
