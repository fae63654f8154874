# Reviews

## 2027-01-08, at 75b8c36 (turned maps)

**No bug found.**

### What was tried

The built site was played in Chromium, and compared with a separate model of README.md's rules.

- **Maps:** the nine surveys, five dates and 151 uncharted numbers, with their turned versions. Every par matched the model's. Each turned map differed only in its gates, and the 15 maps with no turned version really have no way home.
- **Play:** about 5,500 random steps, by mouse and by touch with the phone either way up: taps, drags, the slider, hints, Undo, Start over, reloads and changes of map or version. They included 240 finishes and 119 Rejoins. The stones' numbers, and every saved route, pencil line and best time, matched after each step.
- **Addresses:** odd spellings, leap days, the largest number, bad links, and Back and Forward with the score or Maps open.
- **Storage:** twelve damaged or edited logbooks, full storage, two tabs on one map, and a reload straight after a finish.
- **Input:** a finger held through Play, a turn of the phone or the opening of Maps, and the browser's own shortcuts, such as Ctrl+R. On 70 maps, a press on any spot but the camp, where she stands, reaches that spot.

Not tried: a real phone, a screen reader, another browser, or listening to the sound.

### For the owner to decide

These are deliberate or already known, but each could hurt a player.

1. **Some maps can't be turned, though the ticket makes no exception.** On Five Gates, 2027-01-10 and about one daily or uncharted map in thirteen, the card isn't a link, and the `-turned` address opens the ordinary map with a warning. Turning them would break either SPEC.md's "a trip that works" or the ticket's "only in how its gates start". Is leaving them out right?
2. **A forgotten tab can wipe out a finished route, with no warning.** Open First Ford in two tabs, finish it in one and close that, and hop once in the other. The finished route is gone, with no pencil line or Undo to bring it back. The best time stays. Should a tab notice that its route is out of date?
3. **Leaving a map makes Start over final.** Finish First Ford, press "Try again", turn the gates, and turn them back. Undo can no longer bring back the trip, though it could before. The best time stays. Should Undo outlast a visit to another map?
4. **Last Light is hard to read with a phone on its side.** At 640 by 360, the stones' numbers are in 5-pixel type, and a spot is 17 pixels across. At 844 by 390, those are 7 and 26. Should the page ask for the phone to be turned upright?
5. **A slip in a hand-edited logbook is costly.** One missing brace hides every best time, with a warning. After the next finish they're only under `logbook.unread`, which the page never reads. And 3 minutes against a par of 3 is believed on First Ford, so a real trip of 12 isn't recorded. Is that acceptable?

### Too small to call a bug

Finish First Ford with the mouse, and press "Next map". Plover Flats opens with the caption of a stone that nobody has pointed at.

## 2027-01-08, at 36961d8 (a second look)

**Two bugs found.** The first loses a saved route, and the second is minor. Spots are numbered as in site/src/first_ford.tests.

### Bugs

#### 1. Back can show an out-of-date route, and one hop then destroys the saved one

**Input.** Use one tab of Chromium, with nothing saved.

1. Open `?map=first-ford`, and leave her in camp.
2. Load `?map=7` from the address bar, as when pasting a friend's link.
3. In Maps, choose First Ford. Finish it by 16, 7, 11, 5, 13, 12, 18, 12, 20, 19, 21, 15, and close the score.
4. Press the browser's Back twice, which returns to `?map=first-ford`.
5. Hop to 16, and reload.

**The right answer.** Step 4 shows the finished trip, and step 5's hop is refused, since she's home. README.md says that "each map opens with its route as you left it, finished or not". Its one exception is for two tabs, which is the last review's second question. Here there's only one.

**What it did.** At step 4 she's in camp at minute 0, and Undo is disabled. The hop replaces the saved trip with 15, 16. There's no warning and no pencil line, and neither Undo nor a reload brings the trip back. The best time stays.

An unfinished route and its pencil line are lost too, and with a single Back: open First Ford, load the site's bare address as a bookmark would, play, press Back and hop. With Chromium's back/forward cache switched off, the five steps give the right answer.

#### 2. On a touch screen, the first drag's sounds are held back, and then all play at once

**Input.** Turn the sound on, close the tab, and open First Ford in a new one, with touch at 390 by 844. Chromium must have its usual rule that a page is silent until it's pressed (`--autoplay-policy=document-user-activation-required`). Before touching anything else, drag from the surveyor through 16, 7, 11, 5, 13, 12, 18, 12, 20 and 19. Lift the finger, and tap 21.

**The right answer.** The tap plays one hop's soft note. The browser may keep the drag silent, but nobody would want its notes later, on top of each other.

**What it did.** The drag was silent, and the tap played all of its notes together. The output peaked at 0.90 of full scale, where one hop peaks at 0.10. That was measured, and not listened to.

### What was tried

The built site was played in Chromium, in the ways that the last review didn't list.

- **The builder, at scale:** ten years of daily maps and 40,000 uncharted ones, in a native build of rules/ and maps/. None panicked or took over 0.15 seconds. All have four gates and four markers, and need a gate. 244 have a par under 24, and none under 20.
- **Odd maps:** nine of those, including the smallest and the one with the lowest par, were each finished at par by one finger drag, by one mouse drag, and by the letter keys.
- **The browser:** Back and Forward across page loads, storage that's blocked, a site in a subfolder, and the daily card in four time zones, from UTC−12 to UTC+14.
- **Input:** a pen, Caps Lock, held keys, keys in the score and on the slider, a button that's disabled while it has the focus, a drag that ends outside the window, and a double press on each of the score's buttons. Also opening Maps or pressing Play just before the score comes.
- **Windows:** five messages in twenty sizes from 280 to 3840 pixels wide, dark mode and forced colors.
- **Speed:** with the processor slowed six times, Last Light and the slowest uncharted map open in under 4 seconds, and their first hint takes half a second at most. Opening 80 maps in a row added about 1 MB.

Not tried: a real phone, a screen reader, another browser, or listening to the sound.

### For the owner to decide

1. **A double tap on the score goes through to the map.** At 360 by 640, finish First Ford by the trip above, and tap "Watch the trip" twice. The second tap lands on spot 19, so the replay stops and the route becomes 15, 21, 19. The trip stays as the pencil line, and two Undos bring it back. Should the map ignore a tap just after a dialog closes?
2. **If the page misses the mouse button's release, pointing goes on hopping.** After a press on 16, moves over 7, 11 and 5 with no button down took all three hops. Those events were injected. A context menu that opens during a press may do the same, but there was no way to open one here. Is it worth trying by hand, with Ctrl+click on a Mac?
3. **The letter keys go by the letter, and not by its place.** With a Russian layout, the key where Q would be does nothing. On a French keyboard, the letters no longer lie round S. Tab and Enter are the way round it. Should the hops go by the keys' places?

### Too small to call a bug

- In an upright window, the edge of the surveyor can overlap the next spot's ring. On First Ford's stone 18, a drag to 17 that starts on the marker that she carries goes by 12 and 18 first. From her face, hat or pack, it goes straight there.
- At 320 by 568 with touch, the game's name runs into the Maps icon. At 280 wide, "Start over" and "Melt at 21" run off the edge.
- With forced colors, the slider loses the red line that shows how far the route goes.
