# Reviews

## 2027-01-08, at 75b8c36 (turned maps)

**No bug found.**

### What was tried

The built site was played in Chromium, and compared with a separate model of README.md's rules.

- **Maps:** the nine surveys, five dates and 151 uncharted numbers, with their turned versions. Every par matched the model's. Each turned map differed only in its gates, and the 15 maps with no turned version really have no way home.
- **Play:** about 5,500 random steps, by mouse and by touch with the phone either way up: taps, drags, the slider, hints, Undo, Start over, reloads and changes of map or version. They included 240 finishes and 119 Rejoins. The stones' numbers, and every saved route, pencil line and best time, matched after each step.
- **Addresses:** odd spellings, leap days, the largest number, bad links, and Back and Forward with the score or Maps open.
- **Storage:** twelve damaged or edited logbooks, full storage, two tabs on one map, and a reload straight after a finish.
- **Input:** a finger held through Play, a turn of the phone or the opening of Maps, and the browser's own shortcuts, such as Ctrl+R. On 70 maps, a press on any spot but the camp, where she stands, reaches that spot.

Not tried: a real phone, a screen reader, another browser, or listening to the sound.

### For the owner to decide

These are deliberate or already known, but each could hurt a player.

1. **Some maps can't be turned, though the ticket makes no exception.** On Five Gates, 2027-01-10 and about one daily or uncharted map in thirteen, the card isn't a link, and the `-turned` address opens the ordinary map with a warning. Turning them would break either SPEC.md's "a trip that works" or the ticket's "only in how its gates start". Is leaving them out right?
2. **A forgotten tab can wipe out a finished route, with no warning.** Open First Ford in two tabs, finish it in one and close that, and hop once in the other. The finished route is gone, with no pencil line or Undo to bring it back. The best time stays. Should a tab notice that its route is out of date?
3. **Leaving a map makes Start over final.** Finish First Ford, press "Try again", turn the gates, and turn them back. Undo can no longer bring back the trip, though it could before. The best time stays. Should Undo outlast a visit to another map?
4. **Last Light is hard to read with a phone on its side.** At 640 by 360, the stones' numbers are in 5-pixel type, and a spot is 17 pixels across. At 844 by 390, those are 7 and 26. Should the page ask for the phone to be turned upright?
5. **A slip in a hand-edited logbook is costly.** One missing brace hides every best time, with a warning. After the next finish they're only under `logbook.unread`, which the page never reads. And 3 minutes against a par of 3 is believed on First Ford, so a real trip of 12 isn't recorded. Is that acceptable?

### Too small to call a bug

Finish First Ford with the mouse, and press "Next map". Plover Flats opens with the caption of a stone that nobody has pointed at.
