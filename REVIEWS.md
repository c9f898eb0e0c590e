# Reviews

## 2027-01-08, after shining shoes (53c47a1)

### Bugs

**1. A double click on a stall in New day can lose the last day for good.**

- **Input, with a mouse,** in a window of 1280 by 760. Make a move or two on the first day, and press New day. Double-click the left part of Grand arcade, at (510, 486), with the mouse slipping one pixel between the two clicks, which are 120 ms apart.
- **The right answer** is the arcade's morning, with 37 places to fill and **Back to the last day** on offer, as after a single click. README.md says that the offer lasts until the new day's first move, and the player has only chosen a stall.
- **What it did,** in six tries of six: it also settled the crate's first room at (4, 4), leaving 36 places. There's no offer, and the last day is gone from the save. Undo and a reload don't bring it back.
- **With a finger,** at 375 by 667, two taps on Grand arcade at (90, 405), 350 ms apart, begin the day and then shine the new shopper's shoes. That loses the last day too, and spends a cloth, in three tries of three. It did the same at 360 by 740.
- **How near it is.** At 1280 by 760, about a third of the arcade's button lies over a dimple of the new day, and 15% of the square's and 5% of the barrow's. It didn't happen with a mouse that kept quite still, or with taps 150 ms apart.

### For the owner to decide

These gaps were already named, in README.md or the last closing note. I tried each.

- **A shine is refused near the end of the day,** though the ticket has no such limit. On the first day, when the shopper comes with 5 places to fill, a second shine is refused with a cloth left. The page says why. This is README.md's open question.
- **Undo can seem to do nothing.** After opening the ticket's case 7, a save of three shines, the first Undo leaves 5 turns and no cloths, and only the second returns a cloth. It takes a save with a skipped move, which this version never writes.
- **Going back to the version before shines would change shined days without a word.** That version shows the ticket's case 2 with 2 cloths and 2 turns to wait, where this one has 1 and 3.
- **At 320 px wide with a touch screen,** the page is 337 px wide.

### What was tried, and held

All but the second of these were on the built site, in headless Chromium.

- 36 whole days, 12 on each stall, played by the keys with random shines, polishes, Undos and reloads. After every step, the cheer, the doors of the room in hand, the preview, the countdown, the cloths and the crate matched a separate model that works from measured distances. That covered 297 sales and 82 shines, and each day's record.
- 9,000 days without shines, under both rules and with polishes, played the same before and after this ticket. So did the stars of 180 of them.
- S with Caps Lock, with Ctrl, behind a dialog and during a sale, and Enter held on Shine shoes.
- Two tabs shining at once, a new day in the middle of a sale and then going back, and a double click on Try this day again.
- The largest, smallest and negative seeds, and full storage, which the page reports.
