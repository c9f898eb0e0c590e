# Reviews

## 2027-01-08, after shining shoes (53c47a1)

### Bugs

**1. A double click on a stall in New day can lose the last day for good.**

- **Input, with a mouse,** in a window of 1280 by 760. Make a move or two on the first day, and press New day. Double-click the left part of Grand arcade, at (510, 486), with the mouse slipping one pixel between the two clicks, which are 120 ms apart.
- **The right answer** is the arcade's morning, with 37 places to fill and **Back to the last day** on offer, as after a single click. README.md says that the offer lasts until the new day's first move, and the player has only chosen a stall.
- **What it did,** in six tries of six: it also settled the crate's first room at (4, 4), leaving 36 places. There's no offer, and the last day is gone from the save. Undo and a reload don't bring it back.
- **With a finger,** at 375 by 667, two taps on Grand arcade at (90, 405), 350 ms apart, begin the day and then shine the new shopper's shoes. That loses the last day too, and spends a cloth, in three tries of three. It did the same at 360 by 740.
- **How near it is.** At 1280 by 760, about a third of the arcade's button lies over a dimple of the new day, and 15% of the square's and 5% of the barrow's. It didn't happen with a mouse that kept quite still, or with taps 150 ms apart.

### For the owner to decide

These gaps were already named, in README.md or the last closing note. I tried each.

- **A shine is refused near the end of the day,** though the ticket has no such limit. On the first day, when the shopper comes with 5 places to fill, a second shine is refused with a cloth left. The page says why. This is README.md's open question.
- **Undo can seem to do nothing.** After opening the ticket's case 7, a save of three shines, the first Undo leaves 5 turns and no cloths, and only the second returns a cloth. It takes a save with a skipped move, which this version never writes.
- **Going back to the version before shines would change shined days without a word.** That version shows the ticket's case 2 with 2 cloths and 2 turns to wait, where this one has 1 and 3.
- **At 320 px wide with a touch screen,** the page is 337 px wide.

### What was tried, and held

All but the second of these were on the built site, in headless Chromium.

- 36 whole days, 12 on each stall, played by the keys with random shines, polishes, Undos and reloads. After every step, the cheer, the doors of the room in hand, the preview, the countdown, the cloths and the crate matched a separate model that works from measured distances. That covered 297 sales and 82 shines, and each day's record.
- 9,000 days without shines, under both rules and with polishes, played the same before and after this ticket. So did the stars of 180 of them.
- S with Caps Lock, with Ctrl, behind a dialog and during a sale, and Enter held on Shine shoes.
- Two tabs shining at once, a new day in the middle of a sale and then going back, and a double click on Try this day again.
- The largest, smallest and negative seeds, and full storage, which the page reports.

## 2027-01-08, a second look (6a3267e)

This looked where the review above didn't: at the pointer, the canvas, the browser's own failures and odd windows. It found two bugs in the page, and none in the rules. The code hasn't changed, so the bug above is still open.

### Bugs

**1. In Peek inside on a phone, one tap on another dimple's bubble can settle the room where it was being tried.**

- **Input,** with a finger, at 375 by 667. Open the Market square, seed 2, on its morning. Press Peek inside, and Turn left three times. Tap the +3 at (124, 310), which tries the parlor there. A second later, tap the middle of the +2 just above it, at (120, 294). That number can be read, and the point is outside the parlor's orange.
- **The right answer** is to try the parlor in the +2's dimple, and make no move, as a tap 6 px higher does. README.md says "tap once to try it and again to settle it", and the player has tapped two different bubbles, once each.
- **What it did,** in three tries of three: it settled the parlor in the +3's dimple, leaving 22 places. Undo takes that back. But if Back to the last day was on offer, that day is gone from the save for good.
- **How near it is.** It did the same at 390 by 844 and 667 by 331, and at the Grand arcade, seed 1. Two bubbles were about that close in 58 of 160 views of a morning in Peek inside, though I didn't tap those. I didn't see it without Peek inside.

**2. After the browser's graphics restart, pictures stay blank.** This is a small one, and nothing is lost.

- **Input.** Open the first day in Chromium with an accelerated canvas, and restart its GPU process, as a driver's reset would. I used DevTools' `Browser.crashGpuProcess`, with SwiftShader. The browser then restores all eight canvases, empty.
- **The right answer** is the page as it was.
- **What it did,** in four tries of four: the rooms' pictures in the crate and the census were still blank ten seconds later. The census's stayed so through a move and a new day, until a reload. In the two tries with reduced motion, the whole heap was blank too, until the mouse came upon an unseen dimple.

### For the owner to decide

- **README.md's open question overstates the limit on shines.** It says that the barrow's last shopper can be shined once at most, which holds only if no earlier one was. At the Corner barrow, seed 1, shine on the morning, and make ten moves with Up and Enter. Captain Ito, the last shopper, can then be shined twice. That follows the rule, so it's the sentence that's wrong.
- **Some keyboards miss some keys.** S does nothing with a Russian layout, though Ctrl+Z works. On a French one, the crate's digits need Shift.

### What was tried, and held

All of it was on the built site, in headless Chromium, with emulated touch and keyboards.

- 24 whole days, half settled by mouse and half by finger, while turning, tilting and peeking. That was 787 turns, 203 sales and 46 polishes. Each left the cheer that the page had promised, and the census added up. The arrows' digits, read from the canvas's calls, counted from 1 to the number of rolls listed.
- A killed browser after moves, after Undo and after a new day, and twice in a row. Also the browser's Back, a frozen tab, cleared site data, blocked storage, and full storage that's then freed.
- Double clicks and double taps on eleven other buttons, at four sizes, and a tap outside a dialog. None made a move other than the button's own.
- A pen, two fingers, a long press, the other mouse buttons, a drag that ends off the canvas, and turning the phone with a room in hand.
- Eleven windows from 427 by 220 to 1366 by 620, in which every button could be reached.
- The arcade with the processor slowed six times. The page's longest pause was 2.4 seconds, at a new day.
