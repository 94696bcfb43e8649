# Reviews

Each is of the commit that it names. The bugs and questions in these two have since been fixed or settled, and README.md has the rules as they are now.

## 2027-01-08, of dadd103

### Bugs, worst first

Each was seen in the built site, in Chromium, starting in Pennyford with nothing saved.

**1. Coming back from another browser tab picks a bridge, so the next coin overwrites its toll.**

- Input: click coin 1, and then Dock–Eel. Switch to any other browser tab, even a blank one, and come back. Click coin 2, and then Alder–Eel.
- Right: 1 on Dock–Eel and 2 on Alder–Eel, as without the switch. README.md says to pick a bridge and a coin “in either order”, and the player hadn’t picked Dock–Eel again.
- Seen: on coming back, Dock–Eel is picked, and the heading has changed to “Toll for Dock–Eel”. Coin 2 replaces the 1 there, and Alder–Eel stays blank. Undo brings the 1 back, if the player notices.

**2. Coming back from another browser tab ends a trial walk.**

- Input: click Dock–Eel, type 1 and press W. When the heading reads “He’s on Eel. Where did he pay 2?”, switch to another browser tab and come back.
- Right: he’s still waiting on Eel. Nothing was picked or changed, and README.md says that the walk “goes on through whatever leaves the map alone”.
- Seen: he’s gone, and the heading reads “Toll for Dock–Eel”. He does stay if the walk was started by clicking “Walk it”.

**3. Escape doesn’t end a trial walk while a tooltip or a dialog shows.** This one is small.

- Input: write 1 on Dock–Eel and click “Walk it”. Rest the pointer on the Sound button until its tooltip shows, or open How to play or Towns. Press Escape.
- Right: he’s gone, and the tooltip or dialog closes. The ticket and README.md both say that Escape ends the walk at once, “and also does what it usually does”, and make no exception.
- Seen: he’s still on Eel, and it takes a second Escape. The owner may prefer that for a dialog, and then README.md should say so.

### For the owner to decide

README.md allows each of these, but they could hurt a player. All were tried.

- **Paying twice to learn one toll.** In Pennyford, write 2 on Alder–Eel, buy a hint and have it explained: 3 goes on Alder–Brine. Press Clear, and follow the hints. The second of those costs 3 coins, and says again that 3 goes on Alder–Brine, for another reason. Should rule 6 count that as the same hint?
- **A tab that can never save again.** Fill the browser’s storage, write three tolls in Pinchbury, and make room. In a second tab, just choose a town. The first tab then saves nothing more, and the reload that its warning asks for loses all its Pinchbury tolls, though the other tab never opened Pinchbury.
- **A save that’s cut short loses every town.** With its last five characters gone, no record is salvaged, even a whole one. The notice says that playing on will replace it, and just choosing a town does. A copy stays in the browser’s storage, but the page offers no way back to it.

### What was tried, and held

- About 20,000 random steps by mouse and keyboard, with right and wrong tolls, notes, hints, Undo, Redo, reloads and 3,000 trial walks. The route, the heading, the lit tolls, the ledgers and each hint’s toll were compared with a separate model. No walk changed the save.
- All 84 towns. A separate search finds one answer to each, and hints alone solve each, with no hint taking much over 50 ms. Each replay ends on the finish, with every total inked in and his island’s writing clear. 504 lists of ways matched a separate search.
- The walk’s pace, Caps Lock, holding H or Enter on the troll’s button, and double clicks in the town chooser.
- Storage that’s blocked or full, two tabs in one town, Back to a page that had missed a save, and an address that names no town.
- Pictures of a walk at 320, 390 and 1280 wide.

No other browser, real phone or screen reader was tried.

## 2027-01-08, a second review, of 2d4fe23

The code is as it was for the review above, so its bugs are still open. This one looked elsewhere.

### Bugs, worst first

Each was seen in the built site, in Chromium, with nothing saved unless it says otherwise.

**1. Dismissing a notice picks a bridge, so the next coin overwrites its toll.** It does the same harm as bug 1 above, with no other tab.

- Input: open Pennyford with `{"towns":{"Grumblewick":{"tolls":"x"}}}` saved, so that a notice shows. Click coin 1, and then Dock–Eel. Click the notice’s ×. Click coin 2, and then Alder–Eel.
- Right: 1 on Dock–Eel and 2 on Alder–Eel, as when the notice is left alone. README.md says to pick a bridge and a coin “in either order”, and the player hadn’t picked Dock–Eel again.
- Seen: the × picks Dock–Eel. Coin 2 replaces the 1 there, and Alder–Eel stays blank. The notice that the whole save couldn’t be read does the same. Undo brings the 1 back, if the player notices.

**2. In a small window, solving a town scrolls the map out of sight for its replay.**

- Input: at 844 by 390, which is a phone on its side, solve Pennyford. Tap the last bridge with the page scrolled to the top.
- Right: the map stays in sight. By SPEC.md and rule 5, a completed ledger replays the walk, and the walk is on the map.
- Seen: the page jumps down 534 pixels by itself. None of the map shows, nor “The ledger balances!”, nor what he says, and the replay runs on above the screen. Only part of the close-up, the controls and the troll’s words are left.
- At 800 by 600, none of the map shows either. In Farthingmarsh, a quarter of it shows on an upright phone at 390 by 664, and 3% at 375 by 553. Opening a solved town jumps in the same way, and “Next town” then leaves the new map partly or wholly off the screen. At 390 by 844 and 1280 by 800, the map stays in sight.

**3. A half-typed note or toll can be lost without a word.** This one is small. README.md says that a half-typed toll “is written when the player moves on, even to another town or page”.

- Input: in Farthingmarsh, switch the pencil on, click Alder–Brine, type 1 and click coin 5.
  - Right: the notes are 1 and 5. Typing 2 in place of the 1 does give 2 and 5.
  - Seen: the only note is 5, and Undo doesn’t bring the 1 back.
- Input: have Farthingmarsh open in two windows that are both in sight. In the first, click Alder–Brine and type 1. In the second, write 5 on Brine–Eel.
  - Right: both tolls are on the map, or a notice says that a move wasn’t kept, by rule 9.
  - Seen: both windows show just the 5, and neither has a notice.

### For the owner to decide

README.md allows each of these, or is silent, but they could hurt a player. All were tried.

- **Enter after a toll can press the last button that was clicked.** The heading teaches “Enter for 1”, but after a whole toll, Enter goes to whatever has the focus. In Farthingmarsh, write 12 on Alder–Brine and 9 on Alder–Dock, click Undo, and type 13 and Enter: the 13 is undone at once. Or click a bridge and Pencil, and type 1, Enter, 5, Enter, 6: the second Enter switches the pencil off, so 6 is written as a toll and wipes both notes.
- **Two digits that make no toll are both dropped.** With the pencil on in Pinchbury, typing 3, 4 and 5 on a bridge leaves just the note 5. Ctrl+Shift+Z also drops a half-typed toll, even with nothing to redo.
- **Undo serves Clear only while the town stays open.** Press Clear, choose another town and come back: the work is gone for good. README.md gives Undo as the reason not to ask first, and doesn’t give this limit.
- **A double click on the second pick starts a new move.** Click Dock–Eel and double-click coin 1. The 1 is written and picked up again, so the next bridge that’s clicked takes it. A double click on the bridge picks that again, and the next coin overwrites it.

### What was tried, and held

- The words of 1,488 hints, in all 84 towns, and of 1,132 that still showed beside a wrong toll. Their sums, their ways and their reasons matched a separate search.
- All 1,656 stops of the 84 replays. He covers none of his island’s writing, and no bridge’s number.
- The arrow keys’ reach, worked out from each drawn map: every bridge and island can be reached.
- Fourteen window sizes, eight of them by emulated touch, with no sideways scrolling. At several of them, double clicks and double taps on “Next town”, “Solve it again”, the last coin and the chooser wiped nothing and bought nothing.
- A half-typed toll through a reload and a closed tab, keys in both dialogs, keys after the focused button is disabled, and digits that need Shift.
- Broken or padded addresses, muting with storage full, and pictures in dark mode and forced colors.

No other browser, real phone or screen reader was tried.
