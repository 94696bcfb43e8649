# Reviews

## 2027-01-08, of dadd103

### Bugs, worst first

Each was seen in the built site, in Chromium, starting in Pennyford with nothing saved.

**1. Coming back from another browser tab picks a bridge, so the next coin overwrites its toll.**

- Input: click coin 1, and then Dock–Eel. Switch to any other browser tab, even a blank one, and come back. Click coin 2, and then Alder–Eel.
- Right: 1 on Dock–Eel and 2 on Alder–Eel, as without the switch. README.md says to pick a bridge and a coin “in either order”, and the player hadn’t picked Dock–Eel again.
- Seen: on coming back, Dock–Eel is picked, and the heading has changed to “Toll for Dock–Eel”. Coin 2 replaces the 1 there, and Alder–Eel stays blank. Undo brings the 1 back, if the player notices.

**2. Coming back from another browser tab ends a trial walk.**

- Input: click Dock–Eel, type 1 and press W. When the heading reads “He’s on Eel. Where did he pay 2?”, switch to another browser tab and come back.
- Right: he’s still waiting on Eel. Nothing was picked or changed, and README.md says that the walk “goes on through whatever leaves the map alone”.
- Seen: he’s gone, and the heading reads “Toll for Dock–Eel”. He does stay if the walk was started by clicking “Walk it”.

**3. Escape doesn’t end a trial walk while a tooltip or a dialog shows.** This one is small.

- Input: write 1 on Dock–Eel and click “Walk it”. Rest the pointer on the Sound button until its tooltip shows, or open How to play or Towns. Press Escape.
- Right: he’s gone, and the tooltip or dialog closes. The ticket and README.md both say that Escape ends the walk at once, “and also does what it usually does”, and make no exception.
- Seen: he’s still on Eel, and it takes a second Escape. The owner may prefer that for a dialog, and then README.md should say so.

### For the owner to decide

README.md allows each of these, but they could hurt a player. All were tried.

- **Paying twice to learn one toll.** In Pennyford, write 2 on Alder–Eel, buy a hint and have it explained: 3 goes on Alder–Brine. Press Clear, and follow the hints. The second of those costs 3 coins, and says again that 3 goes on Alder–Brine, for another reason. Should rule 6 count that as the same hint?
- **A tab that can never save again.** Fill the browser’s storage, write three tolls in Pinchbury, and make room. In a second tab, just choose a town. The first tab then saves nothing more, and the reload that its warning asks for loses all its Pinchbury tolls, though the other tab never opened Pinchbury.
- **A save that’s cut short loses every town.** With its last five characters gone, no record is salvaged, even a whole one. The notice says that playing on will replace it, and just choosing a town does. A copy stays in the browser’s storage, but the page offers no way back to it.

### What was tried, and held

- About 20,000 random steps by mouse and keyboard, with right and wrong tolls, notes, hints, Undo, Redo, reloads and 3,000 trial walks. The route, the heading, the lit tolls, the ledgers and each hint’s toll were compared with a separate model. No walk changed the save.
- All 84 towns. A separate search finds one answer to each, and hints alone solve each, with no hint taking much over 50 ms. Each replay ends on the finish, with every total inked in and his island’s writing clear. 504 lists of ways matched a separate search.
- The walk’s pace, Caps Lock, holding H or Enter on the troll’s button, and double clicks in the town chooser.
- Storage that’s blocked or full, two tabs in one town, Back to a page that had missed a save, and an address that names no town.
- Pictures of a walk at 320, 390 and 1280 wide.

No other browser, real phone or screen reader was tried.
