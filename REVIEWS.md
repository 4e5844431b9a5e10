# Reviews

## 2027-01-09, of f224a44
Tried the built server, with its page in Chromium. For 840 random plans, the page's flags, shifts, next best shifts, pieces and holes matched a separate model, every sum added up, and all 304 nudges cleared their flags. Also tried: rows copied under an open form, a preview or a race with a start, double clicks, a repeated request across a crash, going offline, a stranger, forged history cursors, odd names and addresses, the print layout and a phone. On the largest wall, typing a new start took 0.6 s.

Unless it says otherwise, a wall below is 1800 × 1200, with stacked 300 × 300 tiles, a 3 mm joint, a start of 0, 0 and the usual limits.

### Bugs
**1. Measuring a wall again can change a position that's been typed for a new part, with no warning.**
- Input: the homeowner presses "Add a fitting", chooses Mirror, and types 600 for both gaps. "Add" is refused, since it wouldn't fit. With that form still open, they use "Edit wall" to correct the height to 2400, and press "Add" again.
- Right answer: the mirror is saved 600 from the floor, as typed.
- What it did: "Gap to floor" became 1200 with no message, and the mirror was saved there. A typed 610 is kept. It was only seen when the typed number is the one that the form began with, which is a likely one, since that's the middle of the wall.
- It happens between people too, against rule 2 in NOTES.md. The plumber types 900, 500 for a new outlet, and the homeowner changes the wall to 1840 × 1300. The plumber's first press of "Add" saves it at 920, 500.
- And for an opening: on a wall of 1800 × 2400, a window that's typed at 600, 1100 is saved at 650, 1100 if the width is changed to 1900 meanwhile.

### For the owner to decide
Each of these was seen. None breaks a written rule, but each could hurt a user.
- **Holes aren't checked against each other.** With 20 mm heating outlets at 251, 450 and 301, 450, the nudge moves the second to 270. The two holes then overlap, and the wall is "All clear". So is a wall with a hook's screw in the very center of a water outlet.
- **A hole across a joint isn't fully marked out.** "Holes to drill" says only "In a joint" of a 110 mm waste at 301, 150, with no piece or measurements. One at 900, 150 is listed on one piece, though it takes 46 mm out of the next too. Both are flagged, but a pipe that can't move still has to be cut for.
- **"Tiles to buy" leaves out the reveals of windows and doors,** and only NOTES.md says so. Someone who orders from the page may be short.
- **A wall that's started by mistake stays for good,** and so does its bathroom. And once the plumber has left, a wall with an outlet can't be removed until another joins.
- **In a brick pattern, a flagged part may get no nudge though there's a clear place.** Take a wall of 300 × 1200, with 100 × 100 tiles and a thinnest piece of 0. A 300 × 20 shelf at 0, 140, with two screws set in by 47, gets none, but it's clear at 0, 66.
- **"Save grid" doesn't save a shift that's being previewed.** On an 1830 wide wall, open the grid's form, press "Preview" and then "Save grid". The form closes with no message, and the 12 mm sliver is back.
- **The printout follows the screen.** If the drawing is zoomed in, only that part is printed, without its measurements. The grid's settings are only printed from the Grid tab.
