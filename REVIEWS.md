# Reviews

Both bugs below have since been fixed. So have four of the cases for the owner: holes that aren't checked against each other, a hole across a joint, "Save grid" under a preview, and a drag while "Save" is waiting.

## 2027-01-09, of f224a44
Tried the built server, with its page in Chromium. For 840 random plans, the page's flags, shifts, next best shifts, pieces and holes matched a separate model, every sum added up, and all 304 nudges cleared their flags. Also tried: rows copied under an open form, a preview or a race with a start, double clicks, a repeated request across a crash, going offline, a stranger, forged history cursors, odd names and addresses, the print layout and a phone. On the largest wall, typing a new start took 0.6 s.

Unless it says otherwise, a wall below is 1800 × 1200, with stacked 300 × 300 tiles, a 3 mm joint, a start of 0, 0 and the usual limits.

### Bugs
**1. Measuring a wall again can change a position that's been typed for a new part, with no warning.**
- Input: the homeowner presses "Add a fitting", chooses Mirror, and types 600 for both gaps. "Add" is refused, since it wouldn't fit. With that form still open, they use "Edit wall" to correct the height to 2400, and press "Add" again.
- Right answer: the mirror is saved 600 from the floor, as typed.
- What it did: "Gap to floor" became 1200 with no message, and the mirror was saved there. A typed 610 is kept. It was only seen when the typed number is the one that the form began with, which is a likely one, since that's the middle of the wall.
- It happens between people too, against rule 2 in NOTES.md. The plumber types 900, 500 for a new outlet, and the homeowner changes the wall to 1840 × 1300. The plumber's first press of "Add" saves it at 920, 500.
- And for an opening: on a wall of 1800 × 2400, a window that's typed at 600, 1100 is saved at 650, 1100 if the width is changed to 1900 meanwhile.

### For the owner to decide
Each of these was seen. None breaks a written rule, but each could hurt a user.
- **Holes aren't checked against each other.** With 20 mm heating outlets at 251, 450 and 301, 450, the nudge moves the second to 270. The two holes then overlap, and the wall is "All clear". So is a wall with a hook's screw in the very center of a water outlet.
- **A hole across a joint isn't fully marked out.** "Holes to drill" says only "In a joint" of a 110 mm waste at 301, 150, with no piece or measurements. One at 900, 150 is listed on one piece, though it takes 46 mm out of the next too. Both are flagged, but a pipe that can't move still has to be cut for.
- **"Tiles to buy" leaves out the reveals of windows and doors,** and only NOTES.md says so. Someone who orders from the page may be short.
- **A wall that's started by mistake stays for good,** and so does its bathroom. And once the plumber has left, a wall with an outlet can't be removed until another joins.
- **In a brick pattern, a flagged part may get no nudge though there's a clear place.** Take a wall of 300 × 1200, with 100 × 100 tiles and a thinnest piece of 0. A 300 × 20 shelf at 0, 140, with two screws set in by 47, gets none, but it's clear at 0, 66.
- **"Save grid" doesn't save a shift that's being previewed.** On an 1830 wide wall, open the grid's form, press "Preview" and then "Save grid". The form closes with no message, and the 12 mm sliver is back.
- **The printout follows the screen.** If the drawing is zoomed in, only that part is printed, without its measurements. The grid's settings are only printed from the Grid tab.

## 2027-01-09, of 386a9ce
A second look at the same code, where the first didn't go. Tried the built server, with its page in Chromium: working on while a request is slow or offline, one outlet edited in two tabs, dragging by mouse and by touch, odd numbers and spellings of an address, and 750 unsaved entries that put parts on edges, off the wall or over each other. Also tried: a session that ends under an open form, a reset link used twice, joining with another's address, a restart under an open page, data saved before there were openings, a journal that's cut short or damaged, two servers on one folder, and removing a wall with 6,000 of the longest notes. With the largest tiles and 200 flags, a keystroke took 0.3 s.

The walls are as in the review above, whose bug is still open.

### Bugs
**1. A removal that's slow to be answered closes whichever form is open by then, and its change is lost.**
- Input: a wall has a shelf, and a 600 × 800 mirror at 700, 300. Each request takes 2 s, as on a poor signal. The homeowner opens the shelf, presses "Remove" and "Remove it", and straight away drags the mirror to 795, 300. Its form opens, and shows 795.
- Right answer: the shelf goes, and the mirror's form stays open with 795. NOTES.md protects a form that has a change, even from its own user's click on another tab or part, and a slow shift of the grid already leaves one open.
- What it did: when the answer came, the mirror's form closed by itself, and the mirror went back to 700. There was no question and no message.
- It happens on removing an outlet or an opening too, and to a form for a new part or on another tab. Text that was typed is then quoted in a notice, as in "You had typed: “210”", but the form is gone, with whatever was dragged or chosen.
- Offline, there's more time to lose work in. The plumber removed one outlet with no connection and dragged another, and that move was dropped when the connection came back.

### For the owner to decide
Each of these was seen. None breaks a written rule.
- **On a phone, a pinch that starts on a fitting moves it and doesn't zoom.** Spreading two fingers on a mirror at 600, 300 opened its form with 250, 300. Nothing is saved until "Save", but a mirror is a likely place to zoom in on. A pinch on the tiles does zoom.
- **A part can be dragged while its "Save" is waiting, and that move is dropped.** An outlet was saved at 495 and dragged on to 590 during a 3 s wait. The form showed 590, and then closed with the outlet at 495 and no message. Typing is blocked during that wait.
- **Choosing a new fitting's kind replaces a size that's been typed.** Type 450 × 700 and then choose Mirror, and the fields become 600 × 800 with no message.
- **While a number is out of range, the figures are those of its first digits.** On a wall 1830 wide, typing a tile width of 3300 shows "5 × 330 tiles" and "All clear". Nothing says that the number is out of range until the form is sent.
- **A fitting can cover an outlet.** A glued mirror right over a cold water outlet is accepted, and the wall is "All clear".
- **The history doesn't say when the limits are lowered.** The tiler set both to 0, which took a flag away, and the others were told only "Tom changed the grid".
