# Notes

## Rules that must always hold
Each bathroom has one homeowner, and at most one plumber and one tiler.

| | May see | May change |
|-|-|-|
| The homeowner | The whole bathroom, and the addresses that they've invited | Its name, who is invited, the walls' names, sizes and openings, and the fittings |
| The plumber | The whole bathroom | The pipe outlets |
| The tiler | The whole bathroom | Each wall's grid, and whether it's started |
| Someone who is invited | The bathroom's name, and its homeowner's | Whether they accept |
| Anyone else | Nothing | Nothing |

1. Across every wall, at every height of every row, the tiles, cut pieces, joints and openings add up exactly to its width in millimeters.
2. Each person moves only their own part.
3. Nobody can shift the grid once that wall is marked as started. Nor can they resize that wall, change its openings, remove it or unmark it.
4. Every sliver is flagged, at a wall's edge or beside an opening, and so is every hole that's too close to a tile's edge, an opening or another part's hole. No nudge leaves its part's holes too near another part's.
5. A suggested sideways shift clears the flags on left and right edges, and no smaller one does. A next best shift is never offered when some shift would clear that direction's flags.
6. Nobody joins a bathroom unless its homeowner invited them, and nobody has two parts in one bathroom.
7. Every outlet, fitting and opening is wholly on its wall. No tile, outlet, fitting or other opening is ever inside an opening.
8. Nobody's change silently overwrites one that they haven't seen.
9. A wall's history is never edited, and each entry has its author's name and its true time.
10. Every wall that "Use these rows on all walls" changes has its level joints at the same heights from the floor as the wall it was used on, as far up as both go. It changes nothing but grids and their histories, and nothing in another bathroom.
11. Neither measuring a wall again nor a late answer changes or drops what someone has put in a form without telling them. Measuring changes no field of a new part's open form.
12. Every piece that a hole cuts into is in "Holes to drill", with that hole's true center.

## Other rules

### People
- Whoever adds a bathroom is its homeowner, and nobody is in charge of the site.
- An invitation isn't mailed. It waits on the first screen of whoever signs in with that address, until it's answered or withdrawn. Accepting it opens its bathroom, unless a name has been typed for a new one.
- An account's address never changes, since invitations go by it. A domain with an accent is invited in its xn-- spelling, and an address with an accent before the @ can't be invited.
- A plumber or a tiler can leave, or be removed by the homeowner. Their work stays for the next one.
- All three can write notes on a wall, even a started one. A new note stops the first press that would start the wall, remove it or take a suggestion, but not one that would copy rows.

### Walls and what's on them
- A wall is a rectangle with no lean, and every length is a whole number of millimeters.
- A wall can't be removed while it has outlets, and a bathroom can't while it has walls. A wall's grid, openings, fittings and history go with it.
- An opening is a window or a door, and a door stands on the floor. It may touch another opening, a fitting or the square around an outlet's hole. A change that would make them overlap is refused, and names both.
- A fitting may cover an outlet. Its screw holes are 6 mm across and set in equally from its edges, but are halfway up one that's too shallow for that.
- The drawing names each opening and outlet. An outlet that has a label gets its kind too, as in "Basin (hot water)".
- A wall can be started while it has flags, after a warning, but not while the drawing or a form shows something that isn't saved. Its outlets and fittings can still move afterward.
- A wall is 100 to 10,000 mm each way, a tile 50 to 3,200, a joint up to 20, and an outlet's hole 5 to 200. A bathroom has up to 30 walls, and a wall up to 40 outlets, 40 fittings and 10 openings, which are at least 100 mm each way.
- One person can be the homeowner of up to 50 bathrooms, and add up to 2,000 changes and notes to walls in a day, which ends at midnight UTC.

### The grid
- The starting point is the bottom left corner of any one tile, and may be off the wall. In a brick pattern, the rows above and below its row are moved right by half of a tile and a joint, rounded down.
- A wall's first grid starts from the last grid in that bathroom's list, with the same rows.
- "Use these rows on all walls" copies a wall's saved tile size, joint, pattern and starting height, once, to each unstarted wall in its bathroom where any of those is a different number or pattern. The wall that they come from may be started.
  - Each wall keeps its start from the left and its two limits. One with no grid gets a start of 0 from the left, and this wall's limits.
  - The tiler is first shown each wall that would change, with its flags now and after, and is warned of each started one whose rows may not meet. More flags don't stop it. The first press is stopped if anything that's shown has changed, or this wall's grid or a listed wall's has.
  - Either all of the listed walls change or none does. Each gets one entry in its history, which names the wall that its rows came from.

### Flags
- The tiler sets the thinnest piece and the limit for holes with each grid. They start at 50 and 20 mm. A piece or a gap that's exactly at its limit isn't flagged, so a thinnest piece of 0 turns off the flags for slivers.
- A sliver is any stretch of tile, along a level or an upright line, that's cut to less than the thinnest piece. Upright joints are ignored for heights, and neither a whole tile nor part of a joint is a sliver.
- Each side of an opening gets one flag, for the narrowest sliver that ends there. An end of the wall only gets its own if, at some height, its sliver touches no opening.
- A hole is measured from the square around it, with an odd diameter's radius rounded up, and has one limit for all of these:
  - A tile's edge, which may be a cut one. A hole on a joint is flagged. Its sides are measured in the row that its center is in, or the one below if that's in a joint.
  - An opening, or the square around another part's hole, by the larger of the gaps across and up. A hole gets one flag for the nearest opening and one for the nearest hole, or the first listed of equals. No shift changes those, so they count for neither direction, and they don't stop a save.

### Shifts and nudges
- Flags on top and bottom edges get a suggestion of their own, up or down. Of two shifts that are as small, the one to the left or down is suggested.
- If no shift clears a direction's flags, the next best is offered. Of those flags, it leaves the fewest for slivers, and then the fewest for holes. Among equals its narrowest sliver is the widest, and then it's the smallest. None is offered if staying put is best. "Try moving a hole" is only said of a wall that has an outlet or a screw.
- A preview of a shift ends when anyone changes the wall's plan, or a form's entry is changed. While the grid's form is open, a preview puts its start in that form, so "Save grid" saves the grid that's drawn. Pressing "Preview" again puts the saved start back, but if typing or a new plan ends the preview, its start stays as a change that isn't saved.
- A nudge for a flagged outlet or fitting is to the nearest clear height, and then the nearest clear place along that. In a brick pattern, none is offered if only another row has room. If that place is in an opening, or leaves a hole too near one or another part's hole, the nudge is the shortest move that clears everything, adding up its two directions, of up to a tile, a joint and the limit for holes each way.

### Forms
- Choosing a new part's kind gives it that kind's usual size. A saved part keeps its size.
- Dragging fills in a part's form, to the nearest 5 mm. Nothing changes for the others until that's saved.
- While a part's form has a change, the other tabs and parts can't be opened, and leaving the screen asks first.
- While a part is being saved or removed, it can't be typed in, dragged, nudged or opened again, and nor can a shift be previewed in the grid's form. The answer closes only that part's form.

### Sums, pieces and holes
- "How it adds up" has a line for each different way across the wall. "Floor to top" leaves openings out, as do the measurements up the drawing's side. Those along the drawing take them in.
- The grid runs on behind an opening, and reveals aren't planned. What's left of a tile is one piece and one tile to buy, even if it's in two parts. A tile with nothing left isn't counted or numbered, but a row that's wholly behind an opening keeps its number.
- A piece that isn't a rectangle is listed by itself, with a cut-out for each opening that reaches into it. Its cut-outs and holes are measured from the left and the bottom of what's left.
- "Holes to drill" lists a hole once for each piece that its circle cuts into, by row and then from the left. Just touching doesn't count, and an odd diameter isn't rounded for this. Its center may be off the piece, so a measurement may be negative. A hole that cuts no piece is listed once, as "In a joint" or "In an opening".
