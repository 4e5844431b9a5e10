# Notes

## Open questions about the spec
- **How thin is "thin", and how close is "too close"?** It depends on the tile, so the tiler sets both with each wall's grid. They start at 50 mm for a cut piece, and 20 mm from a hole's rim to a tile's edge. A tiler who sets the first to 0 turns off the flags for slivers, for all three people.
- **What about a flag that no sideways shift can touch,** such as a thin top row? The sideways suggestion clears every flag on a left or right edge, and says how many others it leaves. Those get a suggestion of their own, up or down.
- **Who marks a wall as started, and can that be undone?** The tiler does, and nobody can undo it, since undoing it would be a way to shift the grid. So a wall that's started by mistake stays for good, and its bathroom does too, as one of its homeowner's 50. The alternative is to let the homeowner remove a whole bathroom.
- **Can pipes and fittings move once a wall is started?** Yes. The spec fixes only the grid, and moving a hole is then the only way to clear its flag.
- **Who measures the walls?** The homeowner. A wall is a plain rectangle, with no window, door or lean.
- **May the homeowner remove a wall that has a grid?** Yes, until it's started, though the grid is the tiler's part. The alternative is to wait for the tiler, as it does for the plumber's outlets.
- **Are half millimeters needed?** Every length is whole, so a joint of 1.5 or 2.5 mm is refused. Rounding one puts each further tile out by another half millimeter.
- **May anyone create an account?** Yes, and nobody is in charge of the site. Each account can only add so much (see the last rule below), but someone with many addresses could still fill the server, or a stranger's first screen with invitations. The alternative is to let people join only by invitation.
- **Should a new note stop a wall from being started?** It stops the first press, as any other change does, since a start can't be undone. The same goes for removing the wall, and for taking a suggestion. Nothing checks that the note was read.

## Rules that must always hold
Each bathroom has one homeowner, and at most one plumber and one tiler.

| | May see | May change |
|-|-|-|
| The homeowner | The whole bathroom, and the addresses that they've invited | Its name, who is invited, the walls' names and sizes, and the fittings |
| The plumber | The whole bathroom | The pipe outlets |
| The tiler | The whole bathroom | Each wall's grid, and whether it's started |
| Someone who is invited | The bathroom's name, and its homeowner's | Whether they accept |
| Anyone else | Nothing | Nothing |

1. Across every wall, the tiles, cut pieces and joints add up exactly to its width in millimeters.
2. Each person moves only their own part.
3. Nobody can shift the grid once that wall is marked as started. Nor can they resize that wall, remove it or unmark it.
4. Every thin edge piece is flagged, and so is every hole that's too close to a tile's edge.
5. A suggested sideways shift clears the flags on left and right edges, and no smaller one does. If none is suggested, there is none.
6. Nobody joins a bathroom unless its homeowner invited them, and nobody has two parts in one bathroom.
7. Every outlet and fitting is wholly on its wall.
8. Nobody's change silently overwrites one that they haven't seen.
9. A wall's history is never edited, and each entry has its author's name and its true time.

## Other rules
- Whoever adds a bathroom is its homeowner.
- An invitation isn't mailed. It waits on the first screen of whoever signs in with that address, until it's answered or withdrawn.
- An account's address never changes, since invitations go by it. A domain with an accent is invited in its xn-- spelling, and an address with an accent before the @ can't be invited.
- A plumber or a tiler can leave, or be removed by the homeowner. Their work stays for the next one.
- All three can write notes on a wall, before and after it's started.
- A wall can't be removed while it has outlets, and a bathroom can't while it has walls. A wall's grid, fittings and history go with it.
- A wall can't be made so small that something would be off it.
- The starting point is the bottom left corner of any one tile, and may be off the wall. In a brick pattern, the rows above and below its row are moved right by half of a tile and a joint, rounded down.
- A wall's first grid starts from the last grid in that bathroom's list, with the same rows.
- A piece or a gap that's exactly at its limit isn't flagged. A whole tile is never a sliver, and nor is part of a joint in a corner.
- A cut edge counts as a tile's edge. A hole on a joint is flagged. Its sides are measured in the row that its center is in, or the one below if that's in a joint, and an odd diameter's radius is rounded up.
- Of two shifts that are as small, the one to the left or down is suggested. In a brick pattern, a vertical shift may change the flags on left and right edges.
- A wall can be started while it has flags, after a warning, but not while the drawing or a form shows something that isn't saved.
- A nudge for a flagged outlet or fitting is to the nearest clear height, and then the nearest clear place along that. In a brick pattern, none is offered if only another row has room.
- A screw hole is 6 mm across. Screws are set in equally from a fitting's edges, but are halfway up one that's too shallow for that.
- A preview of a shift ends when anyone changes the wall's plan.
- Dragging fills in a part's form, to the nearest 5 mm. Nothing changes for the others until that's saved.
- While a part's form has a change, the other tabs and parts can't be opened, and leaving the screen asks first.
- A wall is 100 to 10,000 mm each way, a tile 50 to 3,200, a joint up to 20, and an outlet's hole 5 to 200. A bathroom has up to 30 walls, and a wall up to 40 outlets and 40 fittings.
- One person can be the homeowner of up to 50 bathrooms, and add up to 2,000 changes and notes to walls in a day, which ends at midnight UTC.
