# Notes

## Open questions about the spec
- **How thin is "thin", and how close is "too close"?** It depends on the tile, so the tiler sets both with each wall's grid. They start at 50 mm for a cut piece, and 20 mm from a hole's rim to a tile's edge.
- **What about a flag that no sideways shift can touch,** such as a thin top row? The sideways suggestion clears every flag on a left or right edge, and says how many others it leaves. Those get a suggestion of their own, up or down.
- **Who marks a wall as started, and can that be undone?** The tiler does, and nobody can undo it, since undoing it would be a way to shift the grid.
- **Can pipes and fittings move once a wall is started?** Yes. The spec fixes only the grid, and moving a hole is then the only way to clear its flag.
- **Who measures the walls?** The homeowner. A wall is a plain rectangle, with no window, door or lean.

## Rules that must always hold
Each bathroom has one homeowner, and at most one plumber and one tiler.

| | May see | May change |
|-|-|-|
| The homeowner | The whole bathroom, and the addresses that they've invited | Its name, who is invited, the walls' names and sizes, and the fittings |
| The plumber | The whole bathroom | The pipe outlets |
| The tiler | The whole bathroom | Each wall's grid, and whether it's started |
| Someone who is invited | The bathroom's name, and its homeowner's | Whether they accept |
| Anyone else | Nothing | Nothing |

1. Across every wall, the tiles, cut pieces and joints add up exactly to its width in millimeters.
2. Each person moves only their own part.
3. Nobody can shift the grid once that wall is marked as started. Nor can they resize that wall, remove it or unmark it.
4. Every thin edge piece is flagged, and so is every hole that's too close to a tile's edge.
5. A suggested sideways shift clears the flags on left and right edges, and no smaller one does. If none is suggested, there is none.
6. Nobody joins a bathroom unless its homeowner invited them, and nobody has two parts in one bathroom.
7. Every outlet and fitting is wholly on its wall.
8. Nobody's change silently overwrites one that they haven't seen.
