# Where the Tiles Fall

A homeowner, a plumber and a tiler plan a bathroom's walls on one drawing. The homeowner measures the walls and places shelves and mirrors, the plumber marks the pipe outlets, and the tiler sets the grid. The app flags slivers and holes that are too close to a tile's edge, and suggests the smallest shift of the grid that clears them. Each wall also has a list of pieces to cut and holes to drill, which can be printed, and a history with everyone's notes.

    stet run --watch    # serves it at http://127.0.0.1:8081, and needs Node 22.15 or later
    stet test           # checks the code and runs its tests
    stet prove          # proves the claims

Create an account with the code that `stet run` prints, add a bathroom, and invite two more addresses. Each person has one part, so trying all three takes three accounts.

NOTES.md has the rules and the open questions. share/ has the geometry, which both sides use, and starts at line.stet. src/ is the server, where state.stet and rules.stet say what may be saved, and access.stet who may see it. site/ is the page.

## What's proved
- **The sum.** In every row, the tiles, cut pieces and joints add up exactly to the wall's width, and so do the terms of the sum that's shown. They have no gap or overlap, and only the wall's ends make one narrower than it should be.
- **Each person moves only their own part,** whichever mutation is called. The one exception is that a homeowner who removes an unstarted wall removes its grid too.
- **A started wall** keeps its grid and its size, and can't be unmarked or removed.
- **Nobody joins a bathroom** unless its homeowner invited their address. Nobody edits a wall's history, or writes in it under another's name.
- **No problem goes unflagged.** If a wall has no flags, it has no thin piece anywhere, and each hole that was checked has its margin of tile to the left, the right, above and below. Listing the holes of its outlets and fittings is only tested, and so is that nothing is flagged without cause.
- **A suggested shift** clears the flags on its axis, and no smaller one does. If no sideways shift is suggested, no starting point would clear them. A sideways shift never brings a flag on a top or bottom edge.

Two rules are checked at every save: that each outlet and fitting is on its wall, and that nobody has two parts in a bathroom. The compiler checks that only src/access.stet and the rules can look inside a saved wall or its history.

## What's only tested
- That the tiles fall where the starting point and the pattern say. Suggestions are compared with a slow model that lays every tile.
- That a mutation saves what was asked for, and refuses with a reason. That includes races, old screens, lost replies and crashes.
- That no query shows a stranger anything, or shows an invited address to anyone but the homeowner.
- The nudges for one outlet or fitting, the lists of pieces and holes, and the tiles to buy.
- Everything that the page draws. Its tests read back the figures and the shapes. The printout and dark mode have only been looked at.

## Stet's parts
The page uses the starter's look, extra/data_table, extra/zoomable, icons, avatar, and the widgets for dialogs, toasts, tabs and relative times. It leaves out extra/panes, since the wall's screen scrolls as one page and is printed that way, and extra/undo, since a change is only a preview until it's saved. It has too few commands for menus or shortcuts.

## Putting it online
Stet's pages are experimental. Anyone who can reach the server can join, and nothing limits how many bathrooms or notes they add.

For a hosting service, run `stet release --verify --target x86_64-linux-gnu` and then `stet deploy docker`, which adds a Dockerfile and out/backup. Ship everything in out/, and give it these settings. `stet doc DEPLOY BACKUPS` has the rest.
- HOST=0.0.0.0 serves other machines, and PORT is 8080 by default. HOSTS lists the names that people call it by, separated by commas, such as notes.example.com or a router's nas.lan or nas.fritz.box. The server refuses any other, apart from an address or a local name such as localhost.
- STET_BEHIND_PROXY=https says that a proxy in front of it handles TLS. With no proxy, as on a local network, set it to `none`. Passwords and cookies then travel unencrypted.
- DATA is the folder that it saves in, which has to be on a disk that lasts. After the first start, set DATA_THERE=1, so that it won't start empty if that disk is missing. Back it up with `out/backup --from FOLDER --to NEW_FOLDER`, and never with cp.
- SMTP is the mail relay's HOST:PORT, and SMTP_LOGIN is user:password@HOST if it needs a login. MAIL_FROM is the sender's address, and SITE_URL is where a mail's links lead. Without these the server starts, but nobody can join. On your own machine, SMTP=log prints each mail instead.
