# Where the Tiles Fall

A homeowner, a plumber and a tiler plan a bathroom's walls on one drawing. The homeowner measures the walls with their windows and doors, and places shelves and mirrors, the plumber marks the pipe outlets, and the tiler sets the grid. The app flags slivers and holes that are too close to a tile's edge, an opening or each other, and suggests the smallest shift of the grid that clears them, or else the next best. The tiler can use one wall's rows on all the others, so that they meet at the corners. Each wall also has a list of pieces to cut and holes to drill, which can be printed, and a history with everyone's notes.

    stet run --watch    # serves it at http://127.0.0.1:8081, and needs Node 22.15 or later
    stet test           # checks the code and runs its tests
    stet prove          # proves the claims

Create an account with the code that `stet run` prints, add a bathroom, and invite two more addresses. Each person has one part, so trying all three takes three accounts.

NOTES.md has the rules. share/ has the geometry, which both sides use, and starts at line.stet. ways.stet cuts the openings out of those lines, and pieces.stet out of the tiles. src/ is the server, where state.stet and rules.stet say what may be saved, and access.stet who may see it. site/ is the page.

## What's proved
Nothing is proved of the page itself. How it draws and words an answer, and that a form sends what was typed, are only tested.

Of the geometry, for every plan:
- **The tiles fall where the tiler says.** Their sizes, the joint, the starting point, the pattern and both limits are the grid's.
- **The sum.** At every height of every row, the tiles, cut pieces, joints and openings add up exactly to the wall's width, with no gap or overlap. Only the wall's ends and its openings cut a tile or a joint short. "How it adds up" has a sum for each of those heights, which counts just what's there. That it has no extra sums, and which openings it calls doors, are only tested.
- **No tile is in an opening,** either in a sum or among the pieces to cut.
- **Every hole is checked,** each outlet's and each screw's, at its true place on the wall and its true size, and there are no others. Which pieces it cuts into, and where its center is on each, is only tested.
- **Every sliver and every tight hole has its flag, and no flag lacks a cause.** A hole is tight if it's too near a tile's edge, an opening or another part's hole, and its flag says which. Of other holes it names the nearest, or the first listed of equals. A side of an opening has a flag for the narrowest sliver that ends there. Any other sliver is flagged at its end of the wall, with its size, and one flag covers all the rows that are alike. That no flag is listed twice is only tested, as are the flags' order, the holes' names and the numbers of a sliver's rows.
- **A suggested shift is the smallest that clears its direction's flags.** Those are on left and right edges for a sideways shift, and on top and bottom edges for a vertical one. A tie goes left or down. If a direction has flags and none is suggested, no shift would clear them. A shift moves the tiles by just that much, and changes nothing else in the plan. A sideways one leaves all other flags as they were, but a vertical one may bring new flags on left and right edges.
- **A next best shift** is only offered when no shift at all would clear that direction's flags. It's the best of all shifts by the app's ranking, and if none is offered, staying put is. That this ranking is the one in NOTES.md is only tested.
- **A nudge,** which is a suggested move of one outlet or fitting, puts all of its holes far enough from the tiles' edges, every opening and every other part's hole, and puts no part of a fitting in an opening. That it keeps the part on the wall, and is found as NOTES.md says, is only tested. It isn't always the shortest move, and there may be a clear place though none is offered.
- **Rows that are copied meet at the corner.** A wall that's given another's rows gets its tiles, joint, pattern and starting height, and has its level joints at the same heights, as far up as both go. It keeps its start from the left and its limits, or gets 0 and the other's limits if it had no grid.
- **No plan causes a panic** in working out its rows, flags, shifts or nudges, or in adding up a sum. For choosing which sums to list, and for the pieces to cut, that's only tested.

Of the server, whichever mutation is called, including one that's added later (src/state.stet):
- **Each person moves only their own part,** and the openings are the homeowner's. The one exception is that a homeowner who removes an unstarted wall removes its grid too.
- **A started wall** keeps its grid, its size and its openings, and can't be unmarked or removed.
- **Nobody joins a bathroom** unless its homeowner invited their address, and nobody changes the address that they joined with. That it's really theirs is only tested.
- **Nobody edits a wall's history,** writes in it under another's name or another time, or writes in one where they have no part. But removing an unstarted wall removes its history, with everyone's notes.
- **Nobody adds a bathroom** once they have 50 of their own. The index that counts them is only tested.

Of the requests that are named in src/saving_proofs.stet and src/privacy_proofs.stet. A new one isn't covered until it's added there.
- **Nothing is overwritten unseen.** An edit or a removal of a grid, an outlet, a fitting, an opening or a wall only goes through if that's still as its caller saw it. It then saves what was sent, and changes nothing else on any wall. Starting a wall, removing one and taking a suggestion need the whole wall to be as it was seen, with no new entry in its history. Taking a suggestion saves just the shift that's offered. Renaming a bathroom needs its name to be as it was seen. Removing a bathroom, a plumber or a tiler needs the same of all the details that the page was sent about them. That those tell two people with one name apart is only tested.
- **"Use these rows on all walls" changes just the walls that the tiler agreed to,** and only if their grids and the one that's copied are still as the tiler saw them. Those are all of that bathroom's unstarted walls whose rows differ. Each gets the rows, and nothing else changes but their histories. That each gets one entry, what it says, the counts of flags and the names of the started walls are only tested.
- **Someone with no part in a bathroom can't look into it.** If they ask for it, its walls, a wall's history or what its rows would change, they get the refusal that an empty server would give. Their first screen lists only their own bathrooms and invitations.
- **A bathroom's list of people gives the invited addresses only to its homeowner.** That no other reply gives them away is only tested.

The server's proofs take Stet's store and sign-in on trust. They say nothing of how long a reply takes, or of what an id gives away about when it was made.

## What's checked in other ways
Three rules are checked at run time, by the saved types: that each outlet, fitting and opening is on its wall, that nothing else is in an opening, and that nobody has two parts in a bathroom. It's proved that those checks are strict enough. The limit on one person's changes and notes in a day is checked on every save. The compiler checks that only src/access.stet, the rules and the history's index can look inside a saved wall or its history.

## What's only tested
- That a valid request is accepted, that something new is saved as it was given, that a wall takes only 10 openings, that each change is put in the history, and that a refusal gives its reason. One wall is compared with a plain model over generated steps, rows are copied between generated grids, and scenes cover races, old screens, lost replies and crashes.
- That no mutation's reply, and nothing else in the two lists, gives a wall or an address away. That's tried for a stranger, a visitor, and a plumber who has been removed or only invited. Those tests can't make up a call to reset a password.
- The lists of pieces to cut and holes to drill, and the tiles to buy. They're compared with a model that lays every tile, and the pieces around openings and the pieces that a hole cuts into with one that paints every millimeter.
- That a form keeps what was put in it when its wall is measured again or an answer comes late, and that "Save grid" saves the grid that's drawn. Scenes try generated sizes and steps, and opening or filling in a form during a slow save or removal.
- Everything that the page draws. Its tests read back the figures and the shapes. They also check that the zoom buttons are off the measurements, and that a row of outlets' names don't cover each other, on a screen or on paper. The rest of the printout, and dark mode, have only been looked at.

## Stet's parts
The page uses the starter's look, extra/data_table, extra/zoomable, icons, avatar, and the widgets for dialogs, toasts, tabs and relative times. It leaves out extra/panes, since the wall's screen scrolls as one page and is printed that way, and extra/undo, since a change is only a preview until it's saved. It has too few commands for menus or shortcuts.

## Putting it online
Stet's pages are experimental. Anyone who can reach the server can join, and one account's notes can take up about 15 MB more each day.

For a hosting service, run `stet release --verify --target x86_64-linux-gnu` and then `stet deploy docker`, which adds a Dockerfile and out/backup. Ship everything in out/, and give it these settings. `stet doc DEPLOY BACKUPS` has the rest.
- HOST=0.0.0.0 serves other machines, and PORT is 8080 by default. HOSTS lists the names that people call it by, separated by commas, such as notes.example.com or a router's nas.lan or nas.fritz.box. The server refuses any other, apart from an address or a local name such as localhost.
- STET_BEHIND_PROXY=https says that a proxy in front of it handles TLS. With no proxy, as on a local network, set it to `none`. Passwords and cookies then travel unencrypted.
- DATA is the folder that it saves in, which has to be on a disk that lasts. After the first start, set DATA_THERE=1, so that it won't start empty if that disk is missing. Back it up with `out/backup --from FOLDER --to NEW_FOLDER`, and never with cp.
- SMTP is the mail relay's HOST:PORT, and SMTP_LOGIN is user:password@HOST if it needs a login. MAIL_FROM is the sender's address, and SITE_URL is where a mail's links lead. Without these the server starts, but nobody can join. On your own machine, SMTP=log prints each mail instead.
