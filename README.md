# Where the Tiles Fall

This is a web app in which a homeowner, a plumber and a tiler plan a bathroom's walls on one drawing, before anything is cut. The homeowner measures the walls with their windows and doors, and places shelves and mirrors. The plumber marks the pipe outlets, and the tiler sets the grid of tiles.

The app flags thin slivers of tile, and holes that are too close to a tile's edge, an opening or each other. It suggests the smallest shift of the grid that clears them, or a nudge of one outlet or fitting. Each wall also has a history, and lists of the pieces to cut and the holes to drill.

## Try it
You need Stet, and Node 22.15 or later. Start the server from this folder:

    stet run --watch

Each person has one part in a bathroom, so this example takes two accounts. No mail is sent, and the server prints each code in your terminal instead.

1. Open http://127.0.0.1:8081 and press "Create an account". Enter hana@example.com, the name Hana and the password `a-password`, and press "Join". Enter the code from the terminal, and press "Join" again.
2. Type Upstairs as the bathroom's name, and press "Add bathroom". Hana is now its homeowner.
3. Type tom@example.com as the tiler's email, and press "Invite the tiler".
4. Press "Add a wall". Name it Basin wall, make it 1830 wide and 1200 high, and press "Add wall".
5. Press "Sign out", and create an account for Tom at tom@example.com in the same way. Press "Accept" on his invitation, and open Basin wall.
6. Press "Set the grid", and then "Save grid" to keep the 300 × 300 mm tiles and the 3 mm joint. The wall has one flag, and the app says how to clear it:

       6 × 300 tiles + 12 cut + 6 × 3 joints = 1830 mm
       12 mm sliver at the right end
       Shift the grid 38 mm left. That clears every flag.

7. Press "Shift 38 mm left". The wall is now "All clear", and each row adds up like this:

       5 × 300 tiles + 262 cut + 50 cut + 6 × 3 joints = 1830 mm

A plumber is invited in the same way as the tiler. What you save is kept in data/.

NOTES.md has the app's rules and its limits on sizes. AGENTS.md says where the code and the tests are. `stet prove` proves the claims below, and `stet test` runs the tests.

## What's proved
These hold for every plan:
- **The sum is exact.** The tiles fall where the tiler says. At every height of every row, they add up with the cuts, joints and openings to the wall's width, and no tile is in an opening.
- **The flags are right.** Every sliver is flagged, and so is every hole that's too near a tile's edge, an opening or another part's hole. No flag lacks a cause.
- **A suggested shift is the smallest that clears its direction's flags.** A next best is only offered if no shift would, and it's the best by the app's ranking. A sideways shift leaves the other flags alone, but a vertical one may bring new flags on left and right edges.
- **A nudge clears all of its part's holes,** and puts no fitting in an opening. It isn't always the shortest move, and there may be a clear place though none is offered.
- **Copied rows meet at the corners.**

These hold for every change to the saved data, even by a request that's added later:
- **Each person moves only their own part,** and nobody joins a bathroom uninvited.
- **A started wall keeps its grid, its size and its openings,** and can't be unmarked or removed.
- **Nobody edits a wall's history,** or writes in it under another name or time.
- The one exception is that a homeowner who removes an unstarted wall removes its grid and its history too, with everyone's notes.

These hold for the requests that src/saving_proofs.stet and src/privacy_proofs.stet name:
- **Nothing is overwritten unseen.** An edit or a removal only goes through if the thing is as its caller saw it, and then saves what they asked for and changes no other part.
- **An outsider can't read a bathroom,** its walls or their histories. Its list of people shows the invited addresses only to the homeowner.

The proofs take Stet's store and sign-in on trust. They say nothing of how long a reply takes, or of what an id gives away about when it was made.

## What's checked on every save
Every outlet, fitting and opening has to be on its wall, and nothing may be in an opening. Nobody may have two parts in a bathroom, or go over the day's limit on changes.

## What's only tested
- **The whole page is only tested.** That includes its drawing and wording, and that a form keeps and sends what was typed. Most of the printout, and dark mode, have only been looked at.
- **The lists of pieces to cut, holes to drill and tiles to buy** are compared with slow models that lay every tile or paint every millimeter. The tiles to buy leave out the reveals of windows and doors.
- **Some details of the advice** are only tested: that no flag or sum is listed twice, the holes' names, which rows a sliver is in, that the ranking of shifts is the one in NOTES.md, and that a nudge keeps its part on the wall.
- **That a valid request is accepted,** that a new part is saved as it was given, and that each change goes in the history are only tested. The tests include races, old screens, lost replies and crashes.
- **That an address belongs to whoever joins with it** is only tested, and so is that no other reply gives a wall or an address away. Those tests of replies leave out resetting a password.

## Stet's parts
The page uses the starter's look, extra/data_table, extra/zoomable, icons, avatar, and the widgets for dialogs, toasts, tabs and relative times. It leaves out extra/panes, since the wall's screen scrolls as one page and is printed that way, and extra/undo, since a change is only a preview until it's saved. It has too few commands for menus or shortcuts.

## Putting it online
Stet's pages are experimental. Anyone who can reach the server can join, and one account's notes can take up about 15 MB more each day.

For a hosting service, run `stet release --verify --target x86_64-linux-gnu` and then `stet deploy docker`, which adds a Dockerfile and out/backup. Ship everything in out/, and give it these settings. `stet doc DEPLOY BACKUPS` has the rest.
- HOST=0.0.0.0 serves other machines, and PORT is 8080 by default. HOSTS lists the names that people call it by, separated by commas, such as notes.example.com or a router's nas.lan or nas.fritz.box. The server refuses any other, apart from an address or a local name such as localhost.
- STET_BEHIND_PROXY=https says that a proxy in front of it handles TLS. With no proxy, as on a local network, set it to `none`. Passwords and cookies then travel unencrypted.
- DATA is the folder that it saves in, which has to be on a disk that lasts. After the first start, set DATA_THERE=1, so that it won't start empty if that disk is missing. Back it up with `out/backup --from FOLDER --to NEW_FOLDER`, and never with cp.
- SMTP is the mail relay's HOST:PORT, and SMTP_LOGIN is user:password@HOST if it needs a login. MAIL_FROM is the sender's address, and SITE_URL is where a mail's links lead. Without these the server starts, but nobody can join. On your own machine, SMTP=log prints each mail instead.
