# The Growers' Volume Table

A cedar cooperative's timber table, built from the trees that its members fell. It shows which figures are measured, estimated or suspicious, and which sizes need measuring.

- **Growers** look up a standing tree, see what's behind its figure, and print or download the table. They enter and correct their own felled trees.
- **Foresters** also accept or exclude each tree, having seen what it would do to the table. They choose which sizes are wanted, and invite or disable growers.
- **Admins** are foresters who also give out roles, under People in the account menu. They can demote or disable each other.

NOTES.md has the rules, and the questions that are still open.

## Starting it

    ADMIN_EMAIL=you@example.com ADMIN_PASSWORD=a-long-password stet run --watch

Then open http://127.0.0.1:8081 and sign in. Anyone can join as a grower, with a code that's mailed to them, and `stet run` prints that mail. The server also starts with no settings, but then there's nobody to accept trees.

    stet prove --thorough
    stet test --thorough --scripts    # needs Node 22.15 or later, Chromium and Python 3
    stet accept                       # after a saved type changes

## What's proved

Whichever mutation is called, and by whomever:
- Only its grower enters, edits or removes a tree, and it stays theirs.
- A new or edited tree waits. Only a forester accepts or excludes it, in their own name.
- Only a forester changes the measuring plan.

Of the functions that open a saved tree for a query:
- The whole tree is given only to its grower or a forester.
- Its size and volume are given to the table just while it's accepted, and are those that its review recorded. Its size is the nearest one.

Of every cell in the table, for any list of accepted trees:
- It's measured just if it has trees, and then shows their middle volume.
- Otherwise it's estimated just if there's a measured cell on both sides at its height. The estimate is on the line between the nearest two, to the nearest liter, and is never beyond them.
- It's flagged just if a larger size holds less, or a smaller one holds more.

## What's only tested

- That all the accepted trees are gathered, that each size gets a cell, and each cell's count of trees. The table is compared with a plain model on generated trees.
- That each query asks as the real user, and that no reply gives away a note or an unaccepted tree's measurements.
- That a decision from an out-of-date screen is refused, and what happens in a race, a lost reply, a crash or a restart.
- Which sizes need measuring, the forester's preview, the felling date and the warning about an odd volume.
- The page, including that it labels estimates. Its layout and the printout were only looked at.

The largest table, with 1,073 cells and about 3,200 trees, is run through the built server. It's worked out afresh for each query, and a list of trees is sent whole, so tens of thousands of trees would call for a cache and paging.

## Reading the code

Start with src/state.stet, which has the saved data and its rules, and src/access.stet, which says who may see and do what. src/tabulate.stet makes the table, using median, estimates and suspicion.stet. The page starts in site/src/app.stet, and share/ has what both sides use.

The page uses Stet's look, data tables and their grid, dialogs, toasts, menus and icons. It leaves out tooltips, since a cell's explanation has to work on a phone, and tabs, since each screen has an address. The plan's ranges are selects and not range sliders, so that an exact size is easy to pick. Stet has no part for charts, so a row's chart is drawn by hand.

## Putting it online
Stet's pages are experimental, and `stet doc KNOWN.pages` lists their known bugs.

For a hosting service, run `stet release --verify --target x86_64-linux-gnu` and then `stet deploy docker`, which adds a Dockerfile and out/backup. Ship everything in out/, and give it these settings. `stet doc DEPLOY BACKUPS` has the rest.
- HOST=0.0.0.0 serves other machines, and PORT is 8080 by default. HOSTS lists the names that people call it by, separated by commas, such as notes.example.com or a router's nas.lan or nas.fritz.box. The server refuses any other, apart from an address or a local name such as localhost.
- STET_BEHIND_PROXY=https says that a proxy in front of it handles TLS. With no proxy, as on a local network, set it to `none`. Passwords and cookies then travel unencrypted.
- DATA is the folder that it saves in, which has to be on a disk that lasts. After the first start, set DATA_THERE=1, so that it won't start empty if that disk is missing. Back it up with `out/backup --from FOLDER --to NEW_FOLDER`, and never with cp.
- ADMIN_EMAIL and ADMIN_PASSWORD add an admin. Use an address that's yours, since its mail can reset the password. If no admin can sign in, a new address adds another.
- SMTP is the mail relay's HOST:PORT, and SMTP_LOGIN is user:password@HOST if it needs a login. MAIL_FROM is the sender's address, and SITE_URL is where a mail's links lead.
