# The Growers' Volume Table

Cedar growers estimate the wood in a standing tree from a table of trunk widths and heights. This web app builds that table from the trees that a cooperative's members fell. It shows which figures are measured, estimated or suspicious, and which sizes still need measuring.

- **Growers** enter the volumes of their felled trees, and look up standing ones. They can print, download or copy from the table.
- **Foresters** also accept or exclude each tree, having seen what it would do to the table. They choose which sizes are wanted, and invite or disable growers.
- **Admins** are foresters who also give out roles. They can demote or disable each other.
- **Every member** can tally a lot of standing trees under My lots, and value it at their own price per m³. Sealing a lot fixes it for good, so that it can be printed or downloaded for a buyer.

NOTES.md has the exact rules.

## A first table

Start the server from this folder. It saves what you enter in data/, and the figures below are for a start with no data.

    ADMIN_EMAIL=you@example.com ADMIN_PASSWORD=a-long-password stet run --watch

1. Open http://127.0.0.1:8081, and sign in with that address and password. You're the admin, so you can both enter trees and accept them.
2. Choose **Enter a felled tree**. Type a trunk width of 20, a height of 16 and a measured volume of 0.240, and press **Send to the forester**.
3. Enter a second tree in the same form, with 32, 16 and 0.600.
4. Choose **Review (2)**, and press **Accept** on each tree.
5. Choose **Table**. The row for 16 m now has your two figures, and the estimates 0.360 and 0.480 between them.
6. Under **Look up a standing tree**, type a width of 25 and a height of 16. The nearest size is 24 cm × 16 m, and the answer is **0.360 m³**, labeled **Estimate**.

People join only by invitation. To let a grower in, choose People in the account menu, and give their name and address. They're mailed a link at which they choose a password, and `stet run` prints that mail in place of sending it.

## Checking it

    stet prove --thorough
    stet test --thorough --scripts    # needs Node 22.15 or later, Chromium and Python 3

Together they take about a quarter of an hour. After changing a type that's saved, also run `stet accept`.

To try something with no test to write, use `stet eval` as `stet doc WEB.trying` shows. Its first run takes a few minutes to build. Its lines can use the helpers in src/helpers.tests with no import, though one that shares a library's name needs its prefix, as in `helpers.day`.

    echo 'tab = joined("ann").open_tab("/"); tab.texts(css("h1"))' | stet eval src/main.stet

### What's proved

The proofs cover what the server saves and works out, for any request that it finishes. They trust Stet's store, and that signing in gives a request its real user and role.

**Trees**
- Only its grower enters, edits or removes a tree. A new or edited tree waits, and was felled in 1900 or later.
- Only a forester accepts or excludes a tree, and in their own name. Accepting, excluding or removing succeeds exactly when the right person asks and has seen the tree as it is now. It changes no other tree.
- A grower learns nothing of another's tree by asking for a tree, for everyone's trees or for the review queue, and their own list has only theirs. The table gives away only an accepted tree's cell and volume.

**The table**
- It's made from each accepted tree once, in its nearest size and with the numbers that were accepted, and from no other tree.
- A cell that has trees shows their middle volume. Any other is estimated exactly when there's a measured cell on both sides at its height, and is then on the line between the nearest two, to the nearest liter.
- A cell is flagged exactly when a larger size holds less, or a smaller one holds more. It needs measuring exactly when NOTES.md says.
- Only a forester changes the measuring plan, and no plan changes or hides a figure or a flag.
- Each size is in exactly one of the bands that the table is cut into for printing.

**Lots and prices**
- Only its member changes a lot or a price. Asking for a lot or a price gives only one's own, whatever one's role is. A new lot never leaves a member with more than 100.
- An open lot's tally counts each tree once, in a row that has the table's figure and labels for its size, or no figure.
- A total is the measured and the estimated volume added. It comes with the estimated volume, the suspicious volume and the number of trees with no figure, each exactly when there are such trees.
- A value is the total times the price, to the nearest 0.01. An open lot comes with its member's price, and a sealed one with the price that it was sealed at.
- A member can seal their open lot exactly when it has lines, and the request has its name, lines, tally and price as they are now. It keeps those, and can then only be removed.
- A paste adds all the lines that were read from it, or none. Correcting or removing a line leaves the lot's other lines as they were.

The compiler also checks that only an invitation or the server's settings can make an account.

### What's only tested

- **The whole page is only tested.** That includes its labels, forms, searches, copying, printing and downloads, and the stop on a seal after someone else's change. Chromium is the only browser that's tried, and the colors were only looked at.
- **Accounts** are tested for signing in, for refusing a visitor, and for who may invite, disable or promote people or see their addresses.
- **Reading what's typed or pasted** is tested, and so are the limits on it, the warning about an odd volume and the day of sealing.
- **Some jobs that the proofs lean on** are tested. They're counting a grower's waiting trees toward the limit of 1,000, giving a lot's line its nearest size, and filling the form that corrects a line. So is that the largest value doesn't overflow.
- **The lists** of trees and lots are tested to be complete and in order, and the forester's preview to match what accepting then does.
- **The rest of privacy** is tested, which is that no list or reply gives away another's tree, lot or price.
- **That a good request isn't refused** is tested for a paste, a copy of a lot, a rename, correcting or removing a line, and a change of price.
- **Races, lost replies, crashes and restarts** are simulated, and data that older versions saved is opened.

The table, a lot's tally and value, and the server's trees are also compared with plain models, on generated input. The scripts in test/ run the built server at full size. They fill and print the largest table and the largest lots, and flood it with trees that nobody accepts. One more tries the app with `stet eval`.

`stet test` notes that the access test has nothing to compare in `review/waiting_count`. That's expected, since it gives every grower 0.

## Reading the code

The server is in src/, the page is in site/, and share/ has what both use. AGENTS.md says what to keep in mind when you change them, and where each test goes.

- src/state.stet has the saved data and its rules, src/access.stet says who may see and do what, and src/privacy.stet proves what a member can't learn.
- src/tabulate.stet makes the table. share/tally.stet tallies and values a lot, and src/lots.stet seals it.
- The page starts in site/src/app.stet. There, volume_grid.stet draws the table, and seal_stop.stet says when a try at sealing is stopped.

The page uses Stet's look, data tables and their grid, dialogs, toasts, menus and icons. It leaves out tooltips, since a cell's explanation has to work on a phone, and tabs, since each screen has an address. The plan's ranges are selects and not range sliders, so that an exact size is easy to pick. The printout's bands are plain tables, since a data table draws only a page or the rows in view, and cuts off a figure that's wider than its column. So is a lot's tally, which as a data table printed only 26 of 1,073 rows. A lot's lines are corrected in a dialog and not in the grid, whose editing and pasting go by keys that a phone lacks. Stet has no part for charts, so a row's chart is drawn by hand.

## Putting it online

Stet's pages are experimental. For a hosting service, run `stet release --verify --target x86_64-linux-gnu` and then `stet deploy docker`, which adds a Dockerfile and out/backup. This project hasn't tried that step or a restore, since its copy of Stet can't make out/backup. `stet help deploy` lists the other targets, and `stet doc SERVER-DEFAULTS` has the server's limits.

Ship everything in out/, and give it these settings.
- HOST=0.0.0.0 serves other machines, and PORT is 8080 by default. HOSTS lists the names that people call it by, separated by commas, such as notes.example.com or a router's nas.lan or nas.fritz.box. The server refuses any other, apart from an address or a local name such as localhost.
- STET_BEHIND_PROXY=https says that a proxy in front of it handles TLS. With no proxy, as on a local network, set it to `none`. Passwords and cookies then travel unencrypted.
- DATA is the folder that it saves in, which has to be on a disk that lasts. After the first start, set DATA_THERE=1, so that it won't start empty if that disk is missing. Back it up with `out/backup --from FOLDER --to NEW_FOLDER`, and never with cp.
- ADMIN_EMAIL and ADMIN_PASSWORD add an admin, without whom nobody can sign in to a new server. Use an address that's yours, since its mail can reset the password. If no admin can sign in, a new address adds another.
- SMTP is the mail relay's HOST:PORT, and SMTP_LOGIN is user:password@HOST if it needs a login. MAIL_FROM is the sender's address, and SITE_URL is where a mail's links lead. Without these nobody can be invited. If the relay refuses an invitation, only the server's log says so.

The table is worked out afresh for each query, which takes 0.1 s with 250,000 trees waiting. So are open lots, and a list of 100 full ones takes 0.1 s. A list of trees is sent whole, so All trees stops opening at about 100,000 trees with the longest notes, and would then need paging.
