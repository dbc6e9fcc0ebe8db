# The Growers' Volume Table

A cedar cooperative's timber table, built from the trees that its members fell. It shows which figures are measured, estimated or suspicious, and which sizes need measuring.

- **Growers** look up a standing tree, see what's behind its figure, and print, download or copy from the table. They enter and correct their own felled trees.
- **Every member** can tally lots of standing trees under My lots, and seal, print or download one for a buyer. They can give one price per m³, at which their open lots are valued, and which a lot keeps once it's sealed. Nobody else can see their lots or their price. A price can't have points for thousands, so on a German device 1.332,00 is refused, and has to be typed as 1332,00.
- **Foresters** also accept or exclude each tree, having seen what it would do to the table. They choose which sizes are wanted, and invite or disable growers.
- **Admins** are foresters who also give out roles, under People in the account menu. They can demote or disable each other.

NOTES.md has the rules.

## Starting it

    ADMIN_EMAIL=you@example.com ADMIN_PASSWORD=a-long-password stet run --watch

Then open http://127.0.0.1:8081 and sign in. Joining is by invitation only. To let the first grower in, choose People in the account menu, and invite them by name and address. They're mailed a link at which they choose a password, and `stet run` prints that mail in place of sending it. The server also starts with no settings, but on new data nobody can then sign in.

    stet prove --thorough
    stet test --thorough --scripts    # needs Node 22.15 or later, Chromium and Python 3
    stet accept                       # after a saved type changes

## What's proved

These rules hold for each request that the server finishes. They trust Stet's store, and that signing in gives a request its real user and role. They cover what's saved and worked out. How the page draws or prints any of it is only tested.

A revision is a mark that goes up each time a tree, a lot or a line changes. A request names the one that was seen, so that an old screen can't overrule a newer change.

Whatever anyone sends:
- Only its grower enters, edits or removes a tree, and it stays theirs.
- A new or edited tree waits. Only a forester accepts or excludes it, in their own name.
- Each change to a tree gives it a later revision, even an edit that puts it back as it was.
- A new or edited tree was felled in 1900 or later.
- Only a forester changes the measuring plan, or sets someone else's name.
- A new tree never leaves its grower with more than 1,000 waiting. They're counted from an index, which is only tested to have the right ones.
- Only its member makes, changes or removes a lot, and a new one never leaves them with more than 100.
- Only its member sets, changes or clears a price.
- A sealed lot never changes, though it can be removed. Sealing doesn't change a lot's name or lines, and no lot is sealed from the start.

Of changing a tree:
- Accepting, excluding or removing succeeds exactly when the right person asks, and names the tree's current revision. It then does what was asked, and to no other tree.
- Entering or editing saves what its grower typed, and changes no other tree.
- A felling day is refused if it's before 1900 or hasn't begun anywhere on Earth, unless the tree is saved unchanged. A new tree is refused only for its day, or for the limit of 1,000.

Of who sees a tree:
- The whole tree is given only to its grower or a forester. On its own screen and in the queue for review, it has the details, status and revision that are saved. A grower's list has only their own trees.
- A forester's count of waiting trees is exact. Their queue has the first ten by id, or all of them if there are fewer.
- A grower learns nothing of another's tree by asking for a tree, everyone's trees, the queue or its count.
- The table, and the volumes behind a cell, are made from each accepted tree once, and from no other. A tree counts in its nearest size, with the numbers that the forester accepted. Its grower, its note and its day make no difference.

Of the table, whichever trees are accepted:
- The table takes in the plan's sizes and every tree's size, and each size within its edges has exactly one cell.
- A cell's count is the number of trees of its size.
- It's measured exactly when it has trees, and then shows their middle volume.
- Otherwise it's estimated exactly when there's a measured cell on both sides at its height. The estimate is on the line between the nearest two, to the nearest liter, and is never more than both or less than both.
- It's flagged exactly when a larger size holds less, or a smaller one holds more.
- No plan changes or hides a size's figure, count or flag.
- A cell needs measuring exactly when NOTES.md says, so a suspicious one always does.
- For printing, the table is cut into bands of 12 widths and all the heights, narrowest first. Each size is in one band, and only the last band can be narrower.
- The range of widths and heights that's given for a size holds the trees that would count toward it, and no others.

Of a lot's tally:
- An open lot's tally comes from its lines and the table as it is now. A sealed one's rows, day and member's name come from its seal alone. The list of lots has the totals of the same rows.
- A tally has one row for each size among its lines, narrowest first and then shortest, and each tree is in one row. That a line is given its nearest size is only tested.
- A row has the table's figure for its size, or none, and says whether it's an estimate. That it gets the table's "suspicious" label is only tested.
- The measured, the estimated and the suspicious volume are each trees times figure, added over the rows of that kind. Each tree is measured, estimated or without a figure, and only one of those.
- A total is the measured and the estimated volume added. It comes with the estimated volume, the suspicious volume and the number of trees with no figure, each exactly when there are such trees.

Of seeing and changing a lot:
- A lot is given only to its member, whatever anyone's role is, and their list has only their own. They learn nothing of another's lot from the table, from the volumes behind a cell, or by asking for a lot.
- A member can seal a lot exactly when it's theirs, is open and has lines, and the request has its name, member's name, lines, rows and price as they are now. The seal keeps those, and changes no other lot. Which day it records is only tested.
- They can remove a lot exactly when it's theirs, and they name its current revision.
- They can add a line exactly when the lot is theirs, is open and has fewer than 2,000. It goes last.
- A paste adds all the lines that were read from it, or changes nothing.
- Correcting or removing a line changes no other line of its lot. A line is removed only if it's still as it was seen, and corrected only if what its form began with is still current.
- A copy is open, with the same name and lines.

Of prices:
- A member who asks for their price gets their own. Whatever their role is, they learn nothing of another's from that, from the table, or from a lot that they open.
- A change of price saves what was sent, and only if the price is still the one that was seen. It changes no other price and no lot, and a refused one changes nothing.
- By itself and in the list, an open lot comes with its member's price as it is now. A sealed one comes with the price that it was sealed at, or with none if it had none.
- A value is the total times the price, to the nearest 0.01, and a half goes up. That the largest value doesn't overflow is only tested.

The rules on lots and prices share two gaps, where there are only tests:
- That a line has the numbers that were typed or pasted, with 1 for a blank count, and that the form for correcting it begins with its numbers and revision.
- That a good request isn't refused, for a paste, a copy, correcting or removing a line, and a change of price.

## What the compiler checks

- Only the invitation that a forester or an admin sends, and the admin in the settings, can make an account. The library's other calls that make one are forbidden by name, in package.stet.
- A new mutation that makes a tree's row doesn't compile until it's listed in src/main.stet.
- Outside src/state.stet, the only way to remove a tree is `State.remove_tree`. That takes the version that a page saw, which the server may not make up with `Seen.of`, and each caller is proved to have checked that it's current.

## What's only tested

- That a visitor is refused, that each call is made as the real user, and who may invite, disable or promote people or see their addresses.
- That the lists of trees leave none out and are in order, and that an earlier tree has a lower id.
- That a grower's own list and the replies to mutations give nothing away. A query that's added later is only tested not to, as by telling whose a tree is.
- That no route removes a tree by its id alone, even through code that's added to src/state.stet.
- That the page sends the revision that was seen, that an edit doesn't overwrite a newer one, and what happens in a race, a lost reply, a crash or a restart.
- That the list of lots leaves none out, is newest first, and gives nothing away about another's lots or trees. That a mutation on another's lot gets the same refusal as on one that doesn't exist.
- Making and renaming a lot, the limits on a name and a line, that each change raises a lot's revision, and that a removed line's id isn't used again.
- The limits on a price, its form and its messages, and that the list of lots and the replies to mutations give nothing away about another's.
- That a pasted line is refused if an empty cell comes before a number, which is tried for every row of five cells that are empty, a space or a number.
- That lots which were saved before there were prices still open, and that a sealed one gets no value.
- A lot's screens, printout and download, and that the page seals the tally that it showed. A row's own volume is worked out there, so it's only tested too.
- That a try at sealing is stopped once after someone else's change, and not after the member's own. That's tried for generated mixes of the two, with hers or its answer on the way.
- That a list's search finds a size, a volume, a total or a seal as the list writes it.
- That the first click on a cell looks it up, at a laptop's and a phone's size.
- The forester's preview, which is compared with what accepting then does, and the list of sizes to measure.
- That a typed volume is read with a point or a comma, which is tried for generated volumes in five languages and three sets of digits.
- A tree's limits, the millisecond at which a felling day begins, and the warning about an odd volume, which is tried at both edges for every width and height.
- The page, including that it labels estimates in the table, the lookup, a cell's explanation and chart, the two lists, the preview and the download. That the preview and the sizes to measure label just the suspicious figures is tried for generated trees. The colors and the screen's layout were only looked at.
- That a selection keeps its sizes, or copies nothing once one has left, for generated selections and changes to the table's edges.
- That each cell is copied and printed in its place with its labels, for generated tables and the largest, and that it's printed at one size, within an A4 sheet's width. Only Chromium is tried.

The table, a lot's tally and value, and the server's trees are also compared with plain models, on generated trees, lines and steps.

`stet test` notes that the access test has nothing to compare in `review/waiting_count`. That's because it gives every grower 0, which is proved, and tested by a scene with and without another's tree. It also notes that the leak test for trees that aren't accepted found no arguments for `reset/set_password`. The leak tests do call that with wrong codes, and compare its refusals, but not its reply to a real code.

Four scripts run the built server. One fills the largest table, with 1,073 cells and about 3,200 trees. In another, growers enter more trees than the server has room to copy, and the table and the queue still have to answer. The third prints the largest table as a PDF, and checks that each figure is on one sheet, with its label and both its headings. The fourth fills 100 lots with 2,000 lines each, and reads back the value and all 1,073 rows of one from a PDF.

The table is worked out afresh for each query, which takes 0.1 s with 250,000 trees waiting. A list of trees is sent whole, so All trees stops opening at about 100,000 trees with the longest notes, and would then need paging. Open lots are tallied afresh too, and a list of 100 full ones takes 0.1 s.

## Reading the code

Start with src/state.stet, which has the saved data and its rules, and src/access.stet, which says who may see and do what. src/tabulate.stet makes the table, using median, estimates and suspicion.stet. share/tally.stet tallies and values a lot, and src/lots.stet seals it, unless site/src/lot_watch.stet has seen someone else's change first. src/privacy.stet proves what a member can't learn. The page starts in site/src/app.stet, and share/ has what both sides use.

The page uses Stet's look, data tables and their grid, dialogs, toasts, menus and icons. It leaves out tooltips, since a cell's explanation has to work on a phone, and tabs, since each screen has an address. The plan's ranges are selects and not range sliders, so that an exact size is easy to pick. The printout's bands are plain tables, since a data table draws only a page or the rows in view, and cuts off a figure that's wider than its column. So is a lot's tally, which as a data table printed only 26 of 1,073 rows. A lot's lines are corrected in a dialog and not in the grid, whose editing and pasting go by keys that a phone lacks. Stet has no part for charts, so a row's chart is drawn by hand.

## Putting it online
Stet's pages are experimental, and `stet doc KNOWN.pages` lists their known bugs.

For a hosting service, run `stet release --verify --target x86_64-linux-gnu` and then `stet deploy docker`, which adds a Dockerfile and out/backup. Ship everything in out/, and give it these settings. `stet doc DEPLOY BACKUPS` has the rest.
- HOST=0.0.0.0 serves other machines, and PORT is 8080 by default. HOSTS lists the names that people call it by, separated by commas, such as notes.example.com or a router's nas.lan or nas.fritz.box. The server refuses any other, apart from an address or a local name such as localhost.
- STET_BEHIND_PROXY=https says that a proxy in front of it handles TLS. With no proxy, as on a local network, set it to `none`. Passwords and cookies then travel unencrypted.
- DATA is the folder that it saves in, which has to be on a disk that lasts. After the first start, set DATA_THERE=1, so that it won't start empty if that disk is missing. Back it up with `out/backup --from FOLDER --to NEW_FOLDER`, and never with cp.
- ADMIN_EMAIL and ADMIN_PASSWORD add an admin. Use an address that's yours, since its mail can reset the password. If no admin can sign in, a new address adds another.
- SMTP is the mail relay's HOST:PORT, and SMTP_LOGIN is user:password@HOST if it needs a login. MAIL_FROM is the sender's address, and SITE_URL is where a mail's links lead. Without these nobody can be invited.
