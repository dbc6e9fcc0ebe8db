# Notes

## Open questions for the owner
None.

## Rules that must always hold

### Who may see and do what
- Apart from an admin named in the server's settings, nobody gets a new account unless a forester or an admin invites them.
- A visitor sees only the forms for signing in, and is told to ask a forester for an invitation.
- A grower sees the table, with the volumes behind each cell, and their own trees. They never see whose the other trees are, their notes, or another's tree that hasn't been accepted.
- Only its grower can enter, edit or remove a tree. A forester or an admin can't.
- Only a forester can accept or exclude a tree, and only in their own name. That may be their own tree. Foresters see every tree.
- Only a forester can change the measuring plan, and that never changes or hides a figure.
- Foresters invite and disable growers, whose trees stay. A disabled account's waiting trees stay until they're decided on.
- An admin is a forester who also gives out roles.
- Only its member can see or change a lot. A forester or an admin can't, and gets the same answer as for a lot that doesn't exist.
- Only its member can see or change a price. A forester or an admin can't.

### Trees
- A new or edited tree stays out of the table until a forester accepts it.
- The table never counts numbers other than those that a forester accepted.
- Nobody accepts, excludes or removes a tree that has changed since they saw it.
- Each change gives a tree a later revision.
- A new or edited tree was felled on 1900-01-01 or later. One that was saved with an earlier day still opens, keeps its status, and can be accepted, excluded or removed, but an edit of it has to correct the day.
- A grower may have 1,000 trees waiting. They then can't enter another, though they can still edit any of theirs.

### The table
- A cell that has accepted trees shows their middle volume, and is never estimated.
- A gap is estimated only on the straight line between the nearest measured cells on both sides of it, at the same height. Any other gap stays blank.
- An estimate is labeled as one wherever it's shown.
- An estimate or a suspicious figure never loses its label, on paper or when copied.
- A copy has only the figures of the sizes that were chosen.
- Every cell is printed exactly once, at a size that doesn't depend on how wide the table is.
- Wherever a larger size shows less wood than a smaller one, both figures are flagged. So an estimate can be suspicious.

### Lots
- Every tree of a lot is counted once, at the table's figure for its nearest size, or as having none. A figure is never guessed.
- No total hides what's estimated, suspicious or missing. Wherever one is shown, the estimated and the suspicious volume are beside it, if there are any, and it's called "incomplete" with the number of trees that have no figure.
- A value is always its lot's total times the price that's shown with it, to the nearest 0.01.
- A sealed lot shows exactly what its member saw when sealing it, whatever happens later. That includes its price and value, or that it had none. It can't be changed or reopened, only copied or removed, and it names no felled tree.
- Sealing is refused if the lot has no lines, or if its name, its lines, its price, or a figure or label in its tally differ from what the member saw. Other changes to the table don't matter.
- If anything but the member's own doing on a lot's screen changes its tally or price there, their next try at sealing is stopped once, however old the change is, and whatever they did meanwhile.
- Nobody corrects or removes a line that has changed since they saw it.
- A paste adds all of its lines or none.
- A member has at most 100 lots, and a lot at most 2,000 lines.
- Lots never affect the table or the sizes to measure.

## Other rules
- Names needn't be unique, since a forester gives each one.
- A cell is 4 cm of trunk width by 2 m of height, and volumes are in cubic meters.
- A tree goes in the cell of the nearest size, and one that's exactly halfway goes in the larger.
- With an even number of trees, the middle volume is halfway between the two in the middle. That and each estimate are rounded to the nearest 0.001 m³, and a half goes up.
- A size is larger if it's wider or taller, and neither narrower nor shorter. Equal volumes aren't flagged.
- A tree is 6 to 152 cm wide and 3 to 60 m tall, and holds 0.001 to 100 m³. It can't be felled on a day that hasn't begun anywhere on Earth.
- On any device, a single point or comma in a tree's volume marks its decimals, so 1,255 and 1.255 are the same. A volume with two marks is refused.
- Changing anything about a tree, even its note, is an edit. Saving it unchanged isn't.
- In Review, the figures under "Now" and "If accepted" are each labeled "Suspicious" exactly when the table flags them, or would.
- Excluding a tree takes a reason, which its grower sees. A forester can reverse a decision later.
- A volume under 25% or over 80% of a solid cylinder of the tree's size gets a warning, but isn't refused. That goes by the exact share, though the warning rounds it to a whole percent.
- The table shows the sizes in the measuring plan, and grows to hold any accepted tree outside them. The plan starts at 12 to 56 cm and 10 to 28 m, with 3 trees wanted of each size.
- A size needs measuring if it's suspicious, or if it's in the plan and is estimated, short of trees or blank. A blank only counts if its height is within the plan's ratios to its width, which start at 45 and 100.
- The table prints in bands of 12 widths, narrowest first, one below another, and the last has the widths that are left. Each has its own headings and all the heights. No row is split between sheets, and a band that runs on repeats its headings. On paper a flagged figure also has the word "suspicious".
- A cell copies as its volume with three decimals, then " estimate" if it's estimated, then " suspicious" if it's flagged. A blank copies as nothing, and a height as "16 m". Tabs part the cells, and each row is a line.
- A selection stays on its sizes as the table grows or shrinks. Once one of them has left, Ctrl+C copies nothing and says why, until the member chooses again, even if the size comes back. Chosen heights are still copied if a new width comes between them and the chosen sizes, though only the sizes are then outlined.
- A grower can remove their tree at any time, even once it's been decided on. It then leaves the table, and leaves no trace.
- A search finds a row that has each of its words. As a list writes them, that includes a size on To measure, a size or a volume in the lists of trees, and on My lots a total's volume, "Not sealed" or "Sealed on" and its day.
- The first click on a cell looks it up, however much of the table is in view.
- A lot's name has 1 to 60 characters, isn't all spaces, and needn't be unique. Lots are listed newest first, and a copy is a new, open lot.
- A line has a width and a height, limited as for a felled tree, and a count from 1 to 999, which is 1 if it's left out. Lines stay as typed, in order, and are never merged.
- A pasted line has a width, a height and perhaps a count, parted by tabs or spaces. A point or a comma marks a decimal, and a count has only digits. Tabs part its cells, and a cell with nothing but spaces is empty. An empty cell before a number makes the line bad, even at its start, and one after the last number is ignored. Lines of only tabs and spaces are skipped, and a paste with nothing else is refused. A refused paste keeps its text, and names the first bad line, or else the first that doesn't fit, counting blank lines.
- A tally has a row for each size, narrowest first and then shortest. Its total is the measured and the estimated volume added, and its suspicious trees are among those. An open lot follows the table and its member's price. A sealed one keeps its price, or its having none, and a copy of it has today's table and price.
- Each member has one price per m³, or none, as at the start. They set, change or clear it on My lots. It's from 0.01 to 99,999.99, with at most two decimals, and anything else is refused with a message that says so. No currency is named.
- A typed price is read as the device's language writes numbers, so in English 1,332 is 1332.00. But a point is never read as marking thousands, so 1.332,00 is refused even in German, and has to be typed as 1332,00. Saving an empty field clears the price.
- A value is rounded once, and a half goes up. It's shown with the total and its caveats, on the lot's screen, in the list and on paper, as "Value 1,332.00 at 200.00 per m³". With no price there's no value.
- A change of price is stopped once if the price was changed on another device meanwhile.
- Removing a lot is refused if it has been renamed or sealed, or its lines have changed, since the member saw it.
- A try at sealing is a press of Seal it, so canceling doesn't use up a stop. A stop that's due waits through a visit to other screens, but a reload starts afresh. A name or a line from another device stops a try too.
- The member's own changes on a lot's screen don't stop a seal, unless one was still on its way when they pressed Seal, so that they hadn't seen it. Nor does a tree that leaves the tally on the screen as it was. A size that their own line brings into the tally is taken at the figure that it first shows.
- The day of sealing is the server's time, in the zone of the device that sealed it. It reads the same in any other zone.
- A lot prints on A4 with its name, its member's name, the tally and totals, and the day it was sealed or "Not sealed". Its download has only the tally's rows.
