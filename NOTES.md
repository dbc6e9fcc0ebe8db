# Notes

## Rules that must always hold

### Who may see and do what
- Nobody gets an account unless a forester or an admin invites them, apart from an admin who's named in the server's settings. A visitor sees only the forms for signing in, and is told to ask a forester for an invitation.
- A grower sees the table, the volumes behind each cell, and their own trees. They never see whose the other trees are, their notes, or another's tree that hasn't been accepted. Foresters see every tree.
- Only its grower can enter, edit or remove a tree, and only its member can see or change a lot or a price. That goes for foresters and admins too. Another's lot gets the same answer as one that doesn't exist.
- Only a forester can accept or exclude a tree, and only in their own name. It may be their own tree.
- Only a forester can change the measuring plan, and only an admin can give out roles.

### Trees
- A new or edited tree stays out of the table until a forester accepts it, so the table counts only numbers that a forester accepted.
- Each change gives a tree a later revision, and nobody accepts, excludes or removes a tree that has changed since they saw it.
- A new or edited tree was felled on 1900-01-01 or later. One that was saved with an earlier day keeps its status, and can be accepted, excluded or removed, but an edit has to correct the day.
- A grower who has 1,000 trees waiting can't enter another, though they can edit any of theirs.

### The table
- A cell that has accepted trees shows their middle volume. A gap is estimated only on the straight line between the nearest measured cells on both sides of it, at the same height, and any other gap stays blank.
- Wherever a larger size shows less wood than a smaller one, both figures are flagged as suspicious, even an estimate.
- An estimate or a suspicious figure has its label wherever it's shown, printed or copied. In Review, "Now" and "If accepted" have just the labels that the table gives them, or would.
- Neither the measuring plan nor a lot changes or hides a figure, and lots don't affect the sizes to measure.
- A copy has only the figures of the sizes that were chosen.
- Every cell is printed exactly once, at a size that doesn't depend on how wide the table is.

### Lots
- Every tree of a lot is counted once, at the table's figure for its nearest size, or as having none. A figure is never guessed.
- Wherever a total is shown, any estimated and any suspicious volume are beside it. If some trees have no figure, it's called "incomplete", with their number.
- A value is its lot's total times the price that's shown with it, rounded once to the nearest 0.01, where a half goes up. With no price there's no value.
- An open lot follows the table and its member's price. A sealed one shows exactly what its member saw when sealing it, including its price and value or that it had none, and names no felled tree. It can only be removed, or copied to a new, open lot.
- A lot is sealed only if it has lines, and its name, lines, price, figures and labels are the ones that its member saw on pressing Seal. If a lot's screen shows a change to any of those that the member didn't make there, their next try is stopped once, however old the change is and whatever they've done since.
  - A try is a press of Seal it, so Cancel doesn't use up a stop. Nor does a visit to other screens, but a reload starts afresh.
  - A stopped try uses up the stop for every change that the screen has shown by then, whether it came before the question or while that was open. A later change that the member didn't make there stops one more try, even if it puts things back as they were.
  - Their own change stops a try only if it was still on its way when they pressed Seal. A size that their own line brings into the tally is taken at the figure that it first shows.
  - A change to the table that leaves the tally as it was stops nothing.
- Nobody corrects or removes a line, removes a lot, or changes a price, that has changed since they saw it. A lot changes when it's renamed or sealed, or its lines change.
- A paste adds all of its lines or none.
- A member has at most 100 lots, and a lot at most 2,000 lines.

## Other rules

### People
- Names needn't be unique. Whoever invites someone gives their name, which no screen changes once they've joined. The admin from the settings is called "Admin".
- A disabled grower's trees stay, and those that are waiting can be decided on.

### Trees
- A tree is 6 to 152 cm wide and 3 to 60 m tall, and holds 0.001 to 100 m³. It can't be felled on a day that hasn't begun anywhere on Earth.
- On any device, a single point or comma in a volume marks its decimals, so 1,255 and 1.255 are the same. A volume with two marks is refused.
- A volume under 25% or over 80% of a solid cylinder of the tree's size gets a warning, but isn't refused. That goes by the exact share, though the warning rounds it to a whole percent.
- Changing anything about a tree, even its note, is an edit. Saving it unchanged isn't.
- Excluding a tree takes a reason, which its grower sees. A forester can reverse a decision later.
- A grower can remove their tree at any time, even once it's been decided on. It then leaves no trace.

### The table
- A cell is 4 cm of trunk width by 2 m of height. A tree goes in the nearest, and one that's exactly halfway goes in the larger.
- With an even number of trees, the middle volume is halfway between the two in the middle. That and each estimate are rounded to the nearest 0.001 m³, and a half goes up.
- A size is larger if it's wider or taller, and neither narrower nor shorter. Equal volumes aren't flagged.
- The table shows the sizes in the measuring plan, and grows to hold any accepted tree outside them. The plan starts at 12 to 56 cm and 10 to 28 m, with 3 trees wanted of each size.
- A size needs measuring if it's suspicious, or if it's in the plan and is estimated, short of trees or blank. A blank only counts if its height is within the plan's ratios to its width, which start at 45 and 100.
- The first click on a cell looks it up, however much of the table is in view.
- A selection stays on its sizes as the table grows or shrinks. Once one of them has left, Ctrl+C copies nothing and says why, until the member chooses again, even if the size comes back. Chosen heights are still copied if a new width comes between them and the chosen sizes, though only the sizes are then outlined.
- A cell copies as its volume with three decimals, then " estimate" if it's estimated, then " suspicious" if it's flagged. A blank copies as nothing, and a height as "16 m". Tabs part the cells, and each row is a line.
- The table prints in bands of 12 widths, narrowest first, one below another, and the last has the widths that are left. Each has its own headings and all the heights. No row is split between sheets, and a band that runs on repeats its headings. On paper a flagged figure also has the word "suspicious".

### Lots
- A lot's name has 1 to 60 characters, isn't all spaces, and needn't be unique. Lots are listed newest first.
- A line has a width and a height, limited as for a felled tree, and a count from 1 to 999, which is 1 if it's left out. Lines stay as typed, in order, and are never merged.
- A pasted line has a width, a height and perhaps a count, parted by tabs or spaces. A point or a comma marks a decimal, and a count has only digits. Tabs part its cells, and a cell with nothing but spaces is empty. An empty cell before a number makes the line bad, even at its start, and one after the last number is ignored.
- A paste skips lines of only tabs and spaces, and is refused if it has nothing else. A refused paste keeps its text, and names the first bad line, or else the first that doesn't fit, counting blank lines.
- A tally has a row for each size, narrowest first and then shortest. Its total is the measured and the estimated volume added, and its suspicious trees are among those.
- The day of sealing is the server's time, in the zone of the device that sealed it. It reads the same in any other zone.
- A lot prints on A4 with its name, its member's name, the tally and totals, and the day it was sealed or "Not sealed". Its download has only the tally's rows.

### Prices
- A member starts with no price, and sets, changes or clears it on My lots, where saving an empty field clears it too. It's from 0.01 to 99,999.99, with at most two decimals, and anything else is refused with a message that says so. No currency is named.
- A typed price is read as the device's language writes numbers, so in English 1,332 is 1332.00. But a point is never read as marking thousands, so 1.332,00 is refused even in German, and has to be typed as 1332,00.
- A value is shown with the total and its caveats, on the lot's screen, in the list and on paper, as "Value 1,332.00 at 200.00 per m³".

### Lists
- A search finds a row that has each of its words. As a list writes them, that includes a size on To measure, a size or a volume in the lists of trees, and on My lots a total's volume, "Not sealed" or "Sealed on" and its day.
- Printing My lots or To measure gives only the page of the list that's shown.
