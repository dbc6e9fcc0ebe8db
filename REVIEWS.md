# Reviews

Of the six bugs in these two reviews, five have since been fixed. The owner has kept the refusal of a price such as 1.332,00, and the other points as they are.

## 2027-01-08, of commit 837cef3
There are two small bugs. I found no wrong figure or value, no lost data and no leak.

### Bugs
Both start from the ticket's cases, with Ann's open lot North ridge, whose total is 6.660 m³.

1. **A seal isn't always stopped after someone else has changed the tally or the price.**
   - Input: Ann has the lot open on a slow connection, and adds the line 20 16. While that's on its way, a forester accepts a tree of 40 cm × 16 m with 1.000. Five seconds later she presses Seal, and Seal it. In a scene, `tab.set_network(:late_request(2s))` gives the delay.
   - Right answer: the seal is stopped once. NOTES.md says so of any change "by anything but the member's own doing there", and a seal can't be undone.
   - What it did: it sealed at the first try, at 10.100 m³, where her own line would have made 6.900. The new total was on her screen, but nothing told her that more than her line had changed it.
   - It also seals at the first try if her price is changed on another device just as she adds a line. And it does with no race at all, if the tree is accepted, 11 minutes pass, and she removes line 1 and then seals.

2. **A good price is refused if it's written with German thousands.**
   - Input: on a device that's set to German, Ann types 1.332,00 as her price.
   - Right answer: 1332.00 is saved. NOTES.md says that a price "is read as the device's language writes numbers", and in English 1,332.00 is saved.
   - What it did: it refused it with "Enter a price from 0.01 to 99,999.99, with at most two decimals", though it meets that rule. It also refuses 1.332, and the message's own 99,999.99. It takes 1332,00.

### For the owner to decide
- On a device that's set to English, the price 85,555 is saved as 85555.00, as NOTES.md intends. So someone who writes a decimal comma and slips in a third decimal gets a thousand times the value, with no question, while 85.555 is refused. Should it be refused too, as a tree's volume of 1,250 is, because it "could be two numbers"?
- A lot that was sealed with no price never shows a value, and its copy gets today's table along with today's price. So there's no way to value the sealed figures later. This is part of the open question in NOTES.md.
- Once someone has joined, no screen corrects their name, and the admin from the settings is called "Admin" for good. That name is on the lots that they seal for a buyer.
- Printing My lots gives only the page of the list that's shown, which was 25 of 99 lots. A single lot is what has a Print button.

### What I tried
All of it was on the built server or in scenes, and Chromium was the only browser.
- **Figures:** 25 growing tables, with their estimates and flags, and a lot's total on each, against a separate model with exact fractions.
- **Input:** about 20 odd pastes, such as a leading tab, invisible spaces and commas. Prices, volumes and lookups typed in English, German, French and Japanese, and bad prices sent straight to the server. Bad addresses, and sealing at UTC+14 and UTC−12.
- **Strangers:** another's lot as a grower, a forester, an admin and a visitor. A forester inviting or withdrawing existing members and an admin. ADMIN_EMAIL set to a member's address. A half-typed price left behind at signing out.
- **Twice, and at once:** double clicks, double taps and a held key on Remove line, and double clicks on Accept. Eight pastes at once at the limit on lines, 130 new lots from eight callers, stale corrections and prices, Back during a question, and random steps on six screens.
- **Restarts:** a kill during pastes, which kept each one that was answered, and a journal cut short, which the server refused to open.
- **Size:** 15,000 accepted trees in all 1,073 cells, and 98 sealed lots of 2,000 lines. Each of seven screens opened within 1.5 s.

## 2027-01-08, a second review, of commit b4082e1
This looked where the first didn't, and found four small bugs. None loses data, leaks any, or saves a wrong figure. The code hasn't changed, so the two bugs above are still open.

### Bugs
Each starts with the ticket's three accepted trees: 20 cm × 16 m with 0.240, 32 cm × 16 m with 0.600, and 24 cm × 18 m with 0.300.

1. **If the table gains a narrower column, the selection moves to other sizes, and those are copied.**
   - Input: Ann clicks 24 cm × 16 m, and shift-clicks 32 cm × 16 m. A forester accepts a tree of 8 cm × 10 m with 0.025. Two seconds later Ann presses Ctrl+C.
   - Right answer: "0.360 estimate suspicious", "0.480 estimate" and "0.600". Those are the cells that she chose, and none has changed.
   - What it did: it copied "0.240", "0.360 estimate suspicious" and "0.480 estimate", which are 20 to 28 cm. The selection's outline had moved, but there was no notice, and a copy has no widths to check it by. With only 24 cm chosen, it copied "0.240" while the lookup still showed 0.360.

2. **The review queue shows and prints a suspicious figure with no label.**
   - Input: Ann enters 24 cm × 18 m with 0.500. A forester opens Review, and prints it from the browser.
   - Right answer: the cell's present 0.300 is called suspicious, as it is in the table. NOTES.md says that a suspicious figure "never loses its label, on paper or when copied".
   - What it did: it printed "Now 0.300 m³ from 1 tree", "If accepted 0.400 m³ from 2 trees" and "It would raise no flag". The word "suspicious" is nowhere on the sheet, so the forester can't tell that the cell is flagged, or that this tree would clear it.

3. **Where a comma marks a decimal, a volume of 1 m³ or more is refused if it has its usual three decimals.**
   - Input: on a device that's set to French, Swedish, German or Spanish, Ann enters 40 cm × 20 m with the volume 1,255.
   - Right answer: 1.255 is saved. It's within a tree's limits, 0,425 and 1,25 are saved there, and the other reading, 1255, is over the limit of 100.
   - What it did: it refused it with "That could be two numbers. Write 1255 or 1,2550." In German and Spanish it refuses 1.255 too. So a German grower can't correct the edit form's own 1.250 to 1.255 with either mark. Adding a fourth decimal works.

4. **Searching for a size as the list writes it finds nothing.**
   - Input: on To measure, whose first row is "24 cm × 16 m", Ann searches for that, or for "24 cm".
   - Right answer: that row is found, since it has those very words.
   - What it did: it said "No results", as if that size weren't wanted. "24 16" finds it. My trees does the same for a tree's "40.0 cm × 20.0 m" or "1.255 m³", and My lots finds no lot by "Not sealed" or its total.

### For the owner to decide
- If the mail relay refuses an invitation's address, only the server's log says so. Inviting succeeds, so the forester isn't told that no link went out.
- Printing To measure gives only the page that's shown, which was 25 of 60 sizes, though it's a list to take to the forest.
- Dragging across the table's cells selects only the first. Shift with a click or an arrow key selects a block, but the page doesn't say so. Ctrl+Insert copies nothing, and nor did Ctrl+C as a Russian keyboard sends it.
- In English, the lookup erases a width of 20,5 or 20.55 when the field is left, and doesn't say why. A paste takes 20,5.

### What I tried
All of it was on the built server, with Chromium as the only browser and no real phone.
- **Accounts:** two admins demoting each other at once, 150 times, which always left one. Old links and sessions after a second invitation, a new password or being disabled. A stranger asking to reset an invited address, odd addresses, and a restart after the first admin was demoted and had changed their password.
- **Open screens:** being demoted or disabled, another member's session taking over the browser, Back after signing out, and requests from another site. Two edits of the plan, and a lot sealed or changed elsewhere while it's being corrected or removed. Typing the next line or tree on a slow connection, where any missed keys were reported.
- **Mail:** a relay on this machine that refused, deferred or stalled on some addresses among good ones, and a kill while it was down. The good ones arrived, and a withdrawn invitation didn't.
- **Input:** volumes in six languages, felling days in six time zones, years of five digits, markup and invisible characters in a lot's name, and clearing a price over bad text.
- **The table and paper:** copying by mouse and keys as the table grows, the lookup as it shrinks, printing in dark mode, and a forester's screens at a width of 360.
- **Storage:** a file size limit reached during saves, which kept exactly the 402 lines that were answered, and a second server on the same data, which waited.
- **Size:** 149,769 suspicious pairs opened in 0.8 s. With 15,000 trees and 18 screens following changes, adding a line took about 0.1 s and Accept about 1 s.
- **Not tried:** backing up and restoring, since this copy of Stet couldn't make out/backup. `stet release` passed.
