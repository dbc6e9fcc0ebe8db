# Reviews

## 2027-01-08, of commit 837cef3
There are two small bugs. I found no wrong figure or value, no lost data and no leak.

### Bugs
Both start from the ticket's cases, with Ann's open lot North ridge, whose total is 6.660 m³.

1. **A seal isn't always stopped after someone else has changed the tally or the price.**
   - Input: Ann has the lot open on a slow connection, and adds the line 20 16. While that's on its way, a forester accepts a tree of 40 cm × 16 m with 1.000. Five seconds later she presses Seal, and Seal it. In a scene, `tab.set_network(:late_request(2s))` gives the delay.
   - Right answer: the seal is stopped once. NOTES.md says so of any change "by anything but the member's own doing there", and a seal can't be undone.
   - What it did: it sealed at the first try, at 10.100 m³, where her own line would have made 6.900. The new total was on her screen, but nothing told her that more than her line had changed it.
   - It also seals at the first try if her price is changed on another device just as she adds a line. And it does with no race at all, if the tree is accepted, 11 minutes pass, and she removes line 1 and then seals.

2. **A good price is refused if it's written with German thousands.**
   - Input: on a device that's set to German, Ann types 1.332,00 as her price.
   - Right answer: 1332.00 is saved. NOTES.md says that a price "is read as the device's language writes numbers", and in English 1,332.00 is saved.
   - What it did: it refused it with "Enter a price from 0.01 to 99,999.99, with at most two decimals", though it meets that rule. It also refuses 1.332, and the message's own 99,999.99. It takes 1332,00.

### For the owner to decide
- On a device that's set to English, the price 85,555 is saved as 85555.00, as NOTES.md intends. So someone who writes a decimal comma and slips in a third decimal gets a thousand times the value, with no question, while 85.555 is refused. Should it be refused too, as a tree's volume of 1,250 is, because it "could be two numbers"?
- A lot that was sealed with no price never shows a value, and its copy gets today's table along with today's price. So there's no way to value the sealed figures later. This is part of the open question in NOTES.md.
- Once someone has joined, no screen corrects their name, and the admin from the settings is called "Admin" for good. That name is on the lots that they seal for a buyer.
- Printing My lots gives only the page of the list that's shown, which was 25 of 99 lots. A single lot is what has a Print button.

### What I tried
All of it was on the built server or in scenes, and Chromium was the only browser.
- **Figures:** 25 growing tables, with their estimates and flags, and a lot's total on each, against a separate model with exact fractions.
- **Input:** about 20 odd pastes, such as a leading tab, invisible spaces and commas. Prices, volumes and lookups typed in English, German, French and Japanese, and bad prices sent straight to the server. Bad addresses, and sealing at UTC+14 and UTC−12.
- **Strangers:** another's lot as a grower, a forester, an admin and a visitor. A forester inviting or withdrawing existing members and an admin. ADMIN_EMAIL set to a member's address. A half-typed price left behind at signing out.
- **Twice, and at once:** double clicks, double taps and a held key on Remove line, and double clicks on Accept. Eight pastes at once at the limit on lines, 130 new lots from eight callers, stale corrections and prices, Back during a question, and random steps on six screens.
- **Restarts:** a kill during pastes, which kept each one that was answered, and a journal cut short, which the server refused to open.
- **Size:** 15,000 accepted trees in all 1,073 cells, and 98 sealed lots of 2,000 lines. Each of seven screens opened within 1.5 s.
