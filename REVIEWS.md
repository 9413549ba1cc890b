# Reviews

The owner has settled everything below. The first review's bugs 1 and 2, the second's bug 1, and questions 1, 12 and 13 are fixed. The rest stands as it is, and README.md lists the limits that a user could meet.

## 2027-01-09, of 7ca8d09

I read the server, share/ and the day, pay, set-up and people screens, and then tried these.

- **In scenes, with the real page:** odd counts, rates, dates and names; the spreadsheet; typing while someone else renames, removes or links a mob, or accepts the day; reloads, Back and closed tabs; a lost reply, a late request and no signal; two shearers on one device; and the gaps that README.md and NOTES.md name.
- **On the built server:** strangers, a repeated call, and two bosses demoting each other. Five callers at once made 12,000 random calls on linked days, with 8 kills between rounds. Nothing was lost, no call got a 500, the listed differences always came to the statement's pay, and finished mobs added up.
- **For size:** 300 ordinary days, and 40 mobs carried over 20 days with 12 shearers. The list, the sheet, accepting and the statements each took under 40 ms.

I found nothing wrong in the working out, the sums of pay or who may see what. The people and rates below are those of src/shed.tests.

### Bugs

**1. After a reload, a size that was typed before its mob's links changed is saved with no warning.**

- *Input:* Monday's ewes are accepted with 380, and carried on to Tuesday, where Mere hands in 150 and Tom nothing. Fay types the whole mob's 670 on Tuesday, and doesn't save yet. The boss undoes the link. Fay's page reloads, with 670 still in its box, and she presses "Save sizes".
- *Right answer:* that press is stopped, as it is without the reload. NOTES.md says "A size that was typed before the mob's links changed isn't saved until the farmer has looked again."
- *What it did:* it saved 670 as Tuesday's own size, worked out 520* for Tom, and was ready to accept. Once accepted, it paid him $1,300.00* where he shore 140, for $350.00. Monday's 380 sheep were paid twice.
- It's the same if she goes to Days and then Back, or closes the tab and opens the day again. It also happens the other way: a 600 that was typed for Tuesday alone, before the boss made the link, was saved as the whole mob's, and Tom got 70* and not 450*.

```sh
stet eval src/main.stet <<'END'
(mon, tue) = shed.linked_days(); mon.settle_monday(); tue.enter(mere: "150 ?"); tab = tue.fay.open_tab(tue.path()); tab.type("Ewes", "670")
  tue.link(tue.boss, none); tab.reload(); tab.click("Save sizes"); tue.counts()
END
```

**2. After a reload, a count that was typed before its mob's kind changed is saved with no warning.**

- *Input:* Mere types 120 for Ewes and 80 for Lambs, and doesn't hand them in yet. Fay changes Ewes to be paid as lambs. Mere's page reloads, with both counts still there, and she presses "Hand in tally".
- *Right answer:* that press is stopped, as it is without the reload. NOTES.md says that if a mob is "given another kind meanwhile, its sender has to look again".
- *What it did:* it saved both, and the accepted day paid her $430.00 in place of $472.00. Her form looked just as it had, and only a line in the history told of the change.
- Back and a closed tab do the same. A mob that was added meanwhile doesn't stop the press after a reload either. One that was renamed or removed is handled rightly.

**3. Minor: the amount by which a total is out loses its star.**

- *Input:* Monday's ewes are accepted with 380*, and Fay gives 370 as the whole mob's size on Tuesday.
- *Right answer:* "10*" wherever it's shown, since NOTES.md marks a sum that includes a worked-out count.
- *What it did:* the reasoning says "already have 10* more", but the sheet says "other days 10 over". Likewise counts of 120* and 90 against a size of 200 are "10 over" in both places.

### For the owner to decide

I saw each of these happen. They follow the rules as written, but could hurt someone. The worst come first.

1. **Should a day be accepted with more sheep than its whole mob has?** With Monday still open, Tuesday's 500 and 400 were accepted and paid, though Tuesday has the mob's size as 670. The boss was only told that they "haven't been checked". SPEC.md says that a conflicting result blocks acceptance.
2. **Should moving a paid day to another week say so in the pay?** A day that paid $826.00 on March 1 was reopened, dated March 8 and accepted. Its entry says "No change in pay", and the next week's statement has the $826.00 with no warning, so it could be paid twice.
3. **Should a day that was once accepted be deletable?** After it's reopened and its figures are cleared, deleting it takes its history and earlier pay too, so nothing shows who was overpaid. The question only says "Its mobs and notes go too."
4. **Should the farmer read why a day was reopened?** The boss has to give a reason, and isn't told who reads it. Fay read "Lambs should be $2.20, not $2.15".
5. **Should a shearer's sheet and form show each mob's kind?** They don't, so one who didn't read the history can't tell that Ewes is paid as lambs until their pay shows.
6. **What happens when a shearer has left with a wrong count in?** The day can't be accepted, so nobody is paid for it, and no boss can get past that.
7. **Should a boss's own note let a change through unread?** Mere changed 120 to 190 just before the boss sent a note. The new count came with its answer, and Accept then went through at the first press.
8. **Are names that look the same one name?** "Tom B" was let in again with two spaces, and "Tom" with an invisible soft hyphen. The set-up form then has two boxes that read alike. "O'Neill's" and "O’Neill’s", as a phone types it, each got a sheet for one date.
9. **Should renaming leave a trace?** A boss swapped Mere's and Tom's names in three steps. The accepted day then paid "Tom" her $472.00, and its history had no new entry.
10. **Should the spreadsheet warn of two Toms from earlier data?** It lists both as "Tom", and whoever does the wages sees only that.
11. **Should joining be limited?** One caller joined as 60 strangers in a row, and each waits on the boss's list.

NOTES.md's two open questions are as it describes them. A shearer who was taken off a paid day just finds "No days were accepted for these dates", and their crewmate reads "No change in pay".

## 2027-01-09, a second review, of 16cd51f

The code is as it was for the review above, so I looked where that didn't, and tried these.

- **In Chromium, against the built server:** printing, a phone's statement, statements with up to 70 shearers, five time zones and languages, typing during a slow save or before the page's script has come, and Back after signing out.
- **In scenes:** pay periods that aren't Monday to Sunday, invitations sent twice, two bosses in one set-up form, decimal commas, a session that ends during typing, a hidden tab, and what the reasoning says of a wrong count.
- **Upgrades:** I built 916959d, dc32c9d and 44b6e3b, saved accepted and reopened days with each, and started this release on them with a page still open. The statements were the same, the changes in pay were right, and going back was refused.
- **Running it:** a mail relay that's down or refuses an address, a second server on the same folder, a saved file cut short, and ADMIN_EMAIL set to a member's address. Nothing was lost without warning.
- **For size:** ten years, with 2,700 days. The list and a year's statement each took the server under 0.1 s, and a statement for all ten showed in 1.3 s.

I found no wrong count or sum, and nothing that reaches someone who shouldn't see it.

### Bugs

**1. "Week before" and "Week after" skip days, unless the statement runs from Monday to Sunday.**

- *Input:* a crew is paid from Sunday to Saturday, and has $826.00 accepted for Monday, March 1. The boss shows March 7 to 13, and presses "Week before".
- *Right answer:* a week that ends on March 6, with the $826.00. A boss who steps through the weeks has to come to every accepted day.
- *What it did:* it showed February 22 to 28, and "No days were accepted for these dates." March 1 to 6 were passed over, and only the dates on the screen show that.
- Likewise "Week after" went from Thursday, February 18 to 24, to March 1 to 7. An accepted day on February 25 was in neither statement, so wages done from them would leave it unpaid.

```sh
stet eval src/main.stet <<'END'
s = shed.settled_shed(); s.accept(); tab = s.boss.open_tab("/pay?from=2027-03-07&to=2027-03-13"); tab.click("Week before"); tab.address()
END
```

**2. A printed sheet loses its last columns.**

- *Input:* Fay prints an accepted day on upright A4, from Chromium. It has Mere and Tom, and ten mobs: Two-tooth ewes, Mixed-age ewes, Works lambs, Hoggets, Wethers, Cull ewes, Stud ewes, Ram lambs, Ewe lambs and Rams.
- *Right answer:* every count and total is on the paper. A day may have 40 mobs, and site/src/day_screen.css says that "A printout is for the farmer's records".
- *What it did:* it printed one page, with the sheet cut off after Ram lambs and a picture of a scroll bar under it. The columns for Ewe lambs, Rams and the day totals were missing, and so was the total for the whole day.
- With the first eight of those mobs, each day total was cut off within its first digit. Seven fit.

**3. Minor: on a linked mob, the farmer can change the kind of a count that's worked out from shearers' figures.**

- *Input:* Monday's ewes are accepted with Mere's 200 and Hemi's 180*, and carried on to Tuesday. Tom is alone there, and hands in nothing. Fay gives the size as 670, so he has 290*, for $725.00*. She then changes Tuesday's Ewes to be paid as lambs.
- *Right answer:* she's refused. NOTES.md says that the farmer can't change the kind of "a count that's worked out from a shearer's figures", and his 290* comes from Mere's and Hemi's.
- *What it did:* it saved the change, and the accepted day paid him $623.50*. If the rule is only meant to cover figures on the same day, it's NOTES.md that's wrong.

```sh
stet eval src/main.stet <<'END'
mon = shed.monday_shed(); mon.settle_monday(); tue = mon.on_march(2); tue.set_up(setup.Setup { ..tue.setup, shearers: [copy tue.setup.shearers[1]] })
  tue.carry_on(mon); tue.enter(fay: "670"); tue.edit_mob(tue.fay, 0, "Ewes", :lambs); tue.accept(); tue.day().pay.map(it => it.pay())
END
```

**4. Minor: a new day starts from another boss's rates, and says that they're your own.**

- *Input:* the first boss sets up Glenorchy at $2.50, $2.15 and $5.00. Ann, a second boss, then sets up Kinloch at $1.90, $1.70 and $4.00. The first boss opens "New day".
- *Right answer:* Glenorchy's set-up, since the form says "This starts from the last day that you set up." Or else it says whose day that was.
- *What it did:* it had Kinloch and Ann's rates under those words.

### For the owner to decide

I saw each of these happen too, and they're numbered on from those above. The worst come first.

12. **Should inviting someone rename whoever was already invited at that address?** Hemi was invited at a family's address, never used his link, and had $354.00* on an accepted day. The boss then invited Wiremu at the same address, and was told only "The invitation is on its way." Hemi was gone from People, and the spreadsheet paid his $354.00 to Wiremu. The role is replaced too: sending a farmer's invitation again, with the role left as the form had it, made her a shearer.
13. **Should the boss be told when no total can check a count?** Mere's total is 200, Tom's is 150, and the sizes are 210 and 140. The only count that's handed in is Mere's ewes. Whether she gave 70, 120 or 190, every total said "adds up", and "How far it's been checked" said "The counts also agree with the mob size for Lambs, which no step used." Her pay went from $454.50* to $496.50*, at Tom's cost. That size only checks the other totals, but the boss isn't told that "a wrong figure wouldn't show", as they are when no total is left over.
14. **What happens when a farmer has left with a wrong size in?** It's question 6 again, for someone who isn't in the crew. With Fay disabled and her 211 against counts of 210, giving the day another farmer was refused, so nobody can be paid for it unless she comes back.
15. **Should the boss hear that an invitation couldn't be sent?** The relay refused an address, and only the server's log said so. People still had them as invited, like anyone else.

One small thing that I didn't count: on a slow connection, a browser's first visit to a day emptied the counts that were typed before the script came, and quoted them under "This page has changed", though nothing had. I only saw it with the browser in UTC or London.
