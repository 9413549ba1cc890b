# Reviews

## 2027-01-09, of 7ca8d09

I read the server, share/ and the day, pay, set-up and people screens, and then tried these.

- **In scenes, with the real page:** odd counts, rates, dates and names; the spreadsheet; typing while someone else renames, removes or links a mob, or accepts the day; reloads, Back and closed tabs; a lost reply, a late request and no signal; two shearers on one device; and the gaps that README.md and NOTES.md name.
- **On the built server:** strangers, a repeated call, and two bosses demoting each other. Five callers at once made 12,000 random calls on linked days, with 8 kills between rounds. Nothing was lost, no call got a 500, the listed differences always came to the statement's pay, and finished mobs added up.
- **For size:** 300 ordinary days, and 40 mobs carried over 20 days with 12 shearers. The list, the sheet, accepting and the statements each took under 40 ms.

I found nothing wrong in the working out, the sums of pay or who may see what. The people and rates below are those of src/shed.tests.

### Bugs

**1. After a reload, a size that was typed before its mob's links changed is saved with no warning.**

- *Input:* Monday's ewes are accepted with 380, and carried on to Tuesday, where Mere hands in 150 and Tom nothing. Fay types the whole mob's 670 on Tuesday, and doesn't save yet. The boss undoes the link. Fay's page reloads, with 670 still in its box, and she presses "Save sizes".
- *Right answer:* that press is stopped, as it is without the reload. NOTES.md says "A size that was typed before the mob's links changed isn't saved until the farmer has looked again."
- *What it did:* it saved 670 as Tuesday's own size, worked out 520* for Tom, and was ready to accept. Once accepted, it paid him $1,300.00* where he shore 140, for $350.00. Monday's 380 sheep were paid twice.
- It's the same if she goes to Days and then Back, or closes the tab and opens the day again. It also happens the other way: a 600 that was typed for Tuesday alone, before the boss made the link, was saved as the whole mob's, and Tom got 70* and not 450*.

```sh
stet eval src/main.stet <<'END'
(mon, tue) = shed.linked_days(); mon.settle_monday(); tue.enter(mere: "150 ?"); tab = tue.fay.open_tab(tue.path()); tab.type("Ewes", "670")
  tue.link(tue.boss, none); tab.reload(); tab.click("Save sizes"); tue.counts()
END
```

**2. After a reload, a count that was typed before its mob's kind changed is saved with no warning.**

- *Input:* Mere types 120 for Ewes and 80 for Lambs, and doesn't hand them in yet. Fay changes Ewes to be paid as lambs. Mere's page reloads, with both counts still there, and she presses "Hand in tally".
- *Right answer:* that press is stopped, as it is without the reload. NOTES.md says that if a mob is "given another kind meanwhile, its sender has to look again".
- *What it did:* it saved both, and the accepted day paid her $430.00 in place of $472.00. Her form looked just as it had, and only a line in the history told of the change.
- Back and a closed tab do the same. A mob that was added meanwhile doesn't stop the press after a reload either. One that was renamed or removed is handled rightly.

**3. Minor: the amount by which a total is out loses its star.**

- *Input:* Monday's ewes are accepted with 380*, and Fay gives 370 as the whole mob's size on Tuesday.
- *Right answer:* "10*" wherever it's shown, since NOTES.md marks a sum that includes a worked-out count.
- *What it did:* the reasoning says "already have 10* more", but the sheet says "other days 10 over". Likewise counts of 120* and 90 against a size of 200 are "10 over" in both places.

### For the owner to decide

I saw each of these happen. They follow the rules as written, but could hurt someone. The worst come first.

1. **Should a day be accepted with more sheep than its whole mob has?** With Monday still open, Tuesday's 500 and 400 were accepted and paid, though Tuesday has the mob's size as 670. The boss was only told that they "haven't been checked". SPEC.md says that a conflicting result blocks acceptance.
2. **Should moving a paid day to another week say so in the pay?** A day that paid $826.00 on March 1 was reopened, dated March 8 and accepted. Its entry says "No change in pay", and the next week's statement has the $826.00 with no warning, so it could be paid twice.
3. **Should a day that was once accepted be deletable?** After it's reopened and its figures are cleared, deleting it takes its history and earlier pay too, so nothing shows who was overpaid. The question only says "Its mobs and notes go too."
4. **Should the farmer read why a day was reopened?** The boss has to give a reason, and isn't told who reads it. Fay read "Lambs should be $2.20, not $2.15".
5. **Should a shearer's sheet and form show each mob's kind?** They don't, so one who didn't read the history can't tell that Ewes is paid as lambs until their pay shows.
6. **What happens when a shearer has left with a wrong count in?** The day can't be accepted, so nobody is paid for it, and no boss can get past that.
7. **Should a boss's own note let a change through unread?** Mere changed 120 to 190 just before the boss sent a note. The new count came with its answer, and Accept then went through at the first press.
8. **Are names that look the same one name?** "Tom B" was let in again with two spaces, and "Tom" with an invisible soft hyphen. The set-up form then has two boxes that read alike. "O'Neill's" and "O’Neill’s", as a phone types it, each got a sheet for one date.
9. **Should renaming leave a trace?** A boss swapped Mere's and Tom's names in three steps. The accepted day then paid "Tom" her $472.00, and its history had no new entry.
10. **Should the spreadsheet warn of two Toms from earlier data?** It lists both as "Tom", and whoever does the wages sees only that.
11. **Should joining be limited?** One caller joined as 60 strangers in a row, and each waits on the boss's list.

NOTES.md's two open questions are as it describes them. A shearer who was taken off a paid day just finds "No days were accepted for these dates", and their crewmate reads "No change in pay".
