# Notes

## Rules that must always hold

### Who may see and do what

One server is for one crew.

| | Sees | Does |
|-|-|-|
| Crew boss | Every day, everyone's pay, and the list of people | Lets people in and renames them, sets up days, mobs and rates, and accepts or reopens a day. A boss who takes a stand hands in a tally like any shearer |
| Shearer | The whole sheet of each day that they have a stand on, its rates, and their own pay | Hands in their own counts and their own day total, and leaves notes |
| Farmer | The whole sheet of each day at their farm, but no rates or pay | Lists the mobs, enters the size of each finished mob, and leaves notes |
| Someone who has just joined | Their own account | Waits for the boss to give them a role |

- Nobody sees a day that they have no part in, or can tell that it exists, but for this: a shearer learns that a mob on their own sheet has other days, its size, and the one sum that's taken off it. While the size is waiting, they only get that sum if their day goes over. They get none of those days' dates, addresses, people or single counts, in the history or anywhere else.
- The history shows a boss everyone's changes in pay, and a shearer only their own. It tells the farmer only that the rates changed, and not even whether anyone's pay did.
- Only the boss sees other people's email addresses.

### Whose figures are whose

- Nobody but a shearer can enter, change or clear that shearer's counts or day total, and nobody but the day's farmer a mob's size. Not even a boss may change one or set it aside.
- A day, a mob or a person's place on a day can only be removed once its figures have been cleared by whoever entered them.
- Only a boss can change a mob that shearers' figures on its own day cover, even figures of 0. A count stops the farmer renaming or removing its mob, or changing its kind. A day total does that for every mob of its day, and stops them adding one, even the day's first. They're told to ask the boss, until those figures are cleared.
- Every figure that's saved is on its day's sheet, and nobody is on a day twice.
- Every change to a day goes in its history, under the name of whoever made it. The history is never rewritten, and nor are the amounts of pay in it.
- Nobody but a boss can make more than 1,000 changes and notes in a day, from midnight UTC, since the history is never freed.

### Having to look again

- A figure is only saved for the mobs as they were when it was typed, however the page was left and opened again. Its sender has to look again if a mob has been added, removed, renamed or given another kind, and for a size, if a mob's links are no longer the same.
- A boss only accepts a day as it was on their screen, with its reasoning. They have to look again after any change or note on that day, and when a linked mob's size is entered or cleared. They also have to if the day's share appears, changes or goes, even if it's since gone back to what they saw. Renaming a person doesn't count, and nor does a change that reaches their screen with the answer to a save of their own.

### Names and invitations

- No change ever gives one name to two people who have a role or are on a sheet. Invited and disabled people count, and so does a day's farmer, but someone who is only waiting doesn't. So inviting someone under a taken name, renaming anyone to one, or letting in someone who has one is refused, with advice, and nothing is saved or mailed. People can always keep their own name and change its capitals, and a withdrawn invitation frees its name.
- An invitation never changes who is paid for a day, or anyone's role. One to an address that's already invited, even if they're disabled, only goes through with that person's name and role, though it can change the name's capitals. Otherwise the boss is told who has the address, in what role, and what to do, and nothing is saved or mailed.
- Joining is never refused for its name, so a stranger can't learn who is in the crew.

### Working out

- A blank is filled only when it's the sole unknown in a known total: a shearer's day total, a one-day mob's size, or the day's share of a longer mob's. Two blanks in one total aren't filled from it, even if both must be 0.
- Filling goes on until no more blanks can be filled.
- A figure that someone handed in is never replaced by a worked-out one.
- If every figure that was handed in is right, each worked-out count is what that shearer really shore.
- A worked-out figure is marked wherever it's shown, and so is any sum of sheep or pay that includes one. The amount by which counts are over or short of a total isn't, unless that's a size that's waiting.

### Accepting and pay

- A day isn't accepted while it has a blank count, a count that would be negative, a total that its counts don't add up to, or a waiting size that it goes over.
- Nothing on an accepted day changes until the boss reopens it, apart from its notes. Nothing done on another day changes its counts, reasoning or pay.
- Shearers are paid only for accepted days, at that day's rates, and once for each sheep.
- A shearer's pay when a day was first accepted, plus the differences listed since, is what the statement pays them for that day while it's accepted. That leaves out days whose earlier pay isn't known.

### Mobs that take several days

- A mob carries on at most one mob, and is carried on by at most one. Until a link is undone, its earlier mob and that mob's day stay, and the two days keep their order and their farmer.
- A link is made or undone by adding or editing the later mob, under the same rules, and never while the mob has a size on any of its days.
- Only a mob's last day takes its size, which only fills a blank on a day that's the mob's one open day. That day's share is the size less the mob's counts on all its other days. It's always marked as worked out, and a negative one is a conflict.
- While the size waits for other days, it's a conflict if an open day's known counts for the mob, plus the counts on its accepted days, come to more than it. Other open days' counts are left out.
- No acceptance leaves a mob with more sheep on its accepted days than its size, and once they're all accepted, its counts add up to any size that it has. A day that's already accepted stays so, even if an earlier release let it go over, or the size is then made smaller.
- An accepted day keeps the share that it was accepted with, or stays without one. While it has a share, the mob's other days can't be reopened.

## Other rules

### Days and figures

- A count, a total or a size is a whole number from 0 to 99,999. A day has up to 40 mobs, each with its own name.
- A farm has one sheet for each date. For two sheds on one farm, give them different names.
- The names of people, mobs and farms are compared ignoring capitals and the spaces at each end. Accents count.
- A day can be set up ahead, but takes no figures and no acceptance until its date has begun somewhere on Earth. A day that has passed stays open until it's accepted.
- After a reload, Back or a closed tab, unsent counts or sizes are put back, unless their mobs or their sender's saved figures have changed since the typing began. Then they're only quoted, under "This page has changed", even if a press has already pointed that change out. While they're quoted, a press with nothing newly typed says that nothing new was saved, and to look again.

### The reasoning

- Shearers' day totals are tried before mobs' sizes, so if the two disagree about a blank, it's filled from the shearer's total and the mob is shown as not adding up. If the shearer's total would make it negative, it's filled from the mob's size, and the shearer's total is shown as not adding up.
- A missing day total or mob size is never filled in, and the sheet shows what its counts add up to, in brackets. The day can still be accepted once every count is known, even if a shearer has handed in nothing. The boss is first told what's missing.
- "How far it's been checked" names each handed-in count that could alone be wrong with every total still adding up, by shearer and in the sheet's order, on open and accepted days alike. It ignores whether a worked-out count would go negative, and a size that's waiting is no total. Where no total is left over, it has one warning in their place.

### Pay

- A mob is paid as grown sheep, lambs or rams, at the day's rate for that kind. Pay is in dollars, with no tax or deductions. The rates are the same for everyone on a day, so a shearer could work out a crewmate's pay.
- "Week before" shows the seven days just before a statement's first date, and "Week after" the seven just after its last.
- A boss who reopens a day has to say why. When it's accepted again, its entry has a line for each shearer whose pay differs, or else says "No change in pay". A star that comes or goes is no change, and a difference has a star if either amount does. If an earlier release reopened the day, that one entry tells the crew that the earlier pay isn't known.
- In those lines, someone who was added to the day was on $0.00, and someone who was taken off is now on $0.00. They're in the sheet's order, and then come those who were taken off, in the order that they had. Each has its shearer's present name, or the one that was saved with the amounts if their invitation has been withdrawn.

### Links

- The mobs that are offered to carry on have no size, aren't yet carried on, and are on earlier days with the same farm and farmer. The newest day comes first, with its mobs in their sheet's order. Choosing one only fills in the name and kind of a new mob, and those can be corrected.
- A link stays if a boss changes either day's farm, as to mend its spelling. It's undone if the mob is removed from its last day, or that day is deleted.
- A link goes in the later day's history only, and the entry doesn't say which day it's to.
- A mob that carries on is left out of that day's "Mobs sized".
- If several days' shares rest on a day, the boss is told to reopen the one that was accepted last, and then the next.

### People

- A boss from the start-up settings is called "Crew boss" until they're renamed under People. If that's taken, they're "Crew boss 2", or the next number that's free.
- Data from an earlier release may have two people with one name. They're paid apart and aren't held up. People, and a boss's statement that has both, point that out until one is renamed.
- Someone whose role changes between shearer and farmer keeps the part that they have in each of their days.
- Any boss can demote or disable another. Someone who is disabled can't sign in, and stays on the days that they worked. Until then, an account can save a few megabytes a day.
