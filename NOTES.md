# Notes

## Open questions

None.

## Rules that must always hold

### Who may see and do what

One server is for one crew.

| | Sees | Does |
|-|-|-|
| Crew boss | Every day, everyone's pay, and the list of people | Lets people in, sets up days, mobs and rates, and accepts or reopens a day. A boss who takes a stand hands in a tally like any shearer |
| Shearer | The whole sheet of each day that they have a stand on, its rates, and their own pay | Hands in their own counts and their own day total, and leaves notes |
| Farmer | The whole sheet of each day at their farm, but no rates or pay | Adds mobs until a day total is in, enters the size of each finished mob, and leaves notes |
| Someone who has just joined | Their own account | Waits for the boss to give them a role |

- Nobody sees a day that they have no part in, or can tell that it exists, but for this: a shearer learns that a mob on their own sheet has other days, its size, and the one sum that's taken off it. They get none of those days' dates, addresses, people or single counts, in the history or anywhere else.
- The farmer never sees what the crew is paid. The history tells them only that the rates changed, and not even whether anyone's pay did.
- Where the history says how the pay changed, a boss gets everyone's lines, and a shearer only their own.
- Only the boss sees other people's email addresses.

### Whose figures are whose

- Nobody but a shearer can enter, change or clear that shearer's counts or day total. Not even a boss may change one or set it aside. They leave a note instead.
- Nobody can get rid of a shearer's count by taking the shearer off the day, removing the mob or deleting the day.
- Once a shearer has a count for a mob, even 0, or a total for its day, only the boss can rename it, change its kind or remove it. So the farmer can't do that to a count that's worked out from shearers' figures on that same day either. Figures on a linked mob's other days don't stop them.
- While any shearer's day total is in, even 0, nobody but a boss changes which mobs that day has.
- A figure is only saved for the mob as it was when the figure was typed, however the page was left and opened again. If a mob is added, removed, renamed or given another kind meanwhile, its sender has to look again.
- Every figure that's saved is on its day's sheet, and nobody is on a day twice.
- Nobody but the day's farmer can enter, change or clear a mob's size.
- Every change to a day goes in its history, under the name of whoever made it, and the history is never rewritten.
- Nobody but a boss can make more than 1,000 changes and notes in a day, from midnight UTC, since the history is never freed.

### Names

- No change ever gives one name to two people who have a role or are on a sheet. Invited and disabled people count, and so does a day's farmer. Someone who is only waiting doesn't.
- An invitation never changes who is paid for a day, or the role of someone who was already invited.
- Joining is never refused for its name, so a stranger can't learn who is in the crew.

### Working out

- A blank is filled only when it's the sole unknown in a known total: a shearer's day total, a one-day mob's size, or the day's share of a longer mob's.
- Filling goes on until no more blanks can be filled.
- A figure that someone handed in is never replaced by a worked-out one.
- If every figure that was handed in is right, each worked-out count is what that shearer really shore.
- A worked-out figure is marked wherever it's shown, and so is a sum that includes one. The amount by which counts are over or short of a total isn't, unless that's a size that's waiting.

### Accepting

- Only the boss accepts a day, and only as it was on their screen, with its reasoning.
- A day isn't accepted while it has a blank count, a count that would be negative, or a total that its counts don't add up to.
- Nothing on an accepted day changes until the boss reopens it.
- Shearers are paid only for accepted days, at that day's rates, and once for each sheep.
- A shearer's pay when a day was first accepted, plus the differences listed since, is what the statement pays them for that day while it's accepted. That leaves out days whose earlier pay isn't known.
- An entry's amounts never change, whatever happens to the day later.

### Mobs that take several days

- A mob carries on at most one mob, and is carried on by at most one. Until a link is undone, its earlier mob and that mob's day stay, and the two days keep their order and their farmer.
- A link is made or undone by adding or editing the later mob, under the same rules, and never while the mob has a size on any of its days.
- Only a mob's last day takes its size. A size that was typed before the mob's links changed isn't saved until the farmer has looked again.
- The size only fills a blank on a day that's the mob's one open day. That day's share is the size less the mob's counts on all its other days. It's always marked as worked out, and a negative one is a conflict.
- While the size waits for other days, it's a conflict if an open day's known counts for the mob, plus the counts on its accepted days, come to more than it. Other open days' counts are left out.
- No acceptance leaves a mob with more sheep on its accepted days than its size. A day that's already accepted stays so, even if an earlier release let it go over, or the size is then made smaller.
- An accepted day keeps the share that it was accepted with, or stays without one. While a day is accepted with a share, the mob's other days can't be reopened.
- If a day's share appears, changes or goes, a boss who was about to accept it has to look again, even if it's since gone back to what they saw.
- Once all of a mob's days are accepted, its counts over those days add up to its size, if it has one.
- Nothing done on another day changes an accepted day's counts, reasoning or pay.

## Other rules

- A blank means "I don't know", and 0 means "I shore none of that mob".
- Two blanks in one total are never filled from it, even if nothing is left over and both must be 0.
- A missing day total or mob size is never filled in. The sheet shows what the counts add up to, in brackets.
- A day may be accepted without every day total and mob size, so long as every count is known. The boss is told which are missing before accepting.
- "How far it's been checked" names each handed-in count that could alone be wrong with every total still adding up, by shearer and in the sheet's order. It ignores whether a worked-out count would go negative, and a size that's waiting is no total. Where no total is left over, it has one warning in their place. This doesn't block acceptance, and shows on days that were already accepted too.
- The boss may reopen an accepted day, and has to say why. It's left out of pay until it's accepted again.
- When a day is accepted again, its entry has a line for each shearer whose pay differs from when it was last accepted, such as "Mere: $497.00, was $472.00 (+$25.00)". With no lines to show, it says "No change in pay". A first acceptance has neither.
- A shearer reads "No change in pay" when only a crewmate's pay changed. Someone who was taken off a day isn't told that its pay has gone.
- Each of those amounts has its star, and the difference has one if either does. A star that comes or goes isn't a change of pay.
- Someone who was added to the day was on $0.00, and someone who was taken off is now on $0.00. The lines are in the sheet's order, and then come those who were taken off, in the order that they had.
- A line has its shearer's present name. If their invitation has been withdrawn, it has the one that was saved with the amounts.
- If an earlier release reopened a day, its next acceptance tells the crew that the earlier pay isn't known. Later ones have their lines.
- A shearer who hands in nothing can still have their counts worked out from the mobs' sizes. The boss is told so before accepting.
- Shearers' day totals are tried before mobs' sizes, so if the two disagree about a blank, it's filled from the shearer's total and the mob is shown as not adding up. If the shearer's total would make it negative, it's filled from the mob's size, and the shearer's total is shown as not adding up.
- A count, a total or a size is a whole number from 0 to 99,999. A day has up to 40 mobs, each with its own name.
- A farm has one sheet for each date. For two sheds on one farm, give them different names.
- A day can be set up ahead, but takes no figures and no acceptance until its date has begun somewhere on Earth. A day that has passed stays open until it's accepted.
- A mob is paid as grown sheep, lambs or rams, at the day's rate for that kind. Pay is in dollars, with no tax or deductions. A worked-out sheep is paid like any other.
- "Week before" shows the seven days just before a statement's first date, and "Week after" the seven just after its last.
- While a day total is in, the farmer is told to ask the boss for a new mob, even the day's first, and still enters every mob's size. Counts alone don't stop them adding one, and they may again once every total has been cleared.
- A day, a mob or a person's place on a day can only be removed once the figures on it have been cleared by whoever entered them.
- The mobs that are offered to carry on have no size, aren't yet carried on, and are on earlier days with the same farm and farmer. The newest day comes first, with its mobs in their sheet's order. Farms' names are compared as mobs' are.
- Choosing one for a new mob fills in its name and kind, which can be corrected before or after it's added. Linking a mob that's already there leaves its name and kind alone.
- A boss may change a linked day's farm, as to mend its spelling, and the link stays.
- Removing a mob from its last day, or deleting that day, undoes its link.
- A link goes in the later day's history only, and the entry doesn't say which day it's to.
- A change of links doesn't hold up a tally that's being typed. Nor does it hold up a size, if the links are back as they were by the time that it's sent.
- After a reload, Back or a closed tab, unsent counts or sizes are put back, unless their mobs or their sender's saved figures have changed since the typing began. Then they're only quoted, under "This page has changed", even if a press has already pointed that change out.
- While figures are being quoted, a press with nothing newly typed says that nothing new was saved, and to look again.
- If several days' shares rest on a day, the boss is told to reopen the one that was accepted last, and then the next.
- The amount over a waiting size has a star if a count behind it was worked out, on any day. Only while a day is over are its shearers sent the sum for the accepted days.
- A mob that carries on is left out of that day's "Mobs sized". If its size is entered or cleared while a boss is about to accept one of its open days, they have to look again.
- Notes can be left on an accepted day too. A new note, like any change, makes a boss who was about to accept look again. Renaming a person doesn't, and nor does a change that reaches their screen with the answer to a save of their own.
- A shearer is only shown their own pay, but could work out a crewmate's, since the rates are the same for everyone on a day.
- Only a boss can change someone's name. A boss from the start-up settings is called "Crew boss" until they change it under People. If that's taken, they're "Crew boss 2", or the next number that's free.
- People's names are compared as mobs' are, ignoring capitals and the spaces at each end. Accents count.
- Inviting someone under a taken name, renaming someone to one, even a stranger, or letting in someone whose name is taken is refused, with advice. Nothing is saved or mailed.
- An invitation to an address that's already invited, even if they're disabled, is refused unless it has that person's name and role. The boss is told who has the address, in what role, and what to do. Nothing is saved or mailed.
- Sending an invitation again under the name that it has is never refused for that name, and the capitals in a name can always be changed, in that way too. A withdrawn invitation frees its name.
- Data from an earlier release may have two people with one name. People, and a boss's statement that has both, point that out until one is renamed, but the spreadsheet has no warning in it. They're paid apart, and nothing else is held up: they can work, change roles, and be disabled and enabled.
- Someone whose role changes between shearer and farmer keeps the part that they have in each of their days.
- Nothing limits how many strangers can join and wait to be let in. The limit of 1,000 changes still lets an account save a few megabytes a day, until the boss disables it.
- Any boss can demote or disable another. Someone who is disabled can't sign in, and stays on the days that they worked.
