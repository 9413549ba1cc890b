# Shearing Tally

This is a web app for a shearing crew, which recovers the counts that its shearers have lost.

Shearers are paid by the sheep. Each one hands in how many they shore from each *mob*, which is a separate group of sheep, and their total for the day. The farmer enters the size of each finished mob. The app fills every blank that subtraction can settle, marks it with a star, and shows its reasoning. Once nothing is blank and nothing conflicts, the crew boss accepts the day, and it goes on the crew's pay statements.

## Try a day's shearing

You need Stet and a browser. You'll play the boss, a farmer and two shearers in turn.

1. **Start the server** from this folder, and wait until it prints `ready 8080`. It saves everything in data/.

       ADMIN_EMAIL=you@example.com ADMIN_PASSWORD=a-long-password stet run

2. **Sign in** at http://127.0.0.1:8080 with that address and password, which make you the crew boss.
3. **Invite three people** under People. Invite Fay at fay@example.com as a farmer. Then invite Mere at mere@example.com and Tom at tom@example.com as shearers. No mail is set up, so the server prints each person's link in its terminal.
4. **Set up the day.** Under Days, press "New day". Keep today's date, name the farm Glenorchy, choose Fay, and tick Mere and Tom. Pay 2.50 for grown sheep, 2.15 for lambs and 5.00 for rams, and press "Open the sheet".
5. **Be Fay, and list the mobs.** Open her link, choose a password, press "Sign in with it" and sign in as her. Open Glenorchy, and add a mob called Ewes that's paid as grown sheep, and one called Lambs that's paid as lambs. Give their sizes as 210 and 140, and press "Save sizes".
6. **Be Mere, who has lost a count.** Sign in by her link in the same way, and open Glenorchy. Enter 120 for Ewes and 200 as her total for the day. Leave Lambs blank, since a blank means "I don't know" and 0 means "I shore none". Press "Hand in tally", and her lambs are worked out as 80\*.
7. **Be Tom.** Sign in by his link, and hand in 90 ewes, 60 lambs and a total of 150. The sheet now reads as below, and the reasoning under it says "200 day total − 120 Ewes = 80\* Lambs".

   | Shearer | Ewes | Lambs | Day total |
   |-|-|-|-|
   | Mere | 120 | 80\* | 200 |
   | Tom | 90 | 60 | 150 |
   | Mob size | 210 | 140 | 350\* |

8. **Accept the day as the boss.** Press Tom's name at the top, sign out, and sign in as you@example.com again. Open Glenorchy, read the reasoning, and press "Accept the day" and then "Accept".
9. **Look under Pay.** The crew has earned $826.00\*, of which Mere has $472.00\* and Tom $354.00. A star shows that an amount includes a worked-out count. "Download CSV" gives a spreadsheet for the wages.

A test in src/main.tests follows these steps on the page. The server also starts with no settings, but then has no boss to let anyone in. The page /how-it-works has more worked examples, and needs no account.

## After the first day

**Only a shearer can correct their own count.** Not even the boss can change it or set it aside. So a wrong count holds up its day, and the whole crew's pay for that day, until that shearer corrects it.

**A boss can reopen an accepted day,** which is then left out of pay. When it's accepted again, its history says whose pay changed since it was last accepted, as in "Mere: $497.00, was $472.00 (+$25.00)". A boss reads everyone's lines, a shearer their own, and the farmer none.

**A big mob can take several days.** To carry it on, choose the earlier day's mob when you add or edit the later one. The farmer enters its whole size once, on its last day. When just one of its days is still open, that day's *share* is the size less the mob's counts on its other days, and it's used as a one-day mob's size is. Until then the size is *waiting*, and fills no blank. So two days that each need the other accepted first keep their blanks until a shearer fills one. It's still a conflict if an open day's known counts, plus those on the mob's accepted days, come to more than a waiting size.

NOTES.md says who may see and do what, and has the smaller rules.

## Limits that you could meet

- **A wide sheet prints without its last columns.** On upright A4, about seven mobs fit.
- **Most "over" and "short" amounts have no star,** even if they rest on a worked-out count. The amount over a waiting size does.
- **A new day starts from the last day that any boss set up,** with its rates, though the form says that it's yours.
- **A wrong figure holds up its day until its owner corrects it,** even if that shearer or farmer has left.
- **Nothing records what has been paid out.** A paid day that's reopened and moved to another week is in that week's statement too. One that's reopened, cleared and deleted leaves no trace.
- **A shearer only hears of their own pay.** They read "No change in pay" if only a crewmate's changed, and aren't told if they're taken off a paid day. Their sheet doesn't show what kind each mob is paid as.
- **The farmer can change a linked mob's kind** on a day that has no shearer's figures for it yet. They also read every note, and the boss's reason for reopening.
- **A change that reaches a boss's screen with the answer to their own note** doesn't make them look again before accepting.
- **Names can look alike and still count as different,** as with a double space or a curly apostrophe. Renaming someone isn't in any history, and the spreadsheet doesn't warn of a name that's shared in older data.
- **Any number of strangers can join and wait,** and only the server's log says if an invitation couldn't be delivered.
- **Unsent figures aren't always put back** after a reload, Back or a closed tab. If their mobs have changed, or sometimes on a slow first visit, they're only quoted, and have to be typed again.

## What's proved

It's proved that each blank is filled by a fair subtraction, and that nobody else can change a shearer's count. It's also proved that a day is only accepted when its figures add up, that its sheep are paid for once and at its rates, and that the calls which a farmer can make don't give those rates away. What the page shows is only tested. This section and the next two give the details and the exceptions.

    stet prove     # This proves the claims.
    stet test      # This runs the tests, which need Node 22.15 or later and Chromium.

The proofs are about calls that return, and not ones that panic. They take Stet's word for its store, for who is signed in, and that an id is never given out twice. They stop at what the server sends, apart from the working out and the sums in share/, which the page uses too. Nothing else about the page is proved.

Below, a *linked* mob is one that takes several days. A sheet is *fit to accept* when it has counts, none is blank, and they add up to each total that it has. A day is fit to accept when its sheet is, and it goes over no waiting size.

### Working out a sheet (share/)

- Each step fills the sole unknown in a known total, with what the other counts leave, and never with a negative number. The steps account for every blank that's filled.
- It always ends, and only when no more blanks can be filled.
- A count that was handed in is never changed, and one that's filled is recorded as worked out. A sum of counts, or of pay, records whether it includes one.
- If every figure that was handed in is right, each worked-out count is what that shearer really shore, and no conflict is reported. That assumes that the day's shares are right too.

### From the form to the sheet (src/figures.stet, src/day_sheet.stet)

- A tally, a mob's size and a day's rates are saved just as they were sent. A 0 stays a 0, and a blank stays a blank.
- A count or a size is only saved if its mob still has the name and the kind that were sent with it.
- A day's sheet has one cell for each of its shearers and mobs, and just the counts and totals that were saved. A linked mob has its share in place of its size, or no total if it has no share.
- A sheet that's fit to accept adds up to every day total, every one-day mob's size and every share.

Stopping a figure whose mob or links changed after it was typed is only tested. src/typing.tests tries generated typing, changes, reloads, Back and closed tabs on both forms.

### Mobs that take several days (src/shares.stet, src/revisions.stet)

- An open day has a share of a linked mob when the mob has a size and all of its other days are accepted, and never otherwise. The share is that size less the mob's counts on those days. The sum of those counts records whether any was worked out.
- An open day goes over a waiting size just when its known counts for the mob, plus those on the mob's accepted days, come to more than that size. It's sent those two sums, each of which records whether any count in it was worked out. An accepted day never goes over.
- A day is accepted with the shares that the boss was sent. From then on, nothing done on another day changes the counts that it's paid for, or the steps that filled them. That its reasoning keeps the same words is only tested.
- A day isn't reopened while another day is accepted with a share that was worked out from it.

These rely on finding a mob's other days, its size, and the shares that were worked out from a day. Finding them is only tested.

### Every change that the server can save (src/rules.stet, src/invariants.stet)

These are also checked as each change is saved, and no change can skip them.

- Nobody else can change the counts or the day total that a shearer handed in, and only the day's farmer can change a mob's size. A worked-out count does move when someone changes a figure that it came from.
- Someone who has entered figures stays on the day, and a mob that has figures isn't removed. Only a boss can edit or remove a mob once a shearer has handed in a count for it or a total for its day, even one of 0. While a day total is in, only a boss can add a mob to that day.
- Only a boss sets up, accepts or reopens a day, and nothing on an accepted day changes until it's reopened, apart from its notes. A boss can still rename its people, which changes the names on its sheet and its pay.
- A day is only accepted if its sheet is fit to accept, and only in the name of the boss who does it.
- Every change adds to its day's history, in the name of whoever made it and with its time. An entry is never edited, and only goes if its day is deleted. Even a day that was once paid can be, after it's reopened and cleared. What an entry says is only tested.
- Nobody but a boss adds more than 1,000 entries on one date. That they can add that many is only tested.
- Every day has its rates, nobody is on a day twice, and every figure is for a shearer and a mob on its own day. A new release checks these three on the rows that it finds, but not the others in this list.

### Accepting what was seen (share/obstacles.stet, src/acceptance.stet, src/revisions.stet)

- A day's sheet is sent with its *version*. Any change to its set-up, rates, mobs or figures gives it a new one, even if the change is then undone. Different shares make a different version too. Renaming a person doesn't.
- A day is accepted when a boss sends its present version, and it's open, has begun and is fit to accept. There's no other way to accept one.
- Accepting changes no figure or rate, and accepts or reopens no other day.
- Reopening needs the present version too.

It's only tested that the page sends the version that was on its screen, and that a share which goes and comes back gives a new version. So are the hour at which a day begins, and the reason that's given for refusing a day.

### Pay (src/pay.stet, src/owed.stet, share/earnings.stet)

- A statement has exactly one line for each shearer and mob of each accepted day in its period, and no others. A boss gets everyone's, and a shearer their own.
- Each line has that shearer's count from the sheet, with its mark, at that day's rate for that kind of mob, and under the right shearer's, farm's and mob's names. A day's own screen is sent the same lines once it's fit to accept.
- A shearer who handed in a day total is paid for just that many sheep.
- Each shearer's earnings are their own lines' sheep times their rates, even if two shearers have the same name. Together they come to the crew's pay.

These are about one statement. Which week is shown when no dates are given, the weeks before and after, and the numbers of days worked and left open, are only tested.

### How the pay changed (share/wages.stet, src/acceptance.stet, src/history.stet, src/rules.stet)

- Reopening a day saves what it paid each shearer, which is the sum of the lines that a statement has for them. That stays as it is until the day is accepted again.
- Accepting it then saves differences that take each shearer from that pay to their new pay, to the cent, even if they were added or taken off.
- Those amounts are only saved along with a new entry. They're never edited, and only go if their day is deleted.

That covers what's saved for one reopening and the acceptance after it. It's only tested that the differences add up over several, and that the history sends each line under the right entry, with the right amounts, stars, name and order. So is telling a first acceptance from one whose earlier pay isn't known.

### Names (src/people.stet, src/state.stet)

- A newcomer is never given a role while their name is taken. A name is taken if someone else who has a role, or is on a sheet, has it.
- An invitation changes no day, and leaves everyone the name that they had, apart from its capitals and the spaces at each end. It only sets the role of someone who had no name before.

The first leaves out a boss from the start-up settings. The second would stop with an error if it didn't recognize an address as already invited, and that it does is only tested. That a renaming doesn't give out a taken name is only checked as it runs. Which accounts have a role, and which spellings are the same name, are only tested.

### Who can learn what (src/access.stet, src/privacy.stet)

- A day, its history and its place in the list are sent to a boss and to the people on it who have a role, and to nobody else. Asking for someone else's day or its history gets the same refusal as asking for one that doesn't exist.
- A linked mob's list of other days has only those that the viewer has a part in.
- In the history, only a boss is sent a line about someone else's pay.
- Unless you're a boss or shearing that day, its rates, its earlier pay and its changes in pay make no difference to any reply or refusal that you get about days, history, pay or your account.
- No change to a day copies its rates to where the farmer could read them. The history says that there are new rates, but not what they are. That it doesn't say what they were is proved of the code that writes the entry, and only tested of the few lines that call it.

These cover the calls that privacy.stet lists, which leave out reading a day's set-up. They say nothing of how long a reply takes, or of what people type: the farmer reads every note, and the boss's reason for reopening.

## What's only checked as it runs

- Only a boss can set someone else's name.
- Nobody who has a role or is on a sheet is given a name that another such person has, and nobody comes to share one by going on a sheet.
- A day that's deleted leaves no rows behind.
- A farm has one sheet for each date.
- Once all of a linked mob's days are accepted, its counts over those days add up to its size, if it has one.
- No acceptance leaves a mob with more sheep on its accepted days than its size. This adds the counts up for itself, apart from the proof above.
- Every link is to a mob on an earlier day with the same farmer, no mob is carried on twice, and only a mob's last day has its size. A new release checks these on the rows that it finds too.
- No link is made or undone while its mob has a size.

## What's only tested

- Tests read back all that the page shows, and compare it with answers that were worked by hand. That covers the sheet, its stars, the reasoning, the count that it suspects, the amount over a size, the warnings about a shared name, the lists and the spreadsheet.
- Tests compare the counts that nothing checks with those that can be miswritten without a conflict.
- Tests check that only a boss sees email addresses and a day's set-up, and that a stranger learns nothing about a day by any other route. They find each export by themselves, and so do those for the rates.
- They check that a shearer learns nothing about a linked day that they aren't on, apart from the mob's size and the sum that's taken off it.
- They check which mobs are offered to carry on, and which links, sizes and reopenings succeed. src/links_model.tests runs generated ones over three days, and compares the sheets with a paper model's.
- It's only tested that fair requests succeed, apart from reading and accepting a day. src/model.tests runs generated figures, new mobs, rates, acceptances and crashes on the real server, and compares its sheets, pay and changes in pay with a paper model's.
- Tests check which invitations, renames and joins succeed, and what a boss from the settings is called. src/names_model.tests runs generated changes to people on the real server, and compares them with a plain list.
- Simulations try people acting at once, lost replies, crashes and restarts.

## The code

- share/ has the sheet, the working out, the checking and the sums of pay, which the server and the page both use. Start with working.stet, which fills the blanks, and obstacles.stet, which says what stops a day being accepted.
- src/ is the server. state.stet has the saved data, rules.stet its rules, and access.stet who may see and do what. links.stet follows a mob from day to day, and shares.stet works out a day's share of it. saved_figures.stet, owed.stet, revisions.stet and privacy.stet are only for proofs.
- site/ is the page, which starts in site/src/app.stet.

The page uses Stet's look, data tables, dialogs, menus, tabs, toasts and icons. It leaves three parts that might have fitted. The tally sheet isn't an extra/data_table, since it needs row headings and a footer of totals, and must keep its shape on a phone and never be sorted or filtered. A day's shearers are ticked, and not picked with a MultiSelect, since a crew is small enough to see at once. The mob to carry on is chosen with a plain select, and not a combobox, since it's nearly always at the top of the list.

## Putting it online
Stet's pages are experimental, and `stet doc KNOWN.pages` lists their known bugs.

For a hosting service, run `stet release --verify --target x86_64-linux-gnu` and then `stet deploy docker`, which adds a Dockerfile and out/backup. Ship everything in out/, and give it these settings. `stet doc DEPLOY BACKUPS` has the rest.
- HOST=0.0.0.0 serves other machines, and PORT is 8080 by default. HOSTS lists the names that people call it by, separated by commas, such as tally.example.com or a router's nas.lan or nas.fritz.box. The server refuses any other, apart from an address or a local name such as localhost.
- STET_BEHIND_PROXY=https says that a proxy in front of it handles TLS. With no proxy, as on a local network, set it to `none`. Passwords and cookies then travel unencrypted.
- DATA is the folder that it saves in, which has to be on a disk that lasts. After the first start, set DATA_THERE=1, so that it won't start empty if that disk is missing. Back it up with `out/backup --from FOLDER --to NEW_FOLDER`, and never with cp.
- ADMIN_EMAIL and ADMIN_PASSWORD add a crew boss. Use an address that's yours, since its mail can reset the password. If no boss can sign in, a new address adds another, as "Crew boss 2" if "Crew boss" is taken.
- SMTP is the mail relay's HOST:PORT, and SMTP_LOGIN is user:password@HOST if it needs a login. MAIL_FROM is the sender's address, and SITE_URL is where a mail's links lead.
