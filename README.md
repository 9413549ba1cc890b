# Shearing Tally

A shearing crew's tally sheet that recovers forgotten counts. Each shearer hands in how many sheep they shore from each mob, and their total for the day. The farmer enters the size of each finished mob. The app fills every blank that subtraction can settle, marks it with a star, and shows its reasoning. Once nothing is blank and nothing conflicts, the crew boss accepts the day, and it goes on the crew's pay statements.

NOTES.md says who may see and do what, and has the questions that the brief left open.

## Starting it

    ADMIN_EMAIL=you@example.com ADMIN_PASSWORD=a-long-password stet run

Open http://127.0.0.1:8080, and sign in with those settings, which make you the crew boss. Invite a farmer and some shearers under People, and then set up a day. `stet run` prints the invitations in place of mailing them.

The server also starts with no settings, but then has no boss to let anyone in. /how-it-works has worked examples, and needs no account.

    stet test      # runs the tests, which need Node 22.15 or later and Chromium
    stet prove     # proves the claims

## What's proved

About working out a sheet, in share/:

- Each step fills the sole unknown in a known total, with what the other counts leave, and never with a negative number. The steps account for every blank that's filled.
- It always ends, and only when no more blanks can be filled.
- A count that was handed in is never changed, and one that's filled is recorded as worked out. A sum of counts, or of pay, records whether it includes one.
- If every figure that was handed in is right, each worked-out count is what that shearer really shore, and no conflict is reported.

About every change that the server can save, in src/rules.stet, where each is also checked as it's saved:

- Only a shearer can change their own counts or day total, and only the day's farmer can change a mob's size.
- Someone who has entered figures stays on the day, and a mob that has figures isn't removed. Only a boss can edit a mob that shearers have counted. Finding a mob's counts is only tested.
- Only a boss sets up, accepts or reopens a day, and nothing on an accepted day changes until it's reopened, apart from its notes.
- A day is only accepted if every count is known and every known total adds up. Putting the saved figures together as a sheet is only tested.
- Every change adds to its day's history, in the name of whoever made it. An entry is never edited, and only goes if its day is deleted. What an entry says is only tested.

A day's counts, sizes, rates and history are private rows, which a query can only open for a boss or for someone who is on that day. That each query asks for its real caller is only tested.

## What's only tested

- All that the page shows: the sheet, its stars, the reasoning, the count that it suspects, the lists and the spreadsheet. Tests read these back and compare them with answers that were worked by hand.
- The amounts of pay, and that only accepted days are paid.
- That the farmer can't learn the rates, that an outsider can't learn about a day, and that only a boss sees email addresses.
- That a boss accepts only the version of a day that they saw, and what happens with people acting at once, lost replies, crashes and restarts.

## The code

- share/ has the sheet, the working out and the checking, which the server and the page both use. Start with share/working.stet.
- src/ is the server. state.stet has the saved data, rules.stet its rules, and access.stet who may see and do what.
- site/ is the page, which starts in site/src/app.stet.

The page uses Stet's look, data tables, dialogs, menus, tabs, toasts and icons. It leaves two parts that might have fitted. The tally sheet isn't an extra/data_table, since it needs row headings and a footer of totals, and must keep its shape on a phone and never be sorted or filtered. A day's shearers are ticked, and not picked with a MultiSelect, since a crew is small enough to see at once.

## Putting it online
Stet's pages are experimental, and `stet doc KNOWN.pages` lists their known bugs.

For a hosting service, run `stet release --verify --target x86_64-linux-gnu` and then `stet deploy docker`, which adds a Dockerfile and out/backup. Ship everything in out/, and give it these settings. `stet doc DEPLOY BACKUPS` has the rest.
- HOST=0.0.0.0 serves other machines, and PORT is 8080 by default. HOSTS lists the names that people call it by, separated by commas, such as tally.example.com or a router's nas.lan or nas.fritz.box. The server refuses any other, apart from an address or a local name such as localhost.
- STET_BEHIND_PROXY=https says that a proxy in front of it handles TLS. With no proxy, as on a local network, set it to `none`. Passwords and cookies then travel unencrypted.
- DATA is the folder that it saves in, which has to be on a disk that lasts. After the first start, set DATA_THERE=1, so that it won't start empty if that disk is missing. Back it up with `out/backup --from FOLDER --to NEW_FOLDER`, and never with cp.
- ADMIN_EMAIL and ADMIN_PASSWORD add a crew boss. Use an address that's yours, since its mail can reset the password. If no boss can sign in, a new address adds another.
- SMTP is the mail relay's HOST:PORT, and SMTP_LOGIN is user:password@HOST if it needs a login. MAIL_FROM is the sender's address, and SITE_URL is where a mail's links lead.
