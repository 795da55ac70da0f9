# Work Hours Owed

Every family at a cooperative preschool owes some hours of work each term, and pays a fee for any that it misses. This web app keeps that record. Parents log their hours or sign up for shifts, and a coordinator approves the hours and takes attendance. A family that's ahead can give its spare hours to a pool, which is spread among the families who asked for help. Only coordinators see who gave and who asked.

It's a page and its server, written in Stet. SPEC.md is the brief, NOTES.md has the detailed rules, and AGENTS.md is for anyone who changes the code.

## A first term
With Stet and Node 22.15 or later, start the server from this folder:

    ADMIN_EMAIL=you@example.com ADMIN_PASSWORD=a-long-password stet run

It saves everything in data/, and prints each mail in place of sending it. Open http://127.0.0.1:8080 and sign in with those details. You're the coordinator of an empty school.

1. **Add the families.** Under Setup, add Alder, Birch and Cedar, and leave their days blank.
2. **Add a term.** Under Terms, press "New term". Call it Fall, from September 1 to December 18, 2026, with 10 hours per family at $30 an hour. It takes in all three families.
3. **Invite the parents.** Back under Families, press "Invite a parent" beside each family, for Ann, Bo and Cy, at addresses such as ann@example.com. The server prints a link for each. Open it in another browser profile, choose a password and sign in. One private window will do for all three, if you sign out between them.
4. **Log hours.** Ann presses "Log hours" and enters 14. Bo logs 7, and Cy logs 4.
5. **Approve them.** Under Review, tick all three and press "Approve selected".
6. **Give.** Ann's page says "4 hours to spare." She presses "Give to the pool", and gives all 4.
7. **Ask.** Bo presses "Ask for help", and then Cy does. Their pages go on showing their fees before any help, but you can see the shares under Pool. Cedar is 6 hours short, so it gets the first three. Both families are then 3 short, and the last hour goes to Birch, which asked first.
8. **Close the term.** Under Overview, press "Close term". The fees are now final, and each family learns its share. Bo's page says "The pool covers 1 hour." and "$60 is due for Fall."

| Family | Approved | Given | From pool | Remaining | Fee |
|-|-|-|-|-|-|
| Alder | 14 | 4 | – | – | – |
| Birch | 7 | – | 1 | 2 | $60 |
| Cedar | 4 | – | 3 | 3 | $90 |

When Birch pays, press "$60 due" and then "Record". "Download fees" gives a sheet for the treasurer. src/walkthrough.tests makes these same presses, and checks these figures.

You can also post shifts and take attendance under Shifts. If a family joins late or leaves early, give it a first or last day under Setup, and it owes only for its part of the term.

## Limits that may surprise you
- **The app has no time zone.** A day's hours can be logged, and its attendance taken, once that day has begun anywhere on Earth. Parents can change their places until it has ended everywhere. In California, a Saturday shift can be credited early on Friday, and signed up for on Saturday night.
- **Unticking "Enrolled" doesn't stop a fee.** It only keeps the family out of new terms. To lower what it owes, give it a last day or change its requirement.
- **A family has one pair of dates, which apply to every open term.** If it leaves and comes back, close the earlier term before you give it a new first day.
- **A family can be left out of a term with no warning.** One that's added while a term is closed or after it has ended isn't put in it, and nor is one that's enrolled again after the term was added. It owes nothing there until you add it from its page, while the term is open.
- **The same work under two jobs isn't flagged.** The warnings look for the same family, day and job.
- **Only invitations and password links are mailed.** If one can't be delivered, only the server's log shows that.
- **A term can't be deleted,** and nor can a family.
- **A final share can show that someone else asked.** A family that gets less than it's short, and less than the pool held, knows that the rest went to others. If a term is reopened and closed again, it can compare its two shares.
- **Some other people have to be trusted.** The server's log and files show who asked, signed up and came. The fee sheet has no hours, but a fee can show that a family was helped or excused.

## What's proved, and what's only tested
To check it all, run `stet prove --thorough` and then `stet test --thorough --scripts`. The proofs are about the server. They take Stet's store and sign-in at their word, and say nothing of a call that panics. A parent here is someone who isn't also a coordinator.

**These are proved:**
- **People change only what's theirs to change.** Only a family's own members log its hours, give them or ask for help. Only a coordinator sets up the school, approves or credits hours, changes a requirement, returns a gift or records a payment. A gift or a decision names the person who really made it.
- **Only spare hours are given.** A family's approved total is the sum of its approved entries, and its gifts never come to more than the part above its requirement. The function that decides on a gift accepts any that the family can spare.
- **The pool is fair.** Each hour goes to the asking family with the largest remaining gap, and in a tie to the one that asked first. No family gets more than it's short, and no hour is made up, or held back while an asking family needs it.
- **The figures follow from what's saved.** In what's sent to a family's page and to the overview, the fee is the term's rate times the hours that are neither approved nor covered, rounded down to the cent. A parent's figures include the share only once the term is closed.
- **A requirement follows the dates unless it was typed.** In an open term, it's the term's hours scaled to the family's days, rounded down to the quarter hour. No change to a family or a term alters a typed one.
- **A closed term stays as it is,** apart from its payments. It isn't closed while hours are waiting or a shift with places held awaits attendance. Neither closing nor reopening changes a requirement, a share or a fee. No new term or change of dates puts a day in two terms.
- **A shift is never overfilled.** Saving its attendance credits each listed family once, with just its hours, and credits nobody else.
- **A parent's page keeps other families' secrets.** Other families' hours, gifts and requests reach it only as each pool's total, and as the family's own share in a closed term. No other family's approved total, gift or request affects the reply when a parent logs hours, gives or asks. Other families' sign-ups show only as the number of places free.

src/state.stet has the full list of rules for saved data, which are also checked as each change is saved. Data from an earlier release is checked at each start, but only for approved totals, the limits on gifts and places, requirements that weren't typed, and whose each record is.

**These are only tested:**
- Everything that the page does is only tested, including how it draws each figure. So are accounts, mail, the pool's screen and the fee sheet.
- It's only tested that most valid requests are accepted and save what was asked for, and that a coordinator's routes refuse parents.
- So are which families a term takes in, when a day begins and ends, which shifts a family is shown, the warnings about repeated work, the hours shown as waiting or signed up for, and the notices of money due and hours sent back.
- The rest of a family's privacy, such as its dates and every other route, is tested by playing a scene twice with different secrets. What someone could learn from the timing of a reply or a refresh is neither proved nor tested.
- Tests cover two people acting at once, screens that are out of date, lost replies, crashes and earlier releases' data. They also play random terms and shifts against plain models.
- Shares and fees aren't saved, so only src/closed_terms.tests stops a later release from working out a closed term's differently.

## Reading the code
Start with src/ledger.stet and src/spreading.stet, which have the sums. src/state.stet has the tables and their rules, and src/access.stet says who may see what. Most other files in src/ export what the screens in site/src/ call, and have their tests beside them.

The page uses Stet's look, data tables, dialogs, menus, tabs, toasts, avatars and icons. It leaves out the combobox, since a school's families fit in a plain select, and tooltips and shortcuts, since parents mostly use it on phones. The attendance list is a form of ticks and fields, and not a data table or a MultiSelect, since each family has hours to edit and may stay on it unticked. The payment dialog asks its own question about someone else's total, since a form that edits a draft asks only once its person has typed. There's no part for charts, so the blocks of hours are drawn by hand.

## Putting it online
For a hosting service, run `stet release --verify --target x86_64-linux-gnu` and then `stet deploy docker`, which adds a Dockerfile and out/backup. Ship everything in out/, and give it these settings. `stet doc DEPLOY BACKUPS` has the rest.
- HOST=0.0.0.0 serves other machines, and PORT is 8080 by default. HOSTS lists the names that people call it by, separated by commas, such as notes.example.com or a router's nas.lan or nas.fritz.box. The server refuses any other, apart from an address or a local name such as localhost.
- STET_BEHIND_PROXY=https says that a proxy in front of it handles TLS. With no proxy, as on a local network, set it to `none`. Passwords and cookies then travel unencrypted.
- DATA is the folder that it saves in, which has to be on a disk that lasts. After the first start, set DATA_THERE=1, so that it won't start empty if that disk is missing. Back it up with `out/backup --from FOLDER --to NEW_FOLDER`, and never with cp.
- ADMIN_EMAIL and ADMIN_PASSWORD add a coordinator. Use an address that's yours, since its mail can reset the password. If no coordinator can sign in, a new address adds another.
- SMTP is the mail relay's HOST:PORT, and SMTP_LOGIN is user:password@HOST if it needs a login. MAIL_FROM is the sender's address, and SITE_URL is where a mail's links lead. Nobody can be invited without these.
