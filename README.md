# Work Hours Owed

A cooperative preschool's record of required work hours. Parents log hours, and a coordinator approves them. A coordinator also posts shifts, which families sign up for, and credits the families that came. A family that joins late or leaves early owes only for its part of a term. A family that's ahead can give spare hours to a pool, which is spread an hour at a time among the families who asked for help. Each family sees its own remaining hours and fee, before any help. At the end of a term the coordinator closes it, which shows each family its share and makes the fees final, and then records the payments.

It's a web page and its server, written in Stet. NOTES.md has the rules.

## The limits of its privacy
- **A final share can still show that someone else asked.** A family that gets less than it's short, and less than the pool held, knows that the rest went to others. If a term is reopened and closed again, it can compare its two shares.
- **A shift shows its places free, and whether its attendance has been taken.** A family that held a place also sees if it's cancelled, which means that it credits nobody.
- **Whoever runs the server must be trusted as a coordinator is.** Its log and its files show who asked, signed up and came.
- **So must whoever is given the fee sheet.** It has no hours, but a fee can show that a family was helped or excused.

## Starting it
This needs Node 22.15 or later.

    ADMIN_EMAIL=you@example.com ADMIN_PASSWORD=a-long-password stet run --watch

Open http://127.0.0.1:8081 and sign in with those details, as the first coordinator. Under Setup, add a term and the families, with a first or last day for any that needs one, and invite their parents. Post shifts and take attendance under Shifts. `stet run` prints each invitation in place of mailing it. Coordinators can appoint, demote and disable each other.

To check a change, run `stet prove --thorough` and `stet test --thorough --scripts`.

## What's proved, and what's only tested
The proofs are about the server, and take Stet's store and sign-in at their word. They say nothing of a call that panics. Below, a *parent* is someone who isn't also a coordinator, and a *ledger* is one family's record for one term: its requirement, approved total, gifts, request for help and payments.

### What can be saved
**Proved of every change that this release makes,** and checked again as each is saved (src/state.stet).

Who may do what:
- Only a family's own members log or change its hours, give them, or ask for help. The one exception is hours that a shift credits.
- Only a coordinator sets up families and terms, puts a family in a term, approves or credits hours, changes a requirement or whether it follows the dates, returns a gift or records a payment.
- Hours name the person who logged, credited or last changed them, and a decision leaves that name alone. Decisions and gifts name the person who really made them.
- A gift can't be altered, or repeated by anyone else. A request for help is dated when it's made.
- A ledger belongs to the family that it's filed under, and no family is ever removed.

Hours and requirements:
- A family's approved total is the sum of its approved entries. Its gifts never come to more than the part of that total above its requirement.
- Logged hours can't be edited or removed while they're approved.
- Hours are for a day in their term when they're logged or credited. A later change to the term's dates may leave logged hours outside it, and they still count.
- A requirement that wasn't typed is never more than the term's. While the term is open, it's just what the term and that family's own dates give.
- No change to a family or a term alters a requirement that was typed.

Terms:
- No new term or change of dates puts a day in two terms, open or closed. Terms that an earlier release saved may still overlap.
- A term isn't closed while its hours are waiting, or while a shift that isn't cancelled has places held and no attendance.
- Payments are recorded only while their term is closed.
- A closed term's rate, families, requirements, hours, gifts, requests and shifts can't change. That's so of the change that reopens it too, though that may make a requirement count as typed.

Shifts:
- A shift never has more places held than it offers.
- A parent changes nothing about a shift but their own family's places, and only until a cutoff. That the cutoff is when the shift's day has ended everywhere is only tested.
- A shift is never removed. It's posted for a day in its term, and stays inside the term's dates unless it's cancelled.
- While any place is held, a shift's day, time, length and job can't change. Once attendance is taken, nor can its note or anyone's places.
- A shift is cancelled only while it credits nobody, and then never changes again.
- Credited hours change only as their shift's attendance is saved. They're approved hours for its day and job, and it has one entry at most for each family.

Data that an earlier release saved is checked at each start, but only for approved totals, the limit on gifts, requirements that weren't typed, whose each ledger is, and the limit on places.

A server that refused everything would keep all those rules, so this is **proved** too:
- The function that decides on a gift accepts it exactly when the family can spare it. The one that decides on places accepts them exactly when there's room.
- If attendance is saved, each family on the list is credited with exactly its hours, and every other family with none (src/attendance.stet).
- If a sign-up is saved, the family has the places that were chosen.
- Reopening a term from a screen that's up to date is never refused. The requirements that then come to count as typed are just those that the dates no longer gave, and the overview marks just those families (src/closing.stet).
- Editing a family changes no other family's ledger, though it can move their shares of the pool.

**Only tested:** that a valid request is accepted, that every other change saves what was asked for, including a family's dates, and the name on hours that are saved again unchanged.

### Requirements
**Proved** (src/rows.stet): what the dates give is the term's requirement, times the term's days that fall within the family's, over all its days, rounded down to the quarter hour. It's never more than the term's, and with no dates it's the same.

**Only tested:** that typing a figure makes it count as typed just when the dates don't give it, that the dialog for reopening names the families that are marked, that a last day before the first is refused, that the dates don't limit a family's terms or work, and what its page says of them.

### Shares and fees
**Proved,** from the saved rows to the reply (src/spreading.stet, src/pool.stet, src/shares.stet, src/statements.stet and src/overview.stet):
- A term's pool holds just what was given in it. Each family that asked is in line once, in the order that they asked, and no other is.
- Each pooled hour goes to the largest remaining gap, and in a tie to whoever is first in line.
- No family gets more than it's short, and one that didn't ask gets nothing. The shares add up to the whole pool, or else to all that the asking families need.
- Anyone who asks for a term that their family is in gets its figures.
- A family's figures include its share just when the term is closed or the reader is a coordinator.
- Its remaining hours are its requirement less its approved hours, and less the share if that's shown, or none if it's ahead. Its fee is those hours times the term's rate, rounded down to the cent.
- Neither reopening a term nor closing it changes any family's requirement or share, or anything else that its fee is worked out from (src/closing.stet).
- The coordinator's overview has those figures, with the share, for each family in the chosen term, once, and marks just those who asked.

**Only tested:** which families a term takes in, who is first of two that asked in the same millisecond, the hours shown as waiting, which term a screen opens on, a family's notices of money due or a refund, the coordinator's pool screen, the fee sheet, and how the page draws any figure. Two random terms at a time are played against a plain model, with returned gifts, new requirements, dates and rates, closing, reopening and payments. Page tests read the figures back.

Shares and fees aren't saved, so no proof stops a later release from working them out differently for a closed term. src/closed_terms.tests holds closed terms to the first release's sums, so that such a change fails its tests.

### Privacy
**Proved** of what a parent is sent, in refusals as well as answers (src/privacy.stet):
- Other families' ledgers reach their family page only through each pool's total, and their own share in a term that's closed.
- Other families' entries don't reach that page at all, so its notices of hours sent back say nothing of theirs.
- While a term is open, their page is the same whether or not another family asks in it, withdraws or words its request differently. If their family hasn't asked, that's so after closing too.
- If it has asked, its final share follows from the pool's size, the gaps in line and its own place among them, whoever the other families are (src/shares.stet).
- No other family's ledger affects the reply when they log, edit or remove hours, give, ask, withdraw, list the terms or read their account.
- Other families' sign-ups reach their list of shifts, and the reply when they sign up, only as the number of places free, and reach none of the replies above. Neither that list nor that reply depends on who else was credited, or on other families' hours or ledgers.

**Checked by the compiler,** so that new code can't go round those proofs:
- Only the rules and three functions in src/access.stet can look inside a ledger or an entry. Those three are proved to answer only that family or a coordinator.
- Of those, only the one that works out a share reads other families' ledgers for a parent, and only the family page's query can call it.
- Only the rules, signing up and one function in src/access.stet can ask a shift who holds its places.

Those checks don't cover a family's name and dates, or an entry's family, its term, whether it's waiting and the shift that credited it.

**Only tested,** by playing scenes twice with a different secret, and by trying each route as the wrong person:
- Every other route, and that a coordinator's routes refuse parents.
- That another family's dates and entries, credited ones included, are private and change nothing else that a parent is sent.
- That no change copies a secret to where it would be shown later.

**Neither proved nor tested:** what someone could learn from how long a reply takes, or from when their page refreshes.

### The rest
**Only tested:** the page, accounts, the warning of hours logged twice, the notices of hours sent back and the families that closing names for them, weekly repeats, which shifts a family is shown and in what order, the hours signed up for, the moments when signing up ends and attendance can begin, that only a family in the term can sign up, how the attendance list starts, whom it flags and that it isn't saved with a family chosen but not added, which shifts read as awaiting attendance, which term or shift a refusal names, opening the data that an earlier release saved, two people acting at once, screens that are out of date, dialogs that are open as a term begins, the time to read many entries, lost replies and crashes. Random changes to two shifts are played against a plain model, and so are the attendance list and two coordinators at one payment's dialog.

## Reading the code
Start with src/ledger.stet and src/spreading.stet, which have the sums. src/rows.stet works out a family's part of a term. src/schedule.stet has a shift and its places. src/state.stet, src/rules.stet, src/requirement_rules.stet and src/shift_rules.stet have the tables and their rules, and src/access.stet says who may see what. src/shares.stet, src/totals.stet and src/privacy.stet are only for proofs. Most other files in src/ export what the screens in site/src/ call, and have their tests beside them.

The page uses Stet's look, data tables, dialogs, menus, tabs, toasts, avatars and icons. It leaves out the combobox, since a school's families fit in a plain select, and tooltips and shortcuts, since parents mostly use it on phones. The attendance list is a form of ticks and fields, and not a data table or a MultiSelect, since each family has hours to edit and may stay on it unticked. The payment dialog asks its own question about someone else's total, since a form that edits a draft asks only once its person has typed. There's no part for charts, so the blocks of hours are drawn by hand.

## Putting it online
For a hosting service, run `stet release --verify --target x86_64-linux-gnu` and then `stet deploy docker`, which adds a Dockerfile and out/backup. Ship everything in out/, and give it these settings. `stet doc DEPLOY BACKUPS` has the rest.
- HOST=0.0.0.0 serves other machines, and PORT is 8080 by default. HOSTS lists the names that people call it by, separated by commas, such as notes.example.com or a router's nas.lan or nas.fritz.box. The server refuses any other, apart from an address or a local name such as localhost.
- STET_BEHIND_PROXY=https says that a proxy in front of it handles TLS. With no proxy, as on a local network, set it to `none`. Passwords and cookies then travel unencrypted.
- DATA is the folder that it saves in, which has to be on a disk that lasts. After the first start, set DATA_THERE=1, so that it won't start empty if that disk is missing. Back it up with `out/backup --from FOLDER --to NEW_FOLDER`, and never with cp.
- ADMIN_EMAIL and ADMIN_PASSWORD add a coordinator. Use an address that's yours, since its mail can reset the password. If no coordinator can sign in, a new address adds another.
- SMTP is the mail relay's HOST:PORT, and SMTP_LOGIN is user:password@HOST if it needs a login. MAIL_FROM is the sender's address, and SITE_URL is where a mail's links lead. Nobody can be invited without these.
