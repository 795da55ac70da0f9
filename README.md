# Work Hours Owed

A cooperative preschool's record of required work hours. Parents log hours, and a coordinator approves them. A family that's ahead can give spare hours to a pool, which is spread an hour at a time among the families who asked for help. Each family sees its own remaining hours and fee. At the end of a term the coordinator closes it, which makes the fees final, and records the payments.

It's a web page and its server, written in Stet. NOTES.md has the rules, and the questions that the brief left open.

## Starting it
This needs Node 22.15 or later.

    ADMIN_EMAIL=you@example.com ADMIN_PASSWORD=a-long-password stet run --watch

Open http://127.0.0.1:8081 and sign in with those details, as the first coordinator. Under Setup, add a term and the families, and invite their parents. `stet run` prints each invitation in place of mailing it. Coordinators can appoint, demote and disable each other.

To check a change, run `stet prove --thorough` and `stet test --thorough --scripts`.

## What's proved, and what's only tested
**Proved for every mutation,** and checked again as each change is saved (src/state.stet):
- A family's gifts never come to more than its approved hours above its requirement.
- Only a family's own parents log or change its hours, give them, or ask for help.
- Only a coordinator sets up families and terms, approves hours, changes a requirement, returns a gift or records a payment.
- Hours are logged for a day in their term, and can't be edited or removed while they're approved.
- A closed term's rate, requirements, hours, gifts and requests can't change.

**Proved of the sums** (src/spreading.stet, src/pool.stet and src/ledger.stet):
- Each pooled hour goes to the largest remaining gap. No family gets more than it's short, no hour is made up, and none is held back while a family in line is short.
- The pool holds just what was given, and just the families who asked are in line for it.
- The function that decides on a gift accepts it exactly when the family can spare it.
- The fee for some missed hours is those hours times the rate, rounded down to the cent.

Feeding those sums from the saved rows, putting the first to ask first in line, and carrying the answers to each family's screen are only tested. Random terms are played against a plain model, and page tests read the figures back.

**Checked on every change, but not proved:** a family's approved total is the sum of its approved entries.

**Privacy is mostly tested.** The compiler checks that only the rules and three functions in src/access.stet can look inside a family's rows, and those three are proved to answer only that family or a coordinator. That they're told who is really asking, and that no reply gives away who asked or who gave, is tested, by playing a scene twice with a different secret. Whoever runs the server can see who asked, in its log and its files.

**Only tested:** the page, accounts, two people acting at once, screens that are out of date, lost replies and crashes.

## Reading the code
Start with src/ledger.stet and src/spreading.stet, which have the sums. src/state.stet and src/rules.stet have the tables and their rules, and src/access.stet says who may see what. Most other files in src/ export what the screens in site/src/ call, and have their tests beside them.

The page uses Stet's look, data tables, dialogs, menus, tabs, toasts, avatars and icons. It leaves out the combobox, since a school's families fit in a plain select, and tooltips and shortcuts, since parents mostly use it on phones. There's no part for charts, so the blocks of hours are drawn by hand.

## Putting it online
For a hosting service, run `stet release --verify --target x86_64-linux-gnu` and then `stet deploy docker`, which adds a Dockerfile and out/backup. Ship everything in out/, and give it these settings. `stet doc DEPLOY BACKUPS` has the rest.
- HOST=0.0.0.0 serves other machines, and PORT is 8080 by default. HOSTS lists the names that people call it by, separated by commas, such as notes.example.com or a router's nas.lan or nas.fritz.box. The server refuses any other, apart from an address or a local name such as localhost.
- STET_BEHIND_PROXY=https says that a proxy in front of it handles TLS. With no proxy, as on a local network, set it to `none`. Passwords and cookies then travel unencrypted.
- DATA is the folder that it saves in, which has to be on a disk that lasts. After the first start, set DATA_THERE=1, so that it won't start empty if that disk is missing. Back it up with `out/backup --from FOLDER --to NEW_FOLDER`, and never with cp.
- ADMIN_EMAIL and ADMIN_PASSWORD add a coordinator. Use an address that's yours, since its mail can reset the password. If no coordinator can sign in, a new address adds another.
- SMTP is the mail relay's HOST:PORT, and SMTP_LOGIN is user:password@HOST if it needs a login. MAIL_FROM is the sender's address, and SITE_URL is where a mail's links lead. Nobody can be invited without these.
