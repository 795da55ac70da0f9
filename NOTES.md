# Notes

## Open questions
The brief is silent on these. Each says what the app does until the owner decides otherwise.

1. **When is the pool spread?** All the time. Each share is worked out afresh from the term as it stands, so asking early wins nothing but a tie, and no hour is wasted on a family that catches up. The price is that a share can shrink until the term is closed, and the page says so.
2. **Who gets the hour when two gaps are equal?** The family that asked first, or if both asked in the same millisecond, the one that was added to the school first.
3. **What if a gap is less than an hour?** The family gets just that part, and the rest stays in the pool.
4. **What happens to hours that nobody needs?** They lapse with the term, whether they were pooled or kept.
5. **May a coordinator decide for their own family?** Yes, since a small school may have only one. They can approve its hours, lower its requirement and record its payments. Only an approval shows who made it, and a returned gift disappears. The alternative is to need a second coordinator, or to show a history.
6. **Is it enough that nobody is told who asked?** A family that asks can work out from its share whether someone else has, and often just how short they are. Any family that's short can ask, look and withdraw, as often as it likes, and the coordinator sees no trace afterwards. If its share rises just after a neighbor's hours are approved, it can guess that the neighbor asked. The alternative is to show shares only once the term is closed. **Settle this before a release.**
7. **May whoever runs the server learn who asked?** They can, from its files. Its log also has the account's id, though no name or note, for each request and gift. Those lines can be turned off with `audit_before_write`, but only together with the record of what each coordinator did. **Settle this before a release.**
8. **May a treasurer see the fees?** The fee sheet has no hours, but someone who knows how little a family worked can tell from its fee that it was helped or excused. If they mayn't, the coordinator has to do the billing.
9. **Whose name goes on edited hours?** That of the parent who first logged them, even if the other has turned 2 hours into 20. The alternative is the last to edit them.
10. **May terms overlap?** Yes. The same morning can then be logged in both. The queue doesn't name the term, and only warns of hours that are logged twice in one. The alternative is to refuse an overlap.
11. **Is there a limit on a family's waiting entries?** No. A parent with a script can log thousands, and the coordinator would have to send each back before closing the term. The alternative is a limit, such as 200.

## Rules that must always hold
### Who may see and do what
- **A visitor** can only sign in or reset a password. Nobody joins without an invitation.
- **A parent** sees their own family's hours, gifts, request for help and fee, and the total that has been given to the pool. They log hours, give spare ones and ask for help, for their own family only.
- **A coordinator** sees every family. Only a coordinator sets up families and terms, invites people, gives roles, approves hours, returns a gift, closes a term and records payments. A coordinator can be a parent too.

### Hours
- Hours count only once a coordinator has approved them, and they count once.
- Only a family's own parents log, change or remove its hours.
- A coordinator approves exactly what they were shown, and approved hours can't be changed or removed until the approval is undone.
- Hours are logged for a day in their term.
- Hours name the parent who first logged them. A decision names the coordinator who made it.

### The pool
- Only approved hours above a family's own requirement can be given away, even when both parents give at once.
- Nobody gives hours or asks for help in another family's name. A gift names the parent who gave it, and stays as it was made until it's returned.
- A request for help is dated when it's made.
- Each pooled hour goes to the asking family with the largest remaining gap.
- No family gets more from the pool than it's short, and a family that didn't ask gets nothing.
- The pool never hands out more than was given, and holds nothing back while an asking family is short.
- Only the coordinator sees who else asked for help, or who else gave.

### Fees
- A family pays only for hours that are neither approved nor covered by the pool.
- A term isn't closed while any of its hours are waiting.
- While a term is closed, nobody's hours or fee for it can change, even with a new release of the app.
- A family that leaves keeps its records, and is never removed.

## Other rules
- Two families can't have the same name.
- A person is in one family at most. If they're moved, what they logged stays with the old one.
- "Invite again" only mails a new link. Filling in a new invitation for the same address replaces its name, role and family.
- A new term takes in every enrolled family. A new family is put in each open term that hasn't ended. A coordinator can put it in any other open term from its page, which Setup links to.
- Hours go by the quarter hour. Fees are in dollars, and a fraction of a cent is dropped.
- Hours can be logged until a term is closed, even after its last day, but not for a day that has yet to begin anywhere on Earth. If a term's dates are changed, the hours already in it stay.
- Screens open on the last term to have begun, by the date in UTC, or else on the first that will. Of two that begin together, it's the one that was added first. An open screen moves on when the next term begins, which closes any dialog and quotes what was typed in it.
- A parent can't take back a gift, but a coordinator can return it. An approval can't be undone, or a requirement raised, while a gift rests on it.
- Only a family that's short can ask for help. Its gap counts approved hours alone. If it withdraws and asks again, it goes last in a tie.
- A family's requirement follows the term's, unless a coordinator has set a different one. A family that leaves still owes for the terms that it's in, until its requirement is lowered.
- A term stays open until a coordinator closes it. They can reopen it.
- Payments are recorded once a term is closed. If it's reopened and a fee falls below what was paid, the difference shows as a refund.
- The fee sheet has each family's fee, payment and balance, and no hours. It's offered once a term is closed.
