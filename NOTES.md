# Notes

## Open questions
None.

## Rules that must always hold
### Who may see and do what
- **A visitor** can only sign in or reset a password. Nobody joins without an invitation.
- **A parent** sees their own family's hours, gifts, request for help and fee, and the total that has been given to the pool. They log hours, give spare ones and ask for help, for their own family only.
- **A coordinator** sees every family, and every share at all times. Only a coordinator sets up families and terms, invites people, gives roles, approves hours, returns a gift, closes a term and records payments. A coordinator can be a parent too.
- While a term is open, nothing that a parent who isn't a coordinator is sent about it depends on another family's hours, gifts or request, except the total given to the pool.

### Terms
- No new term or change of dates puts a day in two terms, open or closed. First and last days count.

### Hours
- Hours count only once a coordinator has approved them, and they count once.
- Only a family's own parents log, change or remove its hours.
- A coordinator approves exactly what they were shown, and approved hours can't be changed or removed until the approval is undone.
- Hours are logged for a day in their term.
- Hours name the parent who last logged or edited them. A decision names the coordinator who made it, and leaves the parent's name alone.

### The pool
- Only approved hours above a family's own requirement can be given away, even when both parents give at once.
- Nobody gives hours or asks for help in another family's name. A gift names the parent who gave it, and stays as it was made until it's returned.
- A request for help is dated when it's made.
- Each pooled hour goes to the asking family with the largest remaining gap.
- No family gets more from the pool than it's short, and a family that didn't ask gets nothing.
- The pool never hands out more than was given, and holds nothing back while an asking family is short.
- Only the coordinator sees who else asked for help, or who else gave.

### Fees
- A family pays only for hours that are neither approved nor covered by the pool.
- A term isn't closed while any of its hours are waiting.
- While a term is closed, nobody's hours, share or fee for it can change, even with a new release of the app.
- A family that leaves keeps its records, and is never removed.

## Other rules
### People and families
- Two families can't have the same name.
- A person is in one family at most. If they're moved, what they logged stays with the old one.
- "Invite again" only mails a new link. Filling in a new invitation for the same address replaces its name, role and family.
- A coordinator may decide for their own family: approve its hours, lower its requirement and record its payments. Only an approval shows who made it, and a returned gift disappears.
- Whoever runs the server may learn who asked, from its files and its log. The log has the account's id for each request and gift, as it does for what each coordinator did.

### Terms and hours
- The refusal of an overlap names a term that's in the way. Terms that were saved overlapping still work, and can be edited so long as their dates stay the same or no longer overlap.
- A new term takes in every enrolled family. A new family is put in each open term that hasn't ended. A coordinator can put it in any other open term from its page, which Setup links to.
- Hours go by the quarter hour. Fees are in dollars, and a fraction of a cent is dropped.
- Hours can be logged until a term is closed, even after its last day, but not for a day that has yet to begin anywhere on Earth. If a term's dates are changed, the hours already in it stay.
- The queue warns of hours that may have been logged twice: the same family, day and job in any term, open or closed, with neither sent back. They can still be approved.
- Saving hours again counts as editing them, even with nothing changed. Hours that an earlier release saved keep their name until they're next edited.
- Nothing limits how many of a family's entries can be waiting.
- Screens open on the last term to have begun, by the date in UTC, or else on the first that will. Of two that were saved beginning together, it's the one that was added first. An open screen moves on when the next term begins, which closes any dialog and quotes what was typed in it.

### Sharing the pool
- Each share is worked out afresh from the term as it stands, so it can go up or down until the term is closed.
- A family learns its share when the term is closed, and reopening hides it again. Until then, its remaining hours and fee are those before any help. If it has asked, its page says so, and that the request is in and when it will learn. The dialog for asking also says when.
- Of two equal gaps, the hour goes to the family that asked first. If both asked in the same millisecond, it goes to the one that was added to the school first.
- A family whose gap is less than an hour gets just that part, and the rest stays in the pool.
- Hours that nobody needs lapse with the term, whether they were pooled or kept.
- A parent can't take back a gift, but a coordinator can return it. An approval can't be undone, or a requirement raised, while a gift rests on it.
- Only a family that's short can ask for help. Its gap counts approved hours alone. If it withdraws and asks again, it goes last in a tie.

### Requirements, closing and payments
- A family's requirement follows the term's, unless a coordinator has set a different one. A family that leaves still owes for the terms that it's in, until its requirement is lowered.
- A term stays open until a coordinator closes it. They can reopen it.
- Payments are recorded once a term is closed. While it's reopened, a family still sees what it paid, with no notice of money due or a refund. If it's closed again with a fee below what was paid, the difference shows as a refund.
- The fee sheet has each family's fee, payment and balance, and no hours. It's offered once a term is closed. A treasurer may be given it, though a fee can show that a family was helped or excused.
