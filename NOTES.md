# Notes

## Open questions
None.

## Rules that must always hold
### Who may see and do what
- **A visitor** can only sign in or reset a password. Nobody joins without an invitation.
- **A parent** sees their own family's hours, gifts, request for help and fee. They act for that family only, and can sign it up for shifts. Only its own parents give its hours, ask for help in its name, or log, change or remove its hours, apart from those that a shift credits.
- **A coordinator** sees every family, and every share at all times. Only a coordinator sets up families and terms, invites people, gives roles, approves hours, posts, edits and cancels shifts, takes attendance, returns a gift, closes a term and records payments. A coordinator can be a parent too.
- **A parent who isn't a coordinator learns nothing of another family's** hours, gifts, request, sign-ups or attendance, from any figure, notice or refusal. The exceptions are the total given to the pool, a shift's places free and whether it's been attended or cancelled, and their own family's share while its term is closed.

### Terms and requirements
- No new term or change of dates puts a day in two terms, open or closed. First and last days count.
- A requirement that comes from dates is never more than the term's. In an open term, a family with no dates has the whole of it, unless it has one that counts as typed.
- A family's dates never change another family's requirement, or one that counts as typed.
- A family that leaves keeps its records, and is never removed.

### Hours
- Hours count only once a coordinator has approved them, and they count once. Hours that are signed up for count toward nothing.
- A coordinator approves exactly what they were shown, and logged hours that are approved can't be changed or removed until the approval is undone.
- Hours are logged for a day in their term.
- Logged hours name the parent who last logged or edited them. A decision names the coordinator who made it, and leaves the parent's name alone.

### Shifts
- A shift never has more places held than it offers, even when families sign up at once.
- A shift credits each family once at most, with exactly the hours on its last saved attendance, and nothing but a correction of that changes them. They're approved hours for the shift's day and job, and name the coordinator who last changed them.
- A shift that isn't cancelled is on a day in its term, so the term's dates can't be changed to leave it out.
- A shift can be edited until attendance is taken. While any place is held, only its note and places can change.
- A shift can be cancelled only while it credits nobody, and that's for good.
- A family in the term holds up to two places in a shift. They can change until attendance is taken, but a parent's say ends once the day has ended everywhere on Earth.

### The pool
- Only approved hours above a family's own requirement can be given away, even when both parents give at once. So any change that would take away hours that a gift rests on, or raise the requirement over them, is refused whole.
- A gift names the parent who gave it, and stays as it was made until a coordinator returns it. A request for help is dated when it's made.
- Each pooled hour goes to the asking family with the largest remaining gap. No family gets more than it's short, and one that didn't ask gets nothing.
- The pool never hands out more than was given, and holds nothing back while an asking family is short.

### Closing and fees
- A family pays only for hours that are neither approved nor covered by the pool.
- A term isn't closed while any of its hours are waiting, or while a shift that isn't cancelled has places held and no attendance.
- While a term is closed, its requirements, hours, shares, fees and shifts can't change, even with a new release of the app. Payments are recorded only then.
- Neither closing nor reopening a term changes a requirement, share or fee, and no gift can block reopening. A requirement that the family's dates no longer give is kept, and from then on counts as typed.
- A payment total that was saved after a coordinator opened the dialog is replaced only if they choose that.

## Other rules
### People and families
- Two families can't have the same name.
- A family's first and last days are both optional, and the last can't be before the first. They don't affect which terms take it in, or the days on which it can work or sign up.
- A person is in one family at most. If they're moved, what they logged stays with the old one.
- "Invite again" only mails a new link. Filling in a new invitation for the same address replaces its name, role and family.
- Coordinators can appoint, demote and disable each other.
- A coordinator may decide for their own family: approve its hours, lower its requirement and record its payments. Only an approval shows who made it, and a returned gift disappears.

### Terms and hours
- The refusal of an overlap names a term that's in the way. Terms that an earlier release saved overlapping can be edited so long as their dates stay the same or no longer overlap.
- A new term takes in every enrolled family, and a new family is put in each open term that hasn't ended.
- Hours go by the quarter hour.
- Hours can be logged until a term is closed, even after its last day. If a term's dates are changed, the hours already in it stay.
- Saving hours again counts as editing them, even with nothing changed.
- Two of a family's entries count as the same work if they have the same day and job, in any term, open or closed, and neither was sent back. Either may be credited hours. The queue marks them "Logged twice?", which doesn't prevent approving them.
- A family's page has a notice for each other open term in which it has hours sent back, newest term first. It gives the term and their total, and leads there.
- Screens open on the last term to have begun, by the date in UTC, or else on the first that will. Of two that were saved beginning together, it's the one that was added first. An open screen moves on when the next term begins, which closes any dialog and quotes what was typed in it.

### Posting shifts and signing up
- A shift is posted in an open term, for any of its days, past ones too. It lasts up to 12 hours, by the quarter hour, and has 1 to 100 places. Its start time is only shown, and puts a day's shifts in order.
- Repeating weekly makes separate shifts, or none if it's refused. The day that it repeats up to has to be in the term, and not before the first shift.
- A shift is coming until its day has ended everywhere, it's cancelled or its attendance is taken. The page of a family that's in the term starts with the first four coming shifts and the family's own, soonest first. A button that counts the coming ones shows the rest.
- A family sees any other shift only if it held places in it. A cancelled one stays among the coming shifts, uncounted, until its day has ended everywhere. The rest are under "Earlier", latest first, with a button for any after the fourth.
- A change of places is refused if the family's own places, or the shift's day, time, length or job, have changed since they were shown.
- Hours signed up for are length times places, in shifts that are neither cancelled nor have had attendance taken. The family's page shows them above its shifts, and the overview has a column for them while any family has some.
- A refusal to close a term or to change its dates names the soonest shift that's in the way, though waiting hours or an overlap are reported first. The Shifts screen lists all that hold up closing, under "Holding up closing". One of those reads "Awaiting attendance", and is listed under that too, only once its attendance can be taken.

### Attendance
- It may credit any family in the term, however full the shift, or nobody, and doesn't change who holds places.
- The first list has each family that signed up, ticked, at length times places. A correction starts from the saved list, with the others that signed up unticked.
- A family that has logged the same work itself is flagged "Already logged". It starts unticked, even when it's added by hand, unless this shift already credits it. If it logs while the list is open, the flag appears and its tick stays.
- A family that another shift has credited for the same work is flagged "Already credited". That doesn't untick it. A family can have both flags.
- While a family is chosen under "Add a family" but not added, a save is refused, naming the family, and the list stays as it is.
- A save is all or nothing, and a refusal over a gift names the family. It's also refused if the shift, its sign-ups or its attendance changed since the list was opened, even if they were changed back, and the coordinator then starts again from the current list.

### Sharing the pool
- Each share is worked out afresh from the term as it stands, so it can go up or down until the term is closed.
- While a term is open, even after reopening, the page of a family that has asked says that its request is in, that its fee is before any help, and when it will learn its share. The dialog for asking also says when.
- Only a family that's short can ask for help. Its gap counts approved hours alone.
- A family that withdraws and asks again goes last in a tie. Of two that asked in the same millisecond, the one that was added to the school first leads.
- A family whose gap is less than an hour gets just that part, and the rest stays in the pool.
- Hours that nobody needs lapse with the term, whether they were pooled or kept.

### Requirements
- In working out a family's part of a term, first and last days count, and so do weekends. A term that has ended follows the dates too, for as long as it's open.
- A requirement that a coordinator typed wins, even the term's full figure, and even if the dates later come to give the same. Typing the figure that the dates give makes it follow them again, and the dialog says what that is.
- A family's page says when its dates have reduced its requirement, and never says so of a typed one. While the term is open, it also says how many of the term's days are the family's.

### Closing and payments
- A term stays open until a coordinator closes it, and they can reopen it.
- The dialog for closing names each family with hours sent back, and how many, though they don't prevent it. The one for reopening names the families whose requirements will come to count as typed, and not those whose already do. If either list changes while its dialog is open, the press is refused.
- While a term is reopened, a family sees what it paid, with no notice of money due or a refund. If it's closed with a fee below what was paid, the difference shows as a refund.
- A payment's field is the total paid, from $0 to $500,000, and starts at the whole fee. If the saved total has changed since the dialog opened, and differs from the field's, Record saves nothing and asks which to keep. "Keep mine" saves the field's, and "Use theirs" closes the dialog. If the total changes again, Record asks again. One that was changed and changed back before the page heard of either counts as unchanged.
- The fee sheet has each family's fee, payment and balance. It's offered once a term is closed.
