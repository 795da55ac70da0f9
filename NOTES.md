# Notes

## Open questions
None.

## Rules that must always hold
### Who may see and do what
- **A visitor** can only sign in or reset a password. Nobody joins without an invitation.
- **A parent** sees their own family's hours, gifts, request for help and fee, and the total that has been given to the pool. They log hours, give spare ones, ask for help and sign up for shifts, for their own family only.
- **A coordinator** sees every family, and every share at all times. Only a coordinator sets up families and terms, invites people, gives roles, approves hours, posts, edits and cancels shifts, takes attendance, returns a gift, closes a term and records payments. A coordinator can be a parent too.
- While a term is open, nothing that a parent who isn't a coordinator is sent about it depends on another family's hours, gifts or request, except the total given to the pool.
- A parent learns nothing of another family's hours from the notices of hours sent back.
- A parent who isn't a coordinator is sent nothing about other families' sign-ups or attendance, except the number of places free.

### Terms
- No new term or change of dates puts a day in two terms, open or closed. First and last days count.

### Requirements
- A requirement that comes from dates is never more than the term's.
- A family's dates never change another family's requirement, or one that counts as typed.
- A family with no dates has the term's whole requirement, unless it has another that counts as typed. A closed term keeps the figure that it was closed with.

### Hours
- Hours count only once a coordinator has approved them, and they count once.
- Only a family's own parents log, change or remove its hours. The one exception is hours that a shift credits.
- A coordinator approves exactly what they were shown, and logged hours that are approved can't be changed or removed until the approval is undone.
- Hours are logged for a day in their term.
- Logged hours name the parent who last logged or edited them. A decision names the coordinator who made it, and leaves the parent's name alone.

### Shifts
- A shift never has more places held than it offers, even when families sign up at once.
- A shift credits each family once at most, with exactly the hours on its last saved attendance. They're approved hours for the shift's day and job, and name the coordinator who last set them. Hours that a correction leaves alone keep their name.
- Credited hours change only by correcting the attendance. Nobody can edit, remove, undo or send them back otherwise.
- A shift that isn't cancelled is on a day in its term, so the term's dates can't be changed to leave it out.
- A shift can be edited until attendance is taken. While any place is held, only its note and places can change.
- A shift can be cancelled only while it credits nobody, and that's for good.
- A family in the term holds up to two places in a shift. They can change until attendance is taken, but a parent's say ends once the day has ended everywhere on Earth.
- Hours that are signed up for count toward nothing.

### The pool
- Only approved hours above a family's own requirement can be given away, even when both parents give at once.
- Nobody gives hours or asks for help in another family's name. A gift names the parent who gave it, and stays as it was made until it's returned.
- A request for help is dated when it's made.
- Each pooled hour goes to the asking family with the largest remaining gap.
- No family gets more from the pool than it's short, and a family that didn't ask gets nothing.
- The pool never hands out more than was given, and holds nothing back while an asking family is short.
- Only the coordinator sees who else asked for help, or who else gave.

### Fees
- A family pays only for hours that are neither approved nor covered by the pool.
- A term isn't closed while any of its hours are waiting, or while a shift that isn't cancelled has places held and no attendance.
- While a term is closed, nothing about its shifts can change.
- While a term is closed, nobody's hours, share or fee for it can change, even with a new release of the app.
- Reopening a term changes no requirement, share or fee, and no gift can block it. Closing it again with no edit between leaves them all as they were.
- A payment total that was saved after a coordinator opened the dialog is replaced only if they choose that.
- A family that leaves keeps its records, and is never removed.

## Other rules
### People and families
- Two families can't have the same name.
- A coordinator can give a family a first day at the school, a last day, both or neither, and change or clear them. The last can't be before the first. They don't affect which terms take the family in, or the days on which it can work or sign up.
- A person is in one family at most. If they're moved, what they logged stays with the old one.
- "Invite again" only mails a new link. Filling in a new invitation for the same address replaces its name, role and family.
- A coordinator may decide for their own family: approve its hours, lower its requirement and record its payments. Only an approval shows who made it, and a returned gift disappears.
- Whoever runs the server may learn who asked, from its files and its log. The log has the account's id for each request and gift, as it does for what each coordinator did.

### Terms and hours
- The refusal of an overlap names a term that's in the way. Terms that were saved overlapping still work, and can be edited so long as their dates stay the same or no longer overlap.
- A new term takes in every enrolled family. A new family is put in each open term that hasn't ended. A coordinator can put it in any other open term from its page, which Setup links to.
- Hours go by the quarter hour. Fees are in dollars, and a fraction of a cent is dropped.
- Hours can be logged until a term is closed, even after its last day, but not for a day that has yet to begin anywhere on Earth. If a term's dates are changed, the hours already in it stay.
- The queue warns of hours that may have been logged twice: the same family, day and job in any term, open or closed, with neither sent back. Credited hours count as one of the two. They can still be approved.
- A family's page has a notice for each other open term in which it has hours sent back, newest term first. It gives the term and their total, and leads there. The dialog for closing a term names each family with hours sent back in it, and how many. They don't prevent closing, but if they change while that dialog is open, the term isn't closed.
- Saving hours again counts as editing them, even with nothing changed. Hours that an earlier release saved keep their name until they're next edited.
- Nothing limits how many of a family's entries can be waiting.
- Screens open on the last term to have begun, by the date in UTC, or else on the first that will. Of two that were saved beginning together, it's the one that was added first. An open screen moves on when the next term begins, which closes any dialog and quotes what was typed in it.

### Posting shifts and signing up
- A shift is posted in an open term, for any of its days, past ones too. It lasts up to 12 hours, by the quarter hour, and has 1 to 100 places. Its start time is only shown, and puts a day's shifts in order.
- Repeating weekly makes separate shifts, or none if it's refused. The day that it repeats up to has to be in the term, and not before the first shift.
- The page of a family that's in the term lists its coming shifts, soonest first. A shift is coming until its day has ended everywhere, it's cancelled or its attendance is taken. After that a parent sees it only if their family held places in it. The page starts with the first four coming shifts and the family's own, and a button that counts the coming ones shows the rest. A cancelled shift isn't one of the four, and isn't counted. Until its day has ended everywhere, a family that held places in it sees it among them, by its date, without pressing anything.
- A change of places is refused if the family's own places, or the shift's day, time, length or job, have changed since they were shown.
- Hours signed up for are length times places, in shifts that are neither cancelled nor have had attendance taken. The family's page shows them above its shifts, and the overview has a column for them while any family has some.
- A refusal to close a term or to change its dates names the soonest shift that's in the way, though waiting hours or an overlap are reported first. The Shifts screen lists all that hold up closing, under "Holding up closing". One of those reads "Awaiting attendance", and is listed under that too, only once its attendance can be taken.

### Attendance
- It can be taken once hours could be logged for the shift's day. It may credit any family in the term, however full the shift, or nobody. Places stay as they were.
- The first list has each family that signed up, ticked, at length times places. A correction starts from the saved list, with the others that signed up unticked.
- A family that has logged that day and job itself, in any term and not sent back, is flagged "Already logged". It starts unticked, even when it's added by hand, unless this shift already credits it. If it logs while the list is open, the flag appears and its tick stays.
- A family that another shift has credited for that day and job, in any term, is flagged "Already credited". That doesn't untick it. A family can have both flags.
- While a family is chosen under "Add a family" but not added, a save is refused, naming the family, and the list stays as it is.
- A save is all or nothing. It's refused if it takes away hours that a gift rests on, naming the family. It's also refused if the shift, its sign-ups or its attendance changed since the list was opened, even if they were changed back, and the coordinator then starts again from the current list.

### Sharing the pool
- Each share is worked out afresh from the term as it stands, so it can go up or down until the term is closed.
- A family learns its share when the term is closed, and reopening hides it again. Until then, its remaining hours and fee are those before any help. If it has asked, its page says so, and that the request is in and when it will learn. The dialog for asking also says when.
- Of two equal gaps, the hour goes to the family that asked first. If both asked in the same millisecond, it goes to the one that was added to the school first.
- A family whose gap is less than an hour gets just that part, and the rest stays in the pool.
- Hours that nobody needs lapse with the term, whether they were pooled or kept.
- A parent can't take back a gift, but a coordinator can return it. An approval can't be undone, or a requirement raised, while a gift rests on it. A change to a family's dates or a term's that would raise one is refused whole.
- Only a family that's short can ask for help. Its gap counts approved hours alone. If it withdraws and asks again, it goes last in a tie.

### Requirements, closing and payments
- A family's requirement is the term's, times the term's days that fall within the family's own, over all the term's days, rounded down to the quarter hour. First and last days count, and so do weekends. It follows changes to the family's dates and to the term, in every open term, even one that has ended.
- A requirement that a coordinator typed wins, even the term's full figure, and even if the dates later come to give the same. Typing the figure that the dates give makes it follow them again, and the dialog says what that is.
- A family's page says when its dates have reduced its requirement, and never says so of a typed one. While the term is open, it also says how many of the term's days are the family's.
- Marking that a family has left doesn't set its last day. It still owes for the terms that it's in, until it's given one or its requirement is lowered.
- A term stays open until a coordinator closes it. They can reopen it. A requirement that the family's dates no longer give is then kept, and from then on counts as typed. The rest follow their dates as before.
- The dialog for reopening names the families whose requirements will come to count as typed, and not those whose already do. If that list changes while it's open, the term isn't reopened.
- Payments are recorded once a term is closed. While it's reopened, a family still sees what it paid, with no notice of money due or a refund. If it's closed again with a fee below what was paid, the difference shows as a refund.
- A payment's field is the total paid, and starts at the whole fee. If the saved total has changed since the dialog opened, and differs from the field's, Record saves nothing and asks which to keep. "Keep mine" saves the field's, and "Use theirs" closes the dialog. If the total changes again, Record asks again. One that was changed and changed back before the page heard of either counts as unchanged.
- The fee sheet has each family's fee, payment and balance, and no hours. It's offered once a term is closed. A treasurer may be given it, though a fee can show that a family was helped or excused.
