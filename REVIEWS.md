# Reviews

## January 8, 2027, at bec07b3
**No bug found.**

### What was tried
- **The built server,** with 300 families that have random dates, in 30 terms. All 9,000 requirements and fees matched a separate count of the days. Approving 3,000 entries at once worked. The queue, attendance for 300, a family's page and reopening each took under 0.1 s.
- **Repeats and restarts:** 40 racing gifts from two parents, a gift repeated across a `kill -9`, two coordinators removing each other at once, a second server on the same data, a journal cut short, and ADMIN_EMAIL set to a parent's address.
- **The page, in scenes:** dialogs left open while someone else changed the record, reloads, lost and late replies, a double click, random steps, four other languages and three time zones. Also the attendance list's ticks, and odd amounts and years.
- **Access:** a parent at other families' and coordinators' addresses, a coordinator demoted with the pool open, withdrawn and disabled invitations, and formulas and quotes in the fee sheet.

### For the owner to decide
Each of these was seen, and breaks no written rule, but could hurt someone. The worst is first. Spring runs from January 4 to May 28, 2027, and requires 10 hours at $30. Alder has 8 approved, Birch 4 and Cedar none.

1. **Reopening a term for any reason can change settled fees, even of a family whose dates never changed.** This is NOTES.md's first open question. The dialog warns in general terms, and names no family or amount.
   - Birch's last day is March 17. Spring closes, and it pays its $30. It comes back, so the day is cleared. Once Spring is reopened and closed, it's told "$150 is due". If it's also given a first day of September 1, it's owed a $30 refund instead.
   - The pool holds 4 hours, and Birch and Cedar ask. Cedar's last day is January 10. Spring closes with Birch owing $60. Cedar's day is cleared, and Spring is reopened and closed. Birch now owes $180.
2. **A family that leaves and comes back has only one pair of dates.** With Spring still open, Birch's last day of March 17 is replaced by a first day of June 7. Its Spring requirement goes from 5 hours to 0, with no warning.
3. **Reopening can wait on dates that nobody remembers.** This is the second open question. Alder starts on March 1 and gives 2 hours, Spring closes, and the day is cleared. Reopening is refused with "Change them back", and no screen has the old dates.
4. **"To excuse this family, enter 0" doesn't last if its dates give 0 too.** Cedar's last day is March 17, and the coordinator enters 0 for Summer. When the day is cleared, Cedar owes 10 hours and $300. The dialog does also say that entering 0 follows the dates.
5. **Unticking "Enrolled" leaves the whole fee.** Cedar reads "Has left", and still owes $300. Nothing asks for a last day.
6. **The same work counts twice with no flag if the job differs, and "Log hours" starts on Classroom.** A garden shift credits Birch 3 hours. Bo logs 3 for that day, and leaves the job as it is. The queue doesn't warn, and approving gives Birch 10.
7. **"Save attendance" drops a family that's chosen under "Add a family" until "Add" is pressed.** The dialog closes with no warning, and that family isn't credited.
8. **The app doesn't know the school's time zone.** In California, a shift on Saturday, March 6 reads "Awaiting attendance" from 2 AM on Friday, and can be credited then, which ends sign-ups for good. And at 7 PM on Saturday, after the shift, Bo could still give up a place and Cy take two. The attendance list then started with Cedar ticked for 6 hours.
9. **A coordinator can excuse their own family without a name on it.** After one sets its requirement to 0, another sees just "Required 0" and "All hours done".
10. **Three things can show that a family asked,** as README.md says. Birch, 6 short, gets none of a pool of 4, and so knows that another family asked. The fee sheet has $180 for Cedar, to a treasurer who may know that it did no work. The server's log has the account's id for each request.

## January 8, 2027, second review, at 4a7ed54
**One small bug found,** which changes no hours or fees. This review looked where the first didn't. It uses the same Spring and families, on January 8.

### The bug
1. **Cancelled shifts count as coming ones, and push the real ones off a family's page.**
   - *Input:* post a garden shift weekly from February 6 to March 27, which makes eight. Birch takes a place in each of February's four, and the coordinator cancels those. Bo opens the family's page.
   - *The right answer:* it starts with March 6, 13, 20 and 27, as well as Birch's four cancelled shifts. NOTES.md says that a shift is coming until "it's cancelled", and that the page "starts with the first four coming shifts and the family's own".
   - *What it did:* it showed just the four cancelled shifts, with nothing to sign up for, and a button that read "Show all 8 coming shifts". Only four are coming. The button does show them, and Cedar's page starts with them.

### What was tried
All of it was on the built server, and the page was in Chromium.
- **Forms and tables:** half-typed and impossible dates, attendance in four locales and while its list changed, and two coordinators recording one payment. The queue's ticks were tried across searches, pages, edits and hours sent back, and Approve with double clicks and taps. Nine screens with long text fit a phone 360 pixels wide.
- **A shared computer:** Back after signing out, a second tab, what the browser keeps, and signing in over a disabled account's page. Also a coordinator demoted with six other screens open.
- **What reaches a parent's open page:** no bytes came when another family asked, withdrew or had hours approved. A gift did refresh it.
- **Mail, through a relay on the same machine:** 150 invitations in a row, odd addresses, and deferred and refused mail. Five that were queued in an outage arrived after a `kill -9`, and their links worked.
- **An upgrade from the last ticket's release, with its pages open.** The figures stayed the same, and an old page's edit was refused, so it couldn't clear a family's dates. The old release then refused the new data, and lost nothing.
- **Callers at once:** eight made 19,000 random attempts at changes, with no server error or broken total, and a `kill -9` then changed no figure. Closing raced a gift, a request or new hours 300 times, and never made unseen figures final. One parent's 10,000 waiting entries took the queue under 0.1 s.

**Not tried:** backups. `stet deploy docker`, which adds out/backup, needs a tool that this copy of Stet lacks.

### For the owner to decide
Each was seen, and breaks no written rule. The worst is first.

1. **Hours sent back in an earlier term are easy to miss, and closing doesn't mention them.** With Spring begun, Bo logs 6 hours in Fall, and they're sent back with a question. Bo's page opens on Spring, and says nothing of it. Fall closes with no word of them, and Bo is then told "$300 is due for Fall", where those hours would have made it $120.
2. **An enrolled family can be left out of a term, and owe nothing, with no warning.** Spring is closed early by mistake, Elm is added, and Spring is reopened. Elm isn't in its overview or its fees. Nor is Cedar in Summer's, if Summer was added while Cedar read "Has left" and it's then enrolled again.
3. **The dialog for a payment fills in the whole fee, and a second payment can replace the first.** Birch owes $180. One coordinator opens the dialog, and another records $100. If the first then presses Record, Birch has paid $180, and if they type 80, it has paid $80. The dialog does say "Total paid", and what has been recorded so far. But it asks which to keep only if they had typed before the $100 came, and no screen has the earlier figure.
4. **An invitation that can't be delivered looks like any other.** The relay refuses the address for good, and the server gives up. The invitation is accepted as usual, and that person stays listed as invited. Only the server's log says otherwise.
5. **Anyone can take another's name, and it shows on what they've already done.** Dee, a second coordinator, approves hours and then takes the first one's name. The family's page shows both approvals under that name. A parent can take the name "Coordinator" too.
6. **Names that look the same are accepted.** A second "Van Dyke" with two spaces looks just like the first, and "O'Brien" and "O’Brien" are two families. Neither can be removed. Two terms can both be "Spring". Setup also lists Álvarez after Zhang.
