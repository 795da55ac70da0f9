# Reviews

## January 8, 2027, at bec07b3
**No bug found.**

### What was tried
- **The built server,** with 300 families that have random dates, in 30 terms. All 9,000 requirements and fees matched a separate count of the days. Approving 3,000 entries at once worked. The queue, attendance for 300, a family's page and reopening each took under 0.1 s.
- **Repeats and restarts:** 40 racing gifts from two parents, a gift repeated across a `kill -9`, two coordinators removing each other at once, a second server on the same data, a journal cut short, and ADMIN_EMAIL set to a parent's address.
- **The page, in scenes:** dialogs left open while someone else changed the record, reloads, lost and late replies, a double click, random steps, four other languages and three time zones. Also the attendance list's ticks, and odd amounts and years.
- **Access:** a parent at other families' and coordinators' addresses, a coordinator demoted with the pool open, withdrawn and disabled invitations, and formulas and quotes in the fee sheet.

### For the owner to decide
Each of these was seen, and breaks no written rule, but could hurt someone. The worst is first. Spring runs from January 4 to May 28, 2027, and requires 10 hours at $30. Alder has 8 approved, Birch 4 and Cedar none.

1. **Reopening a term for any reason can change settled fees, even of a family whose dates never changed.** This is NOTES.md's first open question. The dialog warns in general terms, and names no family or amount.
   - Birch's last day is March 17. Spring closes, and it pays its $30. It comes back, so the day is cleared. Once Spring is reopened and closed, it's told "$150 is due". If it's also given a first day of September 1, it's owed a $30 refund instead.
   - The pool holds 4 hours, and Birch and Cedar ask. Cedar's last day is January 10. Spring closes with Birch owing $60. Cedar's day is cleared, and Spring is reopened and closed. Birch now owes $180.
2. **A family that leaves and comes back has only one pair of dates.** With Spring still open, Birch's last day of March 17 is replaced by a first day of June 7. Its Spring requirement goes from 5 hours to 0, with no warning.
3. **Reopening can wait on dates that nobody remembers.** This is the second open question. Alder starts on March 1 and gives 2 hours, Spring closes, and the day is cleared. Reopening is refused with "Change them back", and no screen has the old dates.
4. **"To excuse this family, enter 0" doesn't last if its dates give 0 too.** Cedar's last day is March 17, and the coordinator enters 0 for Summer. When the day is cleared, Cedar owes 10 hours and $300. The dialog does also say that entering 0 follows the dates.
5. **Unticking "Enrolled" leaves the whole fee.** Cedar reads "Has left", and still owes $300. Nothing asks for a last day.
6. **The same work counts twice with no flag if the job differs, and "Log hours" starts on Classroom.** A garden shift credits Birch 3 hours. Bo logs 3 for that day, and leaves the job as it is. The queue doesn't warn, and approving gives Birch 10.
7. **"Save attendance" drops a family that's chosen under "Add a family" until "Add" is pressed.** The dialog closes with no warning, and that family isn't credited.
8. **The app doesn't know the school's time zone.** In California, a shift on Saturday, March 6 reads "Awaiting attendance" from 2 AM on Friday, and can be credited then, which ends sign-ups for good. And at 7 PM on Saturday, after the shift, Bo could still give up a place and Cy take two. The attendance list then started with Cedar ticked for 6 hours.
9. **A coordinator can excuse their own family without a name on it.** After one sets its requirement to 0, another sees just "Required 0" and "All hours done".
10. **Three things can show that a family asked,** as README.md says. Birch, 6 short, gets none of a pool of 4, and so knows that another family asked. The fee sheet has $180 for Cedar, to a treasurer who may know that it did no work. The server's log has the account's id for each request.
