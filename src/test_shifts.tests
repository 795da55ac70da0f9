// How the scenes post shifts, sign up for them and take attendance.
import calls { Edit, ExportCall, Seen }
import time
import server/scenarios { TestClient }
import ./attendance { Credit }
import ./rows { HoursWorked }
import ./schedule { Places, ShiftPlan, Slot }
import ./shifts { ListedShift, ShiftSheet }
import ./sign_ups { FamilyShifts }
import ./test_school { School, day }

pub fn clock(text: Str) -> time.TimeOfDay {
  time.TimeOfDay.parse(text) else panic("that isn't a time")
}

pub fn gardening(date: Str = "2027-03-06") -> ShiftPlan {
  slot = Slot { day: day(date), start: clock("09:00"), length: 3, job: :garden }
  ShiftPlan { slot, note: "", places: 3 }
}

// A shift, and the coordinator who posted it.
pub data PostedShift { id: Text, cora: TestClient }

pub fn post_in(school: School, plan: ShiftPlan) -> PostedShift {
  copy post_weekly(school, plan, none)[0]
}

pub fn post_weekly(school: School, plan: ShiftPlan, until: time.Date?) -> List<PostedShift> {
  ids = school.cora.send(Server.shifts.post(school.term_id, plan, until))
  ids.map(id => PostedShift { id, cora: school.cora })
}

pub fn listed_in(school: School) -> List<ListedShift> {
  school.cora.send(Server.shifts.of_term(school.term_id))?.shifts else panic("there's a term")
}

pub fn offered_to(parent: TestClient) -> FamilyShifts {
  parent.send(Server.sign_ups.of_family(none, none)) else panic("not in the term")
}

pub fn PostedShift.sheet(self) -> ShiftSheet { @cora.send(Server.shifts.sheet(@id)) }

// These three make a call as if from a screen that's opened now.
pub fn PostedShift.signing_up(self, family_id: Str, places: Places) -> ExportCall<()> {
  seen = @sheet().families.first_where(it => it.id == family_id)?.sign_up
  Server.sign_ups.set(Seen.of(seen else panic("it isn't in the term")), places)
}

pub fn PostedShift.crediting(self, list: [(Text, HoursWorked)]) -> ExportCall<()> {
  credits = list.map(((family_id, hours)) => Credit { family_id, hours })
  Server.attendance.save(Seen.of(@sheet().shift), credits)
}

pub fn PostedShift.cancelling(self) -> ExportCall<()> {
  Server.shifts.cancel(Seen.of(@sheet().shift))
}

pub fn PostedShift.sign_up(self, parent: TestClient, places: Places) {
  seen = offered_to(parent).shifts.first_where(it => it.sign_up.shift_id == @id)?.sign_up
  parent.send(Server.sign_ups.set(Seen.of(seen else panic("it isn't offered")), places))
}

// This works even if the sender isn't shown the shift.
pub fn PostedShift.set_places(self, sender: TestClient, family_id: Str, places: Places) {
  sender.send(@signing_up(family_id, places))
}

pub fn PostedShift.credit(self, list: [(Text, HoursWorked)]) { @cora.send(@crediting(list)) }

pub fn PostedShift.cancel(self) { @cora.send(@cancelling()) }

pub fn PostedShift.edit_plan(self, make_edit: fn(edit ShiftPlan)) {
  was = @sheet().shift.plan
  var plan = copy was
  make_edit(edit plan)
  _ = @cora.send(Server.shifts.update(@id, Edit.of(was, plan)))
}
