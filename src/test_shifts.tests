// The school that the scenes about shifts play in. A scene starts on Monday, March 1, 2027.
import calls { Edit, ExportCall, Seen }
import time
import server/scenarios { TestClient, wait }
import ./attendance { Credit }
import ./families
import ./people { invited }
import ./rows { HoursWorked }
import ./schedule { Places, ShiftPlan, Slot }
import ./shifts { ListedShift, ShiftSheet }
import ./sign_ups { FamilyShifts }
import ./test_school { School, day }

// Spring requires 10 hours at $30. Alder (Ann and Al) has 8 approved, Birch (Bo) 4, and Cedar (Cy)
// none. Dogwood has none, and no accounts. `garden` is the id of the garden shift.
pub data Coop {
  school: School,
  ann: TestClient,
  al: TestClient,
  bo: TestClient,
  cy: TestClient,
  alder: Text,
  birch: Text,
  cedar: Text,
  dogwood: Text,
  garden: Text,
}

pub fn Coop.new() -> Coop {
  school = School()
  ((ann, alder), (bo, birch)) = (school.family("Alder", "ann"), school.family("Birch", "bo"))
  ((al, _), (cy, cedar)) = (invited("al", family_id: alder), school.family("Cedar", "cy"))
  dogwood = school.cora.send(Server.families.add("Dogwood"))
  _ = (school.work(ann, 8), school.work(bo, 4))
  garden = post_in(school, gardening())
  Coop { school, ann, al, bo, cy, alder, birch, cedar, dogwood, garden }
}

// Alder holds two places in the garden shift, and Birch the third.
pub fn Coop.signed_up() -> Coop {
  coop = Coop()
  coop.sign_up(coop.ann, 2)
  coop.sign_up(coop.bo, 1)
  coop
}

// Birch didn't come, and Cedar and Dogwood did.
pub fn Coop.attended() -> Coop {
  coop = Coop.signed_up()
  wait_until("2027-03-06T18:00:00Z")
  coop.credit([(coop.alder, 6), (coop.cedar, 2.5), (coop.dogwood, 3)])
  coop
}

// Returns the same school, with a new garden shift on that day.
pub fn Coop.on(self, date: Str) -> Coop {
  Coop { ..self, garden: post_in(@school, gardening(date)) }
}

pub fn clock(text: Str) -> time.TimeOfDay {
  time.TimeOfDay.parse(text) else panic("that isn't a time")
}

pub fn gardening(date: Str = "2027-03-06") -> ShiftPlan {
  slot = Slot { day: day(date), start: clock("09:00"), length: 3, job: :garden }
  ShiftPlan { slot, note: "", places: 3 }
}

pub fn post_in(school: School, plan: ShiftPlan) -> Text {
  copy school.cora.send(Server.shifts.post(school.term_id, plan, none))[0]
}

// These two make a call as if from a screen that's opened now.
pub fn signing_up(school: School, id: Str, family_id: Str, places: Places) -> ExportCall<()> {
  line = school.cora.send(Server.shifts.sheet(id)).families.first_where(it => it.id == family_id)
  Server.sign_ups.set(Seen.of(line?.sign_up else panic("it isn't in the term")), places)
}

pub fn crediting(school: School, id: Str, list: [(Text, HoursWorked)]) -> ExportCall<()> {
  credits = list.map(((family_id, hours)) => Credit { family_id, hours })
  Server.attendance.save(Seen.of(school.cora.send(Server.shifts.sheet(id)).shift), credits)
}

pub fn wait_until(moment: Str) {
  wait((time.parse(moment) else panic("that isn't a moment")) - Clock.now())
}

pub fn offered_to(parent: TestClient) -> FamilyShifts {
  parent.send(Server.sign_ups.of_family(none, none)) else panic("not in the term")
}

pub fn Coop.listed(self) -> List<ListedShift> {
  @school.cora.send(Server.shifts.of_term(@school.term_id))?.shifts else panic("there's a term")
}

// These are about the garden shift.
pub fn Coop.sheet(self) -> ShiftSheet { @school.cora.send(Server.shifts.sheet(@garden)) }

pub fn Coop.edit_shift(self, make_edit: fn(edit ShiftPlan)) {
  was = @sheet().shift.plan
  var plan = copy was
  make_edit(edit plan)
  _ = @school.cora.send(Server.shifts.update(@garden, Edit.of(was, plan)))
}

pub fn Coop.cancel(self) {
  @school.cora.send(Server.shifts.cancel(Seen.of(@sheet().shift)))
}

pub fn Coop.sign_up(self, parent: TestClient, places: Places) {
  seen = offered_to(parent).shifts.first_where(it => it.sign_up.shift_id == @garden)?.sign_up
  parent.send(Server.sign_ups.set(Seen.of(seen else panic("it isn't offered")), places))
}

// This works even if the sender isn't shown the shift.
pub fn Coop.set_places(self, sender: TestClient, family_id: Str, places: Places) {
  sender.send(signing_up(@school, @garden, family_id, places))
}

pub fn Coop.saving(self, list: [(Text, HoursWorked)]) -> ExportCall<()> {
  crediting(@school, @garden, list)
}

pub fn Coop.credit(self, list: [(Text, HoursWorked)]) { @school.cora.send(@saving(list)) }
