// A school that's partway through Spring, for the scenes that need families with hours. A scene
// starts on Monday, March 1, 2027.
import server/scenarios { TestClient }
import ./families
import ./people { invited }
import ./test_school { School, wait_until }
import ./test_shifts { PostedShift, gardening, post_in }

// Spring requires 10 hours at $30. Alder (Ann and Al) has 8 approved, Birch (Bo) 4, and Cedar (Cy)
// none. Dogwood has none, and no accounts. `garden` is the shift on Saturday, March 6.
pub data Coop {
  school: School,
  ann: TestClient,
  al: TestClient,
  bo: TestClient,
  cy: TestClient,
  alder: Text,
  birch: Text,
  cedar: Text,
  dogwood: Text,
  garden: PostedShift,
}

pub fn Coop.new() -> Coop {
  school = School()
  ((ann, alder), (bo, birch)) = (school.family("Alder", "ann"), school.family("Birch", "bo"))
  ((al, _), (cy, cedar)) = (invited("al", family_id: alder), school.family("Cedar", "cy"))
  dogwood = school.cora.send(Server.families.add("Dogwood"))
  _ = (school.work(ann, 8), school.work(bo, 4))
  garden = post_in(school, gardening())
  Coop { school, ann, al, bo, cy, alder, birch, cedar, dogwood, garden }
}

// Alder holds two places in the garden shift, and Birch the third.
pub fn Coop.signed_up() -> Coop {
  coop = Coop()
  coop.garden.sign_up(coop.ann, 2)
  coop.garden.sign_up(coop.bo, 1)
  coop
}

// Birch didn't come, and Cedar and Dogwood did.
pub fn Coop.attended() -> Coop {
  coop = Coop.signed_up()
  wait_until("2027-03-06T18:00:00Z")
  coop.garden.credit([(coop.alder, 6), (coop.cedar, 2.5), (coop.dogwood, 3)])
  coop
}

// Posts another garden shift in Spring.
pub fn Coop.post_on(self, date: Str) -> PostedShift { post_in(@school, gardening(date)) }
