// Plays random changes to two shifts through the real server, and compares what it accepts and
// shows with a plain model of the rules in NOTES.md. The model counts in quarter hours, and shares
// no code with the app.
import server/scenarios { kill, start }
import /share/units { Hours }
import ./main { play }
import ./rows { HoursWorked }
import ./schedule { Length }
import ./test_coop { Coop }
import ./test_school { statement }
import ./test_shifts { PostedShift, gardening, offered_to }

with scenarios

type Who = Int where 0 <= it <= 2  // Alder, Birch or Cedar
type WhichShift = Int where 0 <= it <= 1
type Held = Int where 0 <= it <= 2
type Offered = Int where 1 <= it <= 4
type Quarters = Int where 1 <= it <= 48

type Deed =
  | hold(Held)
  | hold_by_coordinator(Held)
  | offer(Offered)
  | last_for(Quarters)
  | attend(alder: Quarters?, birch: Quarters?, cedar: Quarters?)
  | cancel
  | give(Quarters)
  | close_or_reopen

data ModelShift {
  length: Int = 12,
  places: Int = 3,
  held: List<Int> = [0, 0, 0],
  credited: List<Int> = [0, 0, 0],
  is_attended: Bool = false,
  is_cancelled: Bool = false,
}

fn ModelShift.is_pending(self) -> Bool { not @is_attended and not @is_cancelled }

data Model {
  shifts: List<ModelShift> = List.filled(2, ModelShift {}),
  given: List<Int> = [0, 0, 0],
  is_closed: Bool = false,
}

fn Model.approved(self, who: Int) -> Int {
  [32, 16, 0][who] + @shifts.sum(shift => shift.credited[who])
}

fn Model.signed_up(self, who: Int) -> Int {
  @shifts.filter(shift => shift.is_pending()).sum(shift => shift.length * shift.held[who])
}

// Returns none if the deed should be refused.
fn Model.after(self, which: WhichShift, who: Who, deed: Deed) -> Model? {
  if @is_closed and deed is not :close_or_reopen { return none }
  var next = copy self
  was = @shifts[which]
  match deed {
    :hold(_) | :hold_by_coordinator(_) | :offer(_) | :last_for(_) if not was.is_pending() =>
      return none
    :hold(places) | :hold_by_coordinator(places) => next.shifts[which].held[who] = places
    :offer(places) => next.shifts[which].places = places
    :last_for(length) if length != was.length and was.held.sum() > 0 => return none
    :last_for(length) => next.shifts[which].length = length
    :attend(_, _, _) | :cancel if was.is_cancelled => return none
    :attend(alder, birch, cedar) => {
      next.shifts[which].credited = [alder else 0, birch else 0, cedar else 0]
      next.shifts[which].is_attended = true
    }
    :cancel if was.credited.sum() > 0 => return none
    :cancel => next.shifts[which].is_cancelled = true
    :give(quarters) => next.given[who] += quarters
    :close_or_reopen if @shifts.any(it => it.is_pending() and it.held.sum() > 0) => return none
    :close_or_reopen => next.is_closed = not @is_closed
  }

  if next.shifts.any(shift => shift.held.sum() > shift.places) { return none }
  for giver, given in next.given {
    if given > max(0, next.approved(giver) - 40) { return none }
  }

  next
}

fn in_hours(quarters: Int) -> Hours { Hours.units(quarters * 25) }

fn carry_out(coop: Coop, shift: PostedShift, who: Who, deed: Deed) {
  ids = [coop.alder, coop.birch, coop.cedar]
  (school, parent) = (coop.school, [coop.ann, coop.bo, coop.cy][who])
  match deed {
    :hold(places) => shift.set_places(parent, ids[who], places)
    :hold_by_coordinator(places) => shift.set_places(school.cora, ids[who], places)
    :offer(places) => shift.edit_plan(plan => { plan.places = places })
    :last_for(length) => shift.edit_plan(plan => { plan.slot.length = Length(in_hours(length)) })
    :attend(alder, birch, cedar) => {
      var list = List<(Text, HoursWorked)>()
      for i, quarters in [alder, birch, cedar] {
        list.push((ids[i], HoursWorked(in_hours(quarters else continue))))
      }

      shift.credit(list)
    }
    :cancel => shift.cancel()
    :give(quarters) => school.give(parent, in_hours(quarters))
    :close_or_reopen => if school.overview().term.is_closed {
      school.reopen()
    } else {
      school.close()
    }
  }
}

fn expect_same(coop: Coop, model: Model) {
  lines = coop.school.overview().families
  for who, parent in [coop.ann, coop.bo, coop.cy] {
    expect lines[who].standing.approved == in_hours(model.approved(who))
    expect lines[who].signed_up == in_hours(model.signed_up(who))
    offered = offered_to(parent)
    expect offered.signed_up == in_hours(model.signed_up(who))
    expect offered.shifts.map(it => (Int(it.sign_up.places), it.free))
      == model.shifts
        .filter(it => it.is_pending() or it.held[who] > 0)
        .map(it => (it.held[who], it.places - it.held.sum()))
    expect statement(parent).entries.filter(it => it.is_credited).map(it => Hours(it.work.hours))
      == model.shifts.filter(it => it.credited[who] > 0).map(it => in_hours(it.credited[who]))
  }
}

test "random changes to shifts match the model" (steps: List<(WhichShift, Who, Deed)>) {
  set_time_limit(5m)
  play(() => {
    // Both are today, so parents can still sign up, and attendance can already be taken.
    coop = Coop()
    coop.garden.edit_plan(plan => { plan = gardening("2027-03-01") })
    shifts = [copy coop.garden, coop.post_on("2027-03-01")]
    var model = Model {}
    for (which, who, deed) in steps {
      if model.after(which, who, deed) is some(next) {
        carry_out(coop, shifts[which], who, deed)
        model = next
      } else {
        expect carry_out(coop, shifts[which], who, deed) fails e and e.kind is :invalid
      }

      expect_same(coop, model)
    }

    kill()
    start([])
    expect_same(coop, model)
  })
}
