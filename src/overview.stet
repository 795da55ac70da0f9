// What a coordinator sees of a whole term.
import fields
import unicode
import server/backend { Now, Staff }
import /share/units { Hours }
import ./access { Viewer }
import ./entries
import ./ledger { Ledger }
import ./pool { Pool }
import ./requirements
import ./schedule { Shift }
import ./state { State }
import ./statements { Standing }
import ./terms { ListedTerm }

pub data FamilyLine {
  key id: Text,
  name: Text,
  has_asked: Bool,
  is_outdated: Bool,  // Its dates no longer give its requirement, which wasn't typed.
  standing: Standing,
  sent_back: Hours,
  signed_up: Hours,
}

pub FamilyLine is fields.Fields

pub data TermOverview { term: ListedTerm, families: List<FamilyLine> }

// A coordinator is shown each family in the term once, with the figures that closing it would show
// the family.
pub spec fn TermOverview.is_true_of(self, db: State) -> Bool {
  @families.size == db.ledgers_in(@term.id).size
    and (every (id, _) in db.ledgers_in(@term.id) {
      any line in @families { line.id == id }
    })
    and (every line in @families {
      line.standing.is_true_of(db, @term.id, line.id)
        and line.has_asked == (db.ledger_at(@term.id, line.id).request is not none)
        and line.is_outdated == db.has_outdated_requirement(@term.id, line.id)
    })
}

// This is none if the school has no terms.
export query of_term(staff: Staff, now: Now, db: State, term_id: Text?) -> TermOverview? {
  claim if succeeds and term_id is not none { result?.term.id == term_id }
  claim if succeeds and result is some(shown) { shown.is_true_of(db) }

  term = try terms.chosen_or_current(db, term_id, now)
  overview_of(db, access.coordinator(db, staff), term.id)
}

pub fn overview_of(db: State, viewer: Viewer, term_id: Str) -> TermOverview {
  claim if succeeds { result.term.id == term_id and result.is_true_of(db) }
  claim if succeeds { viewer.is_coordinator }

  term = terms.with_id(db, term_id)
  ledgers = access.all_ledgers(db, viewer, term.id)
  whole = Pool(ledgers)
  posted = db.shifts_in(term.id)
  lines =
    ledgers.map(((id, row)) => line_for(db, viewer, term, id, row, whole.share_of(id), posted))
  prove every line in lines { line.standing.is_true_of(db, term_id, line.id) }
  TermOverview { term, families: lines.sorted_by(line => unicode.name_key(line.name)) }
}

fn line_for(
  db: State,
  viewer: Viewer,
  term: ListedTerm,
  id: Str,
  row: Ledger,
  covered: Hours,
  posted: [(Text, Shift)],
) -> FamilyLine {
  claim if succeeds {
    result.id == id and result.standing.follows_from(row, term.plan.rate, covered.units)
  }

  claim if succeeds { result.has_asked == (row.request is not none) }
  claim if succeeds {
    result.is_outdated == requirements.is_outdated(db, term.id, id, row)
  }

  logged = access.entries_of(db, viewer, term.id, id)
  FamilyLine {
    id,
    name: access.family_of(db, viewer, id).name,
    has_asked: row.request is not none,
    is_outdated: requirements.is_outdated(db, term.id, id, row),
    standing: statements.standing_of(term, row, logged, covered),
    sent_back: entries.total(logged, :sent_back),
    signed_up: posted.sum(((_, shift)) => shift.hours_for(access.places_of(viewer, shift, id))),
  }
}

// One hour that a family gets, or part of one. The pool's first is number 1.
pub data PooledHour { key number: Int, hours: Hours }

pub data AskerLine {
  key id: Text,
  name: Text,
  asked_at: Moment,
  note: Text,
  gap: Hours,
  remaining: Hours,
  received: List<PooledHour> = [],
}

pub data GiverLine { key id: Text, name: Text, given: Hours }

pub data PoolOverview { term: ListedTerm, askers: List<AskerLine>, givers: List<GiverLine> }

export query of_pool(staff: Staff, now: Now, db: State, term_id: Text?) -> PoolOverview? {
  viewer = access.coordinator(db, staff)
  term = try terms.chosen_or_current(db, term_id, now)
  ledgers = access.all_ledgers(db, viewer, term.id)
  givers = ledgers
    .map(((id, row)) => GiverLine {
      id,
      name: access.family_of(db, viewer, id).name,
      given: row.given(),
    })
    .filter(giver => giver.given > 0)

  PoolOverview {
    term,
    askers: asker_lines(db, viewer, Pool(ledgers)).sorted_by(asker => -asker.gap),
    givers: givers.sorted_by(giver => -giver.given),
  }
}

fn asker_lines(db: State, viewer: Viewer, whole: Pool) -> List<AskerLine> {
  var lines = List<AskerLine>()
  for position, asker in whole.askers {
    lines.push(AskerLine {
      id: asker.family_id,
      name: access.family_of(db, viewer, asker.family_id).name,
      asked_at: asker.request.asked_at,
      note: asker.request.note,
      gap: asker.gap,
      remaining: whole.spread.remaining[position],
    })
  }

  for i, turn in whole.spread.turns {
    lines[turn.family].received.push(PooledHour { number: i + 1, hours: turn.hours })
  }

  lines
}
