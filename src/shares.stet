// What the claims on Pool mean for each family, by its id and not its place in line. Nothing calls
// this code, which `stet prove` proves for any ledgers.
part of pool

// `whole` is the pool of these ledgers, in which no family comes twice.
pub spec fn is_pool_of(whole: Pool, ledgers: [(Text, Ledger)]) -> Bool {
  ledgers.all_distinct(((id, _)) => id)
    and Pool(ledgers) returns _
    and identical(Pool(ledgers), whole)
}

// The hundredths of an hour that a family has asked the pool for.
pub spec fn need(row: Ledger) -> Int {
  if row.request is none { 0 } else { max(0, row.required.units - row.approved.units) }
}

pub proof fn nobody_gets_more_than_they_need(whole: Pool, ledgers: [(Text, Ledger)]) {
  require is_pool_of(whole, ledgers)
  claim every (id, row) in ledgers { 0 <= whole.share_of(id).units <= need(row) }
}

// No hour is made up, and none is held back while a family that asked is short.
pub proof fn the_shares_add_up(whole: Pool, ledgers: [(Text, Ledger)]) {
  require is_pool_of(whole, ledgers)
  claim ledgers.sum(((id, _)) => whole.share_of(id).units)
    == min(whole.given.units, ledgers.sum(((_, row)) => need(row)))

  nobody_gets_more_than_they_need(whole, ledgers)
  only_askers_count(whole, ledgers)
  shares_in_line(whole, whole.askers.size)
  in_line = whole.askers.map(asker => asker.family_id)
  permutation_sum(in_line, who_asked(ledgers), id => whole.share_of(id).units)
  prove in_line.sum(id => whole.share_of(id).units)
    == whole.askers.sum(asker => whole.share_of(asker.family_id).units)
  prove whole.askers.sum(asker => asker.gap.units)
      - whole.spread.remaining.sum(hours => hours.units)
    == min(whole.given.units, whole.askers.sum(asker => asker.gap.units))
}

pub proof fn no_family_is_passed_over(
  whole: Pool,
  ledgers: [(Text, Ledger)],
  us: Size,
  them: Size,
) {
  require is_pool_of(whole, ledgers) and us < ledgers.size and them < ledgers.size

  spec (ours, theirs) = (ledgers[us].1, ledgers[them].1)
  spec our_share = whole.share_of(ledgers[us].0).units
  spec their_share = whole.share_of(ledgers[them].0).units

  // If they were helped, we aren't left more than an hour further behind than they are.
  claim if their_share > 0 { need(ours) - our_share <= need(theirs) - their_share + 100 }

  // If we were as short as they were and asked first, we get no less.
  claim if ours.request is some(first) and theirs.request is some(later) {
    if first.asked_at < later.asked_at and need(ours) == need(theirs) { our_share >= their_share }
  }

  nobody_gets_more_than_they_need(whole, ledgers)
  has_place_in_line(whole, ledgers, us)
  has_place_in_line(whole, ledgers, them)
}

// ## Lemmas

proof fn has_place_in_line(whole: Pool, ledgers: [(Text, Ledger)], at: Size) {
  require is_pool_of(whole, ledgers) and at < ledgers.size

  (id, row) = (ledgers[at].0, ledgers[at].1)
  claim if row.request is some(request) {
    whole.askers.find_where(asker => asker.family_id == id) is some(place)
      and whole.askers[place].request.asked_at == request.asked_at
      and whole.askers[place].gap.units == need(row)
      and whole.share_of(id).units == need(row) - whole.spread.remaining[place].units
  }
}

proof fn only_askers_count(whole: Pool, ledgers: [(Text, Ledger)]) {
  require every (id, row) in ledgers { 0 <= whole.share_of(id).units <= need(row) }
  claim ledgers.sum(((id, _)) => whole.share_of(id).units)
    == who_asked(ledgers).sum(id => whole.share_of(id).units)
}

proof fn shares_in_line(whole: Pool, count: Int) {
  require whole.askers.all_distinct(asker => asker.family_id) and 0 <= count <= whole.askers.size
  claim whole.askers[..count].sum(asker => whole.share_of(asker.family_id).units)
    == whole.askers[..count].sum(asker => asker.gap.units)
      - whole.spread.remaining[..count].sum(hours => hours.units)

  if count > 0 { shares_in_line(whole, count - 1) }
}

// A share is worked out from the pool's size, the gaps in line and the family's own place among
// them. So it says nothing of whose the other gaps are, what they wrote, or who gave.
pub proof fn a_share_names_nobody(
  a: [(Text, Ledger)],
  b: [(Text, Ledger)],
  one: Pool,
  other: Pool,
  id: Str,
) {
  require is_pool_of(one, a) and is_pool_of(other, b)
  require one.given == other.given
  require one.askers.map(asker => asker.gap) == other.askers.map(asker => asker.gap)
  require one.askers.find_where(asker => asker.family_id == id)
    == other.askers.find_where(asker => asker.family_id == id)
  claim one.share_of(id) == other.share_of(id)
}

// Reopening a term may make some requirements count as typed, and that moves no share.
pub proof fn typing_moves_no_share(
  a: [(Text, Ledger)],
  b: [(Text, Ledger)],
  one: Pool,
  other: Pool,
) {
  require is_pool_of(one, a) and is_pool_of(other, b) and have_same_figures(a, b)
  claim every id: Text { one.share_of(id) == other.share_of(id) }

  same_figures_make_the_same_line(a, b)
  stable_sorts_agree(
    one.askers,
    other.askers,
    in_line(a),
    (x, y) => x.request.asked_at < y.request.asked_at,
  )
}

pub spec fn have_same_figures(a: [(Text, Ledger)], b: [(Text, Ledger)]) -> Bool {
  a.size == b.size and every i in 0..a.size {
    a[i].0 == b[i].0 and identical(b[i].1, Ledger {
      ..a[i].1,
      has_typed_requirement: b[i].1.has_typed_requirement,
    })
  }
}

proof fn same_figures_make_the_same_line(a: [(Text, Ledger)], b: [(Text, Ledger)]) {
  require have_same_figures(a, b)
  claim identical(in_line(a), in_line(b))
  claim a.sum(((_, row)) => row.gifts.sum(gift => gift.hours.units))
    == b.sum(((_, row)) => row.gifts.sum(gift => gift.hours.units))

  if a.size > 0 {
    same_figures_make_the_same_line(a[..a.size - 1], b[..b.size - 1])
  }
}
