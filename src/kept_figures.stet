// The words and the lemma for proving that closing a term, or reopening it, moves no share or fee.
// Nothing here ever runs.
part of closing

// Each family's share is the same in both, and so is all else that its fee is worked out from.
spec fn keeps_figures(before: State, after: State, term_id: Str) -> Bool {
  before.terms.row(term_id)?.plan == after.terms.row(term_id)?.plan
    and pool.have_same_figures(before.ledgers_in(term_id), after.ledgers_in(term_id))
    and has_same_shares(before, after, term_id)
}

// Each family's share is the same in both. This says nothing if a pool is too large to add up.
spec fn has_same_shares(a: State, b: State, term_id: Str) -> Bool {
  if has_pool(a, term_id) and has_pool(b, term_id) {
    every id: Text {
      access.share_in(a, term_id, id) == access.share_in(b, term_id, id)
    }
  }
}

spec fn has_pool(db: State, term_id: Str) -> Bool {
  db.ledgers_in(term_id).size <= Size.max_items() and Pool(db.ledgers_in(term_id)) returns _
}

proof fn same_figures_give_the_same_shares(a: State, b: State, term_id: Str) {
  spec (in_a, in_b) = (a.ledgers_in(term_id), b.ledgers_in(term_id))

  require pool.have_same_figures(in_a, in_b)
  require every id: Text {
    identical(a.ledger_at(term_id, id).request, b.ledger_at(term_id, id).request)
  }

  claim has_same_shares(a, b, term_id)

  if has_pool(a, term_id) and has_pool(b, term_id) {
    pool.typing_moves_no_share(in_a, in_b, Pool(in_a), Pool(in_b))
  }
}
