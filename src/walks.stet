// Why a walk over part of a table gives just the rows that a claim picks out of the whole table.
// Nothing here ever runs.

// `all` is the whole table. Each `require` is something that the store says of it or of the walk.
pub proof fn finds_just<K: Exact + Ordered, V: Exact>(
  found: [(K, V)],
  all: [(K, V)],
  is_wanted: fn(K, V) -> Bool,
) {
  require all.strictly_sorted((a, b) => a.0 < b.0)
  require every i in 1..found.size { found[i - 1].0 < found[i].0 }
  require every row in found {
    is_wanted(row.0, row.1) and any other in all { identical(row, other) }
  }

  require every row in all {
    if is_wanted(row.0, row.1) {
      any other in found { identical(row, other) }
    }
  }

  spec wanted = all.filter(((key, row)) => is_wanted(key, row))
  claim identical(found, wanted)

  // Both lists are in order, and have the same members.
  same_members_sorted(found, wanted, (a, b) => a.0 < b.0)
}
