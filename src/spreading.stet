// How a pool of hours is spread among the families who asked. A family is known here only by its
// position in a list of gaps.
import /share/units { Hours }

// One hour, or the last part of one, going from the pool to a family.
pub data Turn { family: Size, hours: Hours }

pub data Spread { turns: List<Turn>, remaining: List<Hours> }

pub fn spread(pool: Hours, gaps: [Hours]) -> Spread {
  require pool >= 0 and gaps.all(gap => gap >= 0)

  // Each hour goes to the family with the largest remaining gap, or to the first of several.
  claim every i in 0..result.turns.size { is_fair(pool, gaps, result.turns[..i], result.turns[i]) }
  claim result.remaining.size == gaps.size
  claim every i in 0..gaps.size {
    result.remaining[i].units == gap_after(gaps, result.turns, i)
  }

  // No family gets more than it's short, or ends up owing more for having asked.
  claim every i in 0..gaps.size { 0 <= result.remaining[i] <= gaps[i] }

  // No hour is made up, and none is held back while a family is short.
  claim total(gaps) - total(result.remaining) == min(pool.units, total(gaps))

  // Nobody is left more than an hour worse off than a family that was helped.
  claim is_level(gaps, result.remaining)

  // Of two families that were equally short, the first never ends up worse off.
  claim every later in 0..gaps.size {
    every first in 0..later {
      if gaps[first] == gaps[later] { result.remaining[first] <= result.remaining[later] }
    }
  }

  var turns = List<Turn>(), remaining: List<Hours> = copy gaps, left = pool
  while left > 0 {
    invariant remaining.size == gaps.size and left >= 0
    invariant every i in 0..gaps.size { remaining[i].units == gap_after(gaps, turns, i) }
    invariant every i in 0..gaps.size { 0 <= remaining[i] <= gaps[i] }
    invariant every i in 0..turns.size { is_fair(pool, gaps, turns[..i], turns[i]) }
    invariant total(gaps) - total(remaining) == pool.units - left.units
    invariant left.units == pool.units - turns.sum(it => it.hours.units)
    invariant is_level(gaps, remaining)
    invariant every later in 0..gaps.size {
      every first in 0..later {
        lead = remaining[later].units - remaining[first].units
        if gaps[first] == gaps[later] {
          lead == 0 or lead == 100 or (lead > 0 and (remaining[first] == 0 or left == 0))
        }
      }
    }

    family = furthest_behind(remaining) else break
    hours = min(Hours(1), min(left, remaining[family]))
    turns.push(Turn { family, hours })
    remaining[family] -= hours
    left -= hours
  }

  Spread { turns, remaining }
}

// The first family with the largest gap, or none if nobody is short.
fn furthest_behind(gaps: [Hours]) -> Size? {
  largest = try gaps.max()
  if largest > 0 { gaps.find(largest) } else { none }
}

// ## The words that the claims use, which count in hundredths of an hour

spec fn is_fair(pool: Hours, gaps: [Hours], earlier: [Turn], turn: Turn) -> Bool {
  gap = gap_after(gaps, earlier, turn.family)
  left = pool.units - earlier.sum(it => it.hours.units)
  turn.family < gaps.size
    and turn.hours.units == min(100, min(gap, left))
    and (every other in 0..gaps.size { gap_after(gaps, earlier, other) <= gap })
    and (every other in 0..turn.family { gap_after(gaps, earlier, other) < gap })
}

spec fn gap_after(gaps: [Hours], turns: [Turn], family: Int) -> Int {
  received = turns.sum(turn => if turn.family == family { turn.hours.units } else { 0 })
  (gaps.get(family)?.units else 0) - received
}

spec fn total(amounts: [Hours]) -> Int { amounts.sum(hours => hours.units) }

spec fn is_level(gaps: [Hours], remaining: [Hours]) -> Bool {
  every i in 0..min(gaps.size, remaining.size) {
    if remaining[i] < gaps[i] {
      every other in remaining { other <= remaining[i] + 1 }
    }
  }
}
