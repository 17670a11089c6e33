// The crisscross order. Bolts count clockwise from 0, as seen from above, and so do the wrenches.
//
// A pass is as many steps with the whole crew as fit, and then one short step for any bolts that
// are left over. Those are spread evenly round the ring, which leaves the rest evenly spread too,
// so every step is balanced, even when the wrenches don't divide the bolts.
import json { Json }

part pattern_proof

pub const max_bolts = 120
pub const max_wrenches = 8

pub type BoltCount = Int where 3 <= it <= max_bolts, "A ring has from 3 to 120 bolts."
pub type WrenchCount = Int where 1 <= it <= max_wrenches, "A crew has from 1 to 8 wrenches."

// One wrench on one bolt. In a pattern or an order, `wrench` is a place (see order.stet).
pub data Turn is Json { wrench: Size, bolt: Size }

// The steps of one pass. Each has the turns that are made at the same time, in clockwise order.
pub type Pattern {
  pub readonly bolts: BoltCount,
  pub readonly wrenches: WrenchCount,
  pub readonly steps: List<List<Turn>>,
}
  // A pass visits every bolt exactly once.
  claim every bolt in 0..@bolts { @steps.sum(turns => turns_on(turns, bolt)) == 1 }
  // It takes no more steps than it has to, so no wrench rests that could be working.
  claim @steps.size == @bolts.ceil_div(@wrenches)
  claim every turns in @steps { is_balanced(turns, @bolts, @wrenches) }
  claim every turns in @steps { turns.size <= @wrenches and is_even(turns, @bolts) }

pub spec fn turns_on(turns: [Turn], bolt: Int) -> Int { turns.count(turn => turn.bolt == bolt) }

// Each wrench is in one place, nobody passes anybody, and each gap between neighbors is less than
// one bolt away from a perfect share of the ring.
pub spec fn is_balanced(turns: [Turn], bolts: Int, wrenches: Int) -> Bool {
  turns.size > 0
    and every turn in turns { 0 <= turn.bolt < bolts and 0 <= turn.wrench < wrenches }
    and every i in 1..turns.size { turns[i - 1].wrench < turns[i].wrench }
    and every i in 1..turns.size {
      is_fair_gap(turns[i].bolt - turns[i - 1].bolt, turns.size, bolts)
    }
    and is_fair_gap(turns[0].bolt + bolts - turns[turns.size - 1].bolt, turns.size, bolts)
}

// The same spacing, by different wrenches whose letters may come in any order.
pub spec fn is_spaced(turns: [Turn], bolts: Int) -> Bool {
  turns.size > 0
    and every turn in turns { 0 <= turn.bolt < bolts and 0 <= turn.wrench < max_wrenches }
    and every i, turn in turns {
      every j in 0..i { turns[j].wrench != turn.wrench }
    }
    and every i in 1..turns.size {
      is_fair_gap(turns[i].bolt - turns[i - 1].bolt, turns.size, bolts)
    }
    and is_fair_gap(turns[0].bolt + bolts - turns[turns.size - 1].bolt, turns.size, bolts)
}

pub spec fn is_fair_gap(gap: Int, crew: Int, bolts: Int) -> Bool {
  bolts - crew < gap * crew < bolts + crew
}

// Any two wrenches, and not only neighbors, are less than a bolt from their perfect distance.
// That's why the equal parts of a step are balanced too.
pub spec fn is_even(turns: [Turn], bolts: Int) -> Bool {
  every i, from in turns {
    every j, to in turns {
      is_fair_gap(to.bolt - from.bolt, turns.size, (j - i) * bolts)
    }
  }
}

pub fn Pattern.new(bolts: BoltCount, wrenches: WrenchCount) -> Pattern {
  require wrenches <= bolts
  claim result.bolts == bolts and result.wrenches == wrenches

  groups = crisscross(bolts / wrenches, bolts.ceil_div(wrenches))
  steps = groups.map(group => turns_of(group, bolts, wrenches))
  prove every bolt in 0..bolts { steps.sum(turns => turns_on(turns, bolt)) == 1 } by {
    visited_once(bolt, groups, steps, bolts, wrenches)
  }

  Pattern { bolts, wrenches, steps }
}

// The groups of bolts that are tightened together are numbered clockwise, with the short one last.
fn turns_of(group: Int, bolts: BoltCount, wrenches: WrenchCount) -> List<Turn> {
  require wrenches <= bolts and 0 <= group < bolts.ceil_div(wrenches)

  full_steps = bolts / wrenches
  if group < full_steps {
    spread(wrenches, group * bolts / full_steps, bolts, wrenches)
  } else {
    spread(bolts % wrenches, bolts - 1, bolts, wrenches)
  }
}

// Spaces `crew` of the wrenches evenly, starting `offset / crew` bolts round the ring.
fn spread(crew: Int, offset: Int, bolts: BoltCount, wrenches: WrenchCount) -> List<Turn> {
  require 1 <= crew <= wrenches <= bolts and 0 <= offset < bolts
  claim is_balanced(result, bolts, wrenches)
  claim is_even(result, bolts)

  List.filled_by(crew, i => Turn {
    wrench: (i * wrenches + wrenches - 1) / crew,
    bolt: (i * bolts + offset) / crew,
  })
}

// The numbers below `count`. The first `places` are round a circle, and are put in crisscross
// order.
pub fn crisscross(places: Int, count: Int) -> List<Int> {
  require 0 <= places <= count <= max_bolts
  claim is_permutation(result, range_list(0, count))
  claim result.size == count and every number in result { 0 <= number < count }

  var numbers = List.filled_by(count, number => Int(number))
  numbers.sort_by(number => if number < places { crisscross_rank(number, places) } else { number })
  numbers
}

// Says when to visit one of `count` places round a circle. Each place is followed by the one that's
// opposite, and those pairs are themselves in crisscross order. An odd count makes a star.
fn crisscross_rank(place: Int, count: Int) -> Int {
  require 0 <= place < count <= max_bolts
  decreases count
  claim 0 <= result < count

  if count % 2 == 1 { return (count - place) * 2 % count }
  half = count / 2
  if place < half {
    2 * crisscross_rank(place, half)
  } else {
    2 * crisscross_rank(place - half, half) + 1
  }
}

// Each wrench keeps to its own arc of the ring, so hoses and lanyards never cross.
pub fn arc_of(bolt: Int, bolts: BoltCount, wrenches: WrenchCount) -> Int {
  require 0 <= bolt < bolts
  claim 0 <= result < wrenches

  ((bolt + 1) * wrenches - 1) / bolts
}
