// Why a step keeps its bolts and its spacing when it's split, or given to other wrenches.
part of order

spec fn has_same_bolts(turns: [Turn], others: [Turn]) -> Bool {
  turns.size == others.size and every i, turn in turns { turn.bolt == others[i].bolt }
}

spec fn is_in_letter_order(turns: [Turn], wrenches: Int) -> Bool {
  every turn in turns { turn.wrench < wrenches }
    and every i in 1..turns.size { turns[i - 1].wrench < turns[i].wrench }
}

// One of `count` equal parts has every `count`th turn of the whole.
spec fn is_part(turns: [Turn], whole: [Turn], first: Int, count: Int) -> Bool {
  0 <= first < count
    and turns.size * count == whole.size
    and every i, turn in turns { whole.get(first + i * count) == turn }
}

proof fn same_visits(steps: [List<Turn>], others: [List<Turn>], bolt: Int) {
  require steps.size == others.size
  require every i, turns in steps { has_same_bolts(turns, others[i]) }
  claim visits_in(steps, bolt) == visits_in(others, bolt)

  if steps.size > 0 {
    last = steps.size - 1
    same_visits(steps[..last], others[..last], bolt)
  }
}

proof fn same_spacing(
  turns: [Turn],
  others: [Turn],
  bolts: Int,
  wrenches: Int,
  other_wrenches: Int,
) {
  require has_same_bolts(turns, others) and is_in_letter_order(turns, wrenches)
  require is_balanced(others, bolts, other_wrenches) and is_even(others, bolts)
  claim is_balanced(turns, bolts, wrenches) and is_even(turns, bolts)
}

proof fn letters_rise(turns: [Turn], wrenches: Int, from: Int, to: Int) {
  require is_in_letter_order(turns, wrenches) and 0 <= from < to < turns.size
  decreases to
  claim turns[from].wrench < turns[to].wrench

  if from < to - 1 { letters_rise(turns, wrenches, from, to - 1) }
}

proof fn pair_in_part(
  turns: [Turn],
  whole: [Turn],
  first: Int,
  count: Int,
  bolts: Int,
  i: Int,
  j: Int,
) {
  require is_part(turns, whole, first, count) and is_even(whole, bolts)
  require 0 <= i < turns.size and 0 <= j < turns.size
  claim is_fair_gap(turns[j].bolt - turns[i].bolt, turns.size, (j - i) * bolts)

  (from, to) = (first + i * count, first + j * count)
  prove is_fair_gap(whole[to].bolt - whole[from].bolt, whole.size, (to - from) * bolts)
}

proof fn even_is_balanced(turns: [Turn], bolts: Int, wrenches: Int) {
  require turns.size > 0 and is_even(turns, bolts) and is_in_letter_order(turns, wrenches)
  require every turn in turns { turn.bolt < bolts }
  claim is_balanced(turns, bolts, wrenches)
}

proof fn part_is_even(
  turns: [Turn],
  whole: [Turn],
  first: Int,
  count: Int,
  bolts: Int,
  wrenches: Int,
) {
  require is_part(turns, whole, first, count) and can_be_split(whole, bolts, wrenches)
  claim can_be_split(turns, bolts, wrenches)

  prove every i, from in turns {
    every j, to in turns {
      is_fair_gap(to.bolt - from.bolt, turns.size, (j - i) * bolts)
    }
  } by {
    pair_in_part(turns, whole, first, count, bolts, i, j)
  }

  prove every i in 1..turns.size { turns[i - 1].wrench < turns[i].wrench } by {
    letters_rise(whole, wrenches, first + (i - 1) * count, first + i * count)
  }

  even_is_balanced(turns, bolts, wrenches)
}

proof fn one_part(turns: [Turn], whole: [Turn], first: Int, count: Int, bolt: Int, at: Int) {
  require is_part(turns, whole, first, count) and 0 <= at < whole.size
  require every i, turn in whole { (turn.bolt == bolt) == (i == at) }
  claim turns_on(turns, bolt) == Int(first == at % count)

  pattern.count_of_one(turns, bolt, if first == at % count { at / count } else { -1 })
}

proof fn parts_cover(parts: [List<Turn>], whole: [Turn], firsts: [Int], bolts: Int, bolt: Int) {
  require is_even(whole, bolts) and whole.size <= bolts and 0 < parts.size == firsts.size
  require is_permutation(firsts, range_list(0, parts.size))
  require every i, turns in parts { is_part(turns, whole, firsts[i], parts.size) }
  claim visits_in(parts, bolt) == turns_on(whole, bolt)

  if whole.find_where(turn => turn.bolt == bolt) is some(at) {
    // No bolt is in a step twice, so just one part has it.
    prove every i, turn in whole { (turn.bolt == bolt) == (i == at) }

    own = at % parts.size
    prove every i, first in firsts { turns_on(parts[i], bolt) == Int(first == own) } by {
      one_part(parts[i], whole, first, parts.size, bolt, at)
    }

    pattern.sum_of_marks(firsts, parts, bolt, own)
    pattern.once_in_range(range_list(0, parts.size), own)
  } else {
    prove every turns in parts { turns_on(turns, bolt) == 0 }
  }
}

proof fn visits_move(
  done: [List<Turn>],
  ahead: [List<Turn>],
  parts: [List<Turn>],
  turns: List<Turn>,
  bolt: Int,
) {
  require ahead.size > 0 and parts.size > 0 and has_same_bolts(turns, parts[0])
  require visits_in(parts, bolt) == turns_on(ahead[0], bolt)
  claim visits_in(done + [turns], bolt) + visits_in(parts[1..] + ahead[1..], bolt)
    == visits_in(done, bolt) + visits_in(ahead, bolt)
}

spec fn turns_below(steps: [List<Turn>], limit: Int) -> Int {
  steps.sum(turns => turns.count(turn => turn.bolt < limit))
}

proof fn one_bolt_more(steps: [List<Turn>], bolt: Int) {
  claim turns_below(steps, bolt + 1) == turns_below(steps, bolt) + visits_in(steps, bolt)

  if steps.last() is some(turns) {
    prove turns.count(turn => turn.bolt < bolt + 1)
      == turns.count(turn => turn.bolt < bolt) + turns_on(turns, bolt)
    one_bolt_more(steps[..steps.size - 1], bolt)
  }
}

proof fn one_turn_each(steps: [List<Turn>], limit: Int) {
  require limit >= 0 and every bolt in 0..limit { visits_in(steps, bolt) == 1 }
  decreases limit
  claim turns_below(steps, limit) == limit

  if limit > 0 {
    one_turn_each(steps, limit - 1)
    one_bolt_more(steps, limit - 1)
  }
}

// Steps that visit each bolt once have as many turns as there are bolts.
proof fn whole_round(steps: [List<Turn>], bolts: Int) {
  require bolts >= 0 and every bolt in 0..bolts { visits_in(steps, bolt) == 1 }
  require every turns in steps {
    every turn in turns { turn.bolt < bolts }
  }

  claim bolts_in(steps) == bolts

  one_turn_each(steps, bolts)
}
