// Why a pass visits every bolt exactly once.
//
// The full steps have `taken` turns between them, and the one that's `slot` turns round the ring is
// on bolt `slot * bolts / taken`. The short step has exactly the bolts that this skips.
part of pattern

// The first slot that's at or after this bolt.
spec fn slot_of(bolt: Int, taken: Int, bolts: Int) -> Int {
  require bolts > 0

  (bolt * taken + bolts - 1) / bolts
}

spec fn group_of(bolt: Int, bolts: Int, wrenches: Int) -> Int {
  require 1 <= wrenches <= bolts

  full_steps = bolts / wrenches
  taken = full_steps * wrenches
  slot = slot_of(bolt, taken, bolts)
  if slot * bolts < (bolt + 1) * taken { slot % full_steps } else { full_steps }
}

spec fn lands_on(i: Int, crew: Int, offset: Int, bolts: Int, bolt: Int) -> Bool {
  bolt * crew <= i * bolts + offset < (bolt + 1) * crew
}

proof fn full_step_has_slot(
  i: Int,
  group: Int,
  full_steps: Int,
  bolt: Int,
  bolts: Int,
  wrenches: Int,
) {
  require full_steps > 0 and wrenches > 0 and bolts > 0 and group >= 0
  claim lands_on(i, wrenches, group * bolts / full_steps, bolts, bolt)
    == lands_on(i * full_steps + group, full_steps * wrenches, 0, bolts, bolt)
}

proof fn only_one_slot(slot: Int, taken: Int, bolt: Int, bolts: Int) {
  require 0 < taken <= bolts and bolt >= 0
  claim if lands_on(slot, taken, 0, bolts, bolt) { slot == slot_of(bolt, taken, bolts) }
}

proof fn short_step_has_skipped(i: Int, taken: Int, bolt: Int, bolts: Int) {
  require 0 < taken <= bolts and bolt >= 0

  spec slot = slot_of(bolt, taken, bolts)
  claim lands_on(i, bolts - taken, bolts - 1, bolts, bolt)
    == (i == bolt - slot and slot * bolts >= (bolt + 1) * taken)
}

// Where the bolt is among the turns of its own group.
spec fn index_of(bolt: Int, bolts: Int, wrenches: Int) -> Int {
  require 1 <= wrenches <= bolts

  full_steps = bolts / wrenches
  taken = full_steps * wrenches
  slot = slot_of(bolt, taken, bolts)
  if slot * bolts < (bolt + 1) * taken { slot / full_steps } else { bolt - slot }
}

proof fn one_place(bolt: Int, group: Int, i: Int, bolts: BoltCount, wrenches: WrenchCount) {
  require wrenches <= bolts and 0 <= bolt < bolts and 0 <= group < bolts.ceil_div(wrenches)
  require 0 <= i < turns_of(group, bolts, wrenches).size
  claim (turns_of(group, bolts, wrenches)[i].bolt == bolt)
    == (group == group_of(bolt, bolts, wrenches) and i == index_of(bolt, bolts, wrenches))

  full_steps = bolts / wrenches
  taken = full_steps * wrenches
  is_hit = turns_of(group, bolts, wrenches)[i].bolt == bolt
  if group < full_steps {
    prove is_hit == lands_on(i, wrenches, group * bolts / full_steps, bolts, bolt)
    full_step_has_slot(i, group, full_steps, bolt, bolts, wrenches)
    only_one_slot(i * full_steps + group, taken, bolt, bolts)
  } else {
    prove is_hit == lands_on(i, bolts - taken, bolts - 1, bolts, bolt)
    short_step_has_skipped(i, taken, bolt, bolts)
  }
}

proof fn slot_is_in_range(taken: Int, bolt: Int, bolts: Int) {
  require 0 < taken <= bolts and 0 <= bolt < bolts

  spec slot = slot_of(bolt, taken, bolts)
  claim 0 <= slot <= bolt
  claim if slot * bolts < (bolt + 1) * taken { slot < taken } else { bolt - slot < bolts - taken }
}

proof fn place_exists(bolt: Int, bolts: BoltCount, wrenches: WrenchCount) {
  require wrenches <= bolts and 0 <= bolt < bolts

  spec group = group_of(bolt, bolts, wrenches)
  claim 0 <= group < bolts.ceil_div(wrenches)
  claim 0
    <= index_of(bolt, bolts, wrenches)
    < if group < bolts / wrenches { wrenches } else { bolts % wrenches }

  slot_is_in_range(bolts / wrenches * wrenches, bolt, bolts)
}

pub proof fn count_of_one(turns: [Turn], bolt: Int, at: Int) {
  require every i, turn in turns { (turn.bolt == bolt) == (i == at) }
  claim turns_on(turns, bolt) == Int(0 <= at < turns.size)
}

proof fn one_group(bolt: Int, group: Int, bolts: BoltCount, wrenches: WrenchCount) {
  require wrenches <= bolts and 0 <= bolt < bolts and 0 <= group < bolts.ceil_div(wrenches)
  claim turns_on(turns_of(group, bolts, wrenches), bolt)
    == Int(group == group_of(bolt, bolts, wrenches))

  turns = turns_of(group, bolts, wrenches)
  at = if group == group_of(bolt, bolts, wrenches) { index_of(bolt, bolts, wrenches) } else { -1 }
  prove every i, turn in turns { (turn.bolt == bolt) == (i == at) } by {
    one_place(bolt, group, i, bolts, wrenches)
  }

  place_exists(bolt, bolts, wrenches)
  count_of_one(turns, bolt, at)
}

pub proof fn sum_of_marks(groups: [Int], steps: [List<Turn>], bolt: Int, own: Int) {
  require groups.size == steps.size
  require every i, group in groups { turns_on(steps[i], bolt) == Int(group == own) }
  claim steps.sum(turns => turns_on(turns, bolt)) == groups.count_of(own)
}

pub proof fn once_in_range(numbers: [Int], number: Int) {
  require every i, it in numbers { it == i }
  claim numbers.count_of(number) == Int(0 <= number < numbers.size)
}

proof fn visited_once(
  bolt: Int,
  groups: [Int],
  steps: [List<Turn>],
  bolts: BoltCount,
  wrenches: WrenchCount,
) {
  require wrenches <= bolts and 0 <= bolt < bolts and groups.size == steps.size
  require is_permutation(groups, range_list(0, bolts.ceil_div(wrenches)))
  require every i, group in groups {
    0 <= group < bolts.ceil_div(wrenches) and steps[i] == turns_of(group, bolts, wrenches)
  }

  claim steps.sum(turns => turns_on(turns, bolt)) == 1

  own = group_of(bolt, bolts, wrenches)
  prove every i, group in groups { turns_on(steps[i], bolt) == Int(group == own) } by {
    one_group(bolt, group, bolts, wrenches)
  }

  sum_of_marks(groups, steps, bolt, own)
  once_in_range(range_list(0, bolts.ceil_div(wrenches)), own)

  // Putting the groups in crisscross order doesn't change how often the bolt's own group comes.
  permutation_count_of(groups, range_list(0, bolts.ceil_div(wrenches)), own)
}
