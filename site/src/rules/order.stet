// The order of one pass or circuit, and how a crew that changes on the way gets through it. It
// knows only the ring's own letters, so here a stand-in goes by the letter of the place it fills.
import ./pattern {
  BoltCount, Pattern, Turn, WrenchCount, crisscross, is_balanced, is_even, is_fair_gap, turns_on,
}

part order_proof

// The wrenches of a ring that are at work, in letter order. The others are stood down.
pub type Team { pub readonly wrenches: WrenchCount, pub readonly at_work: List<Size> }
  claim @at_work.size <= @wrenches
  claim every i, wrench in @at_work {
    wrench < @wrenches and every j in 0..i { @at_work[j] < wrench }
  }

pub fn Team.new(wrenches: WrenchCount) -> Team {
  claim result.wrenches == wrenches and result.at_work.size == wrenches
  claim every wrench: Size { result.at_work.has(wrench) == (wrench < wrenches) }

  Team { wrenches, at_work: List.filled_by(wrenches, wrench => wrench) }
}

pub fn Team.set_at_work(edit self, wrench: Size, is_at_work: Bool) {
  claim @wrenches == old @wrenches
  claim every other: Size {
    @at_work.has(other)
      == (other < @wrenches
        and if other == wrench { is_at_work } else { (old @at_work).has(other) })
  }

  var at_work = List<Size>()
  for other in 0..@wrenches {
    is_in = if other == wrench { is_at_work } else { @at_work.has(other) }
    if is_in { at_work.push(other) }
  }

  @at_work = at_work
}

pub type Order {
  pub readonly bolts: BoltCount,
  // The wrenches that it was laid out for.
  pub readonly planned: Team,
  // The steps so far, as they were really done.
  pub readonly done: List<List<Turn>> = [],
  // The steps to come, with their planned wrenches.
  pub readonly ahead: List<List<Turn>>,
}
  claim @planned.wrenches <= @bolts
  // However the crew changes, each bolt comes exactly once.
  claim every bolt in 0..@bolts { visits_in(@done, bolt) + visits_in(@ahead, bolt) == 1 }
  // Wrenches that work together are evenly spaced.
  claim every turns in @done { is_balanced(turns, @bolts, @planned.wrenches) }
  claim every turns in @ahead { can_be_split(turns, @bolts, @planned.wrenches) }

pub spec fn visits_in(steps: [List<Turn>], bolt: Int) -> Int {
  steps.sum(turns => turns_on(turns, bolt))
}

pub spec fn bolts_in(steps: [List<Turn>]) -> Int { steps.sum(turns => turns.size) }

spec fn can_be_split(turns: [Turn], bolts: Int, wrenches: Int) -> Bool {
  turns.size <= wrenches <= bolts and is_balanced(turns, bolts, wrenches) and is_even(turns, bolts)
}

// The usual order for as many wrenches as are at work, or the design's if none is.
pub fn Order.new(bolts: BoltCount, team: Team) -> Order {
  require team.wrenches <= bolts
  claim result.bolts == bolts and result.planned.wrenches == team.wrenches
  claim result.done.is_empty() and not result.ahead.is_empty()

  // It takes no more steps than this team has to.
  claim if not team.at_work.is_empty() {
    result.planned == team and result.ahead.size == bolts.ceil_div(team.at_work.size)
  }

  planned = if team.at_work.is_empty() { Team(team.wrenches) } else { team }
  steps = Pattern(bolts, planned.at_work.size).steps
  ahead = steps.map(turns => lettered(turns, planned))
  prove every bolt in 0..bolts { visits_in(ahead, bolt) == 1 } by {
    same_visits(ahead, steps, bolt)
  }

  prove every i, turns in ahead { can_be_split(turns, bolts, team.wrenches) } by {
    same_spacing(turns, steps[i], bolts, team.wrenches, planned.at_work.size)
  }

  Order { bolts, planned, ahead }
}

fn lettered(turns: [Turn], team: Team) -> List<Turn> {
  require every turn in turns { turn.wrench < team.at_work.size }
  claim has_same_bolts(result, turns)
  claim if is_in_letter_order(turns, team.at_work.size) {
    is_in_letter_order(result, team.wrenches)
  }

  turns.map(turn => Turn { wrench: team.at_work[turn.wrench], bolt: turn.bolt })
}

// Once it's begun, it keeps its order, whoever leaves or returns.
pub fn Order.replan(edit self, team: Team) {
  require team.wrenches == @planned.wrenches
  claim @bolts == old @bolts and @planned.wrenches == team.wrenches and @done == old @done
  claim if @done.is_empty() { not @ahead.is_empty() } else { identical(self, old self) }

  if @done.is_empty() { self = Order(@bolts, team) }
}

// What this team does next.
pub fn Order.next(self, team: Team) -> List<Turn> {
  require not @ahead.is_empty() and not team.at_work.is_empty()
  require team.wrenches == @planned.wrenches
  claim is_balanced(result, @bolts, team.wrenches)
  claim every turn in result { team.at_work.has(turn.wrench) }

  handed_out(@parts(team)[0], team)
}

// The team does that. Any other parts of its step are now steps in their own right.
pub fn Order.advance(edit self, team: Team) {
  require not @ahead.is_empty() and not team.at_work.is_empty()
  require team.wrenches == @planned.wrenches
  claim @bolts == old @bolts and @planned == old @planned
  claim @done == old @done + [(old self).next(team)]
  claim if @ahead.is_empty() { bolts_in(@done) == @bolts }

  (turns, parts) = (@next(team), @parts(team))
  prove every bolt in 0..@bolts {
    visits_in(@done + [turns], bolt) + visits_in(parts[1..] + @ahead[1..], bolt) == 1
  } by {
    visits_move(@done, @ahead, parts, turns, bolt)
  }

  @ahead = parts[1..] + @ahead[1..]
  @done.push(turns)
  prove if @ahead.is_empty() { bolts_in(@done) == @bolts } by { whole_round(@done, @bolts) }
}

// The largest equal parts of the next step that the team can take, in the order that its bolts
// would have as a ring of their own. A step that they can take whole is its only part.
fn Order.parts(self, team: Team) -> List<List<Turn>> {
  require not @ahead.is_empty() and not team.at_work.is_empty()
  claim not result.is_empty()
  claim every turns in result {
    turns.size <= team.at_work.size and can_be_split(turns, @bolts, @planned.wrenches)
  }

  claim every bolt: Int { visits_in(result, bolt) == turns_on(@ahead[0], bolt) }

  whole = @ahead[0]
  count = part_count(whole.size, team.at_work.size)
  firsts = crisscross(count, count)
  parts = firsts.map(first => part_of(whole, first, count))
  prove every i, turns in parts { can_be_split(turns, @bolts, @planned.wrenches) } by {
    part_is_even(turns, whole, firsts[i], count, @bolts, @planned.wrenches)
  }

  prove every bolt: Int { visits_in(parts, bolt) == turns_on(whole, bolt) } by {
    parts_cover(parts, whole, firsts, @bolts, bolt)
  }

  parts
}

// The steps that are done, and the rest as this team would do them. With no team, they're as
// planned.
pub fn Order.step_count(self, team: Team) -> Int {
  if team.at_work.is_empty() { return @done.size + @ahead.size }
  @done.size + @ahead.sum(turns => part_count(turns.size, team.at_work.size))
}

fn part_count(bolts: Int, wrenches: Int) -> Int {
  require 1 <= bolts <= pattern.max_wrenches and wrenches >= 1
  claim 1 <= result <= bolts and bolts % result == 0 and bolts / result <= wrenches
  claim every fewer in 1..result { bolts % fewer != 0 or bolts / fewer > wrenches }

  for parts in 1..bolts {
    if bolts % parts == 0 and bolts / parts <= wrenches { return parts }
  }

  bolts
}

fn part_of(turns: [Turn], first: Int, parts: Int) -> List<Turn> {
  require 0 <= first < parts <= turns.size <= pattern.max_wrenches and turns.size % parts == 0
  claim is_part(result, turns, first, parts) and result.size == turns.size / parts

  List.filled_by(turns.size / parts, i => turns[first + i * parts])
}

// The planned wrenches keep a step if they're all at work. Otherwise the first letters take it.
fn handed_out(turns: [Turn], team: Team) -> List<Turn> {
  require turns.size <= team.at_work.size
  claim has_same_bolts(result, turns) and every turn in result { team.at_work.has(turn.wrench) }
  claim if is_in_letter_order(turns, team.wrenches) { is_in_letter_order(result, team.wrenches) }

  if turns.all(turn => team.at_work.has(turn.wrench)) { return turns }
  List.filled_by(turns.size, i => Turn { wrench: team.at_work[i], bolt: turns[i].bolt })
}
