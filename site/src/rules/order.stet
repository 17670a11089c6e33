// The order of one pass or circuit, and how a crew that changes on the way gets through it.
import ./pattern { BoltCount, Pattern, Turn, WrenchCount, crisscross, turns_on }

// The wrenches of a ring that are at work, in letter order. The others are stood down.
pub type Team { pub readonly wrenches: WrenchCount, pub readonly at_work: List<Size> }

pub fn Team.new(wrenches: WrenchCount) -> Team {
  Team { wrenches, at_work: List.filled_by(wrenches, wrench => wrench) }
}

pub fn Team.set_at_work(edit self, wrench: Size, is_at_work: Bool) {
  var at_work = List<Size>()
  for other in 0..@wrenches {
    is_in = if other == wrench { is_at_work } else { @at_work.has(other) }
    if is_in { at_work.push(other) }
  }

  @at_work = at_work
}

pub type Order {
  pub readonly bolts: BoltCount,
  // The wrenches that it was laid out for.
  pub readonly planned: Team,
  // The steps so far, as they were really done.
  pub readonly done: List<List<Turn>> = [],
  // The steps to come, with their planned wrenches.
  pub readonly ahead: List<List<Turn>>,
}

// The usual order for as many wrenches as are at work, or the design's if none is.
pub fn Order.new(bolts: BoltCount, team: Team) -> Order {
  require team.wrenches <= bolts

  planned = if team.at_work.is_empty() { Team(team.wrenches) } else { team }
  steps = Pattern(bolts, planned.at_work.size).steps
  Order { bolts, planned, ahead: steps.map(turns => lettered(turns, planned)) }
}

fn lettered(turns: [Turn], team: Team) -> List<Turn> {
  require every turn in turns { turn.wrench < team.at_work.size }

  turns.map(turn => Turn { wrench: team.at_work[turn.wrench], bolt: turn.bolt })
}

pub spec fn visits_in(steps: [List<Turn>], bolt: Int) -> Int {
  steps.sum(turns => turns_on(turns, bolt))
}

pub spec fn bolts_in(steps: [List<Turn>]) -> Int { steps.sum(turns => turns.size) }

// Once it's begun, it keeps its order, whoever leaves or returns.
pub fn Order.replan(edit self, team: Team) {
  require team.wrenches == @planned.wrenches

  if @done.is_empty() { self = Order(@bolts, team) }
}

// What this team does next.
pub fn Order.next(self, team: Team) -> List<Turn> {
  require not @ahead.is_empty() and not team.at_work.is_empty()

  handed_out(split(@ahead[0], team.at_work.size)[0], team)
}

// The team does that. Any other parts of its step are now steps in their own right.
pub fn Order.advance(edit self, team: Team) {
  require not @ahead.is_empty() and not team.at_work.is_empty()

  turns = @next(team)
  @ahead = split(@ahead[0], team.at_work.size)[1..] + @ahead[1..]
  @done.push(turns)
}

// The steps that are done, and the rest as this team would do them. With no team, they're as
// planned.
pub fn Order.step_count(self, team: Team) -> Int {
  if team.at_work.is_empty() { return @done.size + @ahead.size }
  @done.size + @ahead.sum(turns => part_count(turns.size, team.at_work.size))
}

// The largest equal parts of a step that so many wrenches can take, in the order that its bolts
// would have as a ring of their own. A step that they can take whole is its only part.
fn split(turns: [Turn], wrenches: Int) -> List<List<Turn>> {
  require 1 <= turns.size <= pattern.max_wrenches and wrenches >= 1

  parts = part_count(turns.size, wrenches)
  crisscross(parts, parts).map(first => part_of(turns, first, parts))
}

fn part_count(bolts: Int, wrenches: Int) -> Int {
  require 1 <= bolts <= pattern.max_wrenches and wrenches >= 1

  for parts in 1..bolts {
    if bolts % parts == 0 and bolts / parts <= wrenches { return parts }
  }

  bolts
}

fn part_of(turns: [Turn], first: Int, parts: Int) -> List<Turn> {
  require 0 <= first < parts <= turns.size <= pattern.max_wrenches

  List.filled_by(turns.size / parts, i => turns[first + i * parts])
}

// The planned wrenches keep a step if they're all at work. Otherwise the first letters take it.
fn handed_out(turns: [Turn], team: Team) -> List<Turn> {
  require turns.size <= team.at_work.size

  if turns.all(turn => team.at_work.has(turn.wrench)) { return turns }
  List.filled_by(turns.size, i => Turn { wrench: team.at_work[i], bolt: turns[i].bolt })
}
