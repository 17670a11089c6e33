// The order of one pass or circuit, and how a crew that changes on the way gets through it. A ring
// has a place for each wrench of its design, and an order knows only those. So here a turn's
// `wrench` is a place, until `Job.staffed` gives the turn to the wrench that has that place.
import ./pattern {
  BoltCount, Pattern, Turn, WrenchCount, crisscross, is_balanced, is_even, is_fair_gap, turns_on,
}

part order_proof

// Which of a ring's places are filled, in letter order, each by its own wrench or by a stand-in.
pub type Team { pub readonly place_count: WrenchCount, pub readonly filled_places: List<Size> }
  claim @filled_places.size <= @place_count
  claim every i, place in @filled_places {
    place < @place_count and every j in 0..i { @filled_places[j] < place }
  }

pub fn Team.new(place_count: WrenchCount) -> Team {
  claim result.place_count == place_count and result.filled_places.size == place_count
  claim every place: Size { result.filled_places.has(place) == (place < place_count) }

  Team { place_count, filled_places: List.filled_by(place_count, place => place) }
}

pub fn Team.set_filled(edit self, place: Size, is_filled: Bool) {
  claim @place_count == old @place_count
  claim every other: Size {
    @filled_places.has(other)
      == (other < @place_count
        and if other == place { is_filled } else { (old @filled_places).has(other) })
  }

  var filled = List<Size>()
  for other in 0..@place_count {
    is_in = if other == place { is_filled } else { @filled_places.has(other) }
    if is_in { filled.push(other) }
  }

  @filled_places = filled
}

pub type Order {
  pub readonly bolts: BoltCount,
  // The places that it was laid out for.
  pub readonly planned: Team,
  // The steps so far, as they were really done.
  pub readonly done: List<List<Turn>> = [],
  // The steps to come, with their planned places.
  pub readonly ahead: List<List<Turn>>,
}
  claim @planned.place_count <= @bolts
  // However the crew changes, each bolt comes exactly once.
  claim every bolt in 0..@bolts { visits_in(@done, bolt) + visits_in(@ahead, bolt) == 1 }
  // Wrenches that work together are evenly spaced.
  claim every turns in @done { is_balanced(turns, @bolts, @planned.place_count) }
  claim every turns in @ahead { can_be_split(turns, @bolts, @planned.place_count) }

pub spec fn visits_in(steps: [List<Turn>], bolt: Int) -> Int {
  steps.sum(turns => turns_on(turns, bolt))
}

pub spec fn bolts_in(steps: [List<Turn>]) -> Int { steps.sum(turns => turns.size) }

spec fn can_be_split(turns: [Turn], bolts: Int, wrenches: Int) -> Bool {
  turns.size <= wrenches <= bolts and is_balanced(turns, bolts, wrenches) and is_even(turns, bolts)
}

// The usual order for the places that are filled, or the design's if none is.
pub fn Order.new(bolts: BoltCount, team: Team) -> Order {
  require team.place_count <= bolts
  claim result.bolts == bolts and result.planned.place_count == team.place_count
  claim result.done.is_empty() and not result.ahead.is_empty()

  // It takes no more steps than this team has to.
  claim if not team.filled_places.is_empty() {
    result.planned == team and result.ahead.size == bolts.ceil_div(team.filled_places.size)
  }

  planned = if team.filled_places.is_empty() { Team(team.place_count) } else { team }
  steps = Pattern(bolts, planned.filled_places.size).steps
  ahead = steps.map(turns => lettered(turns, planned))
  prove every bolt in 0..bolts { visits_in(ahead, bolt) == 1 } by {
    same_visits(ahead, steps, bolt)
  }

  prove every i, turns in ahead { can_be_split(turns, bolts, team.place_count) } by {
    same_spacing(turns, steps[i], bolts, team.place_count, planned.filled_places.size)
  }

  Order { bolts, planned, ahead }
}

fn lettered(turns: [Turn], team: Team) -> List<Turn> {
  require every turn in turns { turn.wrench < team.filled_places.size }
  claim has_same_bolts(result, turns)
  claim if is_in_letter_order(turns, team.filled_places.size) {
    is_in_letter_order(result, team.place_count)
  }

  turns.map(turn => Turn { wrench: team.filled_places[turn.wrench], bolt: turn.bolt })
}

// Once it's begun, it keeps its order, whoever leaves or returns.
pub fn Order.replan(edit self, team: Team) {
  require team.place_count == @planned.place_count
  claim @bolts == old @bolts and @planned.place_count == team.place_count and @done == old @done
  claim if @done.is_empty() { not @ahead.is_empty() } else { identical(self, old self) }

  if @done.is_empty() { self = Order(@bolts, team) }
}

// What this team does next.
pub fn Order.next(self, team: Team) -> List<Turn> {
  require not @ahead.is_empty() and not team.filled_places.is_empty()
  require team.place_count == @planned.place_count
  claim is_balanced(result, @bolts, team.place_count)
  claim every turn in result { team.filled_places.has(turn.wrench) }

  handed_out(@parts(team)[0], team)
}

// The team does that. Any other parts of its step are now steps in their own right.
pub fn Order.advance(edit self, team: Team) {
  require not @ahead.is_empty() and not team.filled_places.is_empty()
  require team.place_count == @planned.place_count
  claim @bolts == old @bolts and @planned == old @planned
  claim @done == old @done + [(old self).next(team)]
  claim if @ahead.is_empty() { bolts_in(@done) == @bolts }

  (turns, parts) = (@next(team), @parts(team))
  prove every bolt in 0..@bolts {
    visits_in(@done + [turns], bolt) + visits_in(parts[1..] + @ahead[1..], bolt) == 1
  } by {
    visits_move(@done, @ahead, parts, turns, bolt)
  }

  @ahead = parts[1..] + @ahead[1..]
  @done.push(turns)
  prove if @ahead.is_empty() { bolts_in(@done) == @bolts } by { whole_round(@done, @bolts) }
}

// The largest equal parts of the next step that the team can take, in the order that its bolts
// would have as a ring of their own. A step that they can take whole is its only part.
fn Order.parts(self, team: Team) -> List<List<Turn>> {
  require not @ahead.is_empty() and not team.filled_places.is_empty()
  claim not result.is_empty()
  claim every turns in result {
    turns.size <= team.filled_places.size and can_be_split(turns, @bolts, @planned.place_count)
  }

  claim every bolt: Int { visits_in(result, bolt) == turns_on(@ahead[0], bolt) }

  whole = @ahead[0]
  count = part_count(whole.size, team.filled_places.size)
  firsts = crisscross(count, count)
  parts = firsts.map(first => part_of(whole, first, count))
  prove every i, turns in parts { can_be_split(turns, @bolts, @planned.place_count) } by {
    part_is_even(turns, whole, firsts[i], count, @bolts, @planned.place_count)
  }

  prove every bolt: Int { visits_in(parts, bolt) == turns_on(whole, bolt) } by {
    parts_cover(parts, whole, firsts, @bolts, bolt)
  }

  parts
}

// The steps that are done, and the rest as this team would do them. With no team, they're as
// planned.
pub fn Order.step_count(self, team: Team) -> Int {
  if team.filled_places.is_empty() { return @done.size + @ahead.size }
  @done.size + @ahead.sum(turns => part_count(turns.size, team.filled_places.size))
}

fn part_count(bolts: Int, wrenches: Int) -> Int {
  require 1 <= bolts <= pattern.max_wrenches and wrenches >= 1
  claim 1 <= result <= bolts and bolts % result == 0 and bolts / result <= wrenches
  claim every fewer in 1..result { bolts % fewer != 0 or bolts / fewer > wrenches }

  for parts in 1..bolts {
    if bolts % parts == 0 and bolts / parts <= wrenches { return parts }
  }

  bolts
}

fn part_of(turns: [Turn], first: Int, parts: Int) -> List<Turn> {
  require 0 <= first < parts <= turns.size <= pattern.max_wrenches and turns.size % parts == 0
  claim is_part(result, turns, first, parts) and result.size == turns.size / parts

  List.filled_by(turns.size / parts, i => turns[first + i * parts])
}

// The planned places keep a step if they're all filled. Otherwise the first that are filled take
// it.
fn handed_out(turns: [Turn], team: Team) -> List<Turn> {
  require turns.size <= team.filled_places.size
  claim has_same_bolts(result, turns)
    and every turn in result { team.filled_places.has(turn.wrench) }
  claim if is_in_letter_order(turns, team.place_count) {
    is_in_letter_order(result, team.place_count)
  }

  if turns.all(turn => team.filled_places.has(turn.wrench)) { return turns }
  List.filled_by(turns.size, i => Turn { wrench: team.filled_places[i], bolt: turns[i].bolt })
}
