import ../words

// The team of so many places in which just these letters are filled.
fn team_of(places: WrenchCount, letters: Str) -> Team {
  team_where(places, place => letters.contains(words.letter(place)))
}

fn team_where(places: WrenchCount, is_filled: fn(Int) -> Bool) -> Team {
  var team = Team(places)
  for place in 0..places { team.set_filled(place, is_filled(place)) }
  team
}

// Does some steps, and gives each as in "A 2, C 8".
fn work(edit order: Order, team: Team, steps: Int) -> List<Text> {
  for _ in 0..steps { order.advance(team) }
  order.done[order.done.size - steps..].map(turns => {
    turns.map(turn => "{words.letter(turn.wrench)} {turn.bolt + 1}").join(", ")
  })
}

test "a short team takes the usual order for its size, and no team has the design's" {
  team = team_of(4, "ACD")
  var order = Order(12, team)
  expect work(edit order, team, 2) == ["A 1, C 5, D 9", "A 3, C 7, D 11"]
  expect work(edit order, team_of(4, "ABCD"), 1) == ["A 2, C 6, D 10"]
  expect Order(12, team_of(4, "")).ahead == Pattern(12, 4).steps
}

test "a step is split into the largest equal parts, and those may be split again" {
  var order = Order(16, Team(8))
  order.advance(Team(8))
  (three, one) = (team_of(8, "FGH"), team_of(8, "H"))
  expect order.step_count(three) == 5 and work(edit order, three, 1) == ["F 2, G 10"]
  expect order.step_count(Team(8)) == 5 and order.step_count(one) == 8
  expect work(edit order, one, 6) == ["H 6", "H 14", "H 4", "H 12", "H 8", "H 16"]
}

test "the parts of a step come as they would on a ring of their own" {
  (bolts, wrenches) = (each(3..=8), each(1..=8))
  order = Order(bolts, Team(bolts))
  turns = order.ahead[0]
  var size = min(bolts, wrenches)
  while bolts % size != 0 { size -= 1 }
  expect order.parts(Team(wrenches))
    == Pattern(bolts, size).steps.map(step => step.map(turn => turns[turn.bolt]))
}

type Changes = List<u8> where 1 <= it.size <= 12

test "however the team changes, each bolt is visited once, by wrenches at work and evenly spaced" (
  bolts: BoltCount,
  most: WrenchCount,
  changes: Changes,
) {
  wrenches = min(most, bolts)
  teams = changes
      .map(bits => team_where(wrenches, place => ((bits >> place) & 1) == 0))
      .filter(team => not team.filled_places.is_empty())
    + [Team(wrenches)]
  var order = Order(bolts, teams[0])
  while not order.ahead.is_empty() {
    team = teams[order.done.size % teams.size]
    turns = order.next(team)
    stops = turns.map(turn => Int(turn.bolt)) + [turns[0].bolt + bolts]
    for i, turn in turns {
      expect team.filled_places.has(turn.wrench) and (i == 0 or turns[i - 1].wrench < turn.wrench)
      expect ((stops[i + 1] - stops[i]) * turns.size - bolts).abs() < turns.size
    }

    order.advance(team)
  }

  expect order.done.flat_map(turns => turns.map(turn => Int(turn.bolt))).sorted()
    == List.filled_by(bolts, bolt => Int(bolt))
}
