fn step(action: Action, percent: Percent = 100) -> ReworkStep {
  ReworkStep { instruction: "Do it", action, percent }
}

test "forces have to rise from each pass to the next" {
  expect is_rising([400]) and is_rising([400, 401])
  expect not is_rising([]) and not is_rising([400, 400]) and not is_rising([400, 900, 800])
}

test "rework has to leave the bolt itself at its whole force" {
  expect restores_force([step(:tighten, percent: 50), step(:tighten), step(:by_hand)])
  expect not restores_force([step(:tighten), step(:tighten, percent: 50)])
  expect not restores_force([step(:by_hand), step(:tighten_next)])
  expect not restores_force([])
}

test "final circuits stay at the last pass's force" {
  expect List.filled_by(5, round => sample().force_in(round)) == [400, 900, 1400, 1400, 1400]
  expect not sample().is_circuit(2) and sample().is_circuit(3)
}

expect share_of(1400, 50) == 700 and share_of(5, 50) == 3 and share_of(1, 1) == 1

test "a design that breaks a rule can't be read" {
  saved = json.encode(sample())
  expect json.try_decode<Design>(saved) == sample()
  expect json.try_decode<Design>(saved.replace("900", "1400")) is none
  expect json.try_decode<Design>(saved.replace(`"bolts":24`, `"bolts":2`)) is none
  expect json.try_decode<Design>(saved.replace("by_hand", "tighten_next")) is none
}
