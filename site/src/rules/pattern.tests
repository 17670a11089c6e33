import crc

// The bolts of each step, numbered from 1 as they are on the flange.
fn numbers(bolts: BoltCount, wrenches: WrenchCount) -> List<List<Int>> {
  Pattern(bolts, wrenches).steps.map(turns => turns.map(turn => turn.bolt + 1))
}

fn solo_order(bolts: BoltCount) -> List<Int> { numbers(bolts, 1).map(step => step[0]) }

test "one wrench follows the star that's in every fitter's handbook" {
  expect solo_order(4) == [1, 3, 2, 4]
  expect solo_order(5) == [1, 3, 5, 2, 4]
  expect solo_order(8) == [1, 5, 3, 7, 2, 6, 4, 8]
  expect solo_order(12) == [1, 7, 4, 10, 2, 8, 5, 11, 3, 9, 6, 12]
}

test "two wrenches stay opposite, and turn a quarter of the way round for their second step" {
  expect numbers(8, 2) == [[1, 5], [3, 7], [2, 6], [4, 8]]
}

test "the bolts that are left over for a short step are opposite each other" {
  expect numbers(14, 3) == [[1, 5, 10], [3, 8, 12], [2, 6, 11], [4, 9, 13], [7, 14]]
}

test "one wrench crosses the ring at every second step" {
  bolts = each(3..=120)
  order = solo_order(bolts)
  for i in 1..order.size by 2 {
    expect (order[i] - order[i - 1]).floor_mod(bolts) == bolts / 2
  }
}

test "every ring is covered once, evenly, with each wrench on its own arc" {
  wrenches = each(1..=8)
  for bolts in max(3, wrenches)..=max_bolts {
    pattern = Pattern(bolts, wrenches)
    visited = pattern.steps.flat_map(turns => turns.map(turn => turn.bolt))
    expect visited.sorted() == List.filled_by(bolts, bolt => Int(bolt))
    for turns in pattern.steps {
      gaps = List.filled_by(turns.size, i => {
        (turns[(i + 1) % turns.size].bolt - turns[i].bolt).floor_mod(bolts)
      })

      expect (gaps.max() else 0) - (gaps.min() else 0) <= 1
      expect turns.all(turn => turn.wrench == arc_of(turn.bolt, bolts, wrenches))
    }
  }
}

// A saved log names each of its steps, so a ring whose order changed could no longer be opened.
test "every ring keeps the order that it had in the first release" {
  var checksum: u32 = 0
  for wrenches in 1..=8 {
    for bolts in max(3, wrenches)..=120 {
      checksum = crc.crc32(checksum, json.encode(Pattern(bolts, wrenches).steps))
    }
  }

  expect checksum == 24_312_963
}
