// How a worker gets from one bolt to the next. They stand outside the ring and face it, so the
// numbers rise to their left.
import ./record { Event }

// How many bolts to go clockwise, or counterclockwise if it's negative. It's the shorter way round.
pub fn distance(from: Int, to: Int, bolts: Int) -> Int {
  require 0 <= from < bolts and 0 <= to < bolts
  claim (from + result).floor_mod(bolts) == to
  claim 2 * result.abs() <= bolts

  clockwise = if to >= from { to - from } else { to - from + bolts }
  if clockwise > bolts - clockwise { clockwise - bolts } else { clockwise }
}

// Where the wrench's worker was last sent.
pub fn last_bolt(record: [Event], wrench: Int) -> Size? {
  for event in reverse record {
    if event is :worked(work)
        and work.step.turns.first_where(it => it.wrench == wrench) is some(turn) {
      return turn.bolt
    }
  }

  none
}

expect distance(1, 4, 12) == 3 and distance(11, 0, 12) == 1 and distance(0, 9, 12) == -3
