// The bolts that are waiting for rework. The crew finishes one before it starts the next, and a new
// one never jumps the queue, so that only one nut is slack at a time.
import ./record { Rework }

// Only the first bolt can be partway through its steps. One that waits twice is replaced first.
pub spec fn is_orderly(queue: [Rework]) -> Bool {
  every i, item in queue {
    (i == 0 or item.done == 0) and every j, later in queue {
      if j > i and later.bolt == item.bolt {
        item.cause == :replaced_bolt and later.cause == :faulty_wrench
      }
    }
  }
}

pub fn reopened(bolt: Size) -> Rework {
  // The claims about a failed check rest on this.
  claim result.bolt == bolt and result.cause == :faulty_wrench and result.done == 0

  Rework { bolt, cause: :faulty_wrench }
}

// Puts each of these bolts at the start of its steps. One that's already waiting keeps its place.
pub fn reopen(edit queue: List<Rework>, bolts: [Size]) {
  claim if is_orderly(old queue) { is_orderly(queue) }
  claim every bolt in bolts { queue.has(reopened(bolt)) }
  claim every item in queue {
    (old queue).has(item) or (bolts.has(item.bolt) and item == reopened(item.bolt))
  }

  claim every item in old queue {
    queue.has(item) or (bolts.has(item.bolt) and item.cause == :faulty_wrench)
  }

  for bolt in bolts {
    match queue.find_where(item => item.bolt == bolt and item.cause == :faulty_wrench) {
      some(at) => queue[at] = reopened(bolt)
      none => queue.push(reopened(bolt))
    }
  }
}

// A new bolt takes the place of any rework that the old one was waiting for.
pub fn replace_bolt(edit queue: List<Rework>, bolt: Size) {
  claim if is_orderly(old queue) { is_orderly(queue) }
  claim every item in queue {
    item.bolt != bolt or item == Rework { bolt, cause: :replaced_bolt }
  }

  claim queue.has(Rework { bolt, cause: :replaced_bolt })
  claim every item in queue {
    (old queue).has(item) or item == Rework { bolt, cause: :replaced_bolt }
  }

  claim every item in old queue { queue.has(item) or item.bolt == bolt }

  at = queue.find_where(item => item.bolt == bolt) else queue.size
  queue = queue[..at]
    + [Rework { bolt, cause: :replaced_bolt }]
    + queue[at..].filter(item => item.bolt != bolt)
}
