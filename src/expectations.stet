// Changes that reviewers are waiting for. Expecting a change doesn't approve it.
import time
import ./problem { Problem }

// The first has the number 1, and no number is used twice.
pub data Expectation { number: Int, figure: Text, due: time.Date }

// An expectation that's been neither fulfilled nor withdrawn.
pub data Awaited { expected: Expectation, by: Text, reason: Text }

pub type Expectations { pub readonly open: List<Awaited>, pub readonly next_number: Int }
  // Each has its own number, so closing one can't close another.
  claim every awaited in @open { awaited.expected.number < @next_number }
  claim every one in @open {
    every other in @open { one.expected.number != other.expected.number or one == other }
  }

pub fn Expectations.new() -> Expectations { Expectations { open: [], next_number: 1 } }

pub fn Expectations.add(edit self, take awaited: Awaited) fails Problem {
  claim if succeeds { @open == old @open + [old awaited] }

  if awaited.expected.number != @next_number {
    fail Problem { message: "the next expected change should have the number {@next_number}" }
  }

  @open.push(awaited)
  @next_number += 1
}

pub fn Expectations.get(self, number: Int) -> Expectation fails Problem {
  @open.first_where(awaited => awaited.expected.number == number)?.expected
    else fail not_open(number)
}

pub fn not_open(number: Int) -> Problem {
  Problem { message: "there's no open expected change {number}" }
}

pub fn Expectations.close(edit self, number: Int) fails Problem {
  // Dealing with one leaves the others open.
  claim every awaited in old @open { awaited.expected.number == number or @open.has(awaited) }
  claim every awaited in @open {
    (old @open).has(awaited) and awaited.expected.number != number
  }

  _ = @get(number)
  @open.retain(awaited => awaited.expected.number != number)
}

// A change is on time until its due date has ended.
pub fn Expectations.overdue(self, today: time.Date) -> List<Awaited> {
  @open.filter(awaited => awaited.expected.due < today)
}
