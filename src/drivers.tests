// `queue` has the seats in each car, from the family furthest behind. Returns the positions of
// those that go.
fn going(queue: [Int], child_count: Size) -> List<Int> {
  offers = List<Offer>.filled_by(queue.size, driver => Offer { driver, seats: queue[driver] })
  balances = offers.map(offer => Integer.from_int(offer.driver))
  choose(offers.reversed(), balances, child_count).map(offer => offer.driver)
}

test "the first in the queue drives alone if everyone fits" { expect going([4, 6], 4) == [0] }

test "more cars are added, in order, until everyone fits" {
  expect going([4, 3, 6], 5) == [0, 1]
  expect going([2, 2, 2, 2], 5) == [0, 1, 2]
}

test "a car stays home if the others have room for everyone" {
  expect going([3, 6], 5) == [1]
  expect going([2, 2, 4], 6) == [0, 2]
}

test "every car with a seat goes if there aren't enough" { expect going([2, 0, 1], 5) == [0, 2] }

test "nobody drives if nobody rides" { expect going([4, 0], 0).is_empty() }
