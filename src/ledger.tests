import time { Date }
import ./calendar { Run }
import ./carried { Carried, parse_standing }
import ./pool { Child }

fn ledger_for(family_count: u8) -> Ledger {
  Ledger(List.filled(family_count, Family { name: "family" }))
}

// `riders` has the family of each child in the car.
fn trip_by(driver: FamilyId, riders: [Int], day: Int = 4) -> Trip {
  Trip {
    run: Run {
      date: Date { year: 2027, month: 1, day: 1 }.plus_days(day - 1) else panic("no such day"),
      leg: :am,
    },
    driver,
    riders: riders.map(family => Child { name: "child", family }),
  }
}

// With three families, a trip has six parts.
fn sixths_after(trips: [Trip]) -> Text {
  var ledger = ledger_for(3)
  ledger.record(trips)
  expect ledger.whole.to_int() == 6
  ledger.balances.map(balance => "{balance}").join(" ")
}

test "a trip is divided among the families who used it" {
  expect sixths_after([]) == "0 0 0"
  expect sixths_after([trip_by(0, [0, 1, 2])]) == "4 -2 -2"
  expect sixths_after([trip_by(0, [0, 1])]) == "3 -3 0"
  expect sixths_after([trip_by(0, [0, 1, 2]), trip_by(1, [0, 1], day: 5)]) == "1 1 -2"
}

test "the cars of one run are divided together, wherever they're listed" {
  expect sixths_after([trip_by(0, [0]), trip_by(1, [1, 2])]) == "2 2 -4"
  expect sixths_after([trip_by(0, [0]), trip_by(2, [2], day: 5), trip_by(1, [1, 2])]) == "2 2 -4"
  expect sixths_after([trip_by(0, [0]), trip_by(1, [0]), trip_by(2, [1])]) == "-3 -3 6"
}

test "a car that's added to a run later is divided with the ones that it had" {
  var ledger = ledger_for(3)
  ledger.record([trip_by(0, [0, 1])])
  ledger.record([trip_by(1, [2])])
  expect ledger.balances.map(balance => "{balance}") == ["2", "2", "-4"]
  expect ledger.entries.size == 1
}

test "brothers and sisters share one charge" {
  expect sixths_after([trip_by(0, [1, 0, 1])]) == "3 -3 0"
}

test "a driver pays nothing if their children stayed home, and gains nothing by driving only them" {
  expect sixths_after([trip_by(0, [1, 2])]) == "6 -3 -3"
  expect sixths_after([trip_by(0, [0])]) == "0 0 0"
}

test "shares stay exact when their common denominator outgrows an Int" {
  var ledger = ledger_for(60), riders = List<Int>(), sum = Integer.from_int(0)
  for family in 0..60 {
    riders.push(family)
    ledger.record([trip_by(0, riders, day: family)])
  }

  for balance in ledger.balances { sum = sum.add(balance) }
  expect ledger.whole.to_int() is none and sum.is_zero()
  expect ledger.balances[59].mul_int(-60) == ledger.whole
}

// Each share is a family, a numerator and a denominator, for a trip that families 0 and 1 used.
fn accepts(answer: [(Int, Int, Int)]) -> Bool {
  var ledger = ledger_for(3)
  division =
    answer.map(((family, numerator, denominator)) => Share { family, numerator, denominator })
  Shares.divide.answer_next([division])
  ledger.record([trip_by(0, [0, 1])]) catch WrongShares(_) {
    expect ledger.entries.is_empty() and ledger.balances.all(balance => balance.is_zero())
    return false
  }

  true
}

test "a wrong answer from Python is refused, and changes nothing" {
  expect accepts([(0, 1, 2), (1, 1, 2)])
  expect not accepts([(0, 1, 3), (1, 1, 3), (2, 1, 3)])  // Family 2 wasn't there.
  expect not accepts([(0, 1, 3), (1, 1, 3)])             // A third is missing.
  expect not accepts([(0, 1, 1)])                        // Family 1 rides free.
  expect not accepts([(0, 2, 1), (1, -1, 1)])            // Family 1 is paid to ride.
  expect not accepts([(0, 4, 7), (1, 4, 7)])             // These only add up if they're rounded.
  expect not accepts([(0, 1, 0), (1, 1, 2)])
}

test "unequal shares are refused, even if they add up" {
  expect not accepts([(0, 5, 6), (1, 1, 6)])
  expect not accepts([(0, 1, 3), (1, 1, 3), (0, 1, 3)])  // Family 0 pays twice.
}

test "of all the ways to charge three families in sixths, only the fair one is accepted" {
  sixths = [each(0..=6), each(0..=6), each(0..=6)]
  answer = [0, 1, 2].filter(id => sixths[id] > 0).map(id => (id, sixths[id], 6))
  expect accepts(answer) == (sixths == [3, 3, 0])
}

test "an answer that leaves out a run's earlier car is refused, and changes nothing" {
  var ledger = ledger_for(3)
  ledger.record([trip_by(0, [0, 1])])
  before = copy ledger

  // The first forgets the earlier car's cost, and the second its riders.
  (families, numerator, denominator) = each(([0, 1, 2], 1, 3), ([2, 2, 2], 2, 1))
  division = Set.of(families).map(family => Share { family, numerator, denominator })
  Shares.divide.answer_next([division])
  expect ledger.record([trip_by(1, [2])]) fails WrongShares {}
  expect ledger == before
}

test "equal shares are accepted in any order and in any terms" {
  expect accepts([(1, 2, 4), (0, 3, 6)])
}

test "an answer that skips a trip, or has no parts in a trip, is refused" {
  var ledger = ledger_for(3)
  Shares.divide.answer_next([])
  expect ledger.record([trip_by(0, [0, 1])]) fails WrongShares {}

  Shares.common_denominator.answer_next(Integer.from_int(0))
  expect ledger_for(3) fails WrongShares {}
}

fn carrying(standings: [Str]) -> Ledger {
  Ledger(standings.map(standing => {
    amount = parse_standing(standing) else panic("that isn't a standing")
    Family { name: "family", carried: Carried { amount, line_number: 1 } }
  }))
}

test "balances start from what was carried in, in parts that any fraction fits" {
  var ledger = carrying(["1/7 behind", "2/14 ahead", "even"])
  ledger.record([trip_by(0, [0, 1, 2])])
  expect ledger.whole.to_int() == 42
  expect ledger.carried.map(parts => "{parts}") == ["-6", "6", "0"]
  expect ledger.balances.map(parts => "{parts}") == ["22", "-8", "-14"]
}

test "carried standings are accepted just if they add up to zero" {
  sevenths = each(0..=14)
  thirds = each(0..=6)
  excess = 3 * sevenths - 7 * thirds
  _ = carrying(["{sevenths}/7 ahead", "{thirds}/3 behind"]) catch Unbalanced(sum) {
    expect excess != 0 and sum.excess.mul_int(21) == sum.whole.mul_int(excess)
    return
  }

  expect excess == 0
}

test "a carried fraction stays exact, however long it is" {
  digits = "9".repeat(6000)
  ledger = carrying(["1/{digits} ahead", "1/{digits} behind"])
  expect ledger.balances.map(parts => "{parts}") == ["2", "-2"]
  expect carrying(["1/{digits}8 ahead", "1/{digits}9 behind"]) fails Unbalanced { .. }
}

test "a denominator from Python that would round a carried amount is refused" {
  Shares.common_denominator.answer_next(Integer.from_int(2))
  expect carrying(["1/7 ahead", "1/7 behind"]) fails WrongShares {}
}
