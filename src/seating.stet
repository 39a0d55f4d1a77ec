// Decides who rides in which car.
import ./drivers { Offer }
import ./pool { Child }

// `booked` are the riders who were promised their seats. Only a booked car has any.
pub data Car { offer: Offer, riders: List<Child> = [], booked: List<Child> = [] }

pub data Seating { cars: List<Car>, stranded: List<Child> }

pub fn Car.is_booked(self) -> Bool { not @booked.is_empty() }

pub fn Car.unbooked_riders(self) -> List<Child> { @riders.filter(child => not @booked.has(child)) }

fn Car.room(self) -> Int { @offer.seats - @riders.size }

pub spec fn room_in(cars: [Car]) -> Int { cars.sum(car => car.offer.seats - car.riders.size) }

// How many of some more children wouldn't fit in these cars' spare seats.
pub fn overflow(cars: [Car], child_count: Size) -> Size {
  proved require every car in cars { car.riders.size <= car.offer.seats }
  claim result == max(0, child_count - room_in(cars))

  // Any number of cars of any size can be booked, so their seats may add up to more than an Int.
  var left = child_count
  for car in cars { left = max(0, left - car.room()) }
  left
}

pub spec fn seats_given(child: Child, cars: [Car]) -> Int {
  cars.sum(car => car.riders.count(rider => rider == child))
}

pub spec fn times_in(child: Child, children: [Child]) -> Int {
  children.count(each => each == child)
}

// Unless it was booked, nobody drives another family's child while their own is left behind.
pub spec fn takes_own_first(cars: [Car], left: [Child]) -> Bool {
  every child in left {
    every car in cars {
      if car.offer.driver == child.family {
        car.riders.size >= car.offer.seats
          and every rider in car.riders { car.booked.has(rider) or rider.family == child.family }
      }
    }
  }
}

pub spec fn has_own_seat(rider: Child, car: Car) -> Bool {
  car.booked.has(rider) or rider.family == car.offer.driver
}

// Only a booked seat, or one in their own family's car, lets a child go ahead of one who is left.
spec fn keeps_order(cars: [Car], left: [Child], children: [Child]) -> Bool {
  every child in left {
    every car in cars {
      every rider in car.riders {
        has_own_seat(rider, car) or appears_before(children, rider, child)
      }
    }
  }
}

// These are the same cars, and anyone who has joined one is listed after those who were in it.
pub spec fn only_gain_riders(before: [Car], after: [Car]) -> Bool {
  after.size == before.size and every index, car in after {
    car.offer == before[index].offer
      and car.booked == before[index].booked
      and before[index].riders.is_prefix_of(car.riders)
  }
}

// Gives the cars' spare seats to `children`. Drivers take their own first, and if seats run short,
// the rest go in the order given.
pub fn arrange(going: [Car], children: [Child]) -> Seating {
  proved require every car in going {
    car.riders == car.booked and car.riders.size <= car.offer.seats
  }

  claim only_gain_riders(going, result.cars)
  claim result.cars.map(car => car.offer) == going.map(car => car.offer)
  claim every car in result.cars { car.riders.size <= car.offer.seats }

  // No child is lost, seated twice or made up.
  claim every child: Child {
    seats_given(child, result.cars) + times_in(child, result.stranded)
      == seats_given(child, going) + times_in(child, children)
  }

  claim result.stranded.is_empty()
    or every car in result.cars { car.riders.size == car.offer.seats }

  claim result.stranded.size == max(0, children.size - room_in(going))
  claim takes_own_first(result.cars, result.stranded)
  claim keeps_order(result.cars, result.stranded, children)

  var cars = copy going
  var waiting = board(edit cars, children, :own_car)
  if overflow(cars, waiting.size) == 0 { waiting = largest_families_first(waiting) }

  // Sorting the children who wait loses none of them.
  prove every child: Child {
    seats_given(child, cars) + times_in(child, waiting)
      == seats_given(child, going) + times_in(child, children)
  }

  stranded = board(edit cars, waiting, :any_car)
  Seating { cars, stranded }
}

// Brothers and sisters are likelier to find seats together while the cars are still empty.
fn largest_families_first(children: [Child]) -> List<Child> {
  children.sorted_by(
    child => (-children.count(other => other.family == child.family), child.family)
  )
}

spec fn in_own_cars(cars: [Car]) -> Bool {
  every car in cars {
    every rider in car.riders { has_own_seat(rider, car) }
  }
}

type Choice = own_car | any_car

// Returns the children who didn't get a seat.
fn board(edit cars: [Car], children: [Child], choice: Choice) -> List<Child> {
  claim every each: Child {
    seats_given(each, cars) + times_in(each, result)
      == seats_given(each, old cars) + times_in(each, children)
  }

  claim room_in(cars) - result.size == room_in(old cars) - children.size
  claim cars.map(car => car.offer) == (old cars).map(car => car.offer)
  claim only_gain_riders(old cars, cars)

  // No car is filled past its seats, and a full one keeps just the riders that it had.
  claim every index, car in cars {
    car.riders.size <= car.offer.seats or car.riders == (old cars)[index].riders
  }

  claim every index, car in old cars {
    if car.riders.size >= car.offer.seats { cars[index].riders == car.riders }
  }

  // Those who are left stay in the order given.
  claim every child in result { children.has(child) }
  claim every j in 0..result.size {
    every i in 0..j { appears_before(children, result[i], result[j]) }
  }

  // The two rounds of `arrange` each give one of its rules about who is left.
  claim if choice == :own_car and in_own_cars(old cars) {
    in_own_cars(cars) and takes_own_first(cars, result)
  }

  claim if choice == :any_car and in_own_cars(old cars) { keeps_order(cars, result, children) }

  var left = List<Child>()
  for done, child in children {
    invariant every each: Child {
      seats_given(each, cars) + times_in(each, left)
        == seats_given(each, old cars) + times_in(each, children[..done])
    }

    invariant every each in left { children[..done].has(each) }
    invariant every j in 0..left.size {
      every i in 0..j { appears_before(children, left[i], left[j]) }
    }

    invariant if choice == :own_car and in_own_cars(old cars) {
      in_own_cars(cars) and takes_own_first(cars, left)
    }

    // Once a child is left, every car is full, so nobody later gets a seat.
    invariant if choice == :any_car and not left.is_empty() {
      every car in cars { car.riders.size >= car.offer.seats }
    }

    invariant if in_own_cars(old cars) {
      every car in cars {
        every rider in car.riders { has_own_seat(rider, car) or children[..done].has(rider) }
      }
    }

    invariant if choice == :any_car and in_own_cars(old cars) { keeps_order(cars, left, children) }

    found = match choice {
      :own_car => cars.find_where(car => car.room() > 0 and car.offer.driver == child.family)
      :any_car => best_car(cars, child, children[done..].count(next => next.family == child.family))
    }

    if found is some(index) { cars[index].riders.push(child) } else { left.push(child) }
  }

  left
}

// Keeps a family together if it can. `party` counts its children who still need a seat.
fn best_car(cars: [Car], child: Child, party: Size) -> Size? {
  cars.find_where(car => car.room() > 0 and car.riders.any(rider => rider.family == child.family))
    else cars.find_where(car => car.room() > 0 and car.room() >= party)
    else cars.find_where(car => car.room() > 0)
}
