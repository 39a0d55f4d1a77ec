// Each offer is a family's letter and its seats. Each child is a letter of `children`, which names
// their family. The result has each car's riders, and then who is left.
fn seated(offers: [(Str, Int)], children: Str) -> Text {
  seated_in(offers.map(((family, seats)) => car_of(family, seats, "")), children)
}

fn children_of(letters: Str) -> List<Child> {
  letters.bytes.map(letter => Child { name: "{Char(letter)}", family: Int(letter) })
}

fn car_of(family: Str, seats: Size, booked: Str) -> Car {
  riders = children_of(booked)
  Car { offer: Offer { driver: Int(family[0]), seats }, riders, booked: riders }
}

fn seated_in(cars: [Car], children: Str) -> Text {
  seating = arrange(cars, children_of(children))
  groups = seating.cars.map(car => car.riders) + [seating.stranded]
  groups.map(group => group.map(child => child.name).join("")).join("|")
}

test "children ride in their own family's car" {
  expect seated([("a", 2), ("b", 2)], "bca") == "ac|b|"
}

test "a family too large for its own car doesn't take another driver's child's seat" {
  expect seated([("a", 1), ("b", 1)], "aab") == "a|b|a"
}

test "brothers and sisters stay together where there's room" {
  expect seated([("a", 2), ("b", 1)], "cdd") == "dd|c|"
  expect seated([("a", 1), ("b", 2)], "cdd") == "c|dd|"
}

test "they're split up before anyone is left behind" {
  expect seated([("a", 2), ("b", 2)], "abcc") == "ac|bc|"
}

test "if seats run short, the last children are left" {
  expect seated([("a", 3)], "cbdda") == "acb|dd"
  expect seated([], "ab") == "ab"
}

test "the first car is filled first, from the family that's first in the file" {
  expect seated([("b", 2), ("a", 2)], "abc") == "bc|a|"
  expect seated([("a", 2), ("b", 2)], "abdc") == "ac|bd|"
}

test "booked children keep their seats, even if the driver's own child is left" {
  expect seated_in([car_of("a", 2, booked: "cb")], "a") == "cb|a"
  expect seated_in([car_of("a", 3, booked: "cb")], "da") == "cba|d"
}

test "a booked child doesn't move to their own family's car" {
  expect seated_in([car_of("a", 1, booked: "b"), car_of("b", 2, booked: "")], "c") == "b|c|"
}

test "a child joins a brother or sister who is booked" {
  expect seated_in([car_of("a", 2, booked: "a"), car_of("b", 2, booked: "c")], "c") == "a|cc|"
}
