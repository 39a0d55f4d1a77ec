// Each offer is a family's letter and its seats. Each child is a letter of `children`, which names
// their family. `ranked` has the families from the lowest rank up. The result has each car's
// riders, and then who is left.
fn seated(offers: [(Str, Int)], children: Str, ranked: Str = "abcd") -> Text {
  seating = arrange(
    offers.map(((family, seats)) => Offer { driver: Int(family[0]), seats }),
    children.bytes.map(letter => Child { name: "{Char(letter)}", family: Int(letter) }),
    List<Int>.filled_by(256, letter => ranked.bytes.find_or_end(u8(letter))),
  )

  groups = seating.cars.map(car => car.riders) + [seating.stranded]
  groups.map(group => group.map(child => child.name).join("")).join("|")
}

test "children ride in their own family's car" {
  expect seated([("a", 2), ("b", 2)], "bca") == "ac|b|"
}

test "a family too large for its own car doesn't take another driver's child's seat" {
  expect seated([("a", 1), ("b", 1)], "aab") == "a|b|a"
}

test "brothers and sisters stay together where there's room" {
  expect seated([("a", 2), ("b", 1)], "cdd") == "dd|c|"
  expect seated([("a", 1), ("b", 2)], "cdd") == "c|dd|"
}

test "they're split up before anyone is left behind" {
  expect seated([("a", 2), ("b", 2)], "abcc") == "ac|bc|"
}

test "if seats run short, the last children are left" {
  expect seated([("a", 3)], "cbdda") == "acb|dd"
  expect seated([], "ab") == "ab"
}

test "the ranks say which car is filled first, and who gets into it" {
  expect seated([("a", 2), ("b", 2)], "abc", ranked: "bac") == "a|bc|"
  expect seated([("a", 2), ("b", 2)], "abcd", ranked: "abdc") == "ad|bc|"
}

test "the ranks never split up a family, or decide who is left" {
  ranked = each("abcd", "badc", "dcba", "cdab")
  expect seated([("a", 2), ("b", 1)], "cdd", ranked) == "dd|c|"
  expect seated([("a", 2)], "cda", ranked) == "ac|d"
}
