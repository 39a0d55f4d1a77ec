fn read_as(text: Str) -> Text {
  amount = parse_standing(text) else return "refused"
  "{amount.numerator}/{amount.denominator}"
}

test read_as {
  "even"         => "0/1"
  "EVEN"         => "0/1"
  "2 ahead"      => "2/1"
  "12 Behind"    => "-12/1"
  "1/7 behind"   => "-1/7"
  "7/6 AHEAD"    => "7/6"
  "1 1/6 behind" => "-7/6"
  "1 2/4 ahead"  => "6/4"
  "2 7/6 ahead"  => "19/6"
  "0 behind"     => "0/1"
  "0 0/03 ahead" => "0/3"
}

test "a malformed amount is refused" {
  amount = each(
    "",
    "-1",
    "+1",
    "-0",
    "1 -1/2",
    "1/-2",
    "1/+2",
    "1.5",
    "1.",
    "1/2.0",
    "1e3",
    "1_000",
    "one",
    "½",
    "٣",
    "1/0",
    "0/0",
    "1 1/00",
    "1/",
    "/2",
    "1/2/3",
    "1 / 2",
    "1 2",
    "1/2 1",
    "1/2 1/3",
    "1 1 1/2",
    "even",
  )

  expect read_as("{amount} {each("ahead", "behind")}") == "refused"
}

test "an amount needs just one side, after it" {
  text = each("", "1", "0", "1 1/2", "ahead", "ahead 1", "1ahead", "0 even", "1 ahead behind")
  expect read_as(text) == "refused"
}

test "an amount's numbers can be of any length" {
  digits = "9".repeat(6000)
  expect read_as("{digits}/1{digits} behind") == "-{digits}/1{digits}"
}
