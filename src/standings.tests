fn in_sixtieths(parts: Int) -> Text { standing(Integer.from_int(parts), Integer.from_int(60)) }

test in_sixtieths {
  0    => "even"
  1    => "1/60 ahead"
  -45  => "3/4 behind"
  120  => "2 ahead"
  -130 => "2 1/6 behind"
}
