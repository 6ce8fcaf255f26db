import ./reader

test "only an edge under the tip of a touching arrow is in its way" {
  (top, bottom, is_clear) = each(
    ("[ 5 ]<-?->", "[  6 |   ]", false),
    ("[ 5 ]<-?->", "     [   ]", false),
    ("[ 5 ]<-?->", "[  6  |  ]", true),
    ("[ 5 ]<-?->", "[ 6 |    ]", true),
    ("[ 5 ] <-?>", "[  6  |  ]", true),
    ("[ 5 ]", "[  ? |   ]", true),
  )

  expect arrows_are_clear(reader.read_rows("{top}\n{bottom}")) == is_clear
  expect arrows_are_clear(reader.read_rows("{bottom}\n\n{top}")) == is_clear
}

test "parts with one fill may differ by a column, on any line, and other parts by more" {
  (text, is_even) = each(
    ("[##|###|##]\n [# ]", true),
    ("[#|====|    |?]", true),
    ("[###|##|#]", false),
    ("[#|=]\n[ ? |###]", false),
    ("[🍎|🍎🍎]", false),
  )

  expect fills_are_even(reader.read_rows(text)) == is_even
}
