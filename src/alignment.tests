fn rows_of(lines: [Str]) -> List<Row> {
  List.filled_by(lines.size, at => rows.read(at + 1, lines[at]) catch _ { panic("it can be read") })
}

test "rows that differ only in their widths come out the same" {
  narrow = rows_of(["[#|?] } 9", "[5]<4>"])
  wide = rows_of(["  [######|  ?  ]     } 9", "  [  5   ]<--4-->"])
  expect narrow != wide and without_widths(narrow) == without_widths(wide)
}

test "which edges line up is kept" {
  aligned = rows_of(["[#|?]", "[5]"])
  apart = rows_of(["[#|?]", "[5 ]"])
  expect without_widths(aligned) != without_widths(apart)
}
