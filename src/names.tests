import ./reader

const captions = ["", ":", "Ann", "Ann:", "Ann :", "Ann::", "Ben"]

test "no two bars, parts or braces are given the same name" {
  lines = [
    "{each(captions).pad_end(6)}[ ? |##]<-5-|-6->",
    "{each(captions).pad_end(6)}[   |##|    |   ]",
    "{each(captions).pad_end(6)}[   ]<1>",
    "{each(captions).pad_end(6)}[   ]",
  ]

  drawn = reader.read(lines.join("\n"))
  expect Set.of(drawn.bars.map(bar => bar_name(drawn, bar))).size == drawn.bars.size
  names = List.filled_by(drawn.amounts.size, index => amount_name(drawn, index))
  expect Set.of(names).size == names.size
}
