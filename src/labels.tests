fn rewritten(text: Str) -> Text? {
  label = try read(text)
  Notation { unit: label.unit, uses_ratios: label.is_ratio }.label(try label.number)
}

test "a label is written as it was read" {
  text = each("12", "0.125", "$2.50", "£7", "3/4 kg", "25%", "90°", "5€", "12345678901234567890123")
  expect rewritten(text) == "{text}"
}

test "other spellings are tidied" {
  expect rewritten("1,200,000") == "1200000"
  expect rewritten("12cm") == "12 cm"
  expect rewritten("$ 2.5") == "$2.50"
  expect rewritten("6/8") == "3/4"
}

test "a negative number has its sign before the currency" {
  expect Notation { unit: Unit { currency: "$" } }.label(Fraction.from_int(-10)) == "-$10"
}

test "a question mark may have a unit" {
  expect read("?") == Label { number: none, unit: Unit {} }
  expect read("? kg") == Label { number: none, unit: Unit { word: "kg" } }
}

test "what could be misread is refused" {
  expect read(each("", "kg", "??", "-5", "+5", ".5", "5.", "1.2.3", "1e3", "3 + 4")) is none
  expect read(each("2,5", "0,500", "1234,567", "1 200", "1 1/2", "1/0", "1/2/3", "½")) is none
}

test "any positive number reads back" (above: u32, below: u16, uses_ratios: Bool) {
  number = Fraction.from_int(Int(above) + 1).div(Fraction.from_int(Int(below) + 1))
  notation = Notation { unit: Unit { currency: "$" }, uses_ratios }
  expect read(notation.label(number))?.number == number
}

test "a ! holds a label only if it comes straight after it" {
  text = each("12", "$1,200", "100%", "12 kg")
  label = read(text) else panic("it's a label")
  expect not label.is_held and read("{text}!") == Label { ..label, is_held: true }
  expect read(each("!", "12 !", "12 kg !", "12! kg", "12!!", "!12", "1!2")) is none
}
