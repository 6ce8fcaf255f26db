// The words by which a report points to things in a picture.
import ./picture { Amount, Bar, Picture }

pub fn bar_name(picture: Picture, bar: Bar) -> Text {
  name = caption(bar)
  if name.is_empty() { return "the bar on line {bar.line}" }
  is_shared = picture.bars.count(other => caption(other) == name) > 1
  if is_shared { "{name} (line {bar.line})" } else { "{name}" }
}

fn caption(bar: Bar) -> Str { bar.name.trim_suffix(":").trim() }

pub fn amount_name(picture: Picture, index: Size) -> Text {
  amount = picture.amounts[index]
  ordinal = picture.amounts[..index].count(other => are_neighbors(other, amount)) + 1
  is_alone = picture.amounts.count(other => are_neighbors(other, amount)) == 1
  match amount.place {
    :part(_) => {
      bar = bar_name(picture, picture.bar_on(amount.line) else panic("a part is in a bar"))
      if is_alone { bar } else { "part {ordinal} of {bar}" }
    }
    :brace(_) => "{if is_alone { "the brace" } else { "brace {ordinal}" }} on line {amount.line}"
    :total(bars) => "the total of {listed(bars.map(bar => bar_name(picture, bar)))}"
  }
}

// Returns true for two parts of one bar, or two braces on one line.
fn are_neighbors(a: Amount, b: Amount) -> Bool {
  a.line == b.line and (a.place, b.place) is (:part(_), :part(_)) | (:brace(_), :brace(_))
}

// Writes "a", "a and b" or "a, b and c".
pub fn listed(items: [Text]) -> Text {
  if items.size < 2 { return items.join("") }
  "{items[..items.size - 1].join(", ")} and {items[items.size - 1]}"
}
