// Reads a card's entries from the text of a screen, without the help of the code that wrote them.

const entry_width = 42

// Returns what follows the name and its dots, which have to fill out the line.
pub fn value_on(screen: Str, name: Str) -> Text? {
  rest = try screen.cut_text("  {name}.").1
  dots_and_value = rest.lines()[0].cut_text("  ").0
  expect "{name}.{dots_and_value}".size == entry_width
  Text(dots_and_value[dots_and_value.skip(0, ".")..])
}

pub fn values_on(screen: Str, names: [Str]) -> List<Text> {
  names.map(name => value_on(screen, name) else panic("there's no {name} in {screen}"))
}

pub fn cents_on(screen: Str, name: Str) -> Int? {
  amount = try value_on(screen, name)
  (whole, some(cents)) = (try amount.strip_prefix("$")).cut('.') else return none
  if cents.size != 2 { return none }
  (try whole.to_int()) * 100 + try cents.to_int()
}
