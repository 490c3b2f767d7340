test "a path is read as its steps" {
  expect (try parse("$")).is_empty()
  expect (try parse(`$.a_1[*].*("x")["*"]`))
    == [Step.field("a_1"), :items, :values, :variant("x"), :field("*")]
  expect (try parse(`$["\u0061\"]\\"][""]["\ud800"]`))
    == [Step.field(`a"]\`), :field(""), :field("\u{fffd}")]
}

test "a path that breaks the grammar is malformed" {
  path = each(
    "",
    "rates",
    "$.",
    "$[0]",
    `$["rates`,
    `$("EUR")`,
    "$a",
    "$$",
    "$..a",
    "$.2nd",
    "$.é",
    "$.a-b",
    "$.*a",
    " $",
    "$.a ",
    `$[ "a"]`,
    `$["a" ]`,
    `$['a']`,
    `$["a")`,
    `$("a"].b`,
    `$(a).b`,
    `$.["a"]`,
    `$["\x"]`,
    `$["\é"]`,
    `$["\`,
    "$[\"\n\"]",
  )
  expect parse(path) is none
}

test "a name or a value is read back as the outline writes it" (name: Text, value: Text) {
  expect (try parse("$({quote(value)}){key_step(name)}")) == [Step.variant(value), :field(name)]
}

test "a path that's cut short, or goes on with any text, is read without a panic" (text: Text) {
  _ = parse(`$.a[*].*("é\"")["\u0062"]`.first_bytes(each(0..28)) + text)
}
