fn stored_as(kind: Kind, sent: Str) -> Text? {
  value = try read_value(kind, json.Tree.read_json(sent) else panic("the test sends JSON"))
  value.to_json().json()
}

test "numbers are exact, and are never rounded to fit" {
  expect stored_as(:number, "100") == "100" and stored_as(:number, "-0.0") == "0"
  expect stored_as(:number, "19.90") == "19.9" and stored_as(:number, "1.500000") == "1.5"
  expect stored_as(:number, "1.5e3") == "1500"
  expect stored_as(:number, "900000000000000.0001") == "900000000000000.0001"
  expect stored_as(:number, each("0.00001", "1000000000000000", "1e999999999", `"1"`)) is none
}

test "a date has to exist, and a text has to fit" {
  expect stored_as(:date, `"2028-02-29"`) == `"2028-02-29"`
  expect stored_as(:date, `"2027-02-29"`) is none
  expect stored_as(:text, json.quote("a".repeat(10_000))) is not none
  expect stored_as(:text, json.quote("a".repeat(10_001))) is none
}

test "any number reads back as itself" (number: Number) {
  expect read_value(:number, Value.number(number).to_json()) == :number(number)
}
