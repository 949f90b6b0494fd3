import ./plant { Name }

expect shared_name(["Étable", "Silo", " éTABLE\u{a0}"]) == "Étable"

expect numbered(["Silo", "silo ", "SILO (2)", "Silo"])
  == ["Silo", "silo (3)", "SILO (2)", "Silo (4)"]

expect unused_name("Silo", ["Silo 1", "Silo 3"]) == "Silo 2"
expect unused_name("Silo", ["silo 1 "]) == "Silo 2"

const spellings: List<Text> = [
  "a",
  " A ",
  "a (2)",
  "A (3)",
  "a (2) (2)",
  "é".repeat(60),
  "É".repeat(59),
]

test "numbering makes any names distinct, and leaves the first of each alone" (picks: [u8; 24]) {
  names = picks.map(pick => copy spellings[pick % spellings.size])
  given = numbered(names)
  expect given.size == names.size and shared_name(given) is none
  for at, name in names {
    is_first = names[..at].all(earlier => name_key(earlier) != name_key(name))
    expect (given[at] == name) == is_first and Name.of(given[at]) is not none
  }
}
