expect Name.of("2:27-cv-00142") is not none
expect Name.of("Müller GmbH") is not none
expect Name.of("x".repeat(100)) is not none

test "a name that's empty, too long or easy to mistake is refused" {
  expect Name.of(each("", " acme", "acme ", "ac\nme", "x".repeat(101))) is none
}
