fn verdict(a: Str, b: Str) -> Verdict {
  equivalents = Equivalents([
    ["Giuseppe", "José"],
    ["Giuseppe", "Beppe"],
    ["Luigi", "Luis"],
    ["Giambattista", "Juan Bautista"],
  ])

  forward = equivalents.compare(spelling(a), spelling(b))
  expect forward == equivalents.compare(spelling(b), spelling(a))
  forward
}

test "capitals, spacing and the encoding of an accent aren't differences" {
  expect verdict("JOSÉ  luis ", "Jose\u{301}\u{a0}Luis") == :same
}

test "an accent, a letter, a missing name or another order is a difference" {
  expect verdict("José", "Jose") == :different
  expect verdict("Rossi", "Rosi") == :different
  expect verdict("Giuseppe Luigi", "Giuseppe") == :different
  expect verdict("Giuseppe Luigi", "Luigi Giuseppe") == :different
  expect verdict("De Luca", "Deluca") == :different
}

test "equivalents excuse a whole name, or each of its words" {
  expect verdict("GIUSEPPE", "josé") == :excused
  expect verdict("Giambattista", "Juan Bautista") == :excused
  expect verdict("Giuseppe Luigi Maria", "José Luis Maria") == :excused
  expect verdict("Giuseppe Luigi", "José Carlos") == :different
}

test "groups that share a name aren't merged" {
  expect verdict("Beppe", "Giuseppe") == :excused
  expect verdict("Beppe", "José") == :different
}

expect Name.of(" \t") is none
