fn verdict(a: Str, b: Str) -> Verdict {
  equivalents = Equivalents([
    ["Giuseppe", "José"],
    ["Giuseppe", "Beppe"],
    ["Luigi", "Luis"],
    ["Giambattista", "Juan Bautista"],
  ])

  forward = equivalents.compare(spelling(a), spelling(b))
  expect forward == equivalents.compare(spelling(b), spelling(a))
  forward
}

test "capitals, spacing and the encoding of an accent aren't differences" {
  expect verdict("JOSÉ  luis ", "Jose\u{301}\u{a0}Luis") == :same
  expect verdict("WEIẞ ΠΑΠΠΆΣ", "Weiß παππάσ") == :same
}

test "an accent, a letter, a missing name or another order is a difference" {
  expect verdict("José", "Jose") == :different
  expect verdict("Rossi", "Rosi") == :different
  expect verdict("Giuseppe Luigi", "Giuseppe") == :different
  expect verdict("Giuseppe Luigi", "Luigi Giuseppe") == :different
  expect verdict("De Luca", "Deluca") == :different
  expect verdict("Weiß", each("Weiss", "WEISS")) == :different
}

test "equivalents excuse a whole name, or each of its words" {
  expect verdict("GIUSEPPE", "josé") == :excused
  expect verdict("Giambattista", "Juan Bautista") == :excused
  expect verdict("Giuseppe Luigi Maria", "José Luis Maria") == :excused
  expect verdict("Giuseppe Luigi", "José Carlos") == :different
}

test "groups that share a name aren't merged" {
  expect verdict("Beppe", "Giuseppe") == :excused
  expect verdict("Beppe", "José") == :different
}

expect Name.of(" \t") is none

type Letter = a | b | accented | space | hyphen | apostrophe
type Letters = List<Letter> where it.size <= 4

// The second way is in capitals, with wider spaces, a curled apostrophe, and the accent as a
// character of its own.
table Letter.ways(self) -> (Str, Str) {
  :a          => ("a", "A")
  :b          => ("b", "B")
  :accented   => ("á", "A\u{301}")
  :space      => (" ", "\u{a0}\t")
  :hyphen     => ("-", "-")
  :apostrophe => ("'", "’")
}

test "two names are the same exactly when their words have the same letters" (
  first: Letters,
  second: Letters,
) {
  plain =
    (first.map(letter => letter.ways().0).join(""), second.map(letter => letter.ways().0).join(""))
  expect verdict(plain.0, first.map(letter => letter.ways().1).join("")) == :same
  expect (verdict(plain.0, second.map(letter => letter.ways().1).join("")) == :same)
    == (plain.0.words().list() == plain.1.words().list())
}

fn characters() -> List<Char> {
  List.filled_by(0x2_0000, code => u32(code)).filter_map(code => Char.of(code))
}

test "four characters are the same as an apostrophe, and no other is" {
  straight = spelling("'")
  expect characters().filter(mark => spelling("{mark}") == straight) == ['\'', 'ʼ', '‘', '’']
}

test "a group covers a name whichever apostrophes each has, as a whole or word for word" {
  marks = ["'", "ʼ", "‘", "’"]
  (grouped, typed) = (each(marks), each(marks))
  equivalents = Equivalents([["D{grouped}Angelo", "Dangelo"], ["Dell{grouped}Orto", "Del Huerto"]])
  for (a, b) in [
    ("Dell{typed}Orto", "Del Huerto"),
    ("D{typed}Angelo D{typed}Amico", "Dangelo D{grouped}Amico"),
  ] {
    expect equivalents.compare(spelling(a), spelling(b)) == :excused
  }
}

// No other letter changes when capitals are ignored.
fn cased_letters() -> List<Char> {
  characters().filter(letter => unicode.is_upper(letter) or unicode.is_lower(letter))
}

test "ignoring capitals never makes one letter the same as several, in any alphabet" {
  expect cased_letters().filter(letter => unicode.grapheme_count(spelling("{letter}").whole) != 1)
    == []
}

test "every capital is the same as its small letter, however its accents are typed" {
  expect cased_letters().filter(letter => {
    spelling("{letter}") != spelling(unicode.nfd(unicode.lower("{letter}")))
  }) == []
}

// `lower_char` gives each capital one small letter, where `lower` may give it several characters.
test "every capital is the same as the one small letter that Unicode gives it, with any accent" {
  accent = each("", "\u{301}", "\u{302}")
  expect cased_letters().filter(letter => {
    small = spelling("{unicode.lower_char(letter)}{accent}")
    spelling("{letter}{accent}") != small or spelling(unicode.nfd("{letter}{accent}")) != small
  }) == []
}

test "no letter but its two capitals is the same as i, and none is the same as ı" {
  expect characters().filter(letter => spelling("{letter}") == spelling("i")) == ['I', 'i', 'İ']
  expect characters().filter(letter => spelling("{letter}") == spelling("ı")) == ['ı']
}

test "a group covers a name whichever capital of i each has" {
  (grouped, typed) = (each("i", "I", "İ"), each("i", "I", "İ"))
  equivalents = Equivalents([["{grouped}brahim", "Abraham"]])
  expect equivalents.compare(spelling("{typed}brahim"), spelling("Abraham")) == :excused
}
