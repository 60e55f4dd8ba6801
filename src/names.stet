// Compares names as they're written on papers.
import unicode

pub type Name = Text
  where it.char_count() <= 100 and 1 <= unicode.words(it).size <= 10,
    "must have 1 to 10 words, and at most 100 characters"

// Names that an adviser accepts for one another, such as Giuseppe and José.
pub type Group = List<Name> where 2 <= it.size <= 10, "must have 2 to 10 names"

pub type Verdict = same | excused | different

// A name without what never counts as a difference: capitals, spacing, the curl of an apostrophe,
// and whether an accented letter was typed as one character or two. The accents themselves count.
pub data Spelling { whole: Text, words: List<Text> }

pub fn spelling(name: Str) -> Spelling {
  straight = name.replace("’", "'").replace("‘", "'").replace("ʼ", "'")
  words = unicode.words(straight).map(word => without_capitals(word))
  Spelling { whole: words.join(" "), words }
}

// `unicode.name_key` won't do, since it takes ß for ss.
fn without_capitals(word: Str) -> Text {
  var small = unicode.nfc(unicode.lower(word))

  // İ is lowered to an i and a second dot.
  if small.contains("i\u{307}") { small = unicode.nfc(small.replace("i\u{307}", "i")) }
  unicode.fold_simple(small)
}

// An adviser's groups, indexed by name. Two groups that share a name aren't merged.
pub type Equivalents { pub readonly groups: List<List<Text>>, partners: Map<Text, Set<Text>> }
  claim every a: Text, b: Text { are_partners(@partners, a, b) == share_group(@groups, a, b) }

pub spec fn share_group(groups: [List<Text>], a: Str, b: Str) -> Bool {
  any group in groups { group.has(a) and group.has(b) }
}

fn are_partners(partners: Map<Text, Set<Text>>, a: Str, b: Str) -> Bool {
  partners.get(a) is some(others) and others.has(b)
}

pub fn Equivalents.new(written: [Group]) -> Equivalents {
  claim result.groups == written.map(group => group.map(name => spelling(name).whole))

  groups = written.map(group => group.map(name => spelling(name).whole))
  var partners = Map<Text, Set<Text>>()
  for at, group in groups {
    invariant every a: Text, b: Text {
      are_partners(partners, a, b) == share_group(groups[..at], a, b)
    }

    add_group(edit partners, group)
  }

  Equivalents { groups, partners }
}

fn add_group(edit partners: Map<Text, Set<Text>>, group: [Text]) {
  claim every a: Text, b: Text {
    are_partners(partners, a, b)
      == (are_partners(old partners, a, b) or (group.has(a) and group.has(b)))
  }

  for at, name in group {
    invariant every a: Text, b: Text {
      are_partners(partners, a, b)
        == (are_partners(old partners, a, b) or (group[..at].has(a) and group.has(b)))
    }

    partners.get_or_insert(name, Set()).extend(group)
  }
}

// Two names are excused if they're equivalent as a whole, or else word for word.
pub fn Equivalents.compare(self, a: Spelling, b: Spelling) -> Verdict {
  claim (result is :same) == (a.whole == b.whole)
  claim (result is :different) == (a.whole != b.whole and not is_excused(@groups, a, b))

  if a.whole == b.whole { return :same }
  if are_partners(@partners, a.whole, b.whole) { return :excused }
  if a.words.size != b.words.size { return :different }
  for at, word in a.words {
    if word != b.words[at] and not are_partners(@partners, word, b.words[at]) { return :different }
  }

  :excused
}

pub spec fn is_excused(groups: [List<Text>], a: Spelling, b: Spelling) -> Bool {
  share_group(groups, a.whole, b.whole)
    or (a.words.size == b.words.size and every i in 0..a.words.size {
      a.words[i] == b.words[i] or share_group(groups, a.words[i], b.words[i])
    })
}
