// An adviser's rules for one kind of application, such as Italian descent from Buenos Aires.
import json { Json }
import time
import ./names { Equivalents, spelling }

pub type Label = Text where 1 <= it.char_count() <= 200
pub type Days = Int where 0 <= it <= 36_500
pub type Validity = Int where 1 <= it <= 36_500

// An ISO 639 code, such as "it".
pub type Language = Text
  where 2 <= it.size <= 3 and it.bytes.all(byte => byte is 'a'..='z'),
    "must be two or three lower-case letters"

// A kind of paper, which the adviser names. Only `birth` has to be among them.
pub type Kind = Text
  where 1 <= it.size <= 40 and it.bytes.all(byte => byte is 'a'..='z' | '0'..='9' | '_'),
    "must be 1 to 40 lower-case letters, digits or underscores"

pub const birth = "birth"
pub const marriage = "marriage"
pub const death = "death"

// Where someone stands in the family line.
pub type Place = applicant | between | emigrant

// When a paper has to be in the dossier. An optional one is accepted, but never asked for.
pub type Need = always | if_married | if_dead | optional

pub data PaperRule {
  kind: Kind,
  of: List<Place>,
  required: Need = :always,
  valid_days: Validity? = none,  // Without this, the paper never expires.
  wait_days: Days,
  correction_days: Days,
  translation_days: Days = 0,
} where 1 <= of.size <= 3, "`of` must list 1 to 3 places"

pub type Groups = List<names.Group> where it.size <= 500, "may have at most 500 groups"

pub data Rulebook {
  title: Label,
  languages: List<Language>,  // A paper in any other language needs a translation.
  papers: List<PaperRule>,    // Each person's papers go in the dossier in this order.
  given_names: Groups = [],
  surnames: Groups = [],
  date_tolerance_days: Days = 0,
  appointment_wait_days: Days = 0,
}
  where 1 <= languages.size <= 20, "must accept 1 to 20 languages",
    papers.size <= 50, "may have at most 50 rules for papers",
    Place.all.all(place => requires_birth(papers, place)),
    "must always require a birth record of the applicant, the emigrant and those between",
    not has_overlap(papers), "has two rules for the same kind of paper and place"

pub Rulebook is Json

pub fn PaperRule.covers(self, kind: Str, place: Place) -> Bool { @kind == kind and @of.has(place) }

// The day of issue is the first of the valid days.
pub fn PaperRule.is_valid_on(self, issued: time.Date, day: time.Date) -> Bool {
  age = day.day_number() - issued.day_number()
  age >= 0 and (@valid_days.map(days => age < days) else true)
}

// Birth records are what link one generation to the next.
fn requires_birth(papers: [PaperRule], place: Place) -> Bool {
  papers.any(rule => rule.covers(birth, place) and rule.required is :always)
}

fn has_overlap(papers: [PaperRule]) -> Bool {
  papers.any(rule => {
    rule.of.any(place => papers.count(other => other.covers(rule.kind, place)) > 1)
  })
}

// Returns none if the adviser doesn't accept such a paper.
pub fn Rulebook.rule_for(self, kind: Str, place: Place) -> read PaperRule? {
  claim if result is some(found) {
    @papers.has(found) and found.kind == kind and found.of.has(place)
  }

  claim every rule in @papers {
    if rule.kind == kind and rule.of.has(place) { result == rule }
  }

  @papers.first_where(rule => rule.covers(kind, place))
}

// The differences that a rulebook excuses, in a form that's quick to look up.
pub data Excuses { given_names: Equivalents, surnames: Equivalents, tolerance_days: Days }

pub fn Rulebook.excuses(self) -> Excuses {
  claim result.given_names.groups
    == @given_names.map(group => group.map(name => spelling(name).whole))
  claim result.surnames.groups == @surnames.map(group => group.map(name => spelling(name).whole))
  claim result.tolerance_days == @date_tolerance_days

  Excuses {
    given_names: Equivalents(@given_names),
    surnames: Equivalents(@surnames),
    tolerance_days: @date_tolerance_days,
  }
}
