// A paper that the applicant has in hand.
import error { Sentence }
import json { Json }
import server/store
import ./dates { Day, WrittenDate }
import ./family { Generation }
import ./names { Name }
import ./rulebook { birth, death, Kind, Label, Language, marriage }

// What a paper says of one person.
pub data Mention {
  given: Name,
  surname: Name? = none,  // Old records often give a parent's first name alone.
  born: WrittenDate? = none,
  died: WrittenDate? = none,
}

// What a paper says. Its subject is the person in the line, and the others are their relatives.
pub data Transcript {
  kind: Kind,
  language: Language,
  issued: Day,               // When this copy was issued, which its validity counts from.
  reference: Label? = none,  // Such as the registry, the year and the entry's number.
  subject: Mention,
  father: Mention? = none,
  mother: Mention? = none,
  spouse: Mention? = none,
  married: WrittenDate? = none,
  other_marriage: Bool = false,  // `spouse` and `married` aren't those that the line descends from.
}
  where subject.surname is not none, "must give its subject's surname",
    kind != birth or subject.born is not none, "must give a birth record's date of birth"

pub Transcript is Json

// This is for new and corrected papers. It isn't a `where`, since saved ones that fail it must
// open.
pub fn Transcript.check_credible(self) {
  claim succeeds == @is_credible()

  if @kind == marriage {
    check_given(@spouse is not none, "A marriage record has to name the spouse.")
    check_given(@married is not none, "A marriage record has to give the date of marriage.")
  }

  if @kind == death {
    check_given(
      @subject.died is not none,
      "A death record has to give its subject's date of death.",
    )
  }

  @check_past(@married, "date of marriage")
  @check_mention(@subject, "subject")
  @check_mention(@father, "father")
  @check_mention(@mother, "mother")
  @check_mention(@spouse, "spouse")
}

fn check_given(is_given: Bool, take reason: Sentence) {
  error.check(is_given, reason, code: "blank_record")
}

fn Transcript.check_mention(self, mention: Mention?, who: Sentence) {
  @check_past(mention?.born, "{who}'s date of birth")
  @check_past(mention?.died, "{who}'s date of death")
}

fn Transcript.check_past(self, date: WrittenDate?, what: Sentence) {
  if date is some(said) and said.first > @issued.day_number() {
    fail error.bad_request(
      "The {what} is after the day that the paper was issued.",
      code: "after_issue",
    )
  }
}

// It tells of the event that it's a record of, and of nothing that came after it was issued.
pub spec fn Transcript.is_credible(self) -> Bool {
  (if @kind == "marriage" { @spouse is not none and @married is not none })
    and (if @kind == "death" { @subject.died is not none })
    and may_be_past(@married, @issued)
    and every mention in [some(@subject), @father, @mother, @spouse] {
      may_be_past(mention?.born, @issued) and may_be_past(mention?.died, @issued)
    }
}

spec fn may_be_past(date: WrittenDate?, day: Day) -> Bool {
  if date is some(said) { said.first <= day.day_number() }
}

// Whether it gives each name and date that the other does, even if in other words.
fn Transcript.is_as_full_as(self, other: Transcript) -> Bool {
  is_as_full(@subject, other.subject)
    and is_as_full(@father, other.father)
    and is_as_full(@mother, other.mother)
    and is_as_full(@spouse, other.spouse)
    and (@married is not none or other.married is none)
}

fn is_as_full(mention: Mention?, other: Mention?) -> Bool {
  (mention is not none or other is none)
    and (mention?.surname is not none or other?.surname is none)
    and (mention?.born is not none or other?.born is none)
    and (mention?.died is not none or other?.died is none)
}

// `version` is that of the transcript which was translated.
pub data Translation is Json { version: Int, language: Language, translator: Label, date: Day }

pub type Certificate {
  pub readonly id: Text,
  pub readonly generation: Generation,
  pub readonly transcript: Transcript,
  pub readonly version: Int = 1,  // Each correction adds 1.
  pub readonly translation: Translation? = none,
}
  claim if @translation is some(translation) { translation.version <= @version }
  // Whatever changes the transcript reopens the translation.
  claim every method {
    if @transcript != old @transcript { not @is_translated() }
  }

pub Certificate is store.Row
pub Certificate is Equal

pub fn Certificate.new(
  id: Str,
  generation: Generation,
  take transcript: Transcript,
) -> Certificate {
  claim not result.is_translated()

  Certificate { id, generation, transcript }
}

// The same paper, for a sibling's application. It starts again at version 1, so a translation of an
// earlier version gets 0, and is still reopened.
pub fn Certificate.carry_over(self, id: Str) -> Certificate {
  version = if @is_translated() { 1 } else { 0 }
  translation = @translation.map(made => Translation { ..made, version })
  Certificate { id, generation: @generation, transcript: @transcript, translation }
}

// It has the other's words, and its translation counts only if the other's does.
pub fn Certificate.is_carried_over_from(self, original: Certificate) -> Bool {
  @transcript == original.transcript and (original.is_translated() or not @is_translated())
}

pub fn Certificate.is_translated(self) -> Bool { @translation?.version == @version }

// A registry may issue several copies of one record. Nothing says which record a paper is a copy
// of, so its person and its kind stand for that.
pub fn Certificate.is_later_copy_of(self, other: Certificate) -> Bool {
  @generation == other.generation
    and @transcript.kind == other.transcript.kind
    and @transcript.other_marriage == other.transcript.other_marriage
    and @transcript.issued > other.transcript.issued
}

// A short extract doesn't replace a full copy, which may be all that names a parent.
pub fn Certificate.can_replace(self, other: Certificate) -> Bool {
  @is_later_copy_of(other) and @transcript.is_as_full_as(other.transcript)
}

pub fn Certificate.move_to(edit self, generation: Generation) { @generation = generation }

// This is also how a fresh copy replaces an old one.
pub fn Certificate.correct(edit self, transcript: Transcript) {
  claim @transcript == transcript
  claim if transcript == old @transcript { self == old self } else { @version == old @version + 1 }

  if transcript == @transcript { return }
  @version += 1
  @transcript = transcript
}

pub fn Certificate.translate(edit self, translation: Translation) {
  claim succeeds == (translation.version == @version and translation.date >= @transcript.issued)
  claim if succeeds { @is_translated() and @translation == translation } else { self == old self }

  // The paper may have been corrected while the translator had it.
  if translation.version != @version {
    fail error.conflict("The paper is now at version {@version}.", code: "wrong_version")
  }

  if translation.date < @transcript.issued {
    fail error.bad_request("A translation can't be older than its paper.", code: "older_than_paper")
  }

  @translation = translation
}

pub type TranslationStatus = not_needed | missing | reopened | done

// The adviser, or the languages that they accept, may have changed since it was translated.
pub fn Certificate.translation_status(self, accepted: [Language]) -> TranslationStatus {
  if accepted.has(@transcript.language) { return :not_needed }
  if not (@translation is some(translation) and accepted.has(translation.language)) {
    return :missing
  }

  if @is_translated() { :done } else { :reopened }
}
