// One applicant's case.
import error
import json { Json }
import ./certificate { Certificate }
import ./dates { Day }
import ./family { Applicant, Generation, Line }
import ./line_edit { LineEdit }
import ./readings { Topic }
import ./ruling { Rulings }

pub const max_certificates = 100

// What the applicant enters at the start, and may change later.
pub data Details {
  rulebook: Text,  // Its id.
  appointment: Day? = none,
  line: Line,
  shared: Bool = false,  // With the rulebook's adviser.
}

pub Details is Json

pub data Application {
  details: Details,
  certificates: List<Certificate> = [],
  rulings: Rulings = Map(),
} where every paper in certificates { paper.generation < details.line.size }

// allow(slow-guard): it checks that each paper is still in the line, among at most 100.
pub fn Application.set_details(edit self, take details: Details) {
  // It's shared only if the applicant says so, and never with a new adviser in the same change.
  claim if succeeds {
    @details.shared == ((old details).shared and (old details).rulebook == old @details.rulebook)
  }

  // A ruling stays as it is, unless the rulebook changes, or the line breaks at its generation or
  // a younger one.
  claim if succeeds {
    every topic: Topic {
      if @details.rulebook == old @details.rulebook
          and every generation in 0..=topic.who.generation {
            not line_edit.breaks_at(old @details.line, @details.line, generation)
          } {
        @rulings.get(topic) == (old @rulings).get(topic)
      } else {
        not @rulings.has(topic)
      }
    }
  }

  // No paper is lost, changed or handed to another person.
  claim if fails {
    identical(self, old self) and (old details).line.size < @details.line.size
  }

  claim if succeeds {
    @certificates.size == (old @certificates).size and every at, was in old @certificates {
      now = @certificates[at]
      (now.id, now.transcript, now.version, now.translation)
          == (was.id, was.transcript, was.version, was.translation)
        and line_edit.may_be_same(old @details.line, was.generation, @details.line, now.generation)
    }
  }

  LineEdit { places, first_break } = LineEdit(@details.line, details.line)
  @refile_papers(places)

  // The sharing and the rulings were between the applicant and one rulebook's adviser.
  keeps_rulebook = details.rulebook == @details.rulebook
  if keeps_rulebook { @drop_rulings_from(first_break) } else { @rulings.clear() }
  @details = Details { ..details, shared: details.shared and keeps_rulebook }
}

// Each paper follows its person to their new place.
fn Application.refile_papers(edit self, places: Map<Generation, Generation>) {
  if not @certificates.all(paper => places.has(paper.generation)) {
    fail error.conflict(
      "Move or remove a person's papers before you remove them.",
      code: "person_has_papers",
    )
  }

  for edit paper in @certificates { paper.move_to(places[paper.generation]) }
}

fn Application.drop_rulings_from(edit self, first: Size?) {
  if first is some(generation) {
    @rulings.retain((topic, _) => topic.who.generation < generation)
  }
}

pub fn Application.add(edit self, take paper: Certificate) {
  require @certificates.all(other => other.id != paper.id)
  claim if not (old paper).is_translated() {
    reopens_translations(old @certificates, @certificates)
  }

  @check_generation(paper.generation)
  if @certificates.size >= max_certificates {
    fail error.conflict(
      "An application has at most {max_certificates} papers.",
      code: "too_many_papers",
    )
  }

  @certificates.push(paper)
}

// A new application on the same ancestors. The appointment, the sharing and the rulings belong to
// one case, so they stay behind.
pub fn Application.for_sibling(self, sibling: Applicant, new_id: fn() -> Text) -> Application {
  claim if @certificates.size <= 100 { succeeds }
  claim if succeeds {
    result.details.rulebook == @details.rulebook
      and result.details.line == [sibling] + @details.line[1..]
      and result.details.appointment is none
      and not result.details.shared
      and result.rulings.is_empty()
  }

  claim if succeeds { are_ancestors_papers(result.certificates, @certificates) }

  line = [sibling] + @details.line[1..]
  var started = Application { details: Details { rulebook: @details.rulebook, line } }
  for at, paper in @certificates {
    invariant are_ancestors_papers(started.certificates, @certificates[..at])

    if paper.generation == 0 { continue }

    // allow(slow-guard): it checks that the id is new, among at most 100 papers.
    started.add(paper.carry_over(new_id()))
  }

  started
}

// They're all the papers but the applicant's, in order and word for word, with their translations.
pub spec fn are_ancestors_papers(carried: [Certificate], papers: [Certificate]) -> Bool {
  originals = papers.filter(paper => paper.generation != 0)
  carried.size == originals.size and every at, original in originals {
    his = carried[at]
    his.generation == original.generation
      and his.transcript == original.transcript
      and his.version == 1
      and his.translation?.language == original.translation?.language
      and his.translation?.translator == original.translation?.translator
      and his.translation?.date == original.translation?.date
      and (his.translation?.version == 1) == (original.translation?.version == original.version)
  }
}

pub fn Application.paper(self, id: Str) -> read Certificate {
  @certificates.first_where(paper => paper.id == id) else panic("the id came from this application")
}

// Changes a paper, and returns it as it now is.
pub fn Application.change(
  edit self,
  id: Str,
  change: fn(edit Certificate) fails error.Error,
) -> Certificate {
  claim if succeeds and may_become((old self).paper(id), result) {
    reopens_translations(old @certificates, @certificates)
  }

  at = @position_of(id)
  var paper = @certificates[at]
  change(edit paper)
  @check_generation(paper.generation)
  @certificates[at] = paper
  paper
}

pub fn Application.remove(edit self, id: Str) { _ = @certificates.remove(@position_of(id)) }

fn Application.position_of(self, id: Str) -> Size {
  error.found(@certificates.find_where(paper => paper.id == id))
}

fn Application.check_generation(self, generation: Generation) {
  error.check(
    generation < @details.line.size,
    "The line has no such generation.",
    code: "no_such_generation",
  )
}

// This is the rule on the applicant's own saves: each ruling was there before, in the same row and
// under the same rulebook.
pub fn adds_no_ruling(before: Application?, after: Application) -> Bool {
  after.rulings.all((topic, ruling) => {
    before is some(was)
      and was.details.rulebook == after.details.rulebook
      and was.rulings.get(topic) == ruling
  })
}

// This is the rule on each save but a sibling's first: a paper that's new or has changed is
// untranslated.
pub fn reopens_translations(before: [Certificate], after: [Certificate]) -> Bool {
  after.all(paper => {
    before.any(was => may_become(was, paper))
      or (paper.translation?.version != paper.version and before.all(was => was.id != paper.id))
  })
}

// New words need a later version too, or a translation that's still on its way would count for
// them.
fn may_become(was: Certificate, now: Certificate) -> Bool {
  now.id == was.id
    and if now.version == was.version {
      now.transcript == was.transcript
    } else {
      now.version > was.version and now.translation?.version != now.version
    }
}
