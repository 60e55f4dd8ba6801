// Whether each generation is tied to the one before it.
import ./application { Application }
import ./certificate { Certificate, Mention }
import ./differences { Difference }
import ./family { Generation, Relation }
import ./lives { Impossibility }
import ./readings { Who }
import ./rulebook { birth }

pub table Link        | is_doubtful: Bool {
  linked              | false
  birth_missing       | false
  child_birth_missing | false
  disputed            | true  // The papers disagree about this person, or make their life impossible.
  not_named           | true  // The child's birth record doesn't name this parent in full.
  born_too_late       | true  // This parent wasn't born before the child, so one is a namesake.
}

pub spec fn is_birth_of(paper: Certificate, generation: Int) -> Bool {
  paper.generation == generation and paper.transcript.kind == birth
}

// Both birth records are there, the child's names this parent in full, and the parent was born
// first by every copy of either.
pub spec fn is_linked(application: Application, generation: Generation) -> Bool {
  opaque
  papers = application.certificates
  has_birth(application, generation)
    and (generation == 0 or any child in papers {
      is_birth_of(child, generation - 1)
        and application.details.line.get(generation) is some(parent)
        and is_named_on(child, parent.relation)
    })
    and every parent in papers {
      every child in papers {
        if is_birth_of(parent, generation) and is_birth_of(child, generation - 1) {
          is_born_first(parent, child)
        }
      }
    }
}

// The birth records really have the fault that the link gives.
pub spec fn is_borne_out(link: Link, application: Application, generation: Generation) -> Bool {
  papers = application.certificates
  match link {
    :linked | :disputed => true
    :birth_missing => not has_birth(application, generation)
    :child_birth_missing => generation > 0 and not has_birth(application, generation - 1)
    :not_named => has_birth(application, generation - 1) and is_unnamed(application, generation)
    :born_too_late => any parent in papers {
      any child in papers {
        is_birth_of(parent, generation)
          and is_birth_of(child, generation - 1)
          and not is_born_first(parent, child)
      }
    }
  }
}

pub spec fn has_birth(application: Application, generation: Int) -> Bool {
  any paper in application.certificates { is_birth_of(paper, generation) }
}

// No copy of their child's birth record names this parent in full.
pub spec fn is_unnamed(application: Application, generation: Generation) -> Bool {
  application.details.line.get(generation) is some(parent)
    and every child in application.certificates {
      not (is_birth_of(child, generation - 1) and is_named_on(child, parent.relation))
    }
}

spec fn is_named_on(child: Certificate, parent: Relation) -> Bool {
  (parent is :father and child.transcript.father?.surname is not none)
    or (parent is :mother and child.transcript.mother?.surname is not none)
}

// The last day that the parent's date may stand for comes before the child's first.
spec fn is_born_first(parent: Certificate, child: Certificate) -> Bool {
  parent.transcript.subject.born is some(earlier)
    and child.transcript.subject.born is some(later)
    and earlier.last < later.first
}

pub fn births_of(application: Application, generation: Generation) -> List<Certificate> {
  application.certificates.filter(
    paper => paper.generation == generation and paper.transcript.kind == birth
  )
}

// A generation is linked if we have its birth record and its child's, which names it.
pub fn link_of(
  application: Application,
  generation: Generation,
  found: [Difference],
  impossible: [Impossibility],
) -> Link {
  require generation < application.details.line.size
  spec is_disputed = (any row in impossible { row.generation == generation }) or any row in found {
    row.topic.who.generation == generation and row.topic.who.role is :subject and not row.is_excused
  }

  claim (result is :linked) == (is_linked(application, generation) and not is_disputed)
  claim if result is :disputed { is_disputed }
  claim is_borne_out(result, application, generation)

  who = Who { generation, role: :subject }
  own = births_of(application, generation)
  if generation > 0 {
    child_births = births_of(application, generation - 1)
    relation = application.details.line[generation].relation
    if own.any(parent => child_births.any(child => not is_older(parent, child))) {
      return :born_too_late
    }

    if not child_births.is_empty()
        and not child_births.any(child => names_parent(child, relation)) {
      return :not_named
    }
  }

  if found.any(row => row.topic.who == who and not row.is_excused) { return :disputed }
  if impossible.any(row => row.generation == generation) { return :disputed }
  if own.is_empty() { return :birth_missing }
  if generation > 0 and births_of(application, generation - 1).is_empty() {
    return :child_birth_missing
  }

  :linked
}

pub fn parent_on(paper: Certificate, relation: Relation) -> Mention? {
  match relation {
    :father => paper.transcript.father
    :mother => paper.transcript.mother
    :applicant => none
  }
}

pub fn names_parent(paper: Certificate, relation: Relation) -> Bool {
  claim result == is_named_on(paper, relation)

  parent_on(paper, relation) is some(parent) and parent.surname is not none
}

pub fn is_older(parent: Certificate, child: Certificate) -> Bool {
  claim result == is_born_first(parent, child)

  // Whichever days the two dates stand for, the child is never as old as the parent.
  claim if result {
    parent.transcript.subject.born is some(earlier)
      and child.transcript.subject.born is some(later)
      and every a in earlier.first..=earlier.last {
        every b in later.first..=later.last { a < b }
      }
  }

  (parent.transcript.subject.born, child.transcript.subject.born) is (some(earlier), some(later))
    and earlier.last < later.first
}
