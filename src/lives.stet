// Finds the dates that can't all be true of one person in the line. The adviser excuses none.
import ./application { Application }
import ./certificate { Certificate, Mention }
import ./dates { WrittenDate }
import ./family { Generation, Person }

pub type Fault = died_before_birth | married_outside_life | too_young_for_child | died_before_child

pub spec fn is_possible(application: Application, generation: Generation) -> Bool {
  every fault in Fault.all { not has_fault(application, generation, fault) }
}

// Two papers, or one by itself, give this person that fault.
pub spec fn has_fault(application: Application, generation: Generation, fault: Fault) -> Bool {
  opaque
  line = application.details.line
  any a in application.certificates {
    any b in application.certificates {
      (born, died) = (said_of(a, generation, line)?.born, said_of(b, generation, line)?.died)
      match fault {
        :died_before_birth => is_under(0, born, died)
        :married_outside_life => is_under(0, born, marriage_of(b, generation))
          or is_under(0, marriage_of(a, generation), died)
        :too_young_for_child => is_under(4380, born, said_of(b, generation - 1, line)?.born)
        :died_before_child => is_under(
          if line.get(generation)?.relation is some(:father) { -300 } else { 0 },
          said_of(a, generation - 1, line)?.born,
          died,
        )
      }
    }
  }
}

// Someone is the subject of their own papers, and a parent on their child's.
spec fn said_of(paper: Certificate, generation: Int, line: [Person]) -> Mention? {
  if paper.generation == generation { return paper.transcript.subject }
  if paper.generation != generation - 1 { return none }
  match (try line.get(generation)).relation {
    :father => paper.transcript.father
    :mother => paper.transcript.mother
    :applicant => none
  }
}

spec fn marriage_of(paper: Certificate, generation: Generation) -> WrittenDate? {
  if paper.generation == generation { paper.transcript.married } else { none }
}

// Even the longest time that the two dates allow is under this many days.
spec fn is_under(days: Int, from: WrittenDate?, to: WrittenDate?) -> Bool {
  (from, to) is (some(start), some(end)) and end.last - start.first < days
}
