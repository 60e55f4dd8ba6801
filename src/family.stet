// The family line, as the applicant knows it.
import json { Json }
import ./dates { WrittenDate }
import ./names { Name }
import ./rulebook { Place }

pub const max_generations = 12

// A position in the line. The applicant is 0, and their parent is 1.
pub type Generation = Int where 0 <= it < max_generations

// What someone is to the person before them in the line.
pub type Relation = applicant | father | mother

// `married` and `dead` have no defaults, since leaving one out would drop a required paper.
pub data Person {
  relation: Relation,
  given: Name,
  surname: Name,
  born: WrittenDate? = none,
  married: Bool,  // For an ancestor, to the other parent of their child in the line.
  dead: Bool,
  emigrant: Bool = false,
}

// It starts with the applicant, and may not reach the emigrant yet.
pub type Line = List<Person>
  where 1 <= it.size <= max_generations, "must have 1 to 12 people",
    every i in 0..it.size { (it[i].relation is :applicant) == (i == 0) },
    "must start with the applicant, and go on with fathers or mothers",
    every i in 0..it.size { not it[i].emigrant or (i > 0 and i == it.size - 1) },
    "can have the emigrant only as its last ancestor"

// Someone who can start a line.
pub type Applicant = Person
  where it.relation is :applicant, "must be the applicant", not it.emigrant, "can't be the emigrant"

pub Applicant is Json

pub fn Person.place(self) -> Place {
  claim (result is :applicant) == (@relation is :applicant)
  claim (result is :emigrant) == (@emigrant and @relation is not :applicant)

  if @relation is :applicant { :applicant } else if @emigrant { :emigrant } else { :between }
}

pub fn Person.full_name(self) -> Text { "{@given} {@surname}" }
