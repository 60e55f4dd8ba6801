// One applicant's case.
import json { Json }
import ./dates { Day }
import ./family { Line }

// What the applicant enters at the start, and may change later.
pub data Details {
  rulebook: Text,  // Its id.
  appointment: Day? = none,
  line: Line,
}

pub Details is Json

pub data Application { details: Details }
