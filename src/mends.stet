// Finds the copies of birth records that put right a fault of an earlier copy. Such a copy has been
// corrected, so whatever else it changes is no slip.
import ./application { Application }
import ./certificate { Certificate }
import ./disputes { Dispute, Mends }
import ./links
import ./lives { Impossibility }
import ./rulebook { birth }

pub fn find(weighed: [Dispute], impossible: [Impossibility], application: Application) -> Mends {
  claim every id: Text {
    if result.earlier.has(id) { has_later_copy(id, application) }
  }

  births = application.certificates
    .filter(paper => paper.transcript.kind == birth)
    .sorted_by(paper => paper.transcript.issued)

  // Each copy is judged with what those before it have mended.
  var mends = Mends {}
  for later in births {
    if not births.any(earlier => later.can_replace(earlier)) { continue }
    faulty = Set.of(
      weighed.flat_map(dispute => dispute.mended_by(later.id, mends))
        + impossible.flat_map(row => mended_in_life(later, row))
        + mended_in_links(later, births, application)
    )

    for earlier in births {
      if later.can_replace(earlier) and faulty.has(earlier.id) {
        mends.later.add(later.id)
        mends.earlier.add(earlier.id)
      }
    }
  }

  mends
}

// It's a birth record, and a later copy gives all that it does.
pub spec fn has_later_copy(id: Str, application: Application) -> Bool {
  opaque
  any earlier in application.certificates {
    earlier.id == id
      and earlier.transcript.kind == birth
      and any later in application.certificates { later.can_replace(earlier) }
  }
}

// The papers that have one of this row's dates even without the later copy, where it has a possible
// one. It takes two events to make a life impossible.
fn mended_in_life(later: Certificate, row: Impossibility) -> List<Text> {
  own = row.readings.filter_map(each => if each.paper == later.id { each.topic } else { none })
  others = row.readings.filter_map(each => if each.paper == later.id { none } else { each.topic })
  if others.all(topic => topic == others[0]) { return [] }
  row.readings.filter_map(each => if own.has(each.topic) { none } else { each.paper })
}

// The person's birth records that would break a link without the later copy, where it doesn't.
fn mended_in_links(
  later: Certificate,
  births: [Certificate],
  application: Application,
) -> List<Text> {
  others = births.filter(paper => paper.generation == later.generation and paper.id != later.id)
  names_parent = application.details.line.get(later.generation + 1) is some(parent)
    and links.names_parent(later, parent.relation)
    and not others.any(other => links.names_parent(other, parent.relation))
  children = births.filter(paper => paper.generation == later.generation - 1)
  is_in_time = children.all(child => links.is_older(later, child))
  others
    .filter(
      other => names_parent
        or (is_in_time and not children.all(child => links.is_older(other, child)))
    )
    .map(other => other.id)
}
