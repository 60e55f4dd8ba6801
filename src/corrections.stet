// Decides what has to be corrected, for a broken link or for a discrepancy. disputes.stet weighs a
// discrepancy's sides, once mends.stet has found the copies that were corrected already.
part proofs/corrections

import ./application { Application }
import ./certificate { Certificate }
import ./differences { Difference }
import ./disputes { differ, Dispute, is_impossible, Mends, Overruled, standing }
import ./dossier { Dossier, Section }
import ./family { Generation }
import ./links
import ./mends
import ./readings { Reading, Topic }
import ./rulebook { Excuses, PaperRule }
import ./wording

// What has to change: a certificate, by its id, or a person as the applicant entered them.
pub type Target = paper(Text) | line(Generation)

pub data Correction { target: Target, reason: Text }

// A discrepancy is `waiting` if its deciding record is still to come, or if a date that would
// prevail is impossible, and is to be checked first. Any of its papers may yet need correcting.
pub data Needed { fixes: List<Correction> = [], waiting: List<Topic> = [] }

// Whether this missing record would decide a difference about its generation. A required marriage
// record is the line's, and says nothing of another spouse.
pub fn would_decide(rule: PaperRule, topic: Topic) -> Bool {
  // Whichever paper comes to meet the rule, it has a place for the person in question.
  claim every paper: Certificate {
    if result and dossier.meets(paper, rule) { readings.can_name(paper, topic.who.role) }
  }

  rule.kind == disputes.deciding_kind(topic) and topic.who.role is not :other_spouse
}

// A correction is slow, so none is asked for while the record that would decide is still to come.
pub fn awaits_record(row: Difference, assembled: Dossier) -> Bool {
  not row.is_excused
    and assembled.section(row.topic.who.generation).missing
      .any(rule => would_decide(rule, row.topic))
}

pub fn needed(assembled: Dossier, application: Application, excuses: Excuses) -> Needed {
  claim are_needed(result, assembled, application, excuses)

  Needed { fixes, waiting } = for_rows(assembled, application, excuses)
  Needed { fixes: for_links(assembled, application) + fixes, waiting }
}

// Nothing is corrected or waits without cause. Each broken link gets a correction, and each
// discrepancy is dealt with.
pub spec fn are_needed(
  found: Needed,
  assembled: Dossier,
  application: Application,
  excuses: Excuses,
) -> Bool {
  (every fix in found.fixes {
    (any section in assembled.sections { is_blamed_for_link(fix.target, section, application) })
      or any row in assembled.differences {
        is_blamed_in_row(fix.target, row, assembled, application, excuses)
      }
  })
    and (every topic in found.waiting { may_wait(topic, assembled, application, excuses) })
    and (every section in assembled.sections {
      if is_broken(section, application) {
        any fix in found.fixes { is_blamed_for_link(fix.target, section, application) }
      }
    })
    and every row in assembled.differences {
      deals_with(found, row, assembled, application, excuses)
    }
}

fn for_rows(assembled: Dossier, application: Application, excuses: Excuses) -> Needed {
  claim is_for_rows(result, assembled, application, excuses)
  claim every row in assembled.differences {
    deals_with(result, row, assembled, application, excuses)
  }

  open =
    assembled.differences.filter(row => not row.is_excused and not awaits_record(row, assembled))
  unaccepted = unaccepted_in(assembled)
  weighed = open.map(row => dispute_in(row, assembled, unaccepted, application, excuses))
  mended = mends.find(weighed, assembled.impossible, application)
  var found = Needed {}
  for at, dispute in weighed {
    invariant is_for_rows(found, assembled, application, excuses)
    invariant every row in open[..at] { deals_with(found, row, assembled, application, excuses) }

    settled = for_dispute(dispute, mended, application)
    proof settles_row(settled, dispute, mended, open[at], assembled, application, excuses)
    found.fixes.append(settled.fixes)
    found.waiting.append(settled.waiting)
  }

  for row in assembled.differences {
    if awaits_record(row, assembled) { found.waiting.push(row.topic) }
  }

  found
}

// These are to be removed, so they neither need a correction nor call for one.
fn unaccepted_in(assembled: Dossier) -> Set<Text> {
  claim every id: Text { result.has(id) == is_unaccepted(id, assembled) }

  var ids = Set<Text>()
  for section in assembled.sections {
    for entry in section.entries {
      if entry.status is :not_accepted { ids.add(entry.paper.id) }
    }
  }

  ids
}

fn dispute_in(
  row: Difference,
  assembled: Dossier,
  unaccepted: Set<Text>,
  application: Application,
  excuses: Excuses,
) -> Dispute {
  proved require every id: Text { unaccepted.has(id) == is_unaccepted(id, assembled) }
  claim is_dispute_in(result, row, assembled, application, excuses)

  kept = row.readings.filter(reading => not (reading.paper is some(id) and unaccepted.has(id)))
  Dispute(row.topic, kept, assembled.impossible, application, excuses)
}

fn for_dispute(dispute: Dispute, mended: Mends, application: Application) -> Needed {
  claim settles(result, dispute, mended)

  var found = Needed {}
  for pair in dispute.settle(mended) {
    (worse, better) = (dispute.sides[pair.worse], dispute.sides[pair.better])
    if better.is_impossible {
      found.waiting = [dispute.topic]
    } else {
      found.fixes.push(correction(worse.reading, better.reading, application))
    }
  }

  found
}

fn correction(worse: Reading, better: Reading, application: Application) -> Correction {
  Topic { who, field } = worse.topic
  Correction {
    target: if worse.paper is some(id) { :paper(id) } else { :line(who.generation) },
    reason: "It gives the {wording.field(field)} of {wording.who(application, who)} as {worse.written}, but {wording.source(application, better)} has {better.written}.",
  }
}

fn for_links(assembled: Dossier, application: Application) -> List<Correction> {
  claim every fix in result {
    any section in assembled.sections { is_blamed_for_link(fix.target, section, application) }
  }

  claim every section in assembled.sections {
    if is_broken(section, application) {
      any fix in result { is_blamed_for_link(fix.target, section, application) }
    }
  }

  assembled.sections.flat_map(section => for_link(section, application))
}

fn for_link(section: Section, application: Application) -> List<Correction> {
  claim every fix in result { is_blamed_for_link(fix.target, section, application) }
  claim if is_broken(section, application) { not result.is_empty() }

  if section.link is not :not_named | :born_too_late { return [] }
  child_births = links.births_of(application, section.generation - 1)
  relation = application.details.line[section.generation].relation
  var found = List<Correction>()

  // A link shows only one fault, so this may lie behind `born_too_late` too.
  if not child_births.any(each => links.names_parent(each, relation)) {
    reason = "It has to give the {relation}'s given name and surname."
    found = child_births.map(each => Correction { target: :paper(each.id), reason })
  }

  if section.link is :not_named { return found }
  child = wording.name_at(application, section.generation - 1)
  reason = "It has them born no earlier than their child, {child}. It may be a namesake's."
  found
    + links.births_of(application, section.generation)
      .filter(parent => child_births.any(each => not links.is_older(parent, each)))
      .map(parent => Correction { target: :paper(parent.id), reason })
}

pub spec fn is_broken(section: Section, application: Application) -> Bool {
  section.link is :not_named | :born_too_late
    and links.is_borne_out(section.link, application, section.generation)
}

// It's the child's birth record that doesn't name the parent, or the parent's that comes too late.
pub spec fn is_blamed_for_link(target: Target, section: Section, application: Application) -> Bool {
  opaque
  section.link is :not_named | :born_too_late
    and target is :paper(id)
    and any paper in application.certificates {
      paper.id == id
        and ((links.is_unnamed(application, section.generation)
            and links.is_birth_of(paper, section.generation - 1))
          or (section.link is :born_too_late and links.is_birth_of(paper, section.generation)))
    }
}

pub spec fn can_settle(row: Difference, assembled: Dossier, excuses: Excuses) -> Bool {
  opaque
  not row.is_excused and not awaits_record(row, assembled) and any a in row.readings {
    any b in row.readings {
      stays(a, assembled) and stays(b, assembled) and differ(a, b, excuses)
    }
  }
}

// The row waits for its deciding record. Or if it can be settled, one side is to be corrected, or
// else it waits for an impossible date.
pub spec fn deals_with(
  found: Needed,
  row: Difference,
  assembled: Dossier,
  application: Application,
  excuses: Excuses,
) -> Bool {
  if awaits_record(row, assembled) { return found.waiting.has(row.topic) }
  if can_settle(row, assembled, excuses) {
    (any fix in found.fixes {
      is_blamed_in_row(fix.target, row, assembled, application, excuses)
    }) or (found.waiting.has(row.topic) and awaits_check(row, assembled, application, excuses))
  }
}

spec fn may_wait(
  topic: Topic,
  assembled: Dossier,
  application: Application,
  excuses: Excuses,
) -> Bool {
  any row in assembled.differences {
    row.topic == topic
      and (awaits_record(row, assembled) or awaits_check(row, assembled, application, excuses))
  }
}

// The target's side of the discrepancy is overruled, and not by an impossible date.
pub spec fn is_blamed_in_row(
  target: Target,
  row: Difference,
  assembled: Dossier,
  application: Application,
  excuses: Excuses,
) -> Bool {
  opaque
  not row.is_excused and not awaits_record(row, assembled) and any worse in row.readings {
    is_source(target, worse) and any better in row.readings {
      overrules(better, worse, assembled, application, excuses)
        and not is_impossible(better, assembled.impossible)
    }
  }
}

// An impossible date would overrule another side of the discrepancy.
pub spec fn awaits_check(
  row: Difference,
  assembled: Dossier,
  application: Application,
  excuses: Excuses,
) -> Bool {
  opaque
  not row.is_excused and not awaits_record(row, assembled) and any worse in row.readings {
    any better in row.readings {
      overrules(better, worse, assembled, application, excuses)
        and is_impossible(better, assembled.impossible)
    }
  }
}

pub spec fn is_source(target: Target, reading: Reading) -> Bool {
  match target {
    :paper(id) => reading.paper == id
    :line(generation) => reading.paper is none and reading.topic.who.generation == generation
  }
}

// They differ, neither is about to be removed, and the worse is trusted no more than the better,
// unless a later copy may have mended it.
spec fn overrules(
  better: Reading,
  worse: Reading,
  assembled: Dossier,
  application: Application,
  excuses: Excuses,
) -> Bool {
  differ(better, worse, excuses)
    and stays(better, assembled)
    and stays(worse, assembled)
    and (Int(standing(better, application)) <= Int(standing(worse, application))
      or (worse.paper is some(id) and mends.has_later_copy(id, application)))
}

pub spec fn stays(reading: Reading, assembled: Dossier) -> Bool {
  not (reading.paper is some(id) and is_unaccepted(id, assembled))
}

pub spec fn is_unaccepted(id: Str, assembled: Dossier) -> Bool {
  opaque
  any section in assembled.sections {
    any entry in section.entries { entry.paper.id == id and entry.status is :not_accepted }
  }
}
