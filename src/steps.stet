// What the applicant should do next.
part proofs/steps

import json { Json }
import time
import ./application { Application }
import ./certificate { Certificate }
import ./corrections { Correction, Needed }
import ./dates
import ./differences { Difference }
import ./disputes
import ./dossier { Dossier, Entry, Section }
import ./family { Generation, Relation }
import ./links
import ./lives { Impossibility }
import ./readings { Reading, Topic }
import ./rulebook { birth, Excuses, PaperRule, Rulebook }
import ./wording

pub type Action =
  | request
  | correct
  | renew
  | translate
  | remove
  | check_dates
  | fix_line
  | extend_line
  | book_appointment

pub data Step {
  action: Action,
  text: Text,
  reasons: List<Text> = [],
  generation: Generation? = none,
  kind: Text? = none,
  certificate: Text? = none,
  doubtful: Bool = false,
  days: Int = 0,                  // How long it usually takes, with the translation that follows.
  start_by: time.Date? = none,    // The last day to start and be in time for the appointment.
  late: Bool = false,             // That day has passed.
  wait_until: time.Date? = none,  // A copy that's ordered sooner may expire too.
}

pub Step is Json

data Planner {
  application: read Application,
  rules: read Rulebook,
  excuses: Excuses,
  assembled: Dossier,
  fixes: List<Correction>,
  waiting: List<Topic>,
  today: time.Date,
}

pub fn plan(application: Application, rules: Rulebook, today: time.Date) -> List<Step> {
  spec now = dossier.assemble(application, rules, today)
  claim is_in_order(result)

  // Until it's ready there's something to do, and while anything is in doubt, that comes first.
  claim result.is_empty() == now.is_ready
  claim if now.is_in_doubt(application) { result.first()?.doubtful == true }
  claim every section in now.sections {
    every rule in section.missing { asks_for(result, section.generation, rule) }
  }

  // Whoever has an impossible life has their dates checked.
  claim every row in now.impossible { asks_to_check(result, row.generation) }

  // No record is requested unless it's missing, and no paper is corrected or removed without cause.
  claim every step in result {
    is_called_for(
      step,
      application,
      now,
      corrections.needed(now, application, rules.excuses()).fixes,
    )
  }

  assembled = dossier.assemble(application, rules, today)
  excuses = rules.excuses()
  Needed { fixes, waiting } = corrections.needed(assembled, application, excuses)
  planner = Planner { application, rules, excuses, assembled, fixes, waiting, today }
  var found = planner.paperwork()
  if planner.assembled.appointment is none {
    found.push(Step {
      action: :book_appointment,
      text: "Book an appointment, and enter its day.",
      days: rules.appointment_wait_days,
    })
  }

  found.sort_by(step => (step.wait_until is not none, not step.doubtful, -step.days))
  found
}

// What can start now comes first. Within that, the doubtful comes first, and then the slowest.
spec fn is_in_order(steps: [Step]) -> Bool {
  every i in 0..steps.size {
    every j in i + 1..steps.size {
      (a, b) = (steps[i], steps[j])
      if (a.wait_until is none) != (b.wait_until is none) {
        a.wait_until is none
      } else if a.doubtful != b.doubtful {
        a.doubtful
      } else {
        a.days >= b.days
      }
    }
  }
}

spec fn asks_for(steps: [Step], generation: Generation, rule: PaperRule) -> Bool {
  any step in steps {
    step.action is :request
      and step.generation == generation
      and step.kind == rule.kind
      and step.days == rule.wait_days + rule.translation_days
  }
}

spec fn asks_to_check(steps: [Step], generation: Generation) -> Bool {
  any step in steps {
    step.action is :check_dates
      and step.generation == generation
      and step.doubtful
      and step.days == 0
  }
}

spec fn is_called_for(
  step: Step,
  application: Application,
  now: Dossier,
  fixes: [Correction],
) -> Bool {
  match step.action {
    :request => any section in now.sections {
      step.generation == section.generation
        and any rule in section.missing { step.kind == rule.kind }
    }
    :check_dates => any row in now.impossible { step.generation == row.generation }
    :correct => any fix in fixes { fix.target is :paper(id) and step.certificate == id }
    :remove => any section in now.sections {
      any entry in section.entries {
        step.certificate == entry.paper.id and may_go(entry, application, fixes)
      }
    }
    else => true
  }
}

// It isn't accepted, or else it's faulty and there's a later copy that needs no correction.
spec fn may_go(entry: Entry, application: Application, fixes: [Correction]) -> Bool {
  opaque
  paper = entry.paper
  is_faulty = entry.status is :out_of_date or any fix in fixes { fix.target == :paper(paper.id) }
  entry.rule is none
    or (is_faulty and any later in application.certificates {
      later.generation == paper.generation
        and later.transcript.kind == paper.transcript.kind
        and later.transcript.issued > paper.transcript.issued
        and every fix in fixes { fix.target != :paper(later.id) }
    })
}

fn Planner.paperwork(self) -> List<Step> {
  proved require @is_sound()
  claim every step in result { is_called_for(step, @application, @assembled, @fixes) }
  claim if @assembled.is_in_doubt(@application) {
    has_urgent(result)
  } else {
    result.is_empty() == every section in @assembled.sections { section.is_in_hand() }
  }

  claim every section in @assembled.sections {
    every rule in section.missing { asks_for(result, section.generation, rule) }
  }

  claim every row in @assembled.impossible { asks_to_check(result, row.generation) }

  proof doubt_has_a_step(self)
  proof calm_without_doubt(self)
  found = @assembled.sections.flat_map(section => @steps_for(section))
  prove every section in @assembled.sections {
    every row in @assembled.impossible {
      if row.generation == section.generation { asks_to_check(found, row.generation) }
    }
  }

  prove every row in @assembled.impossible { asks_to_check(found, row.generation) } by {
    prove @assembled.section(row.generation).generation == row.generation
  }

  prove every section in @assembled.sections {
    if @has_doubt_at(section) { has_urgent(found) }
  }

  found
}

fn Planner.steps_for(self, section: Section) -> List<Step> {
  proved require section.accounts_for(@application) and @assembled.sections.has(section)
  claim every step in result { is_called_for(step, @application, @assembled, @fixes) }
  claim if @has_doubt_at(section) { has_urgent(result) }
  claim if @is_calm_at(section) { result.is_empty() == section.is_in_hand() }
  claim every rule in section.missing { asks_for(result, section.generation, rule) }
  claim every row in @assembled.impossible {
    if row.generation == section.generation { asks_to_check(result, row.generation) }
  }

  @line_steps(section)
    + section.missing.map(rule => @timed(@request(section, rule)))
    + section.entries.filter_map(entry => @timed(try @paper_step(entry)))
    + @assembled.impossible
      .filter(row => row.generation == section.generation)
      .map(row => @check_dates(row))
}

fn Planner.timed(self, take step: Step) -> Step {
  claim result == Step { ..old step, start_by: result.start_by, late: result.late }

  start_by = dates.add_days(@assembled.appointment else return step, -step.days)
  Step { ..step, start_by, late: start_by < @today }
}

fn Planner.line_steps(self, section: Section) -> List<Step> {
  claim every step in result { is_urgent(step) and step.action is :fix_line | :extend_line }
  claim result.is_empty() == not @doubts_line_at(section)

  (generation, name) = (section.generation, section.person.full_name())
  var found = List<Step>()
  reasons = @reasons_to_change(:line(generation))
  if not reasons.is_empty() {
    found.push(Step {
      action: :fix_line,
      text: "Check what you entered for {name}.",
      reasons,
      generation,
      doubtful: true,
    })
  }

  if @is_open_end(section) and links.births_of(@application, generation).first() is some(record) {
    found.push(Step {
      action: :extend_line,
      text: "Add the parent of {name} whom the line goes through, or mark the emigrant.",
      reasons: [Relation.father, Relation.mother].filter_map(relation => {
        parent = try links.parent_on(record, relation)
        "The birth record gives the {relation} as {"{parent.given} {parent.surname else ""}".trim()}."
      }),
      generation,
      doubtful: true,
    })
  }

  found
}

// Either paper may be at fault, so this asks for no correction.
fn Planner.check_dates(self, row: Impossibility) -> Step {
  Step {
    action: :check_dates,
    text: "{wording.impossibility(@application, row)} Check these dates.",
    reasons: row.readings.map(reading => wording.date(@application, reading)),
    generation: row.generation,
    doubtful: true,
  }
}

// Whether the line stops here, short of the emigrant.
fn Planner.is_open_end(self, section: Section) -> Bool {
  section.generation == @application.details.line.size - 1 and not section.person.emigrant
}

fn Planner.request(self, section: Section, rule: PaperRule) -> Step {
  claim asks_for([result], section.generation, rule)
  claim if @is_decisive(section, rule) { is_urgent(result) }

  settles_difference = @assembled.differences.any(row => {
    not row.is_excused
      and row.topic.who.generation == section.generation
      and corrections.would_decide(rule, row.topic)
  })

  Step {
    action: :request,
    text: "Request {wording.record(@application, rule.kind, section.generation)}.",
    generation: section.generation,
    kind: rule.kind,
    doubtful: settles_difference
      or (rule.kind == birth and (section.link.is_doubtful or @is_open_end(section))),
    days: rule.wait_days + rule.translation_days,
  }
}

fn Planner.paper_step(self, entry: Entry) -> Step? {
  spec needs_correction = any fix in @fixes { fix.target == :paper(entry.paper.id) }

  // A step names its own paper, and asks for a correction only if that paper needs one. If it does,
  // it's corrected or removed.
  claim if result is some(step) {
    step.certificate == entry.paper.id
      and step.action is not :request | :check_dates
      and (step.action is :correct) == (needs_correction and step.action is not :remove)
  }

  // Nobody is told to translate a copy that has expired, or to work on one that isn't accepted.
  claim if result is some(step) {
    (step.action is :remove or entry.rule is not none)
      and not (step.action is :translate and entry.status is :out_of_date | :valid)
  }

  claim if result?.action is some(:remove) { may_go(entry, @application, @fixes) }
  claim if @doubts_paper(entry) { result is some(step) and is_urgent(step) }
  claim if @is_calm() and entry.is_sound() { (result is none) == (entry.status is :valid) }

  paper = entry.paper
  rule = entry.rule else return @remove_unaccepted(paper)
  reasons = @reasons_to_change(:paper(paper.id))
  match try @chore_for(entry, is_at_fault: not reasons.is_empty()) {
    :remove_replaced => @remove_replaced(paper, reasons)
    :correct => @correct(paper, rule, reasons)
    :renew => @renew(paper, rule)
    :translate => @translate(paper, rule)
  }
}

// What an accepted paper may need.
type Chore = remove_replaced | correct | renew | translate

// A paper has one step at a time, so that nobody pays to translate a copy that will be replaced.
fn Planner.chore_for(self, entry: Entry, is_at_fault: Bool) -> Chore? {
  has_expired = entry.status is :out_of_date
  if (is_at_fault or has_expired) and @is_replaced(entry.paper) {
    :remove_replaced
  } else if is_at_fault {
    :correct
  } else if has_expired {
    :renew
  } else if entry.status is :untranslated and not @may_need_correction(entry.paper.id) {
    :translate
  } else {
    none
  }
}

fn Planner.remove_unaccepted(self, paper: Certificate) -> Step {
  text = "Remove {@title(paper)}, or check its kind. The rulebook doesn't accept it."
  Step { ..step_on(paper, :remove, text, 0), doubtful: @disagrees(paper.id) }
}

// With no reasons to correct it, it has only expired.
fn Planner.remove_replaced(self, paper: Certificate, take reasons: List<Text>) -> Step {
  remedy = if reasons.is_empty() { "renewed" } else { "corrected" }
  text = "Remove this copy of {@title(paper)}, if your later one is of the same record. If not, have it {remedy}."
  Step { ..step_on(paper, :remove, text, 0), doubtful: not reasons.is_empty(), reasons }
}

fn Planner.correct(self, paper: Certificate, rule: PaperRule, take reasons: List<Text>) -> Step {
  text =
    "Check your transcript of {@title(paper)}, and if it's faithful, have the record corrected."
  days = rule.correction_days + @translation_days(paper, rule)
  Step { ..step_on(paper, :correct, text, days), reasons, doubtful: true }
}

fn Planner.renew(self, paper: Certificate, rule: PaperRule) -> Step {
  days = rule.wait_days + @translation_days(paper, rule)
  @put_off(step_on(paper, :renew, "Request a fresh copy of {@title(paper)}.", days), rule)
}

fn Planner.translate(self, paper: Certificate, rule: PaperRule) -> Step {
  is_reopened = paper.translation_status(@rules.languages) is :reopened
  again = if is_reopened { " again, since it has changed" } else { "" }
  step_on(paper, :translate, "Have {@title(paper)} translated{again}.", rule.translation_days)
}

fn Planner.title(self, paper: Certificate) -> Text { wording.paper(@application, paper) }

fn Planner.translation_days(self, paper: Certificate, rule: PaperRule) -> Int {
  if paper.translation_status(@rules.languages) is :not_needed { 0 } else { rule.translation_days }
}

fn Planner.is_replaced(self, paper: Certificate) -> Bool {
  @application.certificates.any(later => {
    later.can_replace(paper) and not @fixes.any(fix => fix.target is :paper(id) and id == later.id)
  })
}

fn step_on(paper: Certificate, action: Action, text: Str, days: Int) -> Step {
  Step {
    action,
    text,
    generation: paper.generation,
    kind: paper.transcript.kind,
    certificate: paper.id,
    days,
  }
}

// A renewal waits until a new copy would last to the appointment, or until it has to start.
fn Planner.put_off(self, take renewal: Step, rule: PaperRule) -> Step {
  (some(appointment), some(valid_days)) =
    (@assembled.appointment, rule.valid_days) else return renewal
  fresh_from = dates.add_days(appointment, 1 - valid_days)
  order_on = min(fresh_from, dates.add_days(appointment, -renewal.days))
  Step {
    ..renewal,
    reasons: ["To be valid at the appointment, it has to be issued on {fresh_from} or later."],
    wait_until: if order_on > @today { order_on } else { none },
  }
}

fn Planner.reasons_to_change(self, target: corrections.Target) -> List<Text> {
  @fixes.filter(fix => fix.target == target).map(fix => fix.reason)
}

fn Planner.may_need_correction(self, id: Str) -> Bool {
  @assembled.differences.any(row => {
    @waiting.has(row.topic) and row.readings.any(reading => reading.paper == id)
  })
}

// Whether this paper is one side of a discrepancy.
fn Planner.disagrees(self, id: Str) -> Bool {
  claim result == @is_party(id)

  @assembled.differences.any(row => {
    not row.is_excused and row.readings.any(own => {
      own.paper == id
        and row.readings.any(other => readings.compare(own, other, @excuses) is :different)
    })
  })
}
