// Why there's always a next step, and why it's a doubtful one while anything is in doubt.
part of steps

spec fn is_urgent(step: Step) -> Bool { step.doubtful and step.wait_until is none }

spec fn has_urgent(steps: [Step]) -> Bool {
  any step in steps { is_urgent(step) }
}

// This person has a doubtful step: on the line, for a missing record, on a paper or on their dates.
spec fn Planner.has_doubt_at(self, section: Section) -> Bool {
  opaque
  @doubts_line_at(section)
    or (any rule in section.missing { @is_decisive(section, rule) })
    or (any entry in section.entries { @doubts_paper(entry) })
    or any row in @assembled.impossible { row.generation == section.generation }
}

spec fn Planner.has_doubt(self) -> Bool {
  any section in @assembled.sections { @has_doubt_at(section) }
}

spec fn Planner.doubts_line_at(self, section: Section) -> Bool {
  (any fix in @fixes { fix.target == :line(section.generation) })
    or (@is_open_end(section) and links.has_birth(@application, section.generation))
}

spec fn Planner.is_decisive(self, section: Section, rule: PaperRule) -> Bool {
  (rule.kind == birth and @is_open_end(section)) or any row in @assembled.differences {
    not row.is_excused
      and row.topic.who.generation == section.generation
      and corrections.would_decide(rule, row.topic)
  }
}

spec fn Planner.doubts_paper(self, entry: Entry) -> Bool {
  if entry.rule is none {
    @is_party(entry.paper.id)
  } else {
    any fix in @fixes { fix.target == :paper(entry.paper.id) }
  }
}

// The paper is one side of a discrepancy.
spec fn Planner.is_party(self, id: Str) -> Bool {
  opaque
  any row in @assembled.differences {
    not row.is_excused and any own in row.readings {
      own.paper == id and any other in row.readings { disputes.differ(own, other, @excuses) }
    }
  }
}

// Nothing is to be corrected, and no translation waits on a discrepancy.
spec fn Planner.is_calm(self) -> Bool { @fixes.is_empty() and @waiting.is_empty() }

spec fn Planner.is_calm_at(self, section: Section) -> Bool {
  opaque
  @is_calm() and not @is_open_end(section) and @assembled.impossible.is_empty()
}

spec fn Planner.is_sound(self) -> Bool {
  opaque
  @assembled.accounts_for(@application, @excuses)
    and corrections.are_needed(
      Needed { fixes: @fixes, waiting: @waiting },
      @assembled,
      @application,
      @excuses,
    )
}

proof fn calm_without_doubt(planner: Planner) {
  require planner.is_sound()
  claim if not planner.assembled.is_in_doubt(planner.application) {
    every section in planner.assembled.sections { planner.is_calm_at(section) }
  }
}

proof fn doubt_has_a_step(planner: Planner) {
  require planner.is_sound()
  claim if planner.assembled.is_in_doubt(planner.application) { planner.has_doubt() }

  // There are four kinds of doubt: a line that stops short, an impossible life, a broken link and a
  // discrepancy.
  open_end_has_a_step(planner)
  prove every row in planner.assembled.impossible {
    planner.has_doubt_at(planner.assembled.section(row.generation))
  }

  prove every section in planner.assembled.sections {
    if section.link is :not_named | :born_too_late { planner.has_doubt() }
  } by {
    broken_link_has_a_step(planner, section)
  }

  prove every row in planner.assembled.differences {
    if not row.is_excused { planner.has_doubt() }
  } by {
    discrepancy_has_a_step(planner, row)
  }
}

// The last birth record is either followed or requested.
proof fn open_end_has_a_step(planner: Planner) {
  require planner.assembled.accounts_for(planner.application, planner.excuses)

  spec line = planner.application.details.line
  claim line[line.size - 1].emigrant or planner.has_doubt_at(planner.assembled.sections[0])
}

proof fn paper_has_an_entry(planner: Planner, paper: Certificate) {
  require planner.assembled.accounts_for(planner.application, planner.excuses),
    planner.application.certificates.has(paper)
  claim any section in planner.assembled.sections {
    any entry in section.entries { entry.paper == paper and entry.is_sound() }
  }

  prove planner.assembled.section(paper.generation).accounts_for(planner.application)
}

// A birth record gets a correction, and no rulebook can refuse a birth record.
proof fn broken_link_has_a_step(planner: Planner, section: Section) {
  require planner.is_sound(),
    planner.assembled.sections.has(section),
    section.link is :not_named | :born_too_late
  claim planner.has_doubt()

  prove every paper in planner.application.certificates {
    if paper.transcript.kind == birth
        and any fix in planner.fixes { fix.target == :paper(paper.id) } {
      planner.has_doubt()
    }
  } by {
    paper_has_an_entry(planner, paper)
  }
}

// Either impossible dates are checked, or the deciding record is requested, or one side is
// corrected, or one side is removed.
proof fn discrepancy_has_a_step(planner: Planner, row: Difference) {
  require planner.is_sound(), planner.assembled.differences.has(row), not row.is_excused
  claim planner.has_doubt()

  assembled = planner.assembled

  if assembled.impossible.first() is some(life) {
    prove planner.has_doubt_at(assembled.section(life.generation))
  } else if corrections.awaits_record(row, assembled) {
    // The request for that record is doubtful.
    prove planner.has_doubt_at(assembled.section(row.topic.who.generation))
  } else if corrections.can_settle(row, assembled, planner.excuses) {
    prove every reading in row.readings {
      if corrections.stays(reading, assembled)
          and any fix in planner.fixes { corrections.is_source(fix.target, reading) } {
        planner.has_doubt()
      }
    } by {
      correction_has_a_step(planner, reading)
    }
  } else {
    prove every a in row.readings {
      every b in row.readings {
        disputes.differ(a, b, planner.excuses) == disputes.differ(b, a, planner.excuses)
      }
    }

    // It neither waits nor can be settled, so one side isn't accepted.
    prove any reading in row.readings {
      reading.paper is some(id)
        and corrections.is_unaccepted(id, assembled)
        and planner.is_party(id)
    }

    // That side's removal is doubtful.
    prove every reading in row.readings {
      if reading.paper is some(id)
          and corrections.is_unaccepted(id, assembled)
          and planner.is_party(id) {
        planner.has_doubt()
      }
    } by {
      if reading.paper is some(id) { removal_has_a_step(planner, id) }
    }
  }
}

proof fn correction_has_a_step(planner: Planner, reading: Reading) {
  require planner.assembled.accounts_for(planner.application, planner.excuses),
    readings.is_faithful(reading, planner.application),
    corrections.stays(reading, planner.assembled),
    any fix in planner.fixes { corrections.is_source(fix.target, reading) }
  claim planner.has_doubt()

  if reading.paper is none {
    prove planner.doubts_line_at(planner.assembled.section(reading.topic.who.generation))
  } else {
    prove every paper in planner.application.certificates {
      if reading.paper == paper.id { planner.has_doubt() }
    } by {
      paper_has_an_entry(planner, paper)
    }
  }
}

proof fn removal_has_a_step(planner: Planner, id: Str) {
  require planner.assembled.accounts_for(planner.application, planner.excuses),
    corrections.is_unaccepted(id, planner.assembled),
    planner.is_party(id)
  claim planner.has_doubt()
}
