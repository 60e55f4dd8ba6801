// Why weighing a row's sides gives just the corrections that the row needs.
part of corrections

spec fn is_dispute_in(
  dispute: Dispute,
  row: Difference,
  assembled: Dossier,
  application: Application,
  excuses: Excuses,
) -> Bool {
  kept = row.readings.filter(reading => stays(reading, assembled))
  dispute.topic == row.topic and dispute.is_over(kept, assembled.impossible, application, excuses)
}

// Each fix is for a side that's overruled, and the row waits only if an impossible date overrules
// one. There's one or the other unless all the sides agree.
spec fn settles(found: Needed, dispute: Dispute, mended: Mends) -> Bool {
  sides = dispute.sides
  (every fix in found.fixes {
    any pair: Overruled {
      dispute.bears_out(pair, mended)
        and not sides[pair.better].is_impossible
        and is_source(fix.target, sides[pair.worse].reading)
    }
  })
    and (every topic in found.waiting {
      topic == dispute.topic and any pair: Overruled {
        dispute.bears_out(pair, mended) and sides[pair.better].is_impossible
      }
    })
    and if found.fixes.is_empty() and found.waiting.is_empty() {
      every a in 0..sides.size {
        every b in 0..sides.size { a == b or not dispute.clash(a, b) or not dispute.clash(b, a) }
      }
    }
}

spec fn is_for_rows(
  found: Needed,
  assembled: Dossier,
  application: Application,
  excuses: Excuses,
) -> Bool {
  (every fix in found.fixes {
    any row in assembled.differences {
      is_blamed_in_row(fix.target, row, assembled, application, excuses)
    }
  }) and every topic in found.waiting { may_wait(topic, assembled, application, excuses) }
}

proof fn settles_row(
  found: Needed,
  dispute: Dispute,
  mended: Mends,
  row: Difference,
  assembled: Dossier,
  application: Application,
  excuses: Excuses,
) {
  require not row.is_excused and not awaits_record(row, assembled),
    settles(found, dispute, mended),
    is_dispute_in(dispute, row, assembled, application, excuses),
    every id: Text {
      if mended.earlier.has(id) { mends.has_later_copy(id, application) }
    }

  claim every fix in found.fixes {
    is_blamed_in_row(fix.target, row, assembled, application, excuses)
  }

  claim every topic in found.waiting {
    topic == row.topic and awaits_check(row, assembled, application, excuses)
  }

  claim deals_with(found, row, assembled, application, excuses)

  // It doesn't matter which way round two sides are compared.
  kept = row.readings.filter(reading => stays(reading, assembled))
  prove every a in kept {
    every b in kept {
      differ(a, b, excuses) == differ(b, a, excuses) and not differ(a, a, excuses)
    }
  }

  if found.fixes.is_empty() and found.waiting.is_empty() {
    prove every a in 0..kept.size {
      every b in 0..kept.size { dispute.clash(a, b) == differ(kept[a], kept[b], excuses) }
    }

    prove every a in kept {
      every b in kept { not differ(a, b, excuses) }
    }
  }
}
