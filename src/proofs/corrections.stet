// Why weighing a row's sides gives just the corrections that the row needs.
part of corrections

spec fn is_dispute_in(
  dispute: Dispute,
  row: Difference,
  assembled: Dossier,
  application: Application,
  excuses: Excuses,
) -> Bool {
  if row.is_excused or awaits_record(row, assembled) { return dispute.sides.is_empty() }
  kept = row.readings.filter(reading => stays(reading, assembled))
  dispute.is_over(kept, assembled.impossible, application, excuses)
}

// Each fix is for a side that's overruled, and there's one unless all the sides agree.
spec fn settles(fixes: [Correction], dispute: Dispute, mended: Mends) -> Bool {
  sides = dispute.sides
  (every fix in fixes {
    any pair: Overruled {
      dispute.bears_out(pair, mended)
        and if sides[pair.better].is_impossible {
          fix.target == :undecided(sides[pair.worse].reading.topic)
        } else {
          is_source(fix.target, sides[pair.worse].reading)
        }
    }
  })
    and if fixes.is_empty() {
      every a in 0..sides.size {
        every b in 0..sides.size { a == b or not dispute.clash(a, b) or not dispute.clash(b, a) }
      }
    }
}

proof fn settles_row(
  fixes: [Correction],
  dispute: Dispute,
  mended: Mends,
  row: Difference,
  assembled: Dossier,
  application: Application,
  excuses: Excuses,
) {
  require settles(fixes, dispute, mended),
    is_dispute_in(dispute, row, assembled, application, excuses),
    every id: Text {
      if mended.earlier.has(id) { mends.has_later_copy(id, application) }
    }

  claim every fix in fixes {
    is_blamed_in_row(fix.target, row, assembled, application, excuses)
  }

  claim if can_settle(row, assembled, excuses) { not fixes.is_empty() }

  // It doesn't matter which way round two sides are compared.
  kept = row.readings.filter(reading => stays(reading, assembled))
  prove every a in kept {
    every b in kept {
      differ(a, b, excuses) == differ(b, a, excuses) and not differ(a, a, excuses)
    }
  }

  if fixes.is_empty() and not row.is_excused and not awaits_record(row, assembled) {
    prove every a in 0..kept.size {
      every b in 0..kept.size { dispute.clash(a, b) == differ(kept[a], kept[b], excuses) }
    }

    prove every a in kept {
      every b in kept { not differ(a, b, excuses) }
    }
  }
}
