// Weighs the sides of one discrepancy against each other.
import ./application { Application }
import ./certificate { Certificate }
import ./lives { Impossibility }
import ./readings { Reading, Topic }
import ./rulebook { birth, death, Excuses, marriage }

// What a reading is written on, from the most trusted down.
pub type Standing = deciding_record | other_paper | line

// A reading, with all that it takes to weigh it.
pub data Side {
  reading: Reading,
  paper: Certificate?,  // It's none for the line.
  standing: Standing,
  later_copies: Int,
  is_impossible: Bool,
  clashes: List<Bool>,  // With each side, in order.
}

// A discrepancy that can be weighed now.
pub data Dispute { topic: Topic, sides: List<Side> }

// The ids of the birth records that mend an earlier copy, and of those earlier copies.
pub data Mends { later: Set<Text> = Set(), earlier: Set<Text> = Set() }

// Two sides, by their positions.
pub data Overruled { worse: Size, better: Size }

pub fn Dispute.new(
  topic: Topic,
  all: [Reading],
  impossible: [Impossibility],
  application: Application,
  excuses: Excuses,
) -> Dispute {
  claim result.topic == topic and result.is_over(all, impossible, application, excuses)

  sides = all.map(reading => {
    paper = reading.paper.map(id => copy application.paper(id))
    Side {
      reading,
      paper,
      standing: standing_of(reading, application),
      later_copies: application.certificates.count(
        other => paper is some(own) and other.is_later_copy_of(own)
      ),
      is_impossible: lives.is_listed(reading, impossible),
      clashes: all.map(other => readings.compare(reading, other, excuses) is :different),
    }
  })

  Dispute { topic, sides }
}

// The kind of record, among that generation's papers, that the others should agree with.
pub fn deciding_kind(topic: Topic) -> Str {
  match topic.who.role {
    :subject => if topic.field is :died { death } else { birth }
    :spouse | :other_spouse => marriage
    :father | :mother => birth
  }
}

fn standing_of(reading: Reading, application: Application) -> Standing {
  claim result == standing(reading, application)

  paper = application.paper(reading.paper else return :line)
  decides = paper.generation == reading.topic.who.generation
    and paper.transcript.kind == deciding_kind(reading.topic)
  if decides { :deciding_record } else { :other_paper }
}

// Goes from the most trusted side down, and keeps each that agrees with all those kept so far. It
// does so as if the `absent` side's paper weren't on file.
pub fn Dispute.settle(self, mends: Mends, absent: Size? = none) -> List<Overruled> {
  claim every pair in result { @bears_out(pair, mends) }
  claim if result.is_empty() and absent is none {
    every a in 0..@sides.size {
      every b in 0..@sides.size { a == b or not @clash(a, b) or not @clash(b, a) }
    }
  }

  present = List.filled_by(@sides.size, at => Size(at)).filter(at => at != absent)
  witnesses = present.filter(at => not @sides[at].is_among(mends.earlier))
  distrust = List.filled_by(@sides.size, at => @distrust(at, witnesses, mends, absent))
  ranked = present.sorted_by(at => distrust[at])
  var trusted = List<Size>(), found = List<Overruled>()
  for at, worse in ranked {
    invariant every each in trusted { ranked[..at].has(each) }
    invariant if found.is_empty() { trusted == ranked[..at] }
    invariant every a in trusted {
      every b in trusted { a == b or not @clash(a, b) or not @clash(b, a) }
    }

    better = trusted.first_where(each => @sides[each].clashes[worse]) else {
      trusted.push(worse)
      continue
    }

    found.push(Overruled { worse, better })
  }

  found
}

// What counts against a side, weightiest first. Of two that clash, the greater gives way.
data Distrust {
  is_mended: Bool = false,  // A later copy has put it right, so even the line is trusted more.
  standing: Int,            // Its place in `Standing`.
  youth: Int = 0,           // An older generation's papers come first.
  mends_nothing: Bool = false,
  is_alone: Bool = false,  // Nothing agrees with it, so it may be mistyped.
  later_copies: Int = 0,   // Any of those may have corrected it.
}

Distrust is Ordered

// `witnesses` are the sides whose agreement counts.
fn Dispute.distrust(self, at: Size, witnesses: [Size], mends: Mends, absent: Size?) -> Distrust {
  side = @sides[at]
  var against = Distrust { standing: Int(side.standing) }
  paper = side.paper else return against
  against.youth = -paper.generation
  against.later_copies = side.later_copies
  if absent is some(other) and @sides[other].paper is some(gone) and gone.is_later_copy_of(paper) {
    against.later_copies -= 1
  }

  if side.is_among(mends.earlier) { return Distrust { ..against, is_mended: true } }
  Distrust {
    ..against,
    mends_nothing: not side.is_among(mends.later),
    is_alone: witnesses.all(other => other == at or side.clashes[other]),
  }
}

fn Side.is_among(self, papers: Set<Text>) -> Bool { @reading.paper is some(id) and papers.has(id) }

// The papers that would have to be corrected here even without this one, and to what it says.
pub fn Dispute.mended_by(self, id: Str, mends: Mends) -> List<Text> {
  own = @sides.find_where(side => side.reading.paper == id) else return []
  @settle(mends, absent: own).filter_map(pair => {
    better = @sides[pair.better]
    if better.is_impossible or better.clashes[own] {
      none
    } else {
      @sides[pair.worse].reading.paper
    }
  })
}

pub spec fn Dispute.clash(self, a: Int, b: Int) -> Bool { @sides.get(a)?.clashes.get(b) == true }

// The two clash, and the worse is trusted no more than the better, unless it has been mended.
pub spec fn Dispute.bears_out(self, pair: Overruled, mends: Mends) -> Bool {
  (@sides.get(pair.better), @sides.get(pair.worse)) is (some(better), some(worse))
    and @clash(pair.better, pair.worse)
    and (Int(better.standing) <= Int(worse.standing) or worse.is_among(mends.earlier))
}

// It has a side for each of these readings, and what it says of them is true.
pub spec fn Dispute.is_over(
  self,
  all: [Reading],
  impossible: [Impossibility],
  application: Application,
  excuses: Excuses,
) -> Bool {
  @sides.size == all.size and every at, side in @sides {
    side.reading == all[at]
      and side.standing == standing(side.reading, application)
      and side.is_impossible == is_impossible(side.reading, impossible)
      and side.clashes.size == all.size
      and every other in 0..all.size { side.clashes[other] == differ(all[at], all[other], excuses) }
  }
}

pub spec fn differ(a: Reading, b: Reading, excuses: Excuses) -> Bool {
  readings.compare(a, b, excuses) is :different
}

pub spec fn standing(reading: Reading, application: Application) -> Standing {
  opaque
  paper = application.certificates.first_where(each => reading.paper == each.id) else return :line
  Topic { who, field } = reading.topic
  kind = paper.transcript.kind
  decides = if who.role is :spouse | :other_spouse {
    kind == "marriage"
  } else if who.role is :subject and field is :died {
    kind == "death"
  } else {
    kind == "birth"
  }

  if decides and paper.generation == who.generation { :deciding_record } else { :other_paper }
}

// A row of the dossier's impossible lives has that date for that event, on whichever paper.
pub spec fn is_impossible(reading: Reading, impossible: [Impossibility]) -> Bool {
  any row in impossible {
    any other in row.readings {
      other.topic == reading.topic and other.written == reading.written
    }
  }
}
