// Why the dates that are checked are just those that the papers give for a life.
part of lives

spec fn are_readings_of(all: [Reading], application: Application) -> Bool {
  opaque
  (every paper in application.certificates {
    readings.has_paper(all, paper, application.details.line)
  }) and every reading in all { readings.is_faithful(reading, application) }
}

spec fn is_on_file(life: [Dated], application: Application, generation: Generation) -> Bool {
  opaque
  every each in life {
    each.reading.paper is not none
      and readings.is_faithful(each.reading, application)
      and any paper in application.certificates {
        date_on(paper, each.event, generation, application.details.line) == each.date
      }
  }
}

spec fn is_whole(life: [Dated], application: Application, generation: Generation) -> Bool {
  opaque
  every paper in application.certificates {
    every event: Event {
      if date_on(paper, event, generation, application.details.line) is some(date) {
        any each in life { each.event == event and each.date == date }
      }
    }
  }
}

spec fn date_on(
  paper: Certificate,
  event: Event,
  generation: Generation,
  line: [Person],
) -> WrittenDate? {
  match event {
    :birth => said_of(paper, generation, line)?.born
    :marriage => marriage_of(paper, generation)
    :death => said_of(paper, generation, line)?.died
    :birth_of_child => said_of(paper, generation - 1, line)?.born
  }
}

spec fn is_read(all: [Reading], generation: Generation, event: Event, date: WrittenDate?) -> Bool {
  if date is some(said) {
    any reading in all {
      reading.paper is not none
        and event_in(reading.topic, generation) == event
        and reading.value == :date(said)
    }
  }
}
