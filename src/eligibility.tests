import ./facts { Work }
import ./party_names { PartyName }
import ./samples { directions, hours, interpreter, short_hearing }

fn is_taken(person: Interpreter) -> Bool {
  not directions_for(short_hearing(""), person).is_empty()
}

test "only private work for one of the parties excludes someone" {
  var ann = interpreter(1, "es=en")
  ann.earlier_work.push(Work { party: PartyName("Acme"), kind: :court_appointed })
  ann.earlier_work.push(Work { party: PartyName("Bolt"), kind: :private })
  expect is_taken(ann)
  ann.earlier_work.push(Work { party: PartyName("ACME."), kind: :private })
  expect not is_taken(ann)
}

test "someone has to be free for the whole hearing, and may have others on either side" {
  ann = interpreter(1, "es=en")
  expect is_taken(Interpreter { ..ann, availability: [hours(10, 11)] })
  expect not is_taken(Interpreter { ..ann, availability: [hours(9, 10), hours(11, 12)] })
  expect not is_taken(Interpreter { ..ann, availability: [] })
  expect is_taken(Interpreter { ..ann, other_hearings: [hours(9, 10), hours(11, 12)] })
  expect not is_taken(Interpreter { ..ann, other_hearings: [hours(9, 12)] })
}

test "a credential has to be accepted, and to last until the hearing ends" {
  var ann = interpreter(1, "es=en fr=en")
  ends_at = hours(10, 11).ends_at
  ann.skills[0].credential = :provisional
  ann.skills[1].expires_at = ends_at - 1s
  ann.skills[2].expires_at = ends_at
  expect directions_for(short_hearing(""), ann) == directions("fr=en")
}

test "signing needs video at the hearing and at the interpreter's end" {
  (hearing, ann) = (short_hearing(""), interpreter(1, "ase=en es>en"))
  expect directions_for(hearing, ann) == directions("ase=en es>en")
  expect directions_for(Hearing { ..hearing, has_video: false }, ann) == directions("es>en")
  expect directions_for(hearing, Interpreter { ..ann, has_video: false }) == directions("es>en")
}

test "a roster lists people in the order that they were given" {
  roster = Roster(short_hearing(""), [interpreter(7, "es=en"), interpreter(3, "es>en")])
  expect directions("es=en fr>en").map(each => roster.who(each).keys()) == [[7, 3], [7], []]
}
