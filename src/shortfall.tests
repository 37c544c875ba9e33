import ./facts { Side }
import ./samples
import ./ways { Need }

fn falls_short(languages: Str, skills: [Str], team_size: Int) -> Bool {
  hearing = samples.short_hearing(languages)
  roster = Roster(hearing, samples.interpreters(skills))
  by_need = hearing.participants.flat_map(who => {
    Side.all.map(side => ways.shortest(Need(hearing, who, side), roster))
  })

  is_certain(by_need, roster, team_size)
}

test "a direction needs a whole team, which everyone who uses that pair can share" {
  expect falls_short("es", ["es=en", "es>en"], 2)
  expect not falls_short("en es es mam", ["es=en", "es=en", "mam=es", "mam=es"], 2)
}

test "pairs that compete for people need enough between them" {
  both: Str = "fr=en mam=en"
  expect falls_short("es fr mam", ["es=en", "es=en", "es=en", both, both, both], 2)
  expect not falls_short("es fr mam", ["es=en fr=en", "es=en", "es=en", both, both, both], 2)
  expect falls_short("mam", ["mam=es es=en", "mam=es es=en", "es=en"], 2)
}
