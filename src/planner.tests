import ./samples { interpreters, long_hearing, short_hearing }

fn describe(path: Path) -> Text {
  match path {
    :same_language => "same"
    :missing => "missing"
    :direct(_) | :relay(_) => path.links()
      .map(each => "{each.from}>{each.to}:{each.team().map(id => "{id}").join("+")}")
      .join(" ")
  }
}

// Returns each participant's path to the court, and then their path back.
fn outcome(hearing: Hearing, skills: [Str], requested: Int? = none) -> List<Text> {
  plan(hearing, interpreters(skills), requested).paths
    .map(paths => { "{describe(paths.speak)} / {describe(paths.understand)}" })
}

test "someone who shares the court's language needs nobody" {
  expect outcome(short_hearing("en"), ["es=en"]) == ["same / same"]
}

test "a relay passes speech through a shared language" {
  expect outcome(short_hearing("mam"), ["fr=en", "es=en", "mam=es"])
    == ["mam>es:3 es>en:2 / en>es:2 es>mam:3"]
}

test "a direct interpreter is preferred, in each direction that they work in" {
  expect outcome(short_hearing("mam"), ["es=en", "mam=es", "mam>en"])
    == ["mam>en:3 / en>es:1 es>mam:2"]
}

test "a relay takes two people, and never three" {
  expect outcome(short_hearing("mam"), ["mam=es es=en"]) == ["missing / missing"]
  expect outcome(short_hearing("mam"), ["mam=es es=en", "mam=es"])
    == ["mam>es:2 es>en:1 / en>es:1 es>mam:2"]
  expect outcome(short_hearing("mam"), ["mam=es", "es=fr", "fr=en"]) == ["missing / missing"]
}

test "someone may speak one language and understand another" {
  var hearing = short_hearing("en")
  hearing.participants[0].understands = ["fr", "ase"]
  expect outcome(hearing, ["ase=en"]) == ["same / en>ase:1"]
  hearing.participants[0].has_video = false
  expect outcome(hearing, ["ase=en"]) == ["same / missing"]
  expect outcome(hearing, ["ase=en", "fr=en"]) == ["same / en>fr:2"]
}

test "a relay through a sign language needs video, even between spoken languages" {
  hearing = short_hearing("es")
  expect outcome(hearing, ["es>ase", "ase>en"]) == ["es>ase:1 ase>en:2 / missing"]
  expect outcome(Hearing { ..hearing, has_video: false }, ["es>ase", "ase>en"])
    == ["missing / missing"]
}

test "one interpreter serves everyone who shares a language, including a relay's second half" {
  expect outcome(short_hearing("mam es es"), ["mam=fr", "fr=en", "es=en", "es=en", "mam=es"])
    == ["mam>es:5 es>en:3 / en>es:3 es>mam:5", "es>en:3 / en>es:3", "es>en:3 / en>es:3"]
}

test "one person who works both ways is taken over two who don't" {
  expect outcome(short_hearing("es"), ["es>en", "en>es", "es=en"]) == ["es>en:3 / en>es:3"]
}

test "interpreters are moved along so that nobody has two languages" {
  expect outcome(short_hearing("es fr de"), ["es=en de=en", "es=en fr=en", "fr=en"])
    == ["es>en:2 / en>es:2", "fr>en:3 / en>fr:3", "de>en:1 / en>de:1"]
}

test "someone takes two languages rather than leave a participant out, or to a relay" {
  doubled: List<Text> = ["es>en:1 / en>es:1", "fr>en:1 / en>fr:1"]
  expect outcome(short_hearing("es fr"), ["es=en fr=en"]) == doubled
  expect outcome(short_hearing("es fr"), ["es=en fr=en", "fr=de", "de=en"]) == doubled
}

test "a long hearing gets a partner on each link, and a short one doesn't" {
  skills: List<Str> = ["es=en", "mam=es", "es=en", "mam=es", "es=en"]
  expect outcome(short_hearing("mam"), skills) == ["mam>es:2 es>en:1 / en>es:1 es>mam:2"]
  expect outcome(long_hearing("mam"), skills) == ["mam>es:2+4 es>en:1+3 / en>es:1+3 es>mam:2+4"]
}

test "nobody is made a partner while they're needed for another language" {
  expect outcome(long_hearing("es fr"), ["es=en", "es=en fr=en"])
    == ["es>en:1 / en>es:1", "fr>en:2 / en>fr:2"]
}

test "nor is someone who is already on that pair of languages, for its other direction" {
  (ann, bo, cy): (Str, Str, Str) = ("en>es", "es=en mam=en", "en>es")
  hearing = long_hearing("es mam")
  expect outcome(hearing, [ann, bo, cy]) == ["es>en:2 / en>es:1+3", "mam>en:2 / en>mam:2"]
  expect outcome(hearing, [ann, bo]) == ["es>en:2 / en>es:1", "mam>en:2 / en>mam:2"]

  // It's no better for Bo to lead that team.
  expect outcome(hearing, [bo, ann, cy]) == ["es>en:1 / en>es:2+3", "mam>en:1 / en>mam:1"]
}

test "a lone direct interpreter is preferred to a relay that has its partners" {
  expect outcome(long_hearing("mam"), ["es=en", "es=en", "mam=es", "mam=es", "mam=en"])
    == ["mam>en:5 / en>mam:5"]
}

test "of two relays, the one that has its partners is chosen" {
  expect outcome(long_hearing("mam"), ["mam=fr", "fr=en", "mam=es", "mam=es", "es=en", "es=en"])
    == ["mam>es:3+4 es>en:5+6 / en>es:5+6 es>mam:3+4"]
}

test "each link gets one partner before any gets two" {
  var hearing = long_hearing("es fr")
  hearing.policy.team_size = 3
  expect outcome(hearing, ["es=en", "fr=en", "es=en fr=en", "es=en fr=en"])
    == ["es>en:1+3 / en>es:1+3", "fr>en:2+4 / en>fr:2+4"]
}

test "a relay doesn't count the same people as partners on both of its links" {
  skills: List<Str> = ["mam=es es=en", "mam=es es=en", "mam=fr", "mam=fr", "fr=en", "fr=en"]
  common: List<Str> = List.filled(each(0, 1_500), "de=en")
  expect outcome(long_hearing("mam de"), skills + common)[..1]
    == ["mam>fr:3+4 fr>en:5+6 / en>fr:5+6 fr>mam:3+4"]
}

test "a way to speak doesn't take the only person who could give a way to understand" {
  expect outcome(short_hearing("fr mam"), ["fr=en de=en", "de>mam mam>fr es=en", "mam=es"])
    == ["fr>en:1 / en>fr:1", "mam>es:3 es>en:2 / en>es:2 es>mam:3"]
}

test "working both ways is no advantage if only one is needed" {
  var hearing = short_hearing("es")
  hearing.participants[0].understands = ["en"]
  expect outcome(hearing, ["es>en", "es=en"]) == ["es>en:1 / same"]
}

// ## Requests

test "someone who is requested goes first, and leads a team that they'd have been a partner on" {
  skills: List<Str> = ["es=en", "es=en", "es=en"]
  expect outcome(short_hearing("es"), skills, requested: 3) == ["es>en:3 / en>es:3"]
  expect outcome(long_hearing("es"), skills, requested: 3) == ["es>en:3+1 / en>es:3+1"]
  expect outcome(long_hearing("es"), skills, requested: 2) == ["es>en:2+1 / en>es:2+1"]
}

test "someone who is requested may take one direction, or one link of a relay" {
  expect outcome(short_hearing("es"), ["es=en", "en>es"], requested: 2) == ["es>en:1 / en>es:2"]
  expect outcome(short_hearing("mam"), ["mam=es", "es=en", "es=en"], requested: 3)
    == ["mam>es:1 es>en:3 / en>es:3 es>mam:1"]
  expect outcome(short_hearing("mam"), ["mam=es", "es=en", "mam=es es=en"], requested: 3)
    == ["mam>es:3 es>en:2 / en>es:2 es>mam:3"]
}

test "someone who is requested keeps their own pair, or else takes one that they work both ways" {
  hearing = short_hearing("es fr")
  expect outcome(hearing, ["es=en", "es=en fr=en", "fr=en"], requested: 2)
    == ["es>en:1 / en>es:1", "fr>en:2 / en>fr:2"]
  expect outcome(hearing, ["es=en", "fr=en", "es>en fr=en"], requested: 3)
    == ["es>en:1 / en>es:1", "fr>en:3 / en>fr:3"]
}

test "a request never makes a path longer" {
  expect outcome(short_hearing("mam"), ["mam=en", "mam=es", "es=en"], requested: 2)
    == ["mam>en:1 / en>mam:1"]
  expect outcome(short_hearing("en"), ["es=en"], requested: 1) == ["same / same"]
}

test "a request can change a relay, or which of someone's languages is used" {
  expect outcome(short_hearing("mam es"), ["mam=es", "es=en", "mam=fr", "fr=en"], each(3, 4))
    == ["mam>fr:3 fr>en:4 / en>fr:4 fr>mam:3", "es>en:2 / en>es:2"]

  var hearing = short_hearing("mam mam")
  hearing.participants[1].speaks.push("es")
  hearing.participants[1].understands.push("es")
  expect outcome(hearing, ["mam=en", "es=en"], requested: 2)
    == ["mam>en:1 / en>mam:1", "es>en:2 / en>es:2"]
}

test "a request never costs a partner" {
  skills: List<Str> = ["mam=es", "mam=es", "es=en", "mam=fr", "fr=en", "es=en"]
  expect outcome(long_hearing("mam"), skills, requested: 4)
    == ["mam>es:1+2 es>en:3+6 / en>es:3+6 es>mam:1+2"]
  expect outcome(long_hearing("mam"), skills[..5], requested: 4)
    == ["mam>es:1+2 es>en:3 / en>es:3 es>mam:1+2"]
}

test "if one of a requested person's relays would cost a partner, another is tried" {
  skills: List<Str> = ["mam=es", "es=en", "de=en fr=en", "de=en", "pt=en", "mam=fr mam=pt"]
  expect outcome(long_hearing("mam de"), skills, requested: 6)
    == ["mam>pt:6 pt>en:5 / en>pt:5 pt>mam:6", "de>en:3+4 / en>de:3+4"]
}

test "nobody takes a second pair of languages to meet a request" {
  expect outcome(short_hearing("mam de ase"), ["mam=es", "es=en", "de=en fr=en", "mam=fr"], 4)
    == ["mam>es:1 es>en:2 / en>es:2 es>mam:1", "de>en:3 / en>de:3", "missing / missing"]
}

test "someone who has to stand in on a relay doesn't keep a requested partner from leading" {
  skills: List<Str> = ["fr=en fr=mam", "es=en fr=en", "es=de fr>mam", "es=de"]
  expect outcome(long_hearing("es de mam"), skills, requested: 4)[1]
    == "de>es:4 es>en:2 / en>es:2 es>de:4"
}
