import ./samples { interpreters, short_hearing }

fn describe(path: Path) -> Text {
  match path {
    :same_language => "same"
    :missing => "missing"
    :direct(_) | :relay(_) =>
      path.links().map(each => "{each.from}>{each.to}:{each.interpreter}").join(" ")
  }
}

// Returns each participant's path to the court, and then their path back.
fn outcome(hearing: Hearing, skills: [Str]) -> List<Text> {
  plan(hearing, interpreters(skills)).paths
    .map(paths => { "{describe(paths.speak)} / {describe(paths.understand)}" })
}

test "someone who shares the court's language needs nobody" {
  expect outcome(short_hearing("en"), ["es=en"]) == ["same / same"]
}

test "a relay passes speech through a shared language" {
  expect outcome(short_hearing("mam"), ["fr=en", "es=en", "mam=es"])
    == ["mam>es:3 es>en:2 / en>es:2 es>mam:3"]
}

test "a direct interpreter is preferred, in each direction that they work in" {
  expect outcome(short_hearing("mam"), ["es=en", "mam=es", "mam>en"])
    == ["mam>en:3 / en>es:1 es>mam:2"]
}

test "a relay takes two people, and never three" {
  expect outcome(short_hearing("mam"), ["mam=es es=en"]) == ["missing / missing"]
  expect outcome(short_hearing("mam"), ["mam=es es=en", "mam=es"])
    == ["mam>es:2 es>en:1 / en>es:1 es>mam:2"]
  expect outcome(short_hearing("mam"), ["mam=es", "es=fr", "fr=en"]) == ["missing / missing"]
}

test "someone may speak one language and understand another" {
  var hearing = short_hearing("en")
  hearing.participants[0].understands = ["fr", "ase"]
  expect outcome(hearing, ["ase=en"]) == ["same / en>ase:1"]
  hearing.participants[0].has_video = false
  expect outcome(hearing, ["ase=en"]) == ["same / missing"]
  expect outcome(hearing, ["ase=en", "fr=en"]) == ["same / en>fr:2"]
}

test "a relay through a sign language needs video, even between spoken languages" {
  hearing = short_hearing("es")
  expect outcome(hearing, ["es>ase", "ase>en"]) == ["es>ase:1 ase>en:2 / missing"]
  expect outcome(Hearing { ..hearing, has_video: false }, ["es>ase", "ase>en"])
    == ["missing / missing"]
}
