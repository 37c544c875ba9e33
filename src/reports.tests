import ./planner
import ./samples { interpreters, long_hearing, short_hearing }

fn report_on(hearing: Hearing, skills: [Str]) -> Report {
  Report(hearing, planner.plan(hearing, interpreters(skills)))
}

test "a hearing is ready once everyone is served and every team is full" {
  expect report_on(short_hearing("en es"), ["es=en"]).status() == :ready
  expect report_on(long_hearing("en es"), ["es=en", "es=en"]).status() == :ready
  expect report_on(long_hearing("en"), []).status() == :ready
}

test "someone who can speak but not understand is reported for just that" {
  report = report_on(long_hearing("en mam"), ["mam>en"])
  expect report.status() == :unserved
  expect report.unserved
    == [Gap { participant: 1, name: "mam speaker", cannot: :understand, reason: :no_interpreter }]
}

test "a signer at a telephone hearing is reported as needing video" {
  report = report_on(Hearing { ..short_hearing("ase"), has_video: false }, ["ase=en"])
  expect report.unserved.map(gap => (gap.cannot, gap.reason))
    == [(:speak, :needs_video), (:understand, :needs_video)]
}

test "so is everyone at a telephone hearing of a court that signs" {
  hearing = Hearing { ..short_hearing("en"), court_language: "ase", has_video: false }
  expect report_on(hearing, ["ase=en"]).unserved.map(gap => gap.reason)
    == [:needs_video, :needs_video]
}

test "a missing partner is reported once for each direction" {
  report = report_on(long_hearing("es es"), ["es=en", "es>en"])
  expect report.status() == :short_handed
  expect report.missing_partners == [Shortage { from: "en", to: "es", missing: 1 }]
}

test "someone who has two pairs of languages is reported" {
  report = report_on(short_hearing("es fr de"), ["de=en", "es=en fr=en"])
  expect report.status() == :short_handed and report.doubled_up == [2]
}

test "the totals count each missing partner, and each pair of languages beyond someone's first" {
  var hearing = long_hearing("es es fr de mam")
  hearing.policy.team_size = 3
  plan = planner.plan(hearing, interpreters(["es=en fr=en de>en", "mam=en", "mam=en"]))
  expect plan.extra_pairs() == 2
  expect Report(hearing, plan).partners_missing() == 5 * 2 + 2 * 1
}
