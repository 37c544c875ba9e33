// Interpreters list their skills and the times that they offer.
import json { Json }
import server/db { Tx }
import server/http
import server/verbs { Verbs }
import ./access { Profile }
import ./facts { Skill }
import ./fields
import ./languages
import ./listings { SkillRow, SpanRow }
import ./spans { Span }
import ./staffing

pub fn add_routes(edit router: http.Router<Text>) {
  router.query("GET /interpreters/:id", show_listing)
  router.change("PUT /interpreters/:id", replace_listing)
}

type Skills = List<Skill> where it.size <= 100, "must have at most 100 skills"
type Availability = List<Span> where it.size <= 500, "must have at most 500 spans"

data Listing is Json { has_video: Bool, skills: Skills, availability: Availability }

fn show_listing(profile: Profile, edit tx: Tx) -> Listing {
  Listing {
    has_video: listings.account(edit tx, profile).has_video,
    skills: listings.skills(edit tx, profile),
    availability: listings.availability(edit tx, profile),
  }
}

fn replace_listing(profile: Profile, edit tx: Tx, new: Listing) {
  languages.check_known(edit tx, "skills", new.skills.flat_map(skill => [skill.from, skill.to]))
  if new.skills.any(skill => skill.from == skill.to) {
    fail fields.invalid("skills", "must each be between two different languages")
  }

  skills = new.skills.map(skill => SkillRow { interpreter_id: profile.id, skill })
  times = spans.merged(new.availability).map(span => SpanRow { interpreter_id: profile.id, span })
  staffing.change_records(edit tx, profile, (same, records) => {
    same.must_change("update {records.account} set has_video = {new.has_video} where true")
    same.execute("delete from {records.skills} where true")
    same.execute("delete from {records.availability} where true")
    _ = same.insert_all(records.skills, skills)
    _ = same.insert_all(records.availability, times)
  })
}
