// A court's policy: whom it counts as qualified, and when a hearing is long enough for partners.
import json { Json }
import sql { Row }

pub type Credential = certified | registered | provisional
pub Credential is Json
pub Credential is Row

pub type Credentials = List<Credential> where 1 <= it.size <= 3, "must list 1 to 3 credentials"
pub type Minutes = Int where 0 <= it <= 100_000
pub type TeamSize = Int where 1 <= it <= 4

pub data Policy { credentials: Credentials, partners_after_minutes: Minutes, team_size: TeamSize }
pub Policy is Json { is_saved = true }

// Returns how many interpreters take turns on each link of a hearing that lasts this long.
pub fn Policy.team_size_for(self, length: Duration) -> TeamSize {
  if length > 1m * @partners_after_minutes { @team_size } else { 1 }
}

test "partners are needed only once a hearing is longer than the limit" {
  policy = Policy { credentials: [:certified], partners_after_minutes: 60, team_size: 3 }
  expect policy.team_size_for(60m) == 1
  expect policy.team_size_for(60m + 1s) == 3
}
