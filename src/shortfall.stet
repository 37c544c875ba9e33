// Tells when there are too few people for any plan to be `ready`. The planner is at its slowest on
// just those hearings, and a search would have to ask it about every time.
//
// In a `ready` plan every link has a full team, and nobody has two pairs of languages. So links
// that can't be in the same pair need different people, and a matching shows if there are enough.
import ./eligibility { Roster }
import ./facts { Direction }
import ./ways { Options, Way }

// One link of a path, as the directions that it could have.
type Post = List<Direction>

// If this is false, a plan may still fall short.
pub fn is_certain(by_need: [Options], roster: Roster, team_size: Int) -> Bool {
  var posts = List<Post>()
  for options in by_need {
    var full = options.map(way => way.directions())
    full.retain(way => way.all(direction => roster.who(direction).size >= team_size))
    first = full.first() else return true
    for link in 0..first.size { posts.push(full.map(way => way[link])) }
  }

  var matching = Matching { posts: in_different_pairs(posts, roster) }
  for post in 0..matching.posts.size {
    for _ in 0..team_size {
      matching.visited.clear()
      if not matching.add_to(post, roster) { return true }
    }
  }

  false
}

// Returns how many partners would be missing on these ways, even if nobody were wanted elsewhere.
pub fn fewest_missing(taken: [Way], roster: Roster, team_size: Int) -> Int {
  taken.sum(way => way.directions().sum(each => max(team_size - roster.who(each).size, 0)))
}

// Of posts that might share a pair, and so a team, this keeps the one with the fewest people.
fn in_different_pairs(take posts: List<Post>, roster: Roster) -> List<Post> {
  var taken = Set<Direction>(), kept = List<Post>()
  posts.sort_by_int(post => post.sum(direction => Int(roster.who(direction).size)))
  for post in take posts {
    if post.any(direction => taken.has(direction.pair())) { continue }

    taken.extend(post.map(direction => direction.pair()))
    kept.push(post)
  }

  kept
}

type Matching { posts: List<Post>, post_of: Map<Int, Int> = Map(), visited: Set<Int> = Set() }

// Gives a post one more person, who is free or can be replaced where they are.
// allow(may-not-terminate): each call that goes deeper has visited another post.
fn Matching.add_to(edit self, post: Int, roster: Roster) -> Bool {
  if @visited.has(post) { return false }

  @visited.add(post)
  for direction in copy @posts[post] {
    for id in roster.who(direction) {
      if not @post_of.has(id) or @add_to(@post_of[id], roster) {
        @post_of[id] = post
        return true
      }
    }
  }

  false
}
