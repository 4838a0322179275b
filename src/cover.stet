// Shares the people on one shift among its required posts.
//
// Counting each skill separately would count a senior nurse twice, and giving each person the first
// post that fits could leave a gap that a swap would close. So this is a bipartite matching.

// `count` posts that each need someone with `skill`.
pub data Need { skill: Text, count: Size }

// A member of the crew is given by their skills, and their post by its position among the needs.
pub type Skills = List<Text>
pub type Post = Size

// Each member has one post at most, has the skill for it, and isn't surplus to what's needed.
pub spec fn is_arrangement(crew: [Skills], needs: [Need], posts: [Post?]) -> Bool {
  posts.size == crew.size
    and every member in 0..crew.size {
      if posts[member] is some(post) { post < needs.size and crew[member].has(needs[post].skill) }
    }
    and every post in 0..needs.size { posts.count(held => held == post) <= needs[post].count }
}

pub fn holders(posts: [Post?], post: Post) -> Size { posts.count(held => held == post) }

// Returns each member's post. If not all of them can be filled, the earlier needs come first.
pub fn arrange(crew: [Skills], needs: [Need]) -> List<Post?> {
  claim is_arrangement(crew, needs, result)

  var posts = List<Post?>.filled(crew.size, none)
  loop {
    invariant is_arrangement(crew, needs, posts)

    movers = find_movers(crew, needs, posts)
    vacancy = first_vacancy(needs, posts, movers) else return posts
    fill(crew, needs, edit posts, movers, vacancy)
  }
}

spec fn are_qualified(crew: [Skills], needs: [Need], movers: [Size?]) -> Bool {
  movers.size == needs.size and every post in 0..needs.size {
    if movers[post] is some(member) { member < crew.size and crew[member].has(needs[post].skill) }
  }
}

// A member can move if they have no post, or if someone else can move into theirs.
fn can_move(held: Post?, movers: [Size?]) -> Bool {
  post = held else return true
  movers[post] is not none
}

// Returns, for each kind of post, a member who could move into it without leaving a gap behind.
fn find_movers(crew: [Skills], needs: [Need], posts: [Post?]) -> List<Size?> {
  proved require is_arrangement(crew, needs, posts)
  claim are_qualified(crew, needs, result)

  var movers = List<Size?>.filled(needs.size, none)
  while next_mover(crew, needs, posts, movers) is some((post, member)) {
    invariant are_qualified(crew, needs, movers)

    movers[post] = member
  }

  movers
}

fn next_mover(crew: [Skills], needs: [Need], posts: [Post?], movers: [Size?]) -> (Post, Size)? {
  for post, need in needs {
    if movers[post] is not none { continue }
    for member, skills in crew {
      if can_move(posts[member], movers) and skills.has(need.skill) { return (post, member) }
    }
  }

  none
}

fn first_vacancy(needs: [Need], posts: [Post?], movers: [Size?]) -> Post? {
  for post, need in needs {
    if movers[post] is not none and holders(posts, post) < need.count { return post }
  }

  none
}

// Moves someone into the vacancy, and then someone into the post that they left, and so on. Each
// mover's own post got its mover earlier, so the chain ends with a member who had no post.
fn fill(crew: [Skills], needs: [Need], edit posts: List<Post?>, movers: [Size?], first: Post) {
  proved require is_arrangement(crew, needs, posts), are_qualified(crew, needs, movers)
  proved require first < needs.size and holders(posts, first) < needs[first].count
  claim is_arrangement(crew, needs, posts)

  var vacancy = first
  loop {
    invariant is_arrangement(crew, needs, posts)
    invariant vacancy < needs.size and holders(posts, vacancy) < needs[vacancy].count

    member = movers[vacancy] else panic("a member only moves if their post has a mover")
    vacancy = replace(edit posts[member], vacancy) else return
  }
}
