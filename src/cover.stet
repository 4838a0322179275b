// Shares the people on one shift among its required posts.
//
// Counting each skill separately would count a senior nurse twice, and giving each person the first
// post that fits could leave a gap that a swap would close. So this is a bipartite matching.

// `count` posts that each need someone with `skill`.
pub data Need { skill: Text, count: Size }

// A member of the crew is given by their skills, and their post by its position among the needs.
pub type Skills = List<Text>
pub type Post = Size

// Each member has one post at most, has the skill for it, and isn't surplus to what's needed.
pub spec fn is_arrangement(crew: [Skills], needs: [Need], posts: [Post?]) -> Bool {
  posts.size == crew.size
    and every member in 0..crew.size {
      if posts[member] is some(post) { post < needs.size and crew[member].has(needs[post].skill) }
    }
    and every post in 0..needs.size { posts.count(held => held == post) <= needs[post].count }
}

pub spec fn filled(posts: [Post?]) -> Int { posts.count(held => held is not none) }

// Counts the posts that are filled among the first `end` needs.
pub spec fn filled_before(posts: [Post?], end: Int) -> Int {
  posts.count(held => held is some(post) and post < end)
}

spec fn is_best_before(crew: [Skills], needs: [Need], posts: [Post?], end: Int) -> Bool {
  every other: [Post?] {
    if is_arrangement(crew, needs, other) { filled_before(other, end) <= filled_before(posts, end) }
  }
}

// No other arrangement fills more of the first need, or of the first two together, and so on. So a
// shortage is never put down to one skill for the sake of a later one.
pub spec fn favors_earlier_needs(crew: [Skills], needs: [Need], posts: [Post?]) -> Bool {
  every end in 0..=needs.size { is_best_before(crew, needs, posts, end) }
}

pub spec fn is_full_before(needs: [Need], posts: [Post?], end: Int) -> Bool {
  every post, need in needs {
    if post < end { posts.count(held => held == post) == need.count }
  }
}

spec fn is_unused_from(posts: [Post?], end: Int) -> Bool {
  every held in posts {
    if held is some(post) { post < end }
  }
}

pub fn holders(posts: [Post?], post: Post) -> Size { posts.count(held => held == post) }

// Returns each member's post. If not all of them can be filled, the earlier needs come first.
pub fn arrange(crew: [Skills], needs: [Need]) -> List<Post?> {
  claim is_arrangement(crew, needs, result)

  // No other arrangement fills more posts.
  claim every other: [Post?] {
    if is_arrangement(crew, needs, other) { filled(other) <= filled(result) }
  }

  claim favors_earlier_needs(crew, needs, result)

  var posts = List<Post?>.filled(crew.size, none)
  loop {
    invariant is_arrangement(crew, needs, posts)  // Each round fills one more post.
    invariant every end in 0..=needs.size {
      is_unused_from(posts, end) or is_best_before(crew, needs, posts, end)
    }

    movers = find_movers(crew, needs, posts)
    found = first_vacancy(needs, posts, movers)
    prove every end in 0..=(found else needs.size) { is_best_before(crew, needs, posts, end) } by {
      if is_unused_from(posts, end) { none_fills_more(crew, needs, posts, movers, end) }
    }

    some(vacancy) = found else {
      prove every other: [Post?] {
        if is_arrangement(crew, needs, other) { filled(other) <= filled(posts) }
      } by {
        prove filled(other) == filled_before(other, needs.size)  // Every post is before the end.
      }

      return posts
    }

    fill(crew, needs, edit posts, movers, vacancy)
  }
}

spec fn are_qualified(crew: [Skills], needs: [Need], movers: [Size?]) -> Bool {
  movers.size == needs.size and every post in 0..needs.size {
    if movers[post] is some(member) { member < crew.size and crew[member].has(needs[post].skill) }
  }
}

// Where there's no mover, everyone with the skill holds a post that has no mover either.
spec fn are_complete(crew: [Skills], needs: [Need], posts: [Post?], movers: [Size?]) -> Bool {
  every post in 0..needs.size {
    every member in 0..crew.size {
      if is_stuck(post, movers) and crew[member].has(needs[post].skill) {
        is_stuck(posts[member], movers)
      }
    }
  }
}

spec fn is_stuck(held: Post?, movers: [Size?]) -> Bool {
  held is some(post) and post < movers.size and movers[post] is none
}

// A member can move if they have no post, or if someone else can move into theirs.
fn can_move(held: Post?, movers: [Size?]) -> Bool {
  post = held else return true
  movers[post] is not none
}

// Returns, for each kind of post, a member who could move into it without leaving a gap behind.
fn find_movers(crew: [Skills], needs: [Need], posts: [Post?]) -> List<Size?> {
  proved require is_arrangement(crew, needs, posts)
  claim are_qualified(crew, needs, result) and are_complete(crew, needs, posts, result)

  var movers = List<Size?>.filled(needs.size, none)
  while next_mover(crew, needs, posts, movers) is some((post, member)) {
    invariant are_qualified(crew, needs, movers)

    movers[post] = member
  }

  movers
}

fn next_mover(crew: [Skills], needs: [Need], posts: [Post?], movers: [Size?]) -> (Post, Size)? {
  for post, need in needs {
    if movers[post] is not none { continue }
    for member, skills in crew {
      if can_move(posts[member], movers) and skills.has(need.skill) { return (post, member) }
    }
  }

  none
}

fn first_vacancy(needs: [Need], posts: [Post?], movers: [Size?]) -> Post? {
  for post, need in needs {
    if movers[post] is not none and holders(posts, post) < need.count { return post }
  }

  none
}

// Moves someone into the vacancy, and then someone into the post that they left, and so on. Each
// mover's own post got its mover earlier, so the chain ends with a member who had no post.
fn fill(crew: [Skills], needs: [Need], edit posts: List<Post?>, movers: [Size?], first: Post) {
  proved require is_arrangement(crew, needs, posts), are_qualified(crew, needs, movers)
  proved require first < needs.size and holders(posts, first) < needs[first].count
  claim is_arrangement(crew, needs, posts)
  claim every end in 0..=needs.size {
    filled_before(posts, end) >= filled_before(old posts, end)
      and if first < end and is_unused_from(old posts, end) { is_unused_from(posts, end) }
  }

  var vacancy = first
  loop {
    invariant is_arrangement(crew, needs, posts)
    invariant vacancy < needs.size and holders(posts, vacancy) < needs[vacancy].count
    invariant every end in 0..=needs.size {
      filled_before(posts, end) + (if vacancy < end { 1 } else { 0 })
          >= filled_before(old posts, end)
        and if first < end and is_unused_from(old posts, end) {
          is_unused_from(posts, end) and vacancy < end
        }
    }

    member = movers[vacancy] else panic("a member only moves if their post has a mover")
    vacancy = replace(edit posts[member], vacancy) else return
  }
}

// Why the arrangement is the best for the needs before `end`. Those that have a mover are full, so
// no other arrangement has more people in them. And everyone who could hold one of the rest already
// does.
proof fn none_fills_more(crew: [Skills], needs: [Need], posts: [Post?], movers: [Size?], end: Int) {
  require 0 <= end <= needs.size, movers.size == needs.size, is_arrangement(crew, needs, posts)
  require are_complete(crew, needs, posts, movers), is_unused_from(posts, end)
  require every post in 0..end {
    movers[post] is none or posts.count(held => held == post) >= needs[post].count
  }

  claim is_best_before(crew, needs, posts, end)

  prove every other: [Post?] {
    if is_arrangement(crew, needs, other) { filled_before(other, end) <= filled_before(posts, end) }
  } by {
    no_more_movable(other, posts, movers, end)
    no_more_stuck(other, posts, movers)
    stuck_or_movable(other, movers, end)
    stuck_or_movable(posts, movers, end)
  }
}

spec fn stuck(posts: [Post?], movers: [Size?]) -> Int {
  posts.count(held => is_stuck(held, movers))
}

// Counts the members whose post has a mover, among the posts before `end`.
spec fn movable(posts: [Post?], movers: [Size?], end: Int) -> Int {
  posts.count(held => held is some(post) and post < end and not is_stuck(held, movers))
}

proof fn stuck_or_movable(posts: [Post?], movers: [Size?], end: Int) {
  claim filled_before(posts, end) <= stuck(posts, movers) + movable(posts, movers, end)
  claim if is_unused_from(posts, end) {
    filled_before(posts, end) == stuck(posts, movers) + movable(posts, movers, end)
  }

  if posts.size > 0 { stuck_or_movable(posts[..posts.size - 1], movers, end) }
}

proof fn no_more_stuck(other: [Post?], posts: [Post?], movers: [Size?]) {
  require other.size == posts.size
  require every member in 0..posts.size {
    if is_stuck(other[member], movers) { is_stuck(posts[member], movers) }
  }

  claim stuck(other, movers) <= stuck(posts, movers)

  if posts.size > 0 {
    no_more_stuck(other[..other.size - 1], posts[..posts.size - 1], movers)
  }
}

proof fn no_more_movable(other: [Post?], posts: [Post?], movers: [Size?], end: Int) {
  require 0 <= end <= movers.size
  require every post in 0..end {
    movers[post] is none or other.count(held => held == post) <= posts.count(held => held == post)
  }

  claim movable(other, movers, end) <= movable(posts, movers, end)

  if end > 0 {
    no_more_movable(other, posts, movers, end - 1)
    one_more_post(other, movers, end - 1)  // Each side grows by its holders of that post,
    one_more_post(posts, movers, end - 1)  // and this side has at least as many.
  }
}

proof fn one_more_post(posts: [Post?], movers: [Size?], post: Int) {
  require 0 <= post < movers.size
  claim movable(posts, movers, post + 1)
    == movable(posts, movers, post)
      + if movers[post] is none { 0 } else { posts.count(held => held == post) }

  if posts.size > 0 { one_more_post(posts[..posts.size - 1], movers, post) }
}

proof fn one_more_need(posts: [Post?], post: Int) {
  require post >= 0
  claim filled_before(posts, post + 1)
    == filled_before(posts, post) + posts.count(held => held == post)

  if posts.size > 0 { one_more_need(posts[..posts.size - 1], post) }
}

// No need has a surplus, so the totals only match if each one is met.
pub proof fn filled_reaches_needs(crew: [Skills], needs: [Need], posts: [Post?], end: Int) {
  require 0 <= end <= needs.size, is_arrangement(crew, needs, posts)
  claim filled_before(posts, end) <= needs[..end].sum(need => need.count)
  claim (filled_before(posts, end) == needs[..end].sum(need => need.count))
    == is_full_before(needs, posts, end)

  if end > 0 { filled_reaches_needs(crew, needs, posts, end - 1) }
}

// Someone new with the skill for a vacant post could just take it. So the best arrangement with
// them has more holders of that post, or of an earlier one.
pub proof fn a_skill_fills_a_post(
  crew: [Skills],
  needs: [Need],
  before: [Post?],
  member: Size,
  skills: Skills,
  post: Post,
  after: [Post?],
) {
  require is_arrangement(crew, needs, before), member < crew.size, post < needs.size
  require favors_earlier_needs(crew.with_item_at(member, skills), needs, after)
  claim if before[member] is none
      and skills.has(needs[post].skill)
      and before.count(held => held == post) < needs[post].count {
    any gained in 0..=post {
      after.count(held => held == gained) > before.count(held => held == gained)
    }
  }

  if before[member] is none
      and skills.has(needs[post].skill)
      and before.count(held => held == post) < needs[post].count {
    taken = before.with_item_at(member, post)
    prove is_arrangement(crew.with_item_at(member, skills), needs, taken)
    prove is_best_before(crew.with_item_at(member, skills), needs, after, post + 1)
    prove filled_before(taken, post + 1) == filled_before(before, post + 1) + 1
    some_post_gains(before, after, post + 1)
  }
}

proof fn some_post_gains(before: [Post?], after: [Post?], end: Int) {
  require end >= 0
  claim if filled_before(after, end) > filled_before(before, end) {
    any gained in 0..end {
      after.count(held => held == gained) > before.count(held => held == gained)
    }
  }

  if end > 0 {
    some_post_gains(before, after, end - 1)
    one_more_need(before, end - 1)  // If no earlier post gains,
    one_more_need(after, end - 1)   // then the difference is in this one.
  }
}
