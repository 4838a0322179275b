fn one(skill: Str) -> Need { Need { skill, count: 1 } }

test "someone with two skills fills one post, the one that's listed first" {
  expect arrange([["nurse", "senior"]], [one("senior"), one("nurse")]) == [some(0)]
}

test "people swap along a chain to close a gap" {
  crew: List<Skills> = [["a", "b"], ["b", "c"], ["a"]]
  expect arrange(crew, [one("a"), one("b"), one("c")]) == [some(1), some(2), some(0)]
}

test "nobody is given a post that isn't needed" {
  expect arrange([["a"], ["a"], []], [one("a"), Need { skill: "b", count: 0 }]) == [0, none, none]
  expect arrange([], [one("a")]).is_empty()
}

type Few = Size where it <= 3
type SmallCrew = List<[Bool; 3]> where it.size <= 6

// Tries every post for every member, and returns the most filled of each, favoring the earlier.
fn best_by_trying(crew: [[Bool; 3]], room: [Few; 3]) -> (Int, Int, Int) {
  member = crew.first() else return (0, 0, 0)
  var best = best_by_trying(crew[1..], room)
  for post in 0..3 {
    if not member[post] or room[post] == 0 { continue }
    var less = room
    less[post] -= 1
    (a, b, c) = best_by_trying(crew[1..], less)
    best = max(best, match post {
      0 => (a + 1, b, c)
      1 => (a, b + 1, c)
      else => (a, b, c + 1)
    })
  }

  best
}

test "it fills the same posts as trying every arrangement" (able: SmallCrew, counts: [Few; 3]) {
  names: List<Text> = ["a", "b", "c"]
  crew = able.map(member => names.filter(name => member[name[0] - 'a']))
  posts = arrange(crew, List.filled_by(3, post => Need { skill: names[post], count: counts[post] }))
  expect (holders(posts, 0), holders(posts, 1), holders(posts, 2)) == best_by_trying(able, counts)
}
