// Every way to give each of `copies` copies a parent or none, whether or not it has a loop.
pub fn all_parent_lists(copies: Int) -> List<List<Int?>> {
  var lists: List<List<Int?>> = [[none]], choices: List<Int?> = [none]
  for version in 0..=copies { choices.push(version) }
  for _ in 0..copies {
    lists = lists.flat_map(list => choices.map(choice => list + [choice]))
  }

  lists
}

// This count comes from outside, so it would show a slip in what the proofs call a loop.
test "there are as many finished trees as Cayley's formula says" {
  (copies, expected) = each((1, 1), (2, 3), (3, 16), (4, 125), (5, 1_296))
  sound = all_parent_lists(copies).filter(parents => is_sound(parents))
  expect sound.count(parents => Tree { parents }.unplaced() == 0) == expected
}

test "a parent is refused if it makes a loop or isn't a version" {
  chain = Tree { parents: [none, 0, 1, 2] }
  expect chain.with_parent(1, each(1, 2, 3, 4, -1)) is none
  expect chain.with_parent(each(0, 4, -1), 1) is none
  expect chain.with_parent(3, 0) == Tree { parents: [none, 0, 1, 0] }
  expect chain.with_parent(1, none)?.unplaced() == 1
}

test "the score adds up the links, and a copy that isn't placed adds nothing" {
  texts: List<Text> = ["a b c d", "a x c d", "a x c", "z a b c d"]
  expect Tree { parents: [none, 0, 1, 0] }.score(texts) == 1 + 1 + 1
  expect Tree { parents: [none, 0, 0, 2] }.score(texts) == 1 + 2 + 3
  expect Tree { parents: [none, none, 0, none] }.score(texts) == 2
  expect Tree.blank(4).score(texts) == 0
}
