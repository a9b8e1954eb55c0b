import ./words { keys_of }

fn between(from: Str, to: Str) -> Int { distance(keys_of(from), keys_of(to)) }

test "each word that's inserted, deleted or replaced counts one" {
  expect between("the grey goose", "The grey goose!") == 0
  expect between("the grey goose", "the old grey goose") == 1
  expect between("the grey goose", "the goose") == 1
  expect between("the grey goose", "the gray goose") == 1
  expect between("the grey goose", "the goose grey") == 2
  expect between("a b c d e", "b c d e f") == 2
  expect between("", "a b c") == 3 and between("a b c", "") == 3
}

test "the steps name each change" {
  ways = shortest_ways(keys_of("the grey goose ate it"), keys_of("the goose stole it all"))
  expect ways.heaviest(weigh([ways])) == [
    :keep("the"), :delete("grey"), :keep("goose"), :replace("ate", "stole"), :keep("it"),
    :insert("all"),
  ]
}

// Every list of up to five words, from a vocabulary of two, that one change makes of `list`.
fn neighbors(list: [Text]) -> List<List<Text>> {
  var found = List<List<Text>>()
  for at in 0..=list.size {
    (head, tail) = (list[..at], list[at..])
    if not tail.is_empty() { found.push(head + tail[1..]) }
    for word in keys_of("a b") {
      if list.size < 5 { found.push(head + [word] + tail) }
      if not tail.is_empty() { found.push(head + [word] + tail[1..]) }
    }
  }

  found
}

test "it agrees with a search through every series of changes" {
  start = keys_of(each("", "a", "a b", "b b a", "a b a b", "a a b b a"))
  var reached = Map<List<Text>, Int>(), queue = Deque<List<Text>>()
  reached[start] = 0
  queue.push_back(start)
  while queue.pop_front() is some(list) {
    changes = reached.get(list) else never
    expect distance(start, list) == changes
    for next in neighbors(list) {
      if reached.has(next) { continue }
      reached[next] = changes + 1
      queue.push_back(next)
    }
  }

  expect reached.size == 63
}
