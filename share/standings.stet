// How each proposed tree compares with the true one.
import ./tree { Tree }

// `right` counts the copies that were given their true parent. An unfinished tree has no score,
// since leaving links out would lower it.
pub data Marks { right: Int, score: Int? }

pub fn mark(proposed: Tree, truth: Tree, texts: [Text]) -> Marks {
  claim result.score == if proposed.unplaced() == 0 { some(proposed.score(texts)) } else { none }

  var right = 0
  for version in 1..truth.size() {
    if proposed.parent_of(version) == truth.parent_of(version) { right += 1 }
  }

  Marks { right, score: if proposed.unplaced() == 0 { proposed.score(texts) } else { none } }
}

// Equal marks share a place, and an unfinished tree has none.
pub fn place(marks: Marks, everyone: [Marks]) -> Int? {
  claim (result is none) == (marks.score is none)

  if marks.score is none { return none }
  1 + everyone.count(other => beats(other, marks))
}

fn beats(one: Marks, other: Marks) -> Bool {
  (some(score), some(other_score)) = (one.score, other.score) else return false
  one.right > other.right or (one.right == other.right and score < other_score)
}

// Nobody loses by finding the truth, even if a wrong tree has a lower score.
pub proof fn more_right_is_never_behind(better: Marks, worse: Marks, everyone: [Marks]) {
  require better.right > worse.right
  claim if (place(better, everyone), place(worse, everyone)) is (some(ahead), some(behind)) {
    ahead <= behind
  }
}

test "more right parents win, then the lower score, and equals share a place" {
  everyone = [
    Marks { right: 2, score: 5 },
    Marks { right: 3, score: 9 },
    Marks { right: 2, score: 7 },
    Marks { right: 2, score: 5 },
    Marks { right: 4, score: none },
  ]

  expect everyone.map(marks => place(marks, everyone)) == [2, 1, 4, 2, none]
}
