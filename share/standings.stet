// How each proposed tree compares with the true one.
import ./tree { Tree }

// `right` counts the copies that were given their true parent. An unfinished tree has no score,
// since leaving links out would lower it.
pub data Marks { right: Int, score: Int? }

pub fn mark(proposed: Tree, truth: Tree, texts: [Text]) -> Marks {
  claim result.are_for(proposed, truth, texts)

  right = right_parents(proposed, truth)
  Marks { right, score: if proposed.unplaced() == 0 { proposed.score(texts) } else { none } }
}

pub fn right_parents(proposed: Tree, truth: Tree) -> Int {
  claim result == right_in(proposed, truth)

  var right = 0
  for version in 1..truth.size() {
    if proposed.parent_of(version) == truth.parent_of(version) { right += 1 }
  }

  right
}

// Equal marks share a place, and an unfinished tree has none.
pub fn place(marks: Marks, everyone: [Marks]) -> Int? {
  claim is_place_of(result, marks, everyone)

  if marks.score is none { return none }
  1 + everyone.count(other => beats(other, marks))
}

fn beats(one: Marks, other: Marks) -> Bool {
  (some(score), some(other_score)) = (one.score, other.score) else return false
  one.right > other.right or (one.right == other.right and score < other_score)
}

// The trees that have first place. Scoring is slow and the totals ask this of every round, so trees
// are only scored to break a tie between different ones.
pub fn winners(trees: [Tree], truth: Tree, texts: [Text]) -> List<Tree> {
  claim every tree in trees { result.has(tree) == is_unbeaten(tree, trees, truth, texts) }

  finished = trees.filter(tree => tree.unplaced() == 0)
  lowest_scoring(with_most_right(finished, truth), texts)
}

fn with_most_right(trees: [Tree], truth: Tree) -> List<Tree> {
  claim every tree: Tree {
    result.has(tree)
      == (trees.has(tree)
        and every other in trees { right_in(other, truth) <= right_in(tree, truth) })
  }

  most = trees.map(tree => right_parents(tree, truth)).max()
  trees.filter(tree => right_parents(tree, truth) == most)
}

fn lowest_scoring(trees: [Tree], texts: [Text]) -> List<Tree> {
  claim every tree: Tree {
    result.has(tree)
      == (trees.has(tree)
        and every other in trees { tree.fewest_changes(texts) <= other.fewest_changes(texts) })
  }

  if trees.all(tree => tree == trees[0]) { return trees }
  scored = trees.map(tree => (copy tree, tree.score(texts)))
  lowest = scored.map(((_, score)) => score).min()
  trees.filter(tree => scored.any(((other, score)) => score == lowest and other == tree))
}

// ## What the claims mean

pub spec fn is_unbeaten(tree: Tree, trees: [Tree], truth: Tree, texts: [Text]) -> Bool {
  tree.is_finished() and every other in trees { not is_better(other, tree, truth, texts) }
}

pub spec fn is_better(tree: Tree, other: Tree, truth: Tree, texts: [Text]) -> Bool {
  (mine, theirs) = (right_in(tree, truth), right_in(other, truth))
  tree.is_finished()
    and if mine == theirs {
      tree.fewest_changes(texts) < other.fewest_changes(texts)
    } else {
      mine > theirs
    }
}

pub spec fn Marks.are_for(self, proposed: Tree, truth: Tree, texts: [Text]) -> Bool {
  @right == right_before(proposed, truth, truth.parents.size) and match @score {
    some(score) => proposed.is_finished() and score == proposed.fewest_changes(texts)
    none => not proposed.is_finished()
  }
}

pub spec fn right_in(proposed: Tree, truth: Tree) -> Int {
  right_before(proposed, truth, truth.parents.size)
}

spec fn right_before(proposed: Tree, truth: Tree, end: Int) -> Int {
  range_list(1, end).count(
    version => (proposed.parents.get(version) else none) == (truth.parents.get(version) else none)
  )
}

pub spec fn is_place_of(given: Int?, marks: Marks, everyone: [Marks]) -> Bool {
  match given {
    some(place) =>
      marks.score is not none and place == 1 + everyone.count(other => other.outranks(marks))
    none => marks.score is none
  }
}

pub spec fn Marks.outranks(self, other: Marks) -> Bool {
  (@score, other.score) is (some(mine), some(theirs))
    and if @right == other.right { mine < theirs } else { @right > other.right }
}

// ## What must never happen

// Nobody loses by finding the truth, even if a wrong tree has a lower score.
pub proof fn more_right_is_never_behind(better: Marks, worse: Marks, everyone: [Marks]) {
  require better.right > worse.right
  claim if (place(better, everyone), place(worse, everyone)) is (some(ahead), some(behind)) {
    ahead <= behind
  }
}

// Nobody has to share their place with someone who did worse.
pub proof fn worse_is_behind(better: Marks, worse: Marks, everyone: [Marks]) {
  require everyone.has(better)
  require (better.score, worse.score) is (some(low), some(high))
    and (better.right > worse.right or (better.right == worse.right and low < high))
  claim (place(better, everyone), place(worse, everyone)) is (some(ahead), some(behind))
    and ahead < behind
}

// If anyone finished, the game isn't left without a winner.
pub proof fn someone_wins(everyone: [Marks]) {
  claim if everyone.any(marks => marks.score is not none) {
    any marks in everyone { is_place_of(1, marks, everyone) }
  }

  prove if best_of(everyone) is some(best) { is_place_of(1, best, everyone) }
}

spec fn best_of(everyone: [Marks]) -> Marks? {
  claim match result {
    some(best) => everyone.has(best)
      and best.score is not none
      and every other in everyone { not other.outranks(best) }
    none => every marks in everyone { marks.score is none }
  }

  last = try everyone.last()
  earlier = best_of(everyone[..everyone.size - 1])
  if last.score is none or (earlier is some(best) and best.outranks(last)) { earlier } else { last }
}

// No wrong tree gets full marks, and the true one does.
pub proof fn only_the_truth_is_all_right(proposed: Tree, truth: Tree, texts: [Text], marks: Marks) {
  require proposed.size() == truth.size() and marks.are_for(proposed, truth, texts)
  claim (marks.right == truth.size() - 1) == (proposed == truth)

  if marks.right == truth.size() - 1 {
    prove every version in 1..truth.parents.size {
      proposed.parents[version] == truth.parents[version]
    } by {
      prove range_list(1, truth.parents.size)[version - 1] == version
    }
  }
}

test "more right parents win, then the lower score, and equals share a place" {
  everyone = [
    Marks { right: 2, score: 5 },
    Marks { right: 3, score: 9 },
    Marks { right: 2, score: 7 },
    Marks { right: 2, score: 5 },
    Marks { right: 4, score: none },
  ]

  expect everyone.map(marks => place(marks, everyone)) == [2, 1, 4, 2, none]
}

type Choice = Int where 0 <= it <= 3

// A choice that would close a loop leaves its copy unplaced.
fn tree_with(choices: [Choice]) -> Tree {
  var tree = Tree.blank(choices.size + 1)
  for i, parent in choices { tree = tree.with_parent(i + 1, parent) else tree }
  tree
}

test "the winners are those whom the standings put first" (proposed: [[Choice; 3]; 12]) {
  texts: List<Text> = ["a b c d", "a b c", "a x c", "y b c d"]
  (truth, trees) = (tree_with([0, 1, 0]), proposed.map(choices => tree_with(choices)))
  for count in 0..=trees.size {
    everyone = trees[..count].map(tree => mark(tree, truth, texts))
    won = winners(trees[..count], truth, texts)
    expect trees[..count].map(tree => won.has(tree)) == everyone.map(it => place(it, everyone) == 1)
  }
}
