// A family tree of versions, and its score. The versions are numbered, and 0 is the original.
part tree_lemmas

import json { Json }
import ./edits
import ./edits_spec { fewest }
import ./words { keys_of }

// Each version's parent. The original has none, and nor does a copy that hasn't been placed yet.
pub data Tree { parents: List<Int?> } where is_sound(parents)

// A page that may see a tree may see all of it.
pub Tree is Json

fn is_sound(parents: [Int?]) -> Bool {
  claim result
    == (parents.size > 0
      and parents[0] is none
      and are_versions(parents)
      and every version in 0..parents.size { ancestor(parents, version, parents.size) is none })

  if parents.is_empty() or parents[0] is not none { return false }
  if parents.any(parent => parent is some(it) and not (0 <= it < parents.size)) { return false }
  for version in 0..parents.size {
    if not line_ends(parents, version) { return false }
  }

  true
}

// A line of ancestors that's longer than the list of versions has gone round a loop.
fn line_ends(parents: [Int?], version: Int) -> Bool {
  claim result == (ancestor(parents, version, parents.size) is none)

  var at: Int? = version
  for generations in 0..parents.size {
    invariant at == ancestor(parents, version, generations)

    at = parent_in(parents, at)
  }

  at is none
}

fn parent_in(parents: [Int?], version: Int?) -> Int? { try parents.get(try version) }

// A tree of `size` versions in which no copy has been placed.
pub fn Tree.blank(size: Size) -> Tree { Tree { parents: List.filled(size, none) } }

pub fn Tree.size(self) -> Size { @parents.size }

pub fn Tree.parent_of(self, version: Int) -> Int? { parent_in(@parents, version) }

// How many copies have no parent yet.
pub fn Tree.unplaced(self) -> Int {
  claim result >= 0 and (result == 0) == @is_finished()

  @parents[1..].count(parent => parent is none)
}

// Returns none if that would make a loop, give the original a parent, or name an unknown version.
pub fn Tree.with_parent(self, version: Int, parent: Int?) -> Tree? {
  claim (result is not none) == may_have_parent(@parents, version, parent)
  claim if result is some(tree) {
    tree.size() == @size() and every other in 0..@size() {
      tree.parents[other] == if other == version { parent } else { @parents[other] }
    }
  }

  if not (0 <= version < @size()) { return none }
  var parents = @parents
  parents[version] = parent
  proof only_a_descendant_closes_a_loop(self, version, parent, parents)
  if is_sound(parents) { Tree { parents } } else { none }
}

// The changes on the link from a version's parent to it. `texts` has each version's text.
pub fn Tree.link_cost(self, texts: [Text], version: Int) -> Int {
  claim result == fewest_on_link(self, texts, version)

  parent = @parent_of(version) else return 0
  edits.distance(keys_of(texts[parent]), keys_of(texts[version]))
}

pub fn Tree.score(self, texts: [Text]) -> Int {
  claim result == @fewest_changes(texts)

  var total = 0
  for version in 0..@size() { total += @link_cost(texts, version) }
  total
}

// ## What the claims mean

// A copy may have any parent but itself and its own descendants, and may always have none.
pub spec fn may_have_parent(parents: [Int?], version: Int, parent: Int?) -> Bool {
  0 <= version < parents.size
    and if parent is some(chosen) {
      version > 0 and 0 <= chosen < parents.size and not descends(parents, chosen, version)
    }
}

spec fn descends(parents: [Int?], version: Int, from: Int) -> Bool {
  any generations in 0..parents.size { ancestor(parents, version, generations) == some(from) }
}

spec fn are_versions(parents: [Int?]) -> Bool {
  every parent in parents {
    if parent is some(it) { 0 <= it < parents.size }
  }
}

pub spec fn Tree.is_finished(self) -> Bool {
  every version in 1..@parents.size { @parents[version] is not none }
}

pub spec fn Tree.fewest_changes(self, texts: [Text]) -> Int {
  range_list(0, @parents.size).sum(version => fewest_on_link(self, texts, version))
}

spec fn fewest_on_link(tree: Tree, texts: [Text], version: Int) -> Int {
  some(some(parent)) = tree.parents.get(version) else return 0
  (some(from), some(to)) = (texts.get(parent), texts.get(version)) else return 0
  fewest(keys_of(from), keys_of(to))
}

spec fn ancestor(parents: [Int?], version: Int, generations: Int) -> Int? {
  decreases max(generations, 0)

  if generations <= 0 { return version }
  below = try ancestor(parents, version, generations - 1)
  if 0 <= below < parents.size { parents[below] } else { none }
}
