// A family tree of versions, and its score. The versions are numbered, and 0 is the original.
import json { Json }
import ./edits
import ./edits_spec { fewest }
import ./words { keys_of }

// Each version's parent. The original has none, and nor does a copy that hasn't been placed yet.
pub data Tree { parents: List<Int?> } where is_sound(parents)

// A page that may see a tree may see all of it.
pub Tree is Json

fn is_sound(parents: [Int?]) -> Bool {
  claim if result {
    every version in 0..parents.size { ancestor(parents, version, parents.size) is none }
  }

  if parents.is_empty() or parents[0] is not none { return false }
  if parents.any(parent => parent is some(it) and not (0 <= it < parents.size)) { return false }
  for version in 0..parents.size {
    if not line_ends(parents, version) { return false }
  }

  true
}

// A line of ancestors that's longer than the list of versions has gone round a loop.
fn line_ends(parents: [Int?], version: Int) -> Bool {
  claim result == (ancestor(parents, version, parents.size) is none)

  var at: Int? = version
  for generations in 0..parents.size {
    invariant at == ancestor(parents, version, generations)

    at = parent_in(parents, at)
  }

  at is none
}

fn parent_in(parents: [Int?], version: Int?) -> Int? { try parents.get(try version) }

// A tree of `size` versions in which no copy has been placed.
pub fn Tree.blank(size: Size) -> Tree { Tree { parents: List.filled(size, none) } }

pub fn Tree.size(self) -> Size { @parents.size }

pub fn Tree.parent_of(self, version: Int) -> Int? { parent_in(@parents, version) }

// How many copies have no parent yet.
pub fn Tree.unplaced(self) -> Int { @parents[1..].count(parent => parent is none) }

// Returns none if that would make a loop, give the original a parent, or name an unknown version.
pub fn Tree.with_parent(self, version: Int, parent: Int?) -> Tree? {
  claim if result is some(tree) {
    tree.size() == @size() and every other in 0..@size() {
      tree.parents[other] == if other == version { parent } else { @parents[other] }
    }
  }

  if not (0 <= version < @size()) { return none }
  var parents = @parents
  parents[version] = parent
  if is_sound(parents) { Tree { parents } } else { none }
}

// The changes on the link from a version's parent to it. `texts` has each version's text.
pub fn Tree.link_cost(self, texts: [Text], version: Int) -> Int {
  claim result == fewest_on_link(self, texts, version)

  parent = @parent_of(version) else return 0
  edits.distance(keys_of(texts[parent]), keys_of(texts[version]))
}

pub fn Tree.score(self, texts: [Text]) -> Int {
  claim result == range_list(0, @size()).sum(version => fewest_on_link(self, texts, version))

  var total = 0
  for version in 0..@size() { total += @link_cost(texts, version) }
  total
}

// ## What's proved

spec fn fewest_on_link(tree: Tree, texts: [Text], version: Int) -> Int {
  match tree.parents.get(version) {
    some(some(parent)) => fewest(keys_of(texts[parent]), keys_of(texts[version]))
    else => 0
  }
}

spec fn ancestor(parents: [Int?], version: Int, generations: Int) -> Int? {
  decreases max(generations, 0)

  if generations <= 0 { return version }
  below = try ancestor(parents, version, generations - 1)
  if 0 <= below < parents.size { parents[below] } else { none }
}

// No version is its own ancestor, however far back you go.
pub proof fn has_no_loop(tree: Tree, version: Int, generations: Int) {
  require 0 <= version < tree.parents.size and generations > 0
  claim ancestor(tree.parents, version, generations) != some(version)

  if ancestor(tree.parents, version, generations) == some(version) {
    a_loop_never_ends(tree.parents, version, generations, tree.parents.size)
  }
}

proof fn a_loop_never_ends(parents: [Int?], version: Int, length: Int, generations: Int) {
  require length > 0 and generations >= 0 and ancestor(parents, version, length) == some(version)
  claim ancestor(parents, version, generations) is not none
  decreases generations

  if generations > length {
    a_loop_never_ends(parents, version, length, generations - length)
    prove every more in 0..=generations {
      ancestor(parents, version, length + more) == ancestor(parents, version, more)
    }
  }
}
