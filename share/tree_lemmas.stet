// Proofs that a tree has no loop, and that nothing else is kept out. None of this runs.
part of tree

// No version is its own ancestor, however far back you go.
pub proof fn has_no_loop(tree: Tree, version: Int, generations: Int) {
  require 0 <= version < tree.parents.size and generations > 0
  claim ancestor(tree.parents, version, generations) != some(version)

  if ancestor(tree.parents, version, generations) == some(version) {
    a_loop_never_ends(tree.parents, version, generations, tree.parents.size)
  }
}

proof fn a_loop_never_ends(parents: [Int?], version: Int, length: Int, generations: Int) {
  require length > 0 and generations >= 0 and ancestor(parents, version, length) == some(version)
  claim ancestor(parents, version, generations) is not none
  decreases generations

  if generations > length {
    a_loop_never_ends(parents, version, length, generations - length)
    prove every more in 0..=generations {
      ancestor(parents, version, length + more) == ancestor(parents, version, more)
    }
  }
}

// `changed` is the tree's parents after `version` is given `parent`.
proof fn only_a_descendant_closes_a_loop(tree: Tree, version: Int, parent: Int?, changed: [Int?]) {
  require 0 <= version < tree.parents.size and differs_at(tree.parents, changed, version)
  require changed[version] == parent
  claim may_have_parent(tree.parents, version, parent)
    == (changed[0] is none
      and are_versions(changed)
      and every start in 0..changed.size { ancestor(changed, start, changed.size) is none })

  size = changed.size
  if may_have_parent(tree.parents, version, parent) {
    prove ancestor(changed, version, 1) == parent
    if parent is some(chosen) {
      lines_agree_until(tree.parents, changed, version, chosen, size)
      generations_add_up(changed, version, 1, size)
    }

    prove every start in 0..size { ancestor(changed, start, size) is none } by {
      line_still_ends(tree.parents, changed, version, start)
    }
  } else if parent is some(chosen) and descends(tree.parents, chosen, version) {
    prove every generations in 0..size {
      if ancestor(tree.parents, chosen, generations) == some(version) {
        ancestor(changed, version, size) is not none
      }
    } by {
      // The new parent's line still reaches the version, which closes the loop.
      lines_agree_until(tree.parents, changed, version, chosen, generations)
      prove every back in 0..size {
        if ancestor(changed, chosen, back) == some(version) {
          ancestor(changed, version, size) is not none
        }
      } by {
        generations_add_up(changed, version, 1, back)
        a_loop_never_ends(changed, version, 1 + back, size)
      }
    }
  }
}

spec fn differs_at(parents: [Int?], changed: [Int?], version: Int) -> Bool {
  changed.size == parents.size
    and every other in 0..parents.size { other == version or changed[other] == parents[other] }
}

// A line of ancestors is as it was, unless it passes through the version that has a new parent.
proof fn lines_agree_until(
  parents: [Int?],
  changed: [Int?],
  version: Int,
  start: Int,
  generations: Int,
) {
  require differs_at(parents, changed, version) and generations >= 0
  claim ancestor(changed, start, generations) == ancestor(parents, start, generations)
    or any back in 0..generations {
      ancestor(changed, start, back) == some(version)
        and ancestor(parents, start, back) == some(version)
    }

  decreases generations

  if generations > 0 {
    lines_agree_until(parents, changed, version, start, generations - 1)
  }
}

proof fn line_still_ends(parents: [Int?], changed: [Int?], version: Int, start: Int) {
  require differs_at(parents, changed, version)
    and are_versions(changed)
    and 0 <= start < changed.size
  require ancestor(parents, start, parents.size) is none
    and ancestor(changed, version, 1 + changed.size) is none
  claim ancestor(changed, start, changed.size) is none

  // The line either is as it was, or joins the version's own, and both of those end.
  lines_agree_until(parents, changed, version, start, changed.size)
  prove every back in 0..changed.size {
    if ancestor(changed, start, back) == some(version) {
      ancestor(changed, start, changed.size) is none
    }
  } by {
    generations_add_up(changed, start, back, 1 + changed.size)
    a_line_ends_soon_or_never(changed, start, back + 1 + changed.size)
  }
}

proof fn generations_add_up(parents: [Int?], version: Int, first: Int, more: Int) {
  require first >= 0 and more >= 0
  claim ancestor(parents, version, first + more) == match ancestor(parents, version, first) {
    some(between) => ancestor(parents, between, more)
    none => none
  }

  decreases more

  if more > 0 { generations_add_up(parents, version, first, more - 1) }
}

// A line that's longer than the list of versions has met one of them twice, and so goes on for
// ever.
proof fn a_line_ends_soon_or_never(parents: [Int?], version: Int, generations: Int) {
  require are_versions(parents) and 0 <= version < parents.size and generations >= parents.size
  claim if ancestor(parents, version, generations) is none {
    ancestor(parents, version, parents.size) is none
  }

  if ancestor(parents, version, generations) is none
      and ancestor(parents, version, parents.size) is not none {
    prove every back in 0..=parents.size {
      ancestor(parents, version, back) is some(it) and 0 <= it < parents.size
    } by {
      generations_add_up(parents, version, back, parents.size - back)
    }

    prove every far in 0..=parents.size {
      every near in 0..far {
        ancestor(parents, version, near) != ancestor(parents, version, far)
      }
    } by {
      if ancestor(parents, version, near) is some(met)
          and ancestor(parents, version, far) == some(met) {
        a_loop_never_ends(parents, met, far - near, generations - near)
      }
    }

    pigeonhole_in_range(
      range_list(0, parents.size + 1),
      back => ancestor(parents, version, back) else 0,
      0,
      parents.size,
    )
  }
}
