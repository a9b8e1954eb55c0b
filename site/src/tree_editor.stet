// Where a player builds their tree, on the drawing or in the list below it.
import ../../share/tree { Tree }
import ./changes { Changes }
import ./collation
import ./seals { Seal, called, letter }
import ./tree_drawing { TreeDrawing }

pub data Choice { version: Int, parent: Int? }

// `children` is what to offer below the list.
pub view TreeEditor(tree: Tree, texts: [Text], on.choose: Choice, children: view()) {
  // The copy whose changes are listed. Listing them all would push the tree out of sight.
  var opened: Int? = none

  fn choose(choice: Choice) {
    @opened = choice.version
    on.choose(choice)
  }

  <section class="card stack editor">
    <div class="row">
      <h2>"Your tree"</h2>
      <p
        class="score end"
        tabindex="0"
        data-tip="The fewest words inserted, deleted or replaced along your links"
      >
        if tree.unplaced() > 0 { "Score so far " } else { "Score " }
        <strong>"{tree.score(texts)}"</strong>
      </p>
    </div>
    <Canvas tree={tree} texts={texts} on.choose={choose(value)}/>
    <ul class="choices">
      for version in 1..tree.size() {
        <ChoiceRow
          tree={tree}
          texts={texts}
          version={version}
          opened={edit @opened}
          on.choose={choose(value)}
        />
      }
    </ul>
    children()
  </section>
}

view Canvas(tree: Tree, texts: [Text], on.choose: Choice) {
  var held: Int? = none
  var is_refused = false

  fn pick(picked: Int) {
    @is_refused = false
    match @held {
      none => if picked > 0 { @held = picked }
      some(version) if version == picked => @held = none
      some(version) if tree.with_parent(version, picked) is none => @is_refused = true
      some(version) => {
        @held = none
        on.choose(Choice { version, parent: picked })
      }
    }
  }

  <div class="canvas">
    <TreeDrawing tree={tree} texts={texts} held={@held} on.pick={pick(value)}/>
    <p class="hint" class.danger={@is_refused} role="status">
      match @held {
        none => "Pick a copy, then the version that it came from."
        some(version)
          if @is_refused => "That would make a loop. Pick another parent for {letter(version)}."
        some(version) => "Which version was {letter(version)} copied from?"
      }
    </p>
  </div>
}

view ChoiceRow(tree: Tree, texts: [Text], version: Int, edit opened: Int?, on.choose: Choice) {
  live is_open = @opened == version
  live parent = tree.parent_of(version)

  <li data-choice={letter(version)}>
    <div class="choice">
      <Seal version={version}/>
      <span class="muted">"came from"</span>
      <select
        aria-label="Parent of {letter(version)}"
        value={@parent}
        on.change={on.choose(Choice { version, parent: value })}
      >
        <option value="">"Choose…"</option>
        for other in 0..tree.size() if other != version {
          is_loop = tree.with_parent(version, other) is none
          <option value={other} disabled={is_loop}>
            if is_loop { "{called(other)} (a loop)" } else { "{called(other)}" }
          </option>
        }
      </select>
      if @parent is not none {
        <button
          class="cost ghost small"
          aria-expanded={@is_open}
          on.click={@opened = if @is_open { none } else { version }}
        >
          {tree.link_cost(texts, version).with_noun("change", "changes")}
        </button>
      }
    </div>
    if @is_open and @parent is some(parent) {
      <Changes steps={collation.changes(texts, parent, version)}/>
    }
  </li>
}
