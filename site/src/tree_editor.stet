// Where a player builds their tree, on the drawing or in the list below it.
import ../../share/edits
import ../../share/tree { Tree }
import ../../share/words { keys_of }
import ./changes { Changes }
import ./seals { Seal, called, letter }
import ./tree_drawing { TreeDrawing }

pub data Choice { version: Int, parent: Int? }

// `children` is what to offer below the list.
pub view TreeEditor(tree: Tree, texts: [Text], on.choose: Choice, children: view()) {
  <section class="card stack editor">
    <div class="row">
      <h2>"Your tree"</h2>
      <p
        class="score end"
        data-tip="The fewest words inserted, deleted or replaced along your links"
      >
        if tree.unplaced() > 0 { "Score so far " } else { "Score " }
        <strong>"{tree.score(texts)}"</strong>
      </p>
    </div>
    <Canvas tree={tree} texts={texts} on.choose={on.choose(value)}/>
    <ul class="choices">
      for version in 1..tree.size() {
        <ChoiceRow tree={tree} texts={texts} version={version} on.choose={on.choose(value)}/>
      }
    </ul>
    children()
  </section>
}

view Canvas(tree: Tree, texts: [Text], on.choose: Choice) {
  var held: Int? = none
  var is_refused = false

  fn pick(picked: Int) {
    @is_refused = false
    match @held {
      none => if picked > 0 { @held = picked }
      some(version) if version == picked => @held = none
      some(version) if tree.with_parent(version, picked) is none => @is_refused = true
      some(version) => {
        @held = none
        on.choose(Choice { version, parent: picked })
      }
    }
  }

  <div class="canvas">
    <TreeDrawing tree={tree} texts={texts} held={@held} on.pick={pick(value)}/>
    <p class="hint" class.danger={@is_refused} role="status">
      match @held {
        none => "Pick a copy, then the version that it came from."
        some(version)
          if @is_refused => "That would make a loop. Pick another parent for {letter(version)}."
        some(version) => "Which version was {letter(version)} copied from?"
      }
    </p>
  </div>
}

view ChoiceRow(tree: Tree, texts: [Text], version: Int, on.choose: Choice) {
  live parent = tree.parent_of(version)
  live steps = @parent.map(it => edits.steps(keys_of(texts[it]), keys_of(texts[version])))

  <li data-choice={letter(version)}>
    <div class="choice">
      <Seal version={version}/>
      <span class="muted">"came from"</span>
      <select
        aria-label="Parent of {letter(version)}"
        value={@parent}
        on.change={on.choose(Choice { version, parent: value })}
      >
        <option value="">"…"</option>
        for other in 0..tree.size() if other != version {
          is_loop = tree.with_parent(version, other) is none
          <option value={other} disabled={is_loop}>
            if is_loop { "{called(other)} (a loop)" } else { "{called(other)}" }
          </option>
        }
      </select>
      if @steps is some(steps) {
        <span class="cost">
          {steps.count(step => step.is_change()).with_noun("change", "changes")}
        </span>
      }
    </div>
    if @steps is some(steps) { <Changes steps={steps}/> }
  </li>
}
