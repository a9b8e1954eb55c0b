// The versions beside the tree that's being built. A narrow screen shows one at a time.
import ../../share/tree { Tree }
import ./lineup_view { LineupCard }
import ./tree_editor { Choice, TreeEditor }

table Pane | label: Str {
  versions | "The versions"
  tree     | "Build your tree"
}

// `children` goes at the foot of the tree's card.
pub view Workbench(tree: Tree, texts: [Text], on.choose: Choice, children: view()) {
  var shown = Pane.versions

  <div class="workbench">
    <div class="segmented" role="group" aria-label="Show">
      for pane in Pane.all {
        <button aria-pressed={pane == @shown} on.click={@shown = pane}>{pane.label}</button>
      }
    </div>
    <div class.is-behind={@shown != :versions}><LineupCard texts={texts}/></div>
    <div class.is-behind={@shown != :tree}>
      <TreeEditor tree={tree} texts={texts} on.choose={on.choose(value)}>children()</TreeEditor>
    </div>
  </div>
}
