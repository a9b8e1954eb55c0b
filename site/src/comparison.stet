// The true tree, with a proposed one beside it.
import ../../share/standings { Marks }
import ../../share/tree { Tree }
import ./tree_drawing { TreeDrawing }

pub data Proposal { heading: Text, tree: Tree, marks: Marks }

pub view Comparison(truth: Tree, texts: [Text], names: [Text], proposal: read Proposal?) {
  <div class="comparison" class.crowded={texts.size > 12}>
    <section class="card stack" id="true-tree">
      <hgroup>
        <h2>"The true tree"</h2>
        <p>"Score {truth.score(texts)}"</p>
      </hgroup>
      <TreeDrawing tree={truth} texts={texts} names={names}/>
    </section>
    if proposal is some(proposed) {
      <section class="card stack" id="proposed-tree">
        <hgroup>
          <h2>{proposed.heading}</h2>
          <p>{summary(proposed.marks, truth)}</p>
        </hgroup>
        <TreeDrawing tree={proposed.tree} texts={texts} names={names} truth={truth}/>
      </section>
    }
  </div>
}

pub fn summary(marks: Marks, truth: Tree) -> Text {
  score = if marks.score is some(it) { "Score {it}" } else { "Unfinished" }
  "{score}, with {marks.right} of {truth.size() - 1} parents right"
}
