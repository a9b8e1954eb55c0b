// Each version with its author, and the changes that they made to what they were shown.
import ../../share/tree { Tree }
import ./changes { Changes }
import ./collation
import ./manuscript { Manuscript }
import ./seals { Seal, letter }

pub view Descent(truth: Tree, texts: [Text], names: [Text]) {
  <section class="card stack">
    <h2>"How the passage came down"</h2>
    <ol class="descent">
      for version in line_from(truth, 0) {
        <li data-descent={letter(version)}>
          <Seal version={version}/>
          <div>
            if truth.parent_of(version) is some(parent) {
              steps = collation.changes(texts, parent, version)
              source = if parent == 0 {
                "the original"
              } else {
                "{names[parent]} ({letter(parent)})"
              }
              changes = steps.size.with_noun("change", "changes")
              <p class="byline">
                <strong>{names[version]}</strong>" copied {source}, with {changes}"
              </p>
              <Manuscript text={texts[version]} class="version"/>
              <Changes steps={steps}/>
            } else {
              <p class="byline"><strong>{names[version]}</strong>" set the original"</p>
              <Manuscript text={texts[version]} class="version"/>
            }
          </div>
        </li>
      }
    </ol>
  </section>
}

// A version and then its descendants, so that each copy comes after its parent.
fn line_from(truth: Tree, version: Int) -> List<Int> {
  var line: List<Int> = [version]
  for child in 1..truth.size() {
    if truth.parent_of(child) == version { line.append(line_from(truth, child)) }
  }

  line
}

expect line_from(Tree { parents: [none, 3, 0, 0, 2] }, 0) == [0, 2, 4, 3, 1]
