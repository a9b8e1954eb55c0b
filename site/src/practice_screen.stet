// A puzzle to try alone, with no account. Nothing here reaches the server.
import ../../share/standings
import ../../share/tree { Tree }
import ./comparison { Comparison, Proposal }
import ./descent { Descent }
import ./layout { Brand, Layout }
import ./workbench { Workbench }

const texts: List<Text> = [
  "The miller's daughter kept three white doves in a wicker cage, and every Sunday she let the youngest fly twice around the church.",
  "The baker's daughter kept three white pigeons in a cage, and each Sunday she let the youngest fly twice around the church.",
  "The miller's daughter had three white doves in a wicker basket, and every Sunday she let the youngest fly twice around the tower.",
  "The baker's daughter kept three pigeons in a cage, and each Sunday she let the smallest fly twice around the old church.",
  "The miller's daughter kept three white pigeons in a wicker cage, and each Sunday she let the youngest fly twice around the church.",
  "The miller's wife kept three white pigeons in a wicker cage, and each Sunday she let the youngest fly around the church.",
]

const names: List<Text> = ["Hild", "Odo", "Guda", "Wulfstan", "Ende", "Rufillus"]
const truth = Tree { parents: [none, 4, 0, 1, 0, 4] }

view PracticeScreen() at "/practice" in Layout {
  var proposed = Tree.blank(texts.size)
  var is_revealed = false

  <title>"A practice puzzle"</title>
  <div class="shell">
    <header><Brand/><a class="end" href="/">"Play"</a></header>
    <main class="flow game">
      <header>
        <hgroup>
          <h1>"A practice puzzle"</h1>
          <p>
            "Five scribes each copied the original, Ω, or another's copy. A copy keeps its parent's mistakes and adds its own. Who copied whom?"
          </p>
        </hgroup>
        if @is_revealed { <a class="button primary" href="/">"Play with friends"</a> }
      </header>
      if @is_revealed {
        proposal = Proposal {
          heading: "Your tree",
          tree: @proposed,
          marks: standings.mark(@proposed, truth, texts),
        }
        <Comparison truth={truth} texts={texts} names={names} proposal={proposal}/>
        <Descent truth={truth} texts={texts} names={names}/>
      } else {
        <Workbench
          tree={@proposed}
          texts={texts}
          on.choose={@proposed = @proposed.with_parent(value.version, value.parent) else @proposed}
        >
          <button
            class="primary"
            disabled={@proposed.unplaced() > 0}
            on.click={@is_revealed = true}
          >
            "Reveal the true tree"
          </button>
        </Workbench>
      }
    </main>
  </div>
}
