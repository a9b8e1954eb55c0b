// The versions on one side, and the player's own tree on the other.
import ../../share/tree { Tree }
import ../../src/guessing
import ../../src/overview { Board, Overview }
import ./people_panel { InviteCard, PeopleCard }
import ./tree_editor { Choice }
import ./workbench { Workbench }

pub view Guessing(game: Overview, board: Board) {
  live texts = board.texts

  // A choice shows at once, and goes back by itself if it can't be saved.
  live unsaved = Server.guessing.choose_parent.pending
    .filter(call => call.args.code == game.code and call.args.round == game.round)
    .map(call => Choice { version: call.args.version, parent: call.args.parent })
  live tree = with_choices(board.tree, @unsaved)

  if board.was_cut_off {
    <p class="alert warning">
      "The setter ended the copying before your copy was in, so it isn't among these. You can still propose a tree."
    </p>
  }
  <p class="muted">
    "Mistakes are handed down, so copies that share one are probably kin. Give every copy a parent. Whoever gets the most right wins, and the lower score breaks a tie."
  </p>
  <Workbench
    tree={@tree}
    texts={@texts}
    on.choose={Server.guessing.choose_parent(game.code, game.round, value.version, value.parent)}
  >
    <Finish
      code={game.code}
      round={game.round}
      unplaced={@tree.unplaced()}
      is_done={board.is_done}
    />
  </Workbench>
  <div class="with-sidebar wide-sidebar">
    <PeopleCard people={game.people}/>
    <InviteCard code={game.code}/>
  </div>
}

fn with_choices(saved: Tree, choices: [Choice]) -> Tree {
  var tree = saved
  for choice in choices {
    tree = tree.with_parent(choice.version, choice.parent) else tree
  }

  tree
}

view Finish(code: Str, round: Int, unplaced: Int, is_done: Bool) {
  if is_done {
    <p class="alert success" role="status">
      "Your tree is in. You can change it until the reveal."
    </p>
  } else {
    <div class="row">
      <small class="muted">
        if unplaced > 0 {
          "{unplaced.with_noun("copy needs", "copies need")} a parent."
        } else {
          "Your choices are saved as you go."
        }
      </small>
      <button
        class="primary end"
        disabled={unplaced > 0}
        on.click={await Server.guessing.finish(code, round)}
      >
        "I'm done"
      </button>
    </div>
  }
}
