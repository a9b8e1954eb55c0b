// What comes between two rounds: the host's choice of a setter, and the wait for their passage.
import widgets/dialog
import ../../share/limits
import ../../src/rounds { NextSetter, Schedule, SetterChoice }
import ./people_panel { InviteCard }

pub view NextRound(code: Str, schedule: Schedule) {
  live round = schedule.rounds.size + 1

  if schedule.next_setter is some(setter) {
    <div class="with-sidebar next-round">
      <Waiting code={code} round={@round} setter={setter} choice={schedule.choice}/>
      <InviteCard code={code}/>
    </div>
  } else if schedule.choice is some(choice) {
    <div class="row">
      <ChooseButton key={@round} code={code} round={@round} choice={choice} class="primary">
        "Play another round"
      </ChooseButton>
    </div>
  } else if schedule.rounds.get(limits.max_rounds - 1)?.phase is some(:revealed | :called_off) {
    <p class="alert">"This game has had all its rounds."</p>
  }
}

view Waiting(code: Str, round: Int, setter: NextSetter, choice: SetterChoice?) {
  <section class="card stack">
    <h2 role="status">"Waiting for {setter.name} to set round {round}"</h2>
    <p class="muted">"Everyone here will be in it, and newcomers can join with the code."</p>
    <div class="row">
      if setter.is_you {
        <a class="button primary" href="/games/{code}/rounds/{round}/set">"Set round {round}"</a>
      }
      if choice is some(offer) {
        <ChooseButton key={round} code={code} round={round} choice={offer}>
          "Change the setter"
        </ChooseButton>
        <button class="ghost" on.click={await Server.rounds.choose_setter(code, round, none)}>
          "Withdraw the choice"
        </button>
      }
    </div>
  </section>
}

view ChooseButton(code: Str, round: Int, choice: SetterChoice, children: view(), ...button) {
  var is_choosing = false

  <button ... on.click={@is_choosing = true}>children()</button>
  if @is_choosing {
    <dialog.Dialog aria-label="Choose a setter" on.close={@is_choosing = false}>
      // allow(unchecked-edit): only the host chooses, and the call names its round.
      <form
        on.submit={
          await Server.rounds.choose_setter(code, round, form)
          @is_choosing = false
        }
      >
        <h2>"Who sets round {round}?"</h2>
        <p class="muted">"The setter gives the passage, ends the copying and reveals the tree."</p>
        <label>
          "Setter"
          <select name="setter_id" value={choice.offered_id}>
            for candidate in choice.candidates {
              <option value={candidate.id}>{candidate.name}</option>
            }
          </select>
        </label>
        <footer>
          <button type="button" on.click={@is_choosing = false}>"Cancel"</button>
          <button class="primary">"Confirm"</button>
        </footer>
      </form>
    </dialog.Dialog>
  }
}
