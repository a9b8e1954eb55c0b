// The screen that an invitation's link opens.
import router
import ../../src/invitations
import ./layout { NarrowShell }

view JoinScreen(code: Text) at "/join/{code}" in NarrowShell {
  live invitation = await Server.invitations.open(code)

  <title>"Join {@invitation.title}"</title>
  <section class="card stack notice">
    <p class="eyebrow">"{@invitation.host} invites you to"</p>
    <h1>{@invitation.title}</h1>
    <p class="muted">
      "You'll get one look at a short passage, and write it out from memory. Then you'll all work out who copied whom."
    </p>
    <button
      class="primary"
      on.click={
        joined = await Server.invitations.accept(code)
        router.replace("/games/{joined}")
      }
    >
      if @invitation.has_joined { "Go to the game" } else { "Join the game" }
    </button>
  </section>
}
