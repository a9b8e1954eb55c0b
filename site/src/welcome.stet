// What a visitor sees: how the game goes, and the form to sign in.
import router
import ./seals { Seal }
import ./sign_in { SignInForm }

pub view Welcome() {
  <main class="welcome">
    <div class="stack pitch">
      <h1>"The Copyists' Family Tree"</h1>
      <p class="lead">
        "Copy a passage from memory. Then work out who copied whom, from the mistakes that were handed down."
      </p>
      <Example/>
      <p><a class="button" href="/practice">"Try a practice puzzle"</a></p>
    </div>
    <div class="stack">
      if router.segments().first() == "join" {
        <p class="alert">
          "You've been invited to a game. Sign in, or create an account, to join it."
        </p>
      }
      <SignInForm/>
    </div>
  </main>
}

view Example() {
  <ol class="example manuscript" aria-label="A line, its copy, and a copy of that">
    <li><Seal version={0}/><span>"Send reinforcements, we mean to advance."</span></li>
    <li>
      <Seal version={1}/><span>"Send reinforcements, we mean to "<mark>"dance"</mark>"."</span>
    </li>
    <li>
      <Seal version={2}/>
      <span>
        "Send "<mark class="new">"refreshments"</mark>", we mean to "<mark>"dance"</mark>"."
      </span>
    </li>
  </ol>
}
