// Who is in a game, and how to bring in more.
import avatar { Avatar }
import browser
import icons { Icon }
import widgets/toasts
import ../../share/codes
import ../../src/overview { Person, Progress }

pub view InviteCard(code: Str) {
  fn copy_link() {
    if await Clipboard.write("{window.origin}/join/{code}") {
      toasts.show("The link is ready to paste.", kind: :success)
    } else {
      toasts.show("Your browser wouldn't copy the link. Send the code instead.", kind: :error)
    }
  }

  <section class="card stack invite">
    <h2 class="eyebrow">"Join with the code"</h2>
    <p class="code">{codes.written(code)}</p>
    <button on.click={await copy_link()}><Icon name={icons.link}/>"Copy a link"</button>
  </section>
}

pub view PeopleCard(people: [Person]) {
  <section class="card stack">
    <h2 class="eyebrow">"In this game"</h2>
    <ul class="people">
      for i, person in people key i {
        <li>
          <Avatar name={person.name}/>
          <span class="name">
            {person.name}
            if person.is_you { <span class="muted">" (you)"</span> }
          </span>
          if person.is_host { <span class="badge">"Host"</span> }
          if person.is_setter and not person.is_host { <span class="badge">"Setter"</span> }
          if person.progress is some(progress) { <ProgressBadge progress={progress}/> }
        </li>
      }
    </ul>
  </section>
}

view ProgressBadge(progress: Progress) {
  match progress {
    :waiting => <span class="badge">"Waiting"</span>
    :working => <span class="badge warning">"At work"</span>
    :done => <span class="badge success">"Done"</span>
  }
}
