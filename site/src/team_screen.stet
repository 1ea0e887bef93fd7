// Who works on a language, and the link that invites more.
import avatar { Avatar }
import browser { window }
import router
import widgets/dialog
import widgets/relative_time { RelativeTime }
import widgets/toasts
import ../../src/collaborators { Collaborator }
import ../../src/languages
import ./language_layout { LanguageLayout }

view TeamScreen(id: Text) at "/languages/{id}/collaborators" in LanguageLayout {
  live summary = await Server.languages.summary(id)
  live team = await Server.collaborators.team(id)

  fn leave() {
    if await dialog.confirm(
      "Leave {@summary.details.name}?",
      detail: "You'll need an invitation link to come back.",
      accept: "Leave",
      is_destructive: true,
    ) {
      await Server.collaborators.leave(id)
      router.push("/")
    }
  }

  <title>"Collaborators"</title>
  <div class="with-aside">
    <div class="card stack">
      <h2>"Who can see this language"</h2>
      <ul class="list team">
        <li>
          <Avatar name={@summary.author}/>
          <div><strong>{@summary.author}</strong><small>"The author"</small></div>
        </li>
        for person in @team.collaborators {
          <CollaboratorRow id={id} person={person} may_remove={@team.is_author}/>
        }
      </ul>
    </div>
    <aside class="card stack">
      <h2>
        if @team.is_author { "Invite collaborators" } else { "You're a collaborator" }
      </h2>
      <p class="muted">
        "Collaborators read every word's history and suggest test words. Only the author chooses forms."
      </p>
      if @team.is_author {
        <InvitationLink id={id} code={@team.code}/>
      } else {
        <button on.click={await leave()}>"Leave this language"</button>
      }
    </aside>
  </div>
}

view CollaboratorRow(id: Text, person: Collaborator, may_remove: Bool) {
  fn remove() {
    if await dialog.confirm(
      "Remove {person.name}?",
      detail: "This also turns off the invitation link, so that they can't come back by it.",
      accept: "Remove",
      is_destructive: true,
    ) {
      await Server.collaborators.remove(id, person.id)
    }
  }

  <li>
    <Avatar name={person.name}/>
    <div>
      <strong>{person.name}</strong>
      <small>"Joined " <RelativeTime at={person.joined} is_past={true}/></small>
    </div>
    if may_remove {
      <button class="small" aria-label="Remove {person.name}" on.click={await remove()}>
        "Remove"
      </button>
    }
  </li>
}

view InvitationLink(id: Text, code: Text?) {
  var origin = ""

  task find_origin { @origin = window.origin }

  if code is some(secret) {
    link: Text = "{@origin}/join/{id}/{secret}"
    <label>
      "Invitation link"
      <input readonly value={link}/>
    </label>
    <small class="muted">"Anyone who has it can join, until you turn it off."</small>
    <div class="row">
      <button
        class="primary"
        on.click={
          if await Clipboard.write(link) {
            toasts.show("The link has been copied.", kind: :success)
          } else {
            toasts.show(
              "The browser wouldn't copy it. Select the link and copy it by hand.",
              kind: :error,
            )
          }
        }
      >
        "Copy link"
      </button>
      <button on.click={await Server.collaborators.close_link(id)}>"Turn it off"</button>
    </div>
  } else {
    <button class="primary" on.click={await Server.collaborators.open_link(id)}>
      "Make an invitation link"
    </button>
  }
}
