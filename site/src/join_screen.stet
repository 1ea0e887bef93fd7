// Where an invitation link leads.
import router
import ../../src/collaborators
import ./layout { FormShell }

view JoinScreen(id: Text, code: Text) at "/join/{id}/{code}" in FormShell {
  live invited = await Server.collaborators.invitation(id, code)

  <title>"An invitation"</title>
  <div class="card stack">
    <p class="eyebrow">"An invitation from {@invited.author}"</p>
    <h1 class="headword">{@invited.language}</h1>
    if @invited.has_joined {
      <p>"You already work on this language."</p>
      <a class="button primary" href="/languages/{id}">"Open it"</a>
    } else {
      <p>
        "Help find the order of its sound changes. You'll be able to read each word's history, and suggest words to test."
      </p>
      <button
        class="primary"
        on.click={
          await Server.collaborators.accept(id, code)
          router.replace("/languages/{id}")
        }
      >
        "Join as a collaborator"
      </button>
    }
  </div>
}
