// The languages that someone writes or helps with.
import icons { Icon }
import router
import widgets/dialog
import ../../src/languages { Summary }
import ./layout { DialogButtons, Field, Shell }

view HomeScreen() at "/" in Shell {
  live summaries = await Server.languages.list()
  var is_starting = false

  <main class="flow">
    <header>
      <h1>"Your languages"</h1>
      <button class="primary" on.click={@is_starting = true}>
        <Icon name={icons.plus}/>
        "New language"
      </button>
    </header>
    <ul class="tiles">
      for summary in @summaries { <LanguageCard summary={summary}/> }
    </ul>
  </main>
  if @is_starting { <NewLanguageDialog on.close={@is_starting = false}/> }
}

view LanguageCard(summary: Summary) {
  <li class="card stack language-card">
    <h2><a href="/languages/{summary.id}">{summary.details.name}</a></h2>
    <p class="muted">{summary.details.description}</p>
  </li>
}

view NewLanguageDialog(on.close) {
  <dialog.Dialog aria-label="Start a language" on.close={on.close()}>
    <form
      on.submit={
        id = await Server.languages.start(form)
        router.push("/languages/{id}")
      }
    >
      <h2>"Start a language"</h2>
      <Field label="Name" name="name" required autofocus autocomplete="off"/>
      <Field label="Description (optional)" name="description" autocomplete="off"/>
      <DialogButtons label="Start" on.cancel={on.close()}/>
    </form>
  </dialog.Dialog>
}
