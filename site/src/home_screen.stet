// The languages that someone writes or helps with.
import icons { Icon }
import router
import ../../src/languages { Summary }
import ./layout { DialogButtons, Field, FormDialog, Shell }

view HomeScreen() at "/" in Shell {
  live summaries = await Server.languages.list()
  var is_starting = false

  <main class="flow">
    <header>
      <h1>"Your languages"</h1>
      <button
        on.click={
          id = await Server.languages.copy_sample()
          router.push("/languages/{id}")
        }
      >
        "Try the sample"
      </button>
      <button class="primary" on.click={@is_starting = true}>
        <Icon name={icons.plus}/>
        "New language"
      </button>
    </header>
    if @summaries.is_empty() { <HowItWorks/> }
    <ul class="tiles">
      for summary in @summaries { <LanguageCard summary={summary}/> }
    </ul>
  </main>
  if @is_starting { <NewLanguageDialog on.close={@is_starting = false}/> }
}

view LanguageCard(summary: Summary) {
  <li class="card language-card">
    <h2><a href="/languages/{summary.id}">{summary.details.name}</a></h2>
    <p class="muted">{summary.details.description}</p>
    <p class="row">
      <small class="counts">
        if summary.is_author { "Yours" } else { "By {summary.author}" }
        " · {summary.change_count.with_noun("change", "changes")} · {summary.word_count.with_noun("word", "words")}"
      </small>
      if summary.change_count < 2 {
        <span class="badge end">"Just begun"</span>
      } else if summary.order_count == 1 {
        <span class="badge success end">"Order found"</span>
      } else {
        <span class="badge primary end">"{summary.order_count} orders left"</span>
      }
    </p>
  </li>
}

view HowItWorks() {
  <p class="muted">
    "You have none yet. Start one, try the sample, or ask an author for her invitation link."
  </p>
  <ol class="tiles">
    <li class="card stack">
      <h2>"1. Write the past"</h2>
      <p class="muted">
        "Enter old words and up to five sound changes, such as k becoming ch before i."
      </p>
    </li>
    <li class="card stack">
      <h2>"2. Trust your ear"</h2>
      <p class="muted">
        "Different orders give different modern words. Each form that you pick rules some orders out."
      </p>
    </li>
    <li class="card stack">
      <h2>"3. Read the history"</h2>
      <p class="muted">
        "Follow each word step by step, and invite friends to suggest words that settle the rest."
      </p>
    </li>
  </ol>
}

view NewLanguageDialog(on.close) {
  <FormDialog aria-label="Start a language" on.close={on.close()}>
    <form
      on.submit={
        id = await Server.languages.start(form)
        router.push("/languages/{id}")
      }
    >
      <h2>"Start a language"</h2>
      <Field label="Name" name="name" required autofocus autocomplete="off"/>
      <Field label="Description (optional)" name="description" autocomplete="off"/>
      <DialogButtons label="Start" on.cancel={on.close()}/>
    </form>
  </FormDialog>
}
