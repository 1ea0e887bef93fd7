// The heading and the links that go around each of a language's screens.
import router
import ../../src/languages
import ./language_menu { LanguageMenu }
import ./layout { Shell }

pub view LanguageLayout(id: Text, children: view()) at "/languages/{id}" in Shell {
  live summary = await Server.languages.summary(id)

  <main class="flow language">
    <div class="language-heading">
      <hgroup>
        <h1>{@summary.details.name} <small>" by {@summary.author}"</small></h1>
        if not @summary.details.description.is_blank() { <p>{@summary.details.description}</p> }
      </hgroup>
      <div>
        if @summary.is_author { <LanguageMenu summary={@summary}/> }
      </div>
      <nav aria-label="This language">
        <a href="/languages/{id}" aria-current={current("")}>"Workshop"</a>
        <a href="/languages/{id}/changes" aria-current={current("changes")}>"Sound changes"</a>
        <a href="/languages/{id}/words" aria-current={current("words")}>"Words"</a>
        <a href="/languages/{id}/orders" aria-current={current("orders")}>"Orders"</a>
        <a href="/languages/{id}/suggestions" aria-current={current("suggestions")}>
          "Test words"
          if @summary.waiting_suggestions > 0 {
            <span class="badge primary">"{@summary.waiting_suggestions}"</span>
          }
        </a>
        <a href="/languages/{id}/collaborators" aria-current={current("collaborators")}>
          "Collaborators"
        </a>
      </nav>
    </div>
    children()
  </main>
}

fn current(section: Str) -> Literal? {
  if (router.segments().get(2) else "") == section { "page" } else { none }
}
