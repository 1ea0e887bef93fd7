// Trying out test words, and the ones that have been suggested.
import ../../src/progress { Progress }
import ../../src/suggestions { Listed }
import ./language_layout { LanguageLayout }
import ./test_word_form { TestWordForm, WordForms }

view SuggestionsScreen(id: Text) at "/languages/{id}/suggestions" in LanguageLayout {
  live language = await Server.progress.of(id)
  live suggested = await Server.suggestions.list(id)

  <title>"Test words"</title>
  <div class="with-aside aside-first">
    <TestWordForm language={@language}/>
    <div class="stack">
      <h2>"Suggested by collaborators"</h2>
      if @suggested.is_empty() {
        <p class="empty">
          "None are waiting. A good test word is one that the remaining orders disagree on."
        </p>
      }
      for suggestion in @suggested.sorted_by(it => it.is_declined) {
        <SuggestionCard language={@language} suggestion={suggestion}/>
      }
    </div>
  </div>
}

view SuggestionCard(language: Progress, suggestion: Listed) {
  live word = suggestion.word

  <article class="card suggestion">
    <div class="row">
      <h3 class="formula">"*{@word}"</h3>
      if not suggestion.meaning.is_blank() { <span class="word">"‘{suggestion.meaning}’"</span> }
      if suggestion.is_declined { <span class="badge">"Declined"</span> }
      <small class="muted end">"From {suggestion.suggested_by}"</small>
    </div>
    if not suggestion.note.is_blank() { <p>"“{suggestion.note}”"</p> }
    <div class="row">
      <WordForms language={language} word={@word}/>
      <div class="row end">
        <SuggestionButtons id={language.id} is_author={language.is_author} suggestion={suggestion}/>
      </div>
    </div>
  </article>
}

view SuggestionButtons(id: Text, is_author: Bool, suggestion: Listed) {
  if suggestion.is_mine {
    <button
      aria-label="Withdraw *{suggestion.word}"
      on.click={await Server.suggestions.withdraw(id, suggestion.id)}
    >
      "Withdraw"
    </button>
  }
  if is_author and not suggestion.is_declined {
    <button
      class="ghost"
      aria-label="Decline *{suggestion.word}"
      on.click={await Server.suggestions.decline(id, suggestion.id)}
    >
      "Decline"
    </button>
  }
  if is_author {
    <button
      aria-label="Add *{suggestion.word}"
      on.click={await Server.suggestions.adopt(id, suggestion.id)}
    >
      "Add"
    </button>
  }
}
