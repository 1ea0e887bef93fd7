// A language's first screen, with the next question and what the answers have shown so far.
import ../../share/orders { open_pairs }
import ../../share/sounds { shown_form }
import ../../src/progress { Progress, Question }
import ./answer_list { LatestAnswers, SetAsideNotice }
import ./choices { Choices }
import ./chronology { Chronology }
import ./language_layout { LanguageLayout }
import ./parts { ChangePair, OrderChips, count_orders }

view WorkshopScreen(id: Text) at "/languages/{id}" in LanguageLayout {
  live language = await Server.progress.of(id)

  <title>"Workshop"</title>
  if @language.phonology.changes.size < 2 or @language.entries.is_empty() {
    <GettingStarted language={@language}/>
    return
  }
  <SetAsideNotice language={@language}/>
  <div class="with-aside">
    <div class="stack">
      <Stage language={@language}/>
      <LatestAnswers language={@language}/>
    </div>
    <Chronology phonology={@language.phonology} orders={@language.orders}/>
  </div>
}

// After an answer the focus goes to the next "prompt", which also scrolls that into view.
view Stage(language: Progress) {
  <div class="card stack stage">
    if language.question is some(question) {
      <QuestionView key={question.entry.word} language={language} question={question}/>
    } else if language.orders.size == 1 {
      <OrderFound language={language}/>
    } else {
      <NothingToAsk language={language}/>
    }
  </div>
}

view QuestionView(language: Progress, question: Question) {
  live entry = question.entry

  <div id="prompt" tabindex="-1" class="prompt">
    <p class="eyebrow">"What did this word become?"</p>
    <h2 class="headword">"*{@entry.word}"</h2>
    if not @entry.meaning.is_blank() { <p class="word">"‘{@entry.meaning}’"</p> }
    <p class="muted">
      "It divides the {language.orders.size} orders best: any form leaves at most {count_orders(@entry.worst_case)}."
    </p>
    if @entry.verdict is some(:set_aside(form)) {
      <p class="warning">"It was {shown_form(form)} before the sound changes were edited."</p>
    }
  </div>
  <Choices
    language={language}
    word={@entry.word}
    branches={question.branches}
    on.answered={Window.focus("prompt")}
  />
}

view OrderFound(language: Progress) {
  <div id="prompt" tabindex="-1" class="prompt ending">
    <p class="eyebrow">"One order is left"</p>
    <h2>"{language.phonology.changes[language.orders[0][0]].name} came first"</h2>
    <OrderChips changes={language.phonology.changes} order={language.orders[0]}/>
    <p class="muted">
      "No other order gives all the accepted words. Every regular word now has one modern form."
    </p>
    <a class="button primary" href="/languages/{language.id}/words">"Read the modern words"</a>
  </div>
}

view NothingToAsk(language: Progress) {
  <div id="prompt" tabindex="-1" class="prompt ending">
    <p class="eyebrow">"Nothing left to ask"</p>
    <h2>"The {language.orders.size} orders agree on every regular word"</h2>
    <p class="muted">
      "These changes could have come either way round. A new word may tell, unless they never affect each other."
    </p>
    <ul class="pairs open-pairs">
      for pair in open_pairs(language.orders) key pair {
        <ChangePair changes={language.phonology.changes} pair={pair} relation="and"/>
      }
    </ul>
    <a class="button primary" href="/languages/{language.id}/suggestions">"Look for a test word"</a>
  </div>
}

view GettingStarted(language: Progress) {
  <div class="card prompt ending">
    <p class="eyebrow">"Before the first question"</p>
    <h2>"The workshop needs two sound changes and a word"</h2>
    <p class="muted">
      "So far it has {language.phonology.changes.size.with_noun("sound change", "sound changes")} and {language.entries.size.with_noun("word", "words")}."
    </p>
    if language.is_author {
      <div class="row">
        <a
          class="button"
          class.primary={language.phonology.changes.size < 2}
          href="/languages/{language.id}/changes"
        >
          "Enter sound changes"
        </a>
        <a
          class="button"
          class.primary={language.phonology.changes.size >= 2}
          href="/languages/{language.id}/words"
        >
          "Enter old words"
        </a>
      </div>
    }
  </div>
}
