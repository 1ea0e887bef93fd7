// A form that shows how a word would divide the orders, before it's suggested or added.
import calls
import widgets/toasts
import ../../share/ideas
import ../../share/orders { Grammar }
import ../../share/sounds { shown_form }
import ../../share/typed_text { read_spelling, spelling_advice }
import ../../share/vocabulary { Meaning }
import ../../src/progress { Progress }
import ../../src/suggestions { Note }
import ../../src/words
import ./layout { Field }
import ./parts { count_orders }

pub view TestWordForm(language: Progress) {
  var typed = ""
  live spelling = read_spelling(@typed, language.apostrophes)

  fn send(meaning: Meaning, note: Note = "") {
    word = @spelling else fail calls.invalid(spelling_advice(@typed, language.apostrophes))
    if language.is_author {
      await Server.words.add_one(language.id, word, meaning)
      toasts.show("*{word} has been added to the words.", kind: :success)
    } else {
      await Server.suggestions.suggest(language.id, word, meaning, note)
    }
  }

  <form
    class="card"
    on.submit={
      await send(form)
      @typed = ""
      form.reset()
    }
  >
    <h2>"Try a word"</h2>
    <Field
      label="Old word"
      value={edit @typed}
      required
      autocomplete="off"
      autocapitalize="off"
      spellcheck="false"
    />
    if language.orders.size > 1 {
      <Ideas
        key={"{language.revision} {language.orders.size}"}
        language={language}
        on.pick={@typed = value}
      />
    }
    <div class="preview" role="status">
      if @spelling is some(word) {
        <WordForms language={language} word={word}/>
      } else if @typed.is_blank() {
        <p class="muted">"Type a word to see what the remaining orders make of it."</p>
      } else {
        <p class="muted">{spelling_advice(@typed, language.apostrophes)}</p>
      }
    </div>
    <Field label="Meaning (optional)" name="meaning" autocomplete="off"/>
    if language.is_author {
      <input type="hidden" name="note" value=""/>
      <button class="primary">"Add to the words"</button>
    } else {
      <Field label="Note for the author (optional)" name="note" autocomplete="off"/>
      <button class="primary">"Suggest it"</button>
    }
  </form>
}

view Ideas(language: Progress, on.pick: Text) {
  var found: List<Text>? = none

  <div class="row ideas">
    if @found is some(found) {
      for idea in found {
        <button type="button" class="small" on.click={on.pick(idea)}>"*{idea}"</button>
      }
      if found.is_empty() {
        <small class="muted">
          "The search found nothing close to the existing words. The changes that are left may never affect each other."
        </small>
      }
    } else {
      <button
        type="button"
        class="link"
        on.click={
          @found =
            ideas.find(language.phonology, language.orders, language.entries.map(it => it.word))
        }
      >
        "Find words that would tell the orders apart"
      </button>
    }
  </div>
}

pub view WordForms(language: Progress, word: Text) {
  live branches = Grammar(language.phonology).branches(word, language.orders)

  <div class="word-forms">
    if @branches.size > 1 {
      <p class="status success">"It tells the orders apart"</p>
    } else {
      <p class="status">"Every remaining order agrees"</p>
    }
    <p class="examples">
      for branch in @branches {
        <span>
          <strong class="word">{shown_form(branch.form)}</strong>
          <small class="muted">" in {count_orders(branch.orders.size)}"</small>
        </span>
      }
    </p>
  </div>
}
