// One word, with its history and the author's answer.
import calls
import editing { Draft }
import router
import widgets/dialog
import ../../share/orders { Grammar }
import ../../share/verdicts { Answer }
import ../../src/progress { Entry, Progress }
import ../../src/words
import ./answer_list { TakeBackButton }
import ./choices { Choices }
import ./language_layout { LanguageLayout }
import ./layout { DialogButtons, Field, FormDialog }
import ./standings { StandingBadge, explanation, standing_of }
import ./word_history { WordHistory }

// The order is kept in the address, so that a link shows a collaborator the same history.
view WordScreen(
  id: Text,
  word: Text,
  edit order: Text = "",
) at "/languages/{id}/words/{word}" in LanguageLayout {
  live language = await Server.progress.of(id)
  live found = @language.entries.first_where(it => it.word == word)
  live branches = Grammar(@language.phonology).branches(word, @language.orders)
  var editing: Entry? = none  // Its card goes if it's removed, but its editor stays.

  <title>"*{word}"</title>
  if @found is some(entry) {
    <div class="with-aside aside-first">
      <WordCard language={@language} entry={entry} on.edit={@editing = entry}/>
      <div class="stack">
        <WordHistory
          phonology={@language.phonology}
          word={word}
          branches={@branches}
          wanted={edit @order}
        />
        if @language.is_author and entry.verdict is none | some(:set_aside(_)) {
          <div class="card stack">
            <h2>
              if @branches.size > 1 { "Pick its form" } else { "Fix its form, if you like" }
            </h2>
            <Choices
              language={@language}
              word={word}
              branches={@branches}
              on.answered={Window.focus("standing")}
            />
          </div>
        }
      </div>
    </div>
  } else {
    <p class="empty">"*{word} isn't one of this language's words."</p>
  }
  if @editing is some(opened) {
    <MeaningEditor id={id} entry={@found else opened} on.close={@editing = none}/>
  }
}

view WordCard(language: Progress, entry: Entry, on.edit) {
  live decision = calls.deciding_on(entry.verdict)

  fn remove() {
    detail: Str = if entry.verdict is none { "" } else { "Your answer for it goes too." }
    if await dialog.confirm(
      "Remove *{entry.word}?",
      detail: detail,
      accept: "Remove",
      is_destructive: true,
    ) {
      await Server.words.remove(language.id, entry.word, @decision.seen)
      router.push("/languages/{language.id}/words")
    }
  }

  <div class="card stack">
    <div>
      <h2 class="headword">"*{entry.word}"</h2>
      if not entry.meaning.is_blank() { <p class="word">"‘{entry.meaning}’"</p> }
    </div>
    <p><StandingBadge standing={standing_of(entry)}/></p>
    <p id="standing" tabindex="-1">{explanation(entry)}</p>
    if entry.suggested_by is some(name) { <p class="muted">"Suggested by {name}"</p> }
    if language.is_author {
      <div class="row">
        if entry.verdict is some(verdict) {
          <TakeBackButton id={language.id} answer={Answer { word: entry.word, verdict }}/>
        }
        <button class="small" on.click={on.edit()}>"Edit meaning"</button>
        <button class="small" on.click={await remove()}>"Remove word"</button>
      </div>
    }
  </div>
}

view MeaningEditor(id: Text, entry: Entry, on.close) {
  var draft = Draft.of(entry.meaning)

  <FormDialog aria-label="Edit a meaning" on.close={on.close()}>
    <form
      edits={edit @draft}
      key={entry.word}
      on.submit={
        await Server.words.set_meaning(id, entry.word, form)
        await on.close()
      }
    >
      <h2>"What does *{entry.word} mean?"</h2>
      <Field label="Meaning" value={edit @draft} autofocus autocomplete="off"/>
      <DialogButtons label="Save" on.cancel={on.close()}/>
    </form>
  </FormDialog>
}
