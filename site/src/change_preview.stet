// What a sound change would do, worked out in the page as the author types.
import ../../share/notation { formula, in_words, listed, mistake_in }
import ../../share/orders { Changes, Grammar, Phonology }
import ../../share/sounds { SoundChange }
import ../../share/verdicts { reconsidered }
import ../../src/progress { Progress }
import ./parts { shown_form }

// `replacing` is the name of the change that's being edited.
pub view ChangePreview(language: Progress, change: SoundChange, replacing: Text?) {
  live others = language.phonology.changes.filter(it => replacing != it.name)

  <div class="preview" role="status">
    if change.target.is_blank() and change.replacement.is_blank() {
      <p class="muted">"What the change does will show here as you type."</p>
    } else if mistake_in(change, language.phonology.classes) is some(mistake) {
      <p class="muted">{mistake.message}</p>
    } else {
      <p class="formula">{formula(change)}</p>
      <p>{in_words(change)}</p>
      <Examples language={language} change={change}/>
      if Changes.of(@others + [change]) is some(changes) {
        <SetAsideWarning
          language={language}
          phonology={Phonology { ..language.phonology, changes }}
        />
      }
    }
  </div>
}

// The first few words that this change alters by itself.
pub view Examples(language: Progress, change: SoundChange) {
  live grammar = Grammar(Phonology { ..language.phonology, changes: [change] })
  live altered = language.entries.filter(it => @grammar.evolve(it.word, [0]) != it.word)

  if language.entries.is_empty() { return }
  <p class="examples">
    for entry in @altered[..min(3, @altered.size)] {
      <span class="word">"*{entry.word} → {shown_form(@grammar.evolve(entry.word, [0]))}"</span>
    }
    if @altered.size > 3 { <span class="muted">"and {@altered.size - 3} more"</span> }
    if @altered.is_empty() {
      <span class="muted">"By itself, it alters none of the words."</span>
    }
  </p>
}

pub view SetAsideWarning(language: Progress, phonology: Phonology) {
  if set_aside_warning(language, phonology) is some(warning) {
    <p class="alert warning">{warning}</p>
  }
}

pub fn set_aside_warning(language: Progress, phonology: Phonology) -> Text? {
  var lost = List<Text>()
  for at, answer in reconsidered(language.answers, Grammar(phonology)) {
    if answer.verdict is :set_aside(form) and answer != language.answers[at] {
      lost.push("*{answer.word} → {shown_form(form)}")
    }
  }

  if lost.is_empty() { return none }
  "This would set aside {listed(lost, "and")}, which no remaining order would give."
}
