// What a sound change would do, worked out in the page as the author types.
import ../../share/notation { formula, in_words, listed, mistake_for }
import ../../share/orders { Changes, Grammar, Phonology }
import ../../share/sounds { SoundChange, shown_form }
import ../../share/verdicts { after_edit }
import ../../src/progress { Progress }

// `replacing` is the name of the change that's being edited.
pub view ChangePreview(language: Progress, change: SoundChange, replacing: Text?) {
  // An edited change keeps its place, as it does when it's saved, or a rename would look like more.
  live edited = if replacing is none {
    language.phonology.changes + [change]
  } else {
    language.phonology.changes.map(it => if replacing == it.name { change } else { it })
  }

  <div class="preview" role="status">
    if change.shift is none and change.target.is_blank() and change.replacement.is_blank() {
      <p class="muted">"What the change does will show here as you type."</p>
    } else if mistake_for(change, language.phonology) is some(mistake) {
      <p class="muted">{mistake.message}</p>
    } else {
      <p class="formula">{formula(change)}</p>
      <p>{in_words(change, language.phonology.classes)}</p>
      <Examples language={language} change={change}/>
      if Changes.of(@edited) is some(changes) {
        <EditWarning language={language} phonology={Phonology { ..language.phonology, changes }}/>
      }
    }
  </div>
}

// The first few words that this change alters by itself.
pub view Examples(language: Progress, change: SoundChange) {
  live grammar = Grammar(Phonology { ..language.phonology, changes: [change] })
  live altered =
    language.entries.filter(it => @grammar.evolve(it.word, [0]) != @grammar.evolve(it.word, []))

  if language.entries.is_empty() { return }
  <p class="examples">
    for entry in @altered[..min(3, @altered.size)] {
      <span class="word">"*{entry.word} → {shown_form(@grammar.evolve(entry.word, [0]))}"</span>
    }
    if @altered.size > 3 { <span class="muted">"and {@altered.size - 3} more"</span> }
    if @altered.is_empty() {
      <span class="muted">"By itself, it alters none of the words."</span>
    }
  </p>
}

pub view EditWarning(language: Progress, phonology: Phonology) {
  if edit_warning(language, phonology) is some(warning) {
    <p class="alert warning">{warning}</p>
  }
}

// Says which answers would be set aside if this were saved, and which would come back.
fn edit_warning(language: Progress, phonology: Phonology) -> Text? {
  var lost = List<Text>(), regained = List<Text>()
  for at, answer in after_edit(language.answers, language.phonology, phonology) {
    if answer == language.answers[at] { continue }
    match answer.verdict {
      :set_aside(form) => lost.push("*{answer.word} → {shown_form(form)}")
      :accepted(form) => regained.push("*{answer.word} → {shown_form(form)}")
      :irregular(_) => {}
    }
  }

  var sentences = List<Text>()
  if not lost.is_empty() {
    sentences.push(
      "This would set aside {listed(lost, "and")}, which no remaining order would give."
    )
  }

  if not regained.is_empty() {
    sentences.push("This would bring back {listed(regained, "and")}.")
  }

  if sentences.is_empty() { none } else { sentences.join(" ") }
}
