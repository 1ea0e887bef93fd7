// What a sound change would do, worked out in the page as the author types.
import editing { Draft }
import ../../share/mistakes { first_mistake }
import ../../share/notation { formula, in_words, listed }
import ../../share/orders { Grammar }
import ../../share/phonology {
  ChangeField, Changes, Notation, Phonology, SoundChange, max_notation_length,
}
import ../../share/sounds { shown_form }
import ../../share/typed_text { read_change }
import ../../share/verdicts { after_edit }
import ../../src/progress { Progress }

// `replacing` is the name of the change that's being edited.
pub view ChangePreview(language: Progress, draft: Draft<SoundChange>, replacing: Text?) {
  <div class="preview" role="status">
    if typed_change(draft) is some(change) {
      <Outcome
        language={language}
        change={read_change(change, language.apostrophes)}
        replacing={replacing}
      />
    } else {
      for field in ChangeField.all if part_of(draft, field).value() is none {
        <p class="muted">"{field.label} is over {max_notation_length} characters."</p>
      }
    }
  </div>
}

// This is none while a field is too long to be a Notation. The preview doesn't wait for a name.
fn typed_change(draft: Draft<SoundChange>) -> SoundChange? {
  var change = SoundChange { name: "Unsaved", target: "", replacement: "" }
  change.shift = draft.shift.value()
  for field in ChangeField.all { change.text_in(field) = try part_of(draft, field).value() }
  change
}

// This is to a draft what `text_in` is to a change.
pub fn part_of(draft: Draft<SoundChange>, field: ChangeField) -> edit Draft<Notation> {
  match field {
    :target => draft.target
    :replacement => draft.replacement
    :preceded_by => draft.preceded_by
    :followed_by => draft.followed_by
  }
}

view Outcome(language: Progress, change: SoundChange, replacing: Text?) {
  // An edited change keeps its place, as it does when it's saved, or a rename would look like more.
  live edited = if replacing is none {
    language.phonology.changes + [change]
  } else {
    language.phonology.changes.map(it => if replacing == it.name { change } else { it })
  }

  if change.shift is none and change.target.is_blank() and change.replacement.is_blank() {
    <p class="muted">"What the change does will show here as you type."</p>
  } else if first_mistake(change, language.phonology) is some(mistake) {
    <p class="muted">{mistake.message}</p>
  } else {
    <p class="formula">{formula(change)}</p>
    <p>{in_words(change, language.phonology.classes)}</p>
    <Examples language={language} change={change}/>
    if Changes.of(@edited) is some(changes) {
      <EditWarning language={language} phonology={Phonology { ..language.phonology, changes }}/>
    }
  }
}

// The first few words that this change alters by itself.
pub view Examples(language: Progress, change: SoundChange) {
  live grammar = Grammar(Phonology { ..language.phonology, changes: [change] })
  live altered =
    language.entries.filter(it => @grammar.evolve(it.word, [0]) != @grammar.evolve(it.word, []))

  if language.entries.is_empty() { return }
  <p class="examples">
    for entry in @altered[..min(3, @altered.size)] {
      <span class="word">"*{entry.word} → {shown_form(@grammar.evolve(entry.word, [0]))}"</span>
    }
    if @altered.size > 3 { <span class="muted">"and {@altered.size - 3} more"</span> }
    if @altered.is_empty() {
      <span class="muted">"By itself, it alters none of the words."</span>
    }
  </p>
}

pub view EditWarning(language: Progress, phonology: Phonology) {
  if edit_warning(language, phonology) is some(warning) {
    <p class="alert warning">{warning}</p>
  }
}

// Says which answers would be set aside if this were saved, and which would come back.
fn edit_warning(language: Progress, phonology: Phonology) -> Text? {
  var lost = List<Text>(), regained = List<Text>()
  for at, answer in after_edit(language.answers, language.phonology, phonology) {
    if answer == language.answers[at] { continue }
    match answer.verdict {
      :set_aside(form) => lost.push("*{answer.word} → {shown_form(form)}")
      :accepted(form) => regained.push("*{answer.word} → {shown_form(form)}")
      :irregular(_) => {}
    }
  }

  var sentences = List<Text>()
  if not lost.is_empty() {
    sentences.push(
      "This would set aside {listed(lost, "and")}, which no remaining order would give."
    )
  }

  if not regained.is_empty() {
    sentences.push("This would bring back {listed(regained, "and")}.")
  }

  if sentences.is_empty() { none } else { sentences.join(" ") }
}
