// The dialogs in which the author writes a sound change, her classes of sounds or her stress
// setting.
import calls
import editing { Draft }
import icons { Icon }
import ../../share/mistakes { change_is_gone, stress_obstacle }
import ../../share/phonology {
  ChangeField, Notation, Phonology, SoundChange, StressPattern, max_classes,
}
import ../../share/typed_text { read_class }
import ../../src/changes
import ../../src/progress { Progress }
import ./change_preview { ChangePreview, EditWarning, part_of }
import ./layout { DialogButtons, Field, FormDialog }

pub view NewChangeForm(language: Progress, on.close) {
  var draft = Draft<SoundChange>.blank()

  <FormDialog class="roomy" aria-label="New sound change" on.close={on.close()}>
    <form
      edits={edit @draft}
      key={language.id}
      on.submit={
        await Server.changes.add(language.id, form)
        await on.close()
      }
    >
      <h2>"New sound change"</h2>
      <ChangeFields language={language} draft={edit @draft} replacing={none}/>
      <DialogButtons label="Save" on.cancel={on.close()}/>
    </form>
  </FormDialog>
}

pub view ChangeEditor(language: Progress, opened: SoundChange, on.close) {
  var last_seen = opened
  var is_gone = false
  var draft = Draft.of(@last_seen)

  // Once the change has been renamed or removed, another that takes its name isn't the same one.
  task follow_change {
    run while not @is_gone
    restart on language.phonology.changes

    saved = language.phonology.changes.first_where(it => it.name == opened.name)
    if saved is some(change) { @last_seen = change } else { @is_gone = true }
  }

  <FormDialog class="roomy" aria-label="Edit a sound change" on.close={on.close()}>
    <form
      edits={edit @draft}
      key={opened.name}
      on.submit={
        if @is_gone { fail calls.invalid(change_is_gone) }
        await Server.changes.update(language.id, opened.name, form)
        await on.close()
      }
    >
      <h2>"Edit a sound change"</h2>
      <ChangeFields language={language} draft={edit @draft} replacing={opened.name}/>
      <DialogButtons label="Save" on.cancel={on.close()}/>
    </form>
  </FormDialog>
}

view ChangeFields(language: Progress, edit draft: Draft<SoundChange>, replacing: Text?) {
  // A shift hides these fields, where one that's too long would stop the form unseen.
  fn clear_misfits() {
    for field in ChangeField.all {
      if part_of(@draft, field).value() is none { part_of(edit @draft, field).set("") }
    }
  }

  <Field
    label="Name"
    value={edit @draft.name}
    placeholder="Palatalization"
    required
    autofocus
    autocomplete="off"
  />
  <div>
    <label>
      "Kind"
      <select value={edit @draft.shift} on.change={clear_misfits()}>
        <option value="">"A change of sounds"</option>
        for pattern in StressPattern.all {
          <option value={pattern.name}>"A shift of stress to {pattern.label}"</option>
        }
      </select>
    </label>
  </div>
  if @draft.shift.value() is none { <SoundFields draft={edit @draft}/> }
  <ChangePreview language={language} draft={@draft} replacing={replacing}/>
}

view SoundFields(edit draft: Draft<SoundChange>) {
  <div class="sound-fields" autocapitalize="off" spellcheck="false">
    <SoundField field={:target} part={edit @draft.target}/>
    <SoundField field={:replacement} part={edit @draft.replacement} placeholder="nothing"/>
    <SoundField field={:preceded_by} part={edit @draft.preceded_by} placeholder="anything"/>
    <SoundField field={:followed_by} part={edit @draft.followed_by} placeholder="anything"/>
  </div>
  <small class="muted">
    "Put spaces between several sounds, as in "
    <code>"p t k"</code>
    " becoming "
    <code>"b d g"</code>
    ". A capital such as " <code>"V"</code> " is a class, and " <code>"#"</code>
    " is the edge of the word. Leave Becomes blank to lose a sound, or Sound blank to insert one."
    " With stress on, " <code>"e[+]"</code> " is a stressed e and " <code>"V[-]"</code>
    " is an unstressed vowel, in Sound, After or Before."
  </small>
}

view SoundField(field: ChangeField, edit part: Draft<Notation>, ...input) {
  <Field label={field.label} value={edit @part} autocomplete="off" .../>
}

pub view ClassesEditor(language: Progress, on.close) {
  var draft = Draft.of(language.phonology.classes)

  <FormDialog class="roomy" aria-label="Classes of sounds" on.close={on.close()}>
    <form
      edits={edit @draft}
      key={language.id}
      on.submit={
        await Server.changes.set_classes(language.id, form)
        await on.close()
      }
    >
      <h2>"Classes of sounds"</h2>
      for i, _ in @draft key i {
        <div class="class-row" autocapitalize="off" spellcheck="false">
          <div>
            <input aria-label="Letter of class {i + 1}" value={edit @draft[i].name} required/>
          </div>
          <div>
            <input aria-label="Sounds in class {i + 1}" value={edit @draft[i].members} required/>
          </div>
          // The next class takes this row, and would get the rest of a double click.
          <button
            type="button"
            class="ghost icon"
            aria-label="Remove class {i + 1}"
            on.click={if event.click_count <= 1 { _ = @draft.remove(i) }}
          >
            <Icon name={icons.x}/>
          </button>
        </div>
      }
      if @draft.size < max_classes {
        <div><button type="button" on.click={_ = @draft.add()}>"Add a class"</button></div>
      }
      if @draft.value() is some(typed) {
        classes = typed.map(it => read_class(it, language.apostrophes))
        <EditWarning language={language} phonology={Phonology { ..language.phonology, classes }}/>
      }
      <DialogButtons label="Save" on.cancel={on.close()}/>
    </form>
  </FormDialog>
}

pub view StressEditor(language: Progress, on.close) {
  var draft = Draft.of(language.phonology.stress)
  live phonology = Phonology { ..language.phonology, stress: @draft.value() }

  <FormDialog aria-label="Stress" on.close={on.close()}>
    <form
      edits={edit @draft}
      key={language.id}
      on.submit={
        await Server.changes.set_stress(language.id, form)
        await on.close()
      }
    >
      <h2>"Stress"</h2>
      <div>
        <label>
          "Where old words are stressed"
          <select value={edit @draft} autofocus>
            <option value="">"Off"</option>
            for pattern in StressPattern.all {
              <option value={pattern.name}>{pattern.label}</option>
            }
          </select>
        </label>
      </div>
      <div class="preview" role="status">
        if stress_obstacle(@phonology) is some(obstacle) {
          <p class="muted">{obstacle}</p>
        } else {
          if @phonology.stress is some(pattern) {
            <p>"On {pattern.vowel}."</p>
          } else {
            <p>"No vowel is stressed, and a ˈ in a word counts as a sound."</p>
          }
          <EditWarning language={language} phonology={@phonology}/>
        }
      </div>
      <DialogButtons label="Save" on.cancel={on.close()}/>
    </form>
  </FormDialog>
}
