// A language's sound changes, its stress setting and its classes of sounds.
import calls
import icons { Icon }
import widgets/dialog
import ../../share/notation { formula, in_words }
import ../../share/orders { Grammar }
import ../../share/phonology { Phonology, SoundChange, max_changes }
import ../../share/rules { sounds_in }
import ../../share/sounds { Sounds, unclassed }
import ../../src/changes
import ../../src/progress { Progress }
import ./change_forms { ChangeEditor, ClassesEditor, NewChangeForm, StressEditor }
import ./change_preview { EditWarning, Examples }
import ./language_layout { LanguageLayout }
import ./parts { ChangeChip }

view ChangesScreen(id: Text) at "/languages/{id}/changes" in LanguageLayout {
  live language = await Server.progress.of(id)
  live count = @language.phonology.changes.size
  var is_adding = false

  // Its card goes if it's renamed or removed, but its editor stays.
  var editing: SoundChange? = none

  <title>"Sound changes"</title>
  <div class="with-aside">
    <div class="stack">
      <div class="row">
        <h2>"Sound changes " <small class="muted">"{@count} of {max_changes}"</small></h2>
        if @language.is_author and @count < max_changes {
          <button class="primary end" on.click={@is_adding = true}>
            <Icon name={icons.plus}/>
            "Add a sound change"
          </button>
        }
      </div>
      if @count == 0 {
        <p class="empty">
          "There are none yet. They can be entered in any order, since finding the order is the workshop's job."
        </p>
      }
      for change in @language.phonology.changes key change.name {
        <ChangeCard language={@language} change={change} on.edit={@editing = change}/>
      }
    </div>
    <div class="stack">
      <StressCard language={@language}/>
      <ClassesCard language={@language}/>
    </div>
  </div>
  if @is_adding {
    <NewChangeForm language={@language} on.close={@is_adding = false}/>
  }
  if @editing is some(change) {
    <ChangeEditor
      key={change.name}
      language={@language}
      opened={change}
      on.close={@editing = none}
    />
  }
}

view ChangeCard(language: Progress, change: SoundChange, on.edit) {
  live position = language.phonology.changes.find(change) else 0
  live decision = calls.deciding_on(change)
  live others = language.phonology.changes.filter(it => it.name != change.name)
  var is_removing = false

  <article class="card change-card change-{@position}">
    <div class="row">
      <ChangeChip changes={language.phonology.changes} position={@position}/>
      if language.is_author {
        <button class="ghost small end" aria-label="Edit {change.name}" on.click={on.edit()}>
          "Edit"
        </button>
        <button
          class="ghost small"
          aria-label="Remove {change.name}"
          on.click={@is_removing = true}
        >
          "Remove"
        </button>
      }
    </div>
    <p>
      <span class="formula">{formula(change)}</span> <span class="muted reading">
        {in_words(change, language.phonology.classes)}
      </span>
    </p>
    <Examples language={language} change={change}/>
  </article>

  // `dialog.confirm` is worded once, and this warning has to follow the answers.
  if @is_removing {
    <dialog.AlertDialog
      aria-label="Remove {change.name}?"
      aria-describedby="removal-warning"
      on.close={@is_removing = false}
    >
      <h2>"Remove {change.name}?"</h2>
      <div id="removal-warning" role="status">
        <EditWarning
          language={language}
          phonology={Phonology { ..language.phonology, changes: @others }}
        />
      </div>
      <footer>
        <button autofocus on.click={@is_removing = false}>"Cancel"</button>
        <button
          class="danger"
          on.click={
            @is_removing = false
            await Server.changes.remove(language.id, @decision.seen)
          }
        >
          "Remove"
        </button>
      </footer>
    </dialog.AlertDialog>
  }
}

view StressCard(language: Progress) {
  var is_editing = false

  <aside class="card stack">
    <div class="row">
      <h2>"Stress"</h2>
      if language.is_author {
        <button class="ghost small end" aria-label="Edit the stress" on.click={@is_editing = true}>
          "Edit"
        </button>
      }
    </div>
    if language.phonology.stress is some(pattern) {
      <p class="stress-setting">
        <strong>"{pattern.label}."</strong>
        " Old words are stressed on {pattern.vowel}."
      </p>
      <p class="muted">
        "A vowel is a sound of class V. To stress another in an old word, type ˈ or ^ before it."
      </p>
    } else {
      <p class="stress-setting">
        <strong>"Off."</strong>" No change can depend on stress or move it."
      </p>
    }
  </aside>
  if @is_editing {
    <StressEditor language={language} on.close={@is_editing = false}/>
  }
}

// A vowel that's missing from V loses its stress, so with stress on, what changes write counts too.
fn sounds_used(language: Progress) -> Sounds {
  (phonology, grammar) = (language.phonology, Grammar(language.phonology))
  of_words = language.entries.flat_map(it => grammar.old_form(it.word).sounds)
  if phonology.stress is none { return of_words }
  of_words + phonology.changes.flat_map(it => sounds_in(it.replacement, phonology.classes))
}

view ClassesCard(language: Progress) {
  live strays = unclassed(sounds_used(language), language.phonology.classes)
  var is_editing = false

  <aside class="card stack">
    <div class="row">
      <h2>"Classes of sounds"</h2>
      if language.is_author {
        <button class="ghost small end" aria-label="Edit the classes" on.click={@is_editing = true}>
          "Edit"
        </button>
      }
    </div>
    <dl class="classes">
      for class in language.phonology.classes key class.name {
        <dt>{class.name}</dt>
        <dd class="word">{class.members}</dd>
      }
    </dl>
    if not @strays.is_empty() {
      <p class="alert warning">
        if language.phonology.stress is none {
          "In the words"
        } else {
          "In the words or written by a change"
        }
        ", but in no class: {@strays.join(" ")}"
      </p>
    }
    <p class="muted">
      "In a sound change, a capital stands for any sound in its class. Several letters, such as ch, count as one sound if a class lists them."
    </p>
  </aside>
  if @is_editing {
    <ClassesEditor language={language} on.close={@is_editing = false}/>
  }
}
