import calls { Edit, Seen }
import test_tabs { css }
import server/scenarios { TestClient, wait }
import ../share/phonology { SoundChange }
import ./account { joined }
import ./changes
import ./main { play }
import ./progress
import ./scene_helpers { with_words }
import ./words

const stress_field = "Where old words are stressed"

fn text_for(field: Str) -> Str {
  if field == stress_field { "latin" } else { "sola" }
}

test "each dialog asks before it's dismissed, just if something was typed in it"
    with scenarios, test_tabs {
  (buttons, field) = each(
    ("Which Sound Changed First, New language", "Name"),
    ("Language options, Edit name and description", "Name"),
    ("Declare it irregular", "Its modern form (optional)"),
    ("Sound changes, Add a sound change", "Becomes"),
    ("Sound changes, Edit Raising", "Becomes"),
    ("Sound changes, Edit the classes", "Sounds in class 1"),
    ("Sound changes, Edit the stress", stress_field),
    ("Words, Add words", "Old words"),
    ("Words, *ken, Edit meaning", "Meaning"),
  )

  play(() => {
    ann = joined("ann")
    address: Text = "/languages/{with_words(ann)}"
    for has_typed in [false, true] {
      tab = ann.open_tab(address)
      for button in buttons.split(',') { tab.click(button.trim()) }
      if has_typed {
        tab.type(field, text_for(field))
        tab.press("escape")
        tab.click("Keep editing")
        expect tab.value(field) == text_for(field)
      }

      tab.press("escape")
      if has_typed { tab.click("Discard") }
      expect tab.count(css("dialog")) == 0
    }
  })
}

// Edits, then renames and then removes each change, and goes on to the classes and the words. It
// calls `check` once the open screens have heard of each.
fn dismantle(author: TestClient, id: Str, check: fn()) {
  seen = author.send(Server.progress.of(id))
  for change in seen.phonology.changes {
    edited = SoundChange { ..change, preceded_by: "t" }
    renamed = SoundChange { ..edited, name: "Renamed" }
    for (was, now) in [(change, edited), (edited, renamed)] {
      _ = author.send(Server.changes.update(id, was.name, Edit.of(was, now)))
      wait(2s)
      check()
    }

    author.send(Server.changes.remove(id, Seen.of(renamed)))
  }

  classes = seen.phonology.classes
  _ = author.send(Server.changes.set_classes(id, Edit.of(classes, [classes[0]])))
  for entry in seen.entries {
    author.send(Server.words.remove(id, entry.word, Seen.of(entry.verdict)))
  }

  wait(2s)
  check()
}

// The dialog for an irregular word isn't here, since it goes with its question (answers.tests).
test "each dialog keeps its typing whatever is done in another tab, and says if it can't be saved"
    with scenarios, test_tabs {
  (buttons, field, refusal) = each(
    ("Language options, Edit name and description", "Name", ""),
    ("Sound changes, Add a sound change", "Becomes", ""),
    ("Sound changes, Edit Raising", "Becomes", "That sound change has been renamed or removed."),
    ("Sound changes, Edit Raising", "Name", "That sound change has been renamed or removed."),
    ("Sound changes, Edit the classes", "Sounds in class 1", ""),
    ("Sound changes, Edit the stress", stress_field, ""),
    ("Words, Add words", "Old words", ""),
    ("Words, *ken, Edit meaning", "Meaning", "That word has been removed."),
  )

  play(() => {
    ann = joined("ann")
    id = with_words(ann)
    tab = ann.open_tab("/languages/{id}")
    for button in buttons.split(',') { tab.click(button.trim()) }
    tab.type(field, text_for(field))
    dismantle(ann, id, () => {
      expect tab.count(css("dialog")) == 1 and tab.value(field) == text_for(field)
    })

    if refusal.is_empty() { return }
    tab.click("Save")
    expect tab.is_visible(refusal) and tab.value(field) == text_for(field)
  })
}
