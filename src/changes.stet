// Editing a language's sound changes, its classes of sounds and its stress setting.
import calls { Edit, Seen }
import unicode
import server/backend { User }
import ../share/letters { accent_advice }
import ../share/mistakes { change_is_gone, first_mistake, stress_obstacle }
import ../share/old_data
import ../share/phonology { Changes, Classes, Phonology, SoundChange, StressPattern }
import ../share/typed_text { read_change, read_class }
import ./access
import ./state { State, edit_loses_nothing, is_revision_right, renaming_keeps_answers }
import ./workshop { Workshop }

export mutation add(user: User, edit db: State, id: Text, change: SoundChange) {
  access.edit_workshop(edit db, user, id, workshop => {
    added = read_change(change, workshop.apostrophes())
    check_change(added, workshop.phonology, replacing: none)
    set_changes(edit workshop, workshop.phonology.changes + [added])
  })
}

// `name` is the one that the change has now, which the edit may replace.
export mutation update(
  user: User,
  edit db: State,
  id: Text,
  name: Text,
  edited: Edit<SoundChange>,
) -> SoundChange {
  access.edit_workshop(edit db, user, id, workshop => {
    var changes: List<SoundChange> = workshop.phonology.changes
    at = position_of(name, changes)
    change = read_change(edited.over(changes[at]), workshop.apostrophes())
    check_change(change, workshop.phonology, replacing: changes[at])
    changes[at] = change
    set_changes(edit workshop, changes)
    change
  })
}

export mutation remove(user: User, edit db: State, id: Text, seen: Seen<SoundChange>) {
  access.edit_workshop(edit db, user, id, workshop => {
    var changes: List<SoundChange> = workshop.phonology.changes
    seen.check_unchanged(changes.remove(position_of(seen.value.name, changes)))
    set_changes(edit workshop, changes)
  })
}

export mutation set_classes(
  user: User,
  edit db: State,
  id: Text,
  edited: Edit<Classes>,
) -> Classes {
  access.edit_workshop(edit db, user, id, workshop => {
    apostrophes = workshop.apostrophes()
    classes = edited.over(workshop.phonology.classes).map(it => read_class(it, apostrophes))
    if Set.of(classes.map(it => it.name)).size < classes.size {
      fail calls.invalid("Two classes have the same letter.")
    }

    if old_data.adds_loose_accent(workshop.phonology.classes, classes) {
      fail calls.invalid("{accent_advice} List the whole sound, as in ã.")
    }

    for change in workshop.phonology.changes {
      if old_data.mistake_caused(change, workshop.phonology.classes, classes) is some(mistake) {
        fail calls.invalid("That would break “{change.name}”. {mistake.message}")
      }
    }

    phonology = Phonology { ..workshop.phonology, classes }
    if stress_obstacle(phonology) is some(obstacle) { fail calls.invalid(obstacle) }
    workshop.set_phonology(phonology)
    classes
  })
}

// None turns stress off.
export mutation set_stress(
  user: User,
  edit db: State,
  id: Text,
  edited: Edit<StressPattern?>,
) -> StressPattern? {
  access.edit_workshop(edit db, user, id, workshop => {
    phonology = Phonology { ..workshop.phonology, stress: edited.over(workshop.phonology.stress) }
    if stress_obstacle(phonology) is some(obstacle) { fail calls.invalid(obstacle) }
    workshop.set_phonology(phonology)
    phonology.stress
  })
}

fn position_of(name: Str, changes: [SoundChange]) -> Int {
  changes.find_where(it => it.name == name) else fail calls.invalid(change_is_gone)
}

fn check_change(change: SoundChange, phonology: Phonology, replacing: SoundChange?) {
  found = if replacing is some(saved) {
    old_data.mistake_in_edit(saved, change, phonology)
  } else {
    first_mistake(change, phonology)
  }

  if found is some(mistake) { fail calls.invalid(mistake.message, field: mistake.field) }
  others = phonology.changes.filter(it => replacing?.name != it.name)
  if others.any(it => unicode.name_key(it.name) == unicode.name_key(change.name)) {
    fail calls.invalid("Another sound change has that name.", field: "name")
  }
}

fn set_changes(edit workshop: Workshop, take wanted: List<SoundChange>) {
  claim succeeds == (wanted.size <= 5)
  claim is_revision_right(old workshop, workshop) and edit_loses_nothing(old workshop, workshop)
  claim renaming_keeps_answers(old workshop, workshop)
  claim if (old workshop).has_order() { workshop.has_order() }

  changes = Changes.of(wanted)
    else fail calls.invalid("A language has at most five sound changes. Remove one first.")
  workshop.set_phonology(Phonology { ..workshop.phonology, changes })
}
