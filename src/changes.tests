import test_tabs { css }
import server/scenarios { wait }
import ../share/helpers { written }
import ../share/phonology { SoundClass, usual_classes }
import ./account { joined }
import ./main { play }
import ./progress
import ./scene_helpers {
  choosing, each_lead, race, setting, started_by, with_changes, with_sample, with_words,
  words_revision,
}

with scenarios

test "of four changes that race for the last two places, two are saved" {
  play(() => {
    ann = joined("ann")
    id = with_changes(ann)
    changes = ["p > f", "t > s", "a > o", "u > o"].map(it => written(it))
    replies = race(4, each_lead(), i => ann.post_call(Server.changes.add(id, changes[i])))
    expect replies.count(it => it.contains("at most five sound changes")) == 2
    saved = ann.send(Server.progress.of(id))
    expect saved.orders.size == 120 and saved.revision == words_revision + 2
  })
}

test "the server refuses a change that makes no sense, or whose name is taken" {
  play(() => {
    ann = joined("ann")
    id = with_changes(ann)
    expect ann.send(Server.changes.add(id, written("F > i"))) fails e and e.field == "target"
    twin = SoundChange { ..written("p > f"), name: "RAISING" }
    expect ann.send(Server.changes.add(id, twin)) fails e and e.field == "name"
  })
}

test "a change with two mistakes is refused for just one" {
  (has_stress, typed, field, reason) = each(
    (false, "K > g / _ #a", "target", "There's no class K."),
    (false, "K > g / _ V[+]", "followed_by", "needs stress to be on"),
    (false, "p t k > b d / V\u{301} _", "replacement", "2 results for 3 sounds"),
    (true, "t[+] > d / _ F", "followed_by", "There's no class F."),
    (true, "t[+] > d[+]", "replacement", "Becomes can't have [+] or [-]"),
  )

  play(() => {
    ann = joined("ann")
    id = started_by(ann)
    if has_stress { _ = ann.send(setting(id, none, :first)) }
    expect ann.send(Server.changes.add(id, written(typed))) fails e
      and e.field == field
      and e.message.contains(reason)
  })
}

test "a change isn't edited or removed from a screen that's behind" {
  play(() => {
    ann = joined("ann")
    id = with_changes(ann)
    seen = ann.send(Server.progress.of(id)).phonology.changes[1]
    editing =
      Server.changes.update(id, "Raising", Edit.of(seen, SoundChange { ..seen, target: "a" }))
    _ = ann.send(editing)
    late = Edit.of(seen, SoundChange { ..seen, target: "o" })
    expect ann.send(Server.changes.update(id, "Raising", late)) fails e
      and e.code == "changed_elsewhere"
    expect ann.send(Server.changes.remove(id, Seen.of(seen))) fails e
      and e.code == "changed_elsewhere"
  })
}

test "a class can't be listed twice, or removed while a change uses it" {
  play(() => {
    ann = joined("ann")
    id = with_changes(ann)
    expect ann.send(Server.changes.set_classes(id, Edit.of(usual_classes, []))) fails e
      and e.message.starts_with("That would break “Apocope”. There's no class V.")
    doubled = usual_classes + [SoundClass { name: "V", members: "y" }]
    expect ann.send(Server.changes.set_classes(id, Edit.of(usual_classes, doubled))) fails e
      and e.message == "Two classes have the same letter."
  })
}

// ## Through the page

test "the author writes a change, and sees what it means before saving" with test_tabs {
  play(() => {
    ann = joined("ann")
    tab = ann.open_tab("/languages/{started_by(ann)}/changes")
    tab.click("Add a sound change")
    tab.type("Name", "Softening")
    tab.type("Sound", "k")
    tab.type("Becomes", "ch")
    tab.type("Before", "F")
    tab.click("Save")
    expect tab.screen().contains("There's no class F.") and tab.value("Becomes") == "ch"
    tab.type("Before", "i")
    expect tab.texts(css(".preview p")) == ["k → ch / _i", "k becomes ch before i"]
    tab.click("Save")

    tab.click("Edit the classes")
    tab.click("Add a class")
    tab.type("Letter of class 3", "F")
    tab.type("Sounds in class 3", "e i")
    tab.click("Save")
    expect tab.texts(css(".classes dt")) == ["V", "C", "F"]

    tab.click("Edit Softening")
    tab.type("Name", "Fronting")
    tab.type("Before", "F")
    tab.click("Save")
    expect tab.texts(css(".formula")) == ["k → ch / _F"]

    tab.click("Remove Fronting")
    tab.click("Remove")
    expect tab.is_visible("0 of 5")
  })
}

test "the preview says that a field is too long, and describes no other change" with test_tabs {
  play(() => {
    ann = joined("ann")
    tab = ann.open_tab("/languages/{with_sample(ann)}/changes")
    tab.click("Edit Palatalization")
    tab.type("Before", "i e ii ee ia ie io iu ea ei eo eu ya ye yo")
    expect tab.texts(css(".preview p")) == ["Before is over 40 characters."]
    tab.type("Before", "i e ii ee ia ie io iu ea ei eo eu ya ye")
    expect tab.texts(css(".preview .formula"))[0].starts_with("k → ch / _")
    expect tab.texts(css(".preview .word")).has("*kela → chela")
    tab.click("Cancel")

    tab.click("Edit Voicing")
    tab.type("Becomes", "b d g ".repeat(8))
    expect tab.texts(css(".preview p")) == ["Becomes is over 40 characters."]
  })
}

test "a preview describes the change that's typed, or else names each field that's too long"
    with test_tabs {
  set_time_limit(5m)

  // Spaces alter nothing but a field's length. A macron has more bytes than characters.
  fields = [("Sound", "e"), ("Becomes", "ō"), ("After", "k"), ("Before", "n")]
  (lengths, button) = ([41, 1, 40], each("Add a sound change", "Edit Raising"))
  play(() => {
    ann = joined("ann")
    id = with_words(ann)
    ann.send(choosing(id, "ken", "chin"))
    tab = ann.open_tab("/languages/{id}/changes")
    tab.click(button)
    tab.type("Name", "Rounding")

    // Each field has each length beside each length of the others.
    for mix in 0..81 {
      var too_long = List<Text>()
      for at, (label, text) in fields {
        length = lengths[mix / 3.pow(at) % 3]
        if mix % 3.pow(at) == 0 { tab.type(label, text.pad_end(length)) }
        if length > 40 { too_long.push("{label} is over 40 characters.") }
      }

      if too_long.is_empty() {
        expect tab.texts(css(".preview p"))[..3]
          == ["e → ō / k_n", "e becomes ō after k and before n", "*ken → kōn"]
      } else {
        expect tab.texts(css(".preview p")) == too_long
        if too_long.size == 1 { tab.click("Save") }
      }
    }

    expect ann.send(Server.progress.of(id)).revision == words_revision
    tab.click("Save")
    expect ann.send(Server.progress.of(id)).revision == words_revision + 1
  })
}

test "a double click removes one class, and not the next as well" with test_tabs {
  play(() => {
    ann = joined("ann")
    tab = ann.open_tab("/languages/{started_by(ann)}/changes")
    tab.click("Edit the classes")
    tab.double_click("Remove class 1")
    tab.click("Save")
    expect tab.texts(css(".classes dt")) == ["C"]
  })
}

test "an editor keeps her typing when its change is renamed or removed in another tab"
    with test_tabs {
  is_removed = each(false, true)
  play(() => {
    ann = joined("ann")
    id = with_sample(ann)
    address: Text = "/languages/{id}/changes"
    (tab, other) = (ann.open_tab(address), ann.open_tab(address))
    tab.click("Edit Raising")
    tab.type("Before", "n")
    if is_removed {
      other.click("Remove Raising")
      other.click("Remove")
    } else {
      other.click("Edit Raising")
      other.type("Name", "Lifting")
      other.click("Save")
    }

    wait(2s)
    saved = ann.send(Server.progress.of(id)).phonology.changes
    expect tab.texts(css(".change-card .change-chip")) == saved.map(it => Text(it.name))
    expect tab.value("Before") == "n"
    tab.click("Save")
    expect tab.is_visible("That sound change has been renamed or removed.")
    expect tab.value("Before") == "n" and other.count(css("dialog")) == 0
    expect ann.send(Server.progress.of(id)).phonology.changes == saved
    expect if is_removed {
      saved.size == 4
    } else {
      saved[1].name == "Lifting" and saved[1].followed_by == ""
    }
  })
}

test "an editor follows its own change, and not another that takes the name" with test_tabs {
  play(() => {
    ann = joined("ann")
    id = with_changes(ann)
    raising = ann.send(Server.progress.of(id)).phonology.changes[1]
    tab = ann.open_tab("/languages/{id}/changes")
    tab.click("Edit Raising")
    tab.type("Before", "n")
    widened = SoundChange { ..raising, target: "e a" }
    _ = ann.send(Server.changes.update(id, "Raising", Edit.of(raising, widened)))
    wait(2s)
    expect tab.value("Sound") == "e a"
    ann.send(Server.changes.remove(id, Seen.of(widened)))
    wait(2s)
    namesake = SoundChange { ..written("o > u"), name: "Raising" }
    ann.send(Server.changes.add(id, namesake))
    wait(2s)
    for _ in 0..2 {
      tab.click("Save")
      expect tab.is_visible("That sound change has been renamed or removed.")
    }

    expect tab.value("Sound") == "e a" and tab.value("Before") == "n"
    expect ann.send(Server.progress.of(id)).phonology.changes[2] == namesake
  })
}
