// The stress setting, and the changes that depend on stress or move it.
import calls { Edit, ExportCall }
import test_tabs { BrowserTab, css }
import server/scenarios { TestClient, wait }
import ../share/helpers { shift_to, written }
import ../share/phonology { Classes, SoundChange, SoundClass, StressPattern, usual_classes }
import ./account { joined }
import ./changes
import ./main { play }
import ./progress
import ./scene_helpers {
  add_changes, choosing, collaborator, each_lead, race, setting, started_by, table_rows, told,
  with_sample,
}
import ./suggestions
import ./words
import ./workshop { outdated_screen }

with scenarios

fn setting_classes(id: Str, classes: [SoundClass]) -> ExportCall<Classes> {
  Server.changes.set_classes(id, Edit.of(usual_classes, classes))
}

fn with_stress(author: TestClient, pattern: StressPattern) -> Text {
  id = started_by(author)
  _ = author.send(setting(id, none, pattern))
  id
}

// Makes a call that has to be refused and change nothing, and returns the reason.
fn refusal<T: Owned>(author: TestClient, id: Str, call: ExportCall<T>) -> Text {
  before = author.send(Server.progress.of(id))
  _ = author.send(call) catch e {
    expect e.kind is :invalid and author.send(Server.progress.of(id)) == before
    return e.message
  }

  panic("the call was taken")
}

const marked_class = SoundClass { name: "S", members: "ˈa" }

test "stress isn't turned on while a class or a change has ˈ, or with no class V" {
  play(() => {
    ann = joined("ann")
    (by_class, by_change, vowelless) = (started_by(ann), started_by(ann), started_by(ann))
    _ = ann.send(setting_classes(by_class, usual_classes + [marked_class]))
    ann.send(Server.changes.add(by_change, written("t > d / ˈa _")))
    _ = ann.send(setting_classes(vowelless, [usual_classes[1]]))
    for (id, named) in [(by_class, "Class S"), (by_change, "“t > d”"), (vowelless, "class V")] {
      expect refusal(ann, id, setting(id, none, :first)).contains(named)
    }
  })
}

test "with stress on, no class or change takes ˈ, and class V stays" {
  play(() => {
    ann = joined("ann")
    id = with_stress(ann, :first)
    for change in ["ˈa > o", "a > ˈo", "t > d / ˈa _", "t > d / _ ˈa"] {
      expect refusal(ann, id, Server.changes.add(id, written(change))).contains("ˈ isn't a sound")
    }

    expect refusal(ann, id, setting_classes(id, usual_classes + [marked_class])).contains("Class S")
    expect refusal(ann, id, setting_classes(id, [usual_classes[1]])).contains("class V")

    voicing = written("t > d")
    ann.send(Server.changes.add(id, voicing))
    marking = Server.changes.update(id, voicing.name, Edit.of(voicing, written("t > d / ˈa _")))
    expect refusal(ann, id, marking).contains("ˈ isn't a sound")
  })
}

test "with stress on, a change's name may have ˈ, and ˌ is a sound like any other" {
  play(() => {
    ann = joined("ann")
    id = with_stress(ann, :first)
    ann.send(Server.changes.add(id, SoundChange { ..written("t > d / V _ V"), name: "ˈVoicing" }))
    ann.send(Server.words.add(id, "ata\naˌta\nˌata^ta"))
    saved = ann.send(Server.progress.of(id))
    expect saved.phonology.changes[0].name == "ˈVoicing"
    expect saved.entries.map(it => it.forms.join(" ")) == ["ˈada", "ˈaˌta", "ˌadaˈda"]
  })
}

test "a condition is refused with stress off, and where it makes no sense" {
  play(() => {
    ann = joined("ann")
    (off, on) = (started_by(ann), with_stress(ann, :first))
    for change in ["V[-] >", "t > d / V[+] _", "t > d / _ V[+]"] {
      expect refusal(ann, off, Server.changes.add(off, written(change))).contains("needs stress")
    }

    for (change, reason) in [
      ("e > i[+]", "Becomes can't have"),
      ("t[+] > d", "“t” can't take"),
      ("e e[+] > i a", "listed twice"),
      ("t > d / _ #[+]", "“#” can't take"),
    ] {
      expect refusal(ann, on, Server.changes.add(on, written(change))).contains(reason)
    }

    ann.send(Server.changes.add(on, written("e[+] > i")))
    expect refusal(ann, on, setting(on, :first, none)).contains("“e[+] > i” is in the way")
    without_e = [SoundClass { name: "V", members: "a i o u" }]
    expect refusal(ann, on, setting_classes(on, without_e)).contains("would break “e[+] > i”")
  })
}

test "a shift is refused with stress off, and as a sixth change" {
  play(() => {
    ann = joined("ann")
    id = with_sample(ann)
    adding = Server.changes.add(id, shift_to(:last))
    expect refusal(ann, id, adding) == "A shift needs stress to be on."
    _ = ann.send(setting(id, none, :first))
    expect refusal(ann, id, adding).contains("at most five")
  })
}

test "the setting isn't altered from a screen that's behind" {
  play(() => {
    ann = joined("ann")
    id = with_stress(ann, :first)
    expect ann.send(setting(id, none, :last)) fails e and e.code == "changed_elsewhere"
  })
}

test "of turning stress on and an edit that it rules out, just one wins a race" {
  play(() => {
    ann = joined("ann")
    id = started_by(ann)
    statuses = race(3, each_lead(), i => {
      match i {
        0 => ann.post_call(setting(id, none, :first)).status()
        1 => ann.post_call(Server.changes.add(id, written("ˈa > o"))).status()
        else => ann.post_call(setting_classes(id, [usual_classes[1]])).status()
      }
    })

    saved = ann.send(Server.progress.of(id)).phonology
    expect statuses == if saved.stress is none { [400, 200, 200] } else { [200, 400, 400] }
  })
}

// ## Through the page

// Opens the setting's dialog and picks a pattern by its name, or "" for off.
fn pick(tab: BrowserTab, pattern: Str) {
  tab.click("Sound changes")
  tab.click("Edit the stress")
  tab.type("Where old words are stressed", pattern)
}

test "the author picks a pattern, which a collaborator sees, and ^ overrides it" with test_tabs {
  play(() => {
    ann = joined("ann")
    id = started_by(ann)
    bo = collaborator("bo", ann, id)
    ann.send(Server.words.add(id, "kamina\nken\nkamin^a"))
    bo.send(Server.suggestions.suggest(id, "k^ita", "", ""))
    expect bo.send(Server.suggestions.list(id))[0].word == "kˈita"
    (tab, bos) = (ann.open_tab("/languages/{id}"), bo.open_tab("/languages/{id}/changes"))
    expect bos.texts(css(".stress-setting strong")) == ["Off."]
    expect bos.is_visible("In the words, but in no class: ˈ")
    pick(tab, "second_last")
    tab.click("Save")
    tab.click("Words")
    expect table_rows(tab) == [
      "*kamina |  | kaˈmina | Predicted",
      "*ken |  | ken | Predicted",
      "*kaminˈa |  | kamiˈna | Predicted",
    ]

    wait(2s)
    expect bos.texts(css(".stress-setting"))
      == ["Second-last. Old words are stressed on the second-last vowel."]
    expect not bos.is_visible("Edit the stress") and bos.count(css(".alert")) == 0
  })
}

test "turning stress on sets aside what she's told, and turning it off brings that back"
    with test_tabs {
  play(() => {
    ann = joined("ann")
    id = with_sample(ann)
    for (word, form) in [("maki", "mach"), ("kela", "chila")] {
      ann.send(choosing(id, word, form, revision: 0))
    }

    tab = ann.open_tab("/languages/{id}")
    expect tab.is_visible("10 of 120 orders left")
    pick(tab, "first")
    expect told(tab) == ["This would set aside *kela → chila, which no remaining order would give."]
    tab.click("Save")
    tab.click("Workshop")
    expect tab.is_visible("40 of 120 orders left")
    tab.visit("/languages/{id}/words/kela")
    expect tab.texts(css(".choice h3")) == ["ˈkila", "ˈchila"]
    expect tab.texts(css(".keeps")) == ["Keeps 30 of 40 orders", "Keeps 10 of 40 orders"]
    expect refusal(ann, id, choosing(id, "kela", "ˈkila", revision: 0)) == outdated_screen
    expect collaborator("bo", ann, id).send(setting(id, :first, none)) fails e
      and e.kind is :forbidden

    pick(tab, "")
    expect told(tab) == ["This would bring back *kela → chila."]
    tab.click("Save")
    tab.click("Workshop")
    expect tab.is_visible("10 of 120 orders left")
  })
}

test "an answer in which ˈ blocked a change is set aside once stress is on" with test_tabs {
  play(() => {
    ann = joined("ann")
    id = started_by(ann)
    ann.send(Server.changes.add(id, written("t > d / V _ V")))
    ann.send(Server.words.add(id, "aˈta"))
    ann.send(choosing(id, "aˈta", "aˈta", revision: 1))
    tab = ann.open_tab("/languages/{id}")
    pick(tab, "first")
    expect told(tab) == ["This would set aside *aˈta → aˈta, which no remaining order would give."]
    tab.click("Save")
    tab.click("Words")
    expect table_rows(tab) == ["*aˈta |  | aˈda | Set aside"]
  })
}

test "with stress on, the notice names what a change writes, and a history has the mark"
    with test_tabs {
  play(() => {
    ann = joined("ann")
    id = started_by(ann)
    for change in ["a > ə / _ m", "k > h / s _"] {
      ann.send(Server.changes.add(id, written(change)))
    }

    ann.send(Server.words.add(id, "kami\nasˈka\nsula"))
    tab = ann.open_tab("/languages/{id}/changes")
    expect tab.texts(css(".alert")) == ["In the words, but in no class: ˈ"]
    pick(tab, "first")
    tab.click("Save")
    expect tab.texts(css(".alert")) == ["In the words or written by a change, but in no class: ə"]
    expect tab.texts(css(".examples .word")) == ["*kami → kəmi", "*asˈka → asˈha"]
    tab.click("Edit the classes")
    tab.type("Sounds in class 1", "a e i o u ə")
    tab.click("Save")
    expect tab.count(css(".alert")) == 0 and tab.is_visible("*kami → ˈkəmi")
    tab.visit("/languages/{id}/words/asˈka")
    expect tab.texts(css(".history .form")) == ["*asˈka", "no change", "asˈka › asˈha", "asˈha"]
  })
}

test "voicing before or after the loss of an unstressed vowel gives two forms" with test_tabs {
  play(() => {
    ann = joined("ann")
    id = with_stress(ann, :latin)
    vowels = SoundClass { name: "V", members: "a e i o u ā" }
    _ = ann.send(setting_classes(id, [vowels, usual_classes[1]]))
    ann.send(Server.words.add(id, "populu\nterra\nportāre"))
    add_changes(ann, id, [("Breaking", "e[+] o[+] > ye we"), ("Voicing", "p t k > b d g / V _ V")])
    tab = ann.open_tab("/languages/{id}/changes")
    expect tab.texts(css(".change-0 .examples span")) == ["*populu → ˈpwepulu", "*terra → ˈtyerra"]
    tab.click("Add a sound change")
    expect tab.screen().contains("is an unstressed vowel")
    for (field, text) in [
      ("Name", "Syncope"), ("Sound", "V[-]"), ("After", "V[+]C"), ("Before", "CV"),
    ] {
      tab.type(field, text)
    }

    expect tab.is_visible("unstressed V is lost after stressed V + C and before CV")
    tab.click("Save")
    tab.click("Workshop")
    expect tab.texts(css(".headword")) == ["*populu"]
    expect tab.texts(css(".choice h3")) == ["ˈpweblu", "ˈpweplu"]
    expect tab.texts(css(".keeps")) == ["Keeps 3 of 6 orders", "Keeps 3 of 6 orders"]
    expect tab.texts(css(".choice .pairs li"))
      == ["Voicing before Syncope", "Syncope before Voicing"]
    tab.click("Words")
    expect table_rows(tab)[1..]
      == ["*terra |  | ˈtyerra | Predicted", "*portāre |  | porˈtāre | Predicted"]
  })
}

test "Verner's law is found to have come before the stress was fixed" with test_tabs {
  play(() => {
    ann = joined("ann")
    id = with_stress(ann, :first)
    ann.send(Server.changes.add(id, shift_to(:first, name: "Fixing")))
    add_changes(ann, id, [("Verner", "f th h > b d g / V[-] _"), ("Grimm", "p t k > f th h")])
    ann.send(Server.words.add(id, "brater\npaˈter"))
    tab = ann.open_tab("/languages/{id}")
    expect tab.texts(css(".headword")) == ["*paˈter"]
    expect tab.texts(css(".choice h3")) == ["ˈfather", "ˈfader"]
    expect tab.texts(css(".keeps")) == ["Keeps 5 of 6 orders", "Keeps 1 of 6 orders"]
    expect tab.texts(css(".lineage"))[1] == "*paˈter › faˈther › faˈder › ˈfader"
    expect ann.send(Server.progress.of(id)).entries[0].forms == ["ˈbrather"]
    tab.click("Choose ˈfader")
    expect tab.texts(css(".order-chips .change-chip")) == ["Grimm", "Verner", "Fixing"]

    bos = collaborator("bo", ann, id).open_tab("/languages/{id}/words/paˈter")
    expect bos.texts(css(".history .form"))
      == ["*paˈter", "paˈter › faˈther", "faˈther › faˈder", "faˈder › ˈfader", "ˈfader"]
    expect bos.texts(css(".history .change-0 mark")) == ["e", "a"]

    pick(tab, "")
    expect tab.is_visible("“Fixing” is in the way. A shift needs stress to be on.")
    tab.click("Save")
    expect tab.count(css("dialog")) == 1
    expect refusal(ann, id, setting(id, :first, none)).contains("“Fixing”")
  })
}

test "a shift is added, chosen by, renamed, edited and removed like any change" with test_tabs {
  play(() => {
    ann = joined("ann")
    id = with_stress(ann, :first)
    ann.send(Server.changes.add(id, written("V > / C _ #")))
    ann.send(Server.words.add(id, "kamina"))
    tab = ann.open_tab("/languages/{id}/changes")
    tab.click("Add a sound change")
    tab.type("Name", "Shift")
    tab.type("Sound", "t[+]")  // This isn't saved with a shift.
    tab.type("Kind", "second_last")
    expect not tab.is_visible("Becomes")
    expect tab.texts(css(".preview p"))
      == ["stress → Second-last", "stress moves to the second-last vowel", "*kamina → kaˈmina"]
    tab.click("Save")
    expect ann.send(Server.progress.of(id)).phonology.changes[1] == shift_to(:second_last)

    tab.click("Workshop")
    expect tab.texts(css(".headword")) == ["*kamina"]
    expect tab.texts(css(".choice h3")) == ["ˈkamin", "kaˈmin"]
    tab.click("Choose kaˈmin")
    expect tab.is_visible("Shift came first")

    tab.click("Sound changes")
    tab.click("Edit Shift")
    tab.type("Name", "Move")
    expect told(tab).is_empty()
    tab.type("Kind", "first")
    expect told(tab)
      == ["This would set aside *kamina → kaˈmin, which no remaining order would give."]
    tab.click("Save")
    expect ann.send(Server.progress.of(id)).answers[0].verdict == :set_aside("kaˈmin")

    tab.click("Edit Move")
    tab.type("Kind", "")
    tab.type("Sound", "a[+]")
    tab.type("Becomes", "o")
    tab.click("Save")
    expect tab.texts(css(".change-1 .formula")) == ["a[+] → o"]
    tab.click("Edit Move")
    tab.type("Kind", "last")
    expect told(tab) == ["This would bring back *kamina → kaˈmin."]
    tab.click("Save")
    saved = ann.send(Server.progress.of(id))
    expect saved.phonology.changes[1] == shift_to(:last, name: "Move")
    expect saved.answers[0].verdict == :accepted("kaˈmin")

    tab.click("Remove Move")
    expect told(tab).size == 1
    tab.click("Remove")
    expect tab.is_visible("1 of 5")
  })
}

test "a field that a shift hides keeps its typing, unless that would stop the form" with test_tabs {
  field = each("Sound", "Becomes", "After", "Before")
  play(() => {
    ann = joined("ann")
    tab = ann.open_tab("/languages/{with_stress(ann, :first)}/changes")
    tab.click("Add a sound change")
    tab.type("Name", "Shift")
    tab.type(field, "a")
    for kind in ["last", ""] { tab.type("Kind", kind) }
    expect tab.value(field) == "a"
    tab.type(field, "a".repeat(41))
    tab.type("Kind", "last")
    tab.click("Save")
    expect tab.texts(css(".change-card .formula")) == ["stress → Last"]
  })
}
