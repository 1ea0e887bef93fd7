// New words that come with their modern forms, as the author adds them in the dialog.
import test_tabs { css }
import server/scenarios { kill, start, wait }
import ../share/helpers { shift_to }
import ../share/verdicts { Answer }
import ./account { joined }
import ./changes
import ./main { play }
import ./progress
import ./scene_helpers {
  add_changes, add_in_dialog, adding, collaborator, edit_behind, setting, started_by, table_rows,
  typing, with_sample, with_words,
}
import ./suggestions
import ./words
import ./workshop { outdated_screen }

with scenarios

test "a word that comes with its form is accepted, and rules orders out" with test_tabs {
  play(() => {
    ann = joined("ann")
    tab = add_in_dialog(ann, with_sample(ann), "taki > tach reed")
    rows = table_rows(tab)
    expect rows.size == 13 and rows[12] == "*taki | reed | tach | Accepted"
    expect rows[2] == "*maki | fish | mach | Predicted"
    tab.click("Workshop")
    expect tab.is_visible("40 of 120 orders left") and tab.texts(css(".headword")) == ["*sake"]
  })
}

test "a list's answers are in the order of its lines" with test_tabs {
  play(() => {
    ann = joined("ann")
    id = with_sample(ann)
    tab = add_in_dialog(ann, id, "taki>tach\n*Kena → China = sun\nnomi bread")
    expect table_rows(tab)[12..] == [
      "*taki |  | tach | Accepted",
      "*kena | sun | china | Accepted",
      "*nomi | bread | num | Predicted",
    ]

    expect ann.send(Server.progress.of(id)).answers == [
      Answer { word: "taki", verdict: :accepted("tach") },
      Answer { word: "kena", verdict: :accepted("china") },
    ]

    tab.click("Workshop")
    expect tab.is_visible("10 of 120 orders left") and tab.texts(css(".headword")) == ["*lupo"]

    // The latest is at the top.
    expect tab.texts(css(".answers .word")) == ["*kena → china", "*taki → tach"]
  })
}

test "of a list's seven answers, only the latest six are listed" with test_tabs {
  play(() => {
    ann = joined("ann")
    lines = "a > a\nma > ma\nna > na\nla > la\nra > ra\nsa > sa\nwa > wa"
    tab = add_in_dialog(ann, with_sample(ann), lines)
    tab.click("Workshop")
    expect tab.texts(css(".answers .word"))
      == ["*wa → wa", "*sa → sa", "*ra → ra", "*la → la", "*na → na", "*ma → ma"]
    expect tab.is_visible("120 of 120 orders left") and tab.texts(css(".headword")) == ["*maki"]
  })
}

test "an arrow that isn't straight after the word stays in the meaning" with test_tabs {
  play(() => {
    ann = joined("ann")
    tab = add_in_dialog(
      ann,
      with_sample(ann),
      "mana > mana\tspirit\npata stone > rock\nsona\t> sound",
    )
    expect table_rows(tab)[12..] == [
      "*mana | spirit | mana | Accepted",
      "*pata | stone > rock | pada | Predicted",
      "*sona | > sound | suna | Predicted",
    ]

    tab.click("Workshop")
    expect tab.is_visible("120 of 120 orders left")
  })
}

test "each way of typing an arrow accepts the form" with test_tabs {
  line = each(
    "taki -> tach reed",
    "taki->tach reed",
    "taki=>tach reed",
    "taki --> tach = reed",
    "taki ⇒ tach reed",
    "taki › tach\treed",
    "taki \u{200e}> tach reed",
  )

  play(() => {
    ann = joined("ann")
    id = with_sample(ann)
    expect table_rows(add_in_dialog(ann, id, line))[12..] == ["*taki | reed | tach | Accepted"]
    expect ann.send(Server.progress.of(id)).orders.size == 40
  })
}

test "an arrow later in the meaning, or after a tab or a separate =, stays there" with test_tabs {
  play(() => {
    ann = joined("ann")
    lines = "kena > china sun > day\nmana > mana = > spirit\npata stone -> rock\nsona\t-> sound"
    tab = add_in_dialog(ann, with_sample(ann), lines)
    expect table_rows(tab)[12..] == [
      "*kena | sun > day | china | Accepted",
      "*mana | > spirit | mana | Accepted",
      "*pata | stone -> rock | pada | Predicted",
      "*sona | -> sound | suna | Predicted",
    ]

    tab.click("Workshop")
    expect tab.is_visible("60 of 120 orders left") and tab.texts(css(".headword")) == ["*sake"]
  })
}

test "a word's last hyphen needs a space before the arrow" with test_tabs {
  play(() => {
    ann = joined("ann")
    id = with_sample(ann)
    tab = add_in_dialog(ann, id, "taki->tachi-")
    expect tab.is_visible("Line 1: *taki can't have that form. It can only be tach, tag or tak.")
    tab.type("Old words", "taki- > tachi-")
    tab.click("Add")
    expect table_rows(tab)[12..] == ["*taki- |  | tachi- | Accepted"]
    expect ann.send(Server.progress.of(id)).orders.size == 60
  })
}

test "a chain of forms is refused, and she's told what to give" with test_tabs {
  chain = each("kena > kina > china", "kena>kina>china", "kena -> kina → china sun")
  play(() => {
    ann = joined("ann")
    id = with_sample(ann)
    tab = add_in_dialog(ann, id, "nomi bread\n{chain}")
    saved = ann.send(Server.progress.of(id))
    expect (saved.entries.size, saved.answers.size, saved.orders.size) == (12, 0, 120)
    expect tab.is_visible("Line 2: Give only the old word and its modern form, with one arrow.")
    expect tab.value("Old words") == "nomi bread\n{chain}"
  })
}

test "a refused line is named, nothing is saved, and her typing stays" with test_tabs {
  (lines, message) = each(
    (
      "nomi bread\ntaki > tash",
      "Line 2: *taki can't have that form. It can only be tach, tag or tak.",
    ),
    (
      "take > tash",
      "Line 1: *take can't have that form. It can only be tagi, tag, tak, tach or tachi.",
    ),
    ("taki >", "Line 1: Put the modern form after the arrow."),
    ("> tach", "Line 1: Put the old word before the arrow."),
    ("maki > mach", "Line 1: *maki is already one of the words."),
    ("taki > tach\ntaki > tach", "Line 2: *taki is already one of the words."),
    ("taki > tach\n\nnaki > nak", "Line 3: *naki can't have that form. It can only be nach."),
  )

  play(() => {
    ann = joined("ann")
    id = with_sample(ann)
    before = ann.send(Server.progress.of(id))
    tab = add_in_dialog(ann, id, lines)
    expect tab.is_visible(message) and tab.value("Old words") == lines
    expect ann.send(Server.progress.of(id)) == before and before.entries.size == 12
    tab.type("Old words", "taki > tak")
    tab.click("Add")
    expect table_rows(tab)[12..] == ["*taki |  | tak | Accepted"]
  })
}

test "a line with two faults is refused for just one" with test_tabs {
  misspelled = "A word is up to 24 letters, with no spaces, digits or commas."
  (line, reason) = each(
    ("ta1ki > tach > tash", "Give only the old word and its modern form, with one arrow."),
    ("ta1ki >", misspelled),
    ("ta1ki > tach reed\tplant", misspelled),
    ("maki > mach {"a".repeat(61)}", "Keep the meaning to 60 characters."),
    ("maki > tash", "*maki is already one of the words."),
  )

  play(() => {
    ann = joined("ann")
    expect add_in_dialog(ann, with_sample(ann), line).is_visible("Line 1: {reason}")
  })
}

test "Try a word and a suggestion take no form" with test_tabs {
  play(() => {
    ann = joined("ann")
    id = with_sample(ann)
    bo = collaborator("bo", ann, id)
    before = ann.send(Server.progress.of(id))
    for (person, button) in [(copy ann, "Add to the words"), (copy bo, "Suggest it")] {
      tab = person.open_tab("/languages/{id}/suggestions")
      tab.type("Old word", "taki > tach")
      tab.click(button)
      expect tab.screen().contains("A word is up to 24 letters")
    }

    word = each("taki > tach", "taki>tach", "taki→tach")
    expect ann.send(Server.words.add_one(id, word, "")) fails e and e.kind is :invalid
    expect bo.send(Server.suggestions.suggest(id, word, "", "")) fails e and e.kind is :invalid
    expect ann.send(Server.progress.of(id)) == before
    expect ann.send(Server.suggestions.list(id)).is_empty()
  })
}

test "such an answer can be set aside or taken back" with test_tabs {
  play(() => {
    ann = joined("ann")
    tab = add_in_dialog(ann, with_sample(ann), "taki > tach reed")
    tab.click("Sound changes")
    tab.click("Remove Palatalization")
    expect tab.is_visible("This would set aside *taki → tach, which no remaining order would give.")
    tab.click("Cancel")
    tab.click("Workshop")
    tab.click("Take back *taki")
    expect tab.is_visible("120 of 120 orders left")
    tab.click("Words")
    expect table_rows(tab)[12] == "*taki | reed | tach, tag, tak | Open"
  })
}

test "with stress on, a form has to have its ˈ" with test_tabs {
  play(() => {
    ann = joined("ann")
    id = started_by(ann)
    _ = ann.send(setting(id, none, :first))
    add_changes(ann, id, [("Grimm", "p t k > f th h"), ("Verner", "f th h > b d g / V[-] _")])
    ann.send(Server.changes.add(id, shift_to(:first, name: "Fixing")))
    ann.send(Server.words.add(id, "brater"))
    tab = add_in_dialog(ann, id, "pa^ter > fader")
    expect tab.screen().contains("Include its ˈ, or type ^ for that.")
    expect tab.is_visible("Line 1: *paˈter can't have that form. It can only be ˈfather or ˈfader.")
    tab.type("Old words", "pa^ter > ^fader father")
    tab.click("Add")
    expect table_rows(tab)[1] == "*paˈter | father | ˈfader | Accepted"
    tab.click("Workshop")
    expect tab.is_visible("1 of 6 orders left")
    expect tab.texts(css(".order-chips .change-chip")) == ["Grimm", "Verner", "Fixing"]
  })
}

// ## Outdated screens, races and faults

// Some order gives kil before and after each of these edits, so only the revision can refuse it.
test "a form isn't taken from a screen that an edit has outdated" with test_tabs {
  (has_heard, is_undone) = (each(false, true), each(false, true))
  play(() => {
    ann = joined("ann")
    id = with_words(ann)
    tab = typing(ann, id, "sol\nkel > kil")
    edit_behind(tab, ann, id, is_missed: not has_heard, is_undone: is_undone)
    tab.click("Add")
    expect tab.screen().contains(if has_heard { "has changed since" } else { outdated_screen })
    expect ann.send(Server.progress.of(id)).entries.size == 4

    // The screen is now up to date, and has kept her typing.
    tab.click("Add")
    expect table_rows(tab)[4..] == ["*sol |  | sol | Predicted", "*kel |  | kil | Accepted"]
  })
}

test "an outdated screen is refused whichever arrow its line has" with test_tabs {
  arrow = each("→", "->", "-->", "=>", "⇒", "›", "\u{200e}>")
  play(() => {
    ann = joined("ann")
    id = with_words(ann)
    tab = typing(ann, id, "kel {arrow} kil")
    edit_behind(tab, ann, id, is_missed: true)
    tab.click("Add")
    expect ann.send(Server.progress.of(id)).entries.size == 4
    expect tab.screen().contains(outdated_screen)
  })
}

test "an edit doesn't hold up a list that has no form" with test_tabs {
  has_heard = each(false, true)
  play(() => {
    ann = joined("ann")
    id = with_words(ann)
    tab = typing(ann, id, "sol sun > day")
    edit_behind(tab, ann, id, is_missed: not has_heard)
    tab.click("Add")
    expect table_rows(tab)[4..] == ["*sol | sun > day | sol | Predicted"]
  })
}

test "a list with a form counts once, whatever the network does" with test_tabs {
  play(() => {
    ann = joined("ann")
    tab = typing(ann, with_words(ann), "kel > kil")
    tab.set_network(each(:lost_request(1), :lost_reply(1), :repeat(5s)))
    tab.click("Add")
    wait(45s)
    expect table_rows(tab)[4..] == ["*kel |  | kil | Accepted"] and tab.count(css("dialog")) == 0
  })
}

test "a list is saved whole or not at all, through crashes and failed disks" {
  play(() => {
    ann = joined("ann")
    id = with_words(ann)
    _ = simulate(() => ann.post_call(adding(id, "kel > chil\nsol\nlake > lach")))
    kill()
    start([])
    saved = ann.send(Server.progress.of(id))
    expect (saved.entries.size, saved.answers.size) is (4, 0) | (7, 2)
  })
}
