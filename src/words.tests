import test_tabs { css }
import server/scenarios { wait }
import ./account { joined }
import ./changes
import ./main { play }
import ./progress
import ./scene_helpers { adding, choosing, table_rows, with_changes, with_words, words_revision }

with scenarios

test "words are added together, and listed with what the orders make of them" with test_tabs {
  play(() => {
    ann = joined("ann")
    tab = ann.open_tab("/languages/{with_changes(ann)}/words")
    tab.click("Add words")
    tab.type("Old words", "take reed\n\nTake again")
    tab.click("Add")
    expect tab.is_visible("Line 3: *take is already one of the words.")
    tab.type("Old words", "take reed\nmuna moon\na of")
    tab.click("Add")
    expect table_rows(tab) == [
      "*take | reed | tak, tach | Open",
      "*muna | moon | mun | Predicted",
      "*a | of | ∅ | Predicted",
    ]

    tab.click("Download")
    expect tab.downloads()[0].text().replace(`"`, "").lines()[1..]
      == ["take,reed,tak, tach,Open", "muna,moon,mun,Predicted", "a,of,∅,Predicted"]

    tab.click("Sound changes")
    expect tab.texts(css(".examples .word"))
      == ["*take → taki", "*take → tak", "*muna → mun", "*a → ∅"]
  })
}

test "a list's forms need the current revision, and each has to fit the lines above it" {
  play(() => {
    ann = joined("ann")
    id = with_words(ann)
    before = ann.send(Server.progress.of(id))
    lines = "sol\nkel > kil\n\nsake > sak"
    expect ann.send(Server.words.add(id, lines)) fails e and e.message.starts_with("Line 2: Reload")
    expect ann.send(adding(id, lines, revision: words_revision - 1)) fails e
      and e.message == outdated_screen
    expect ann.send(adding(id, "{lines}\nlake > lach\n>")) fails e
      and e.message == "Line 5: *lake can't have that form. It can only be lak."
    expect ann.send(Server.progress.of(id)) == before

    ann.send(adding(id, lines))
    expect ann.send(Server.progress.of(id)).answers.map(it => it.verdict)
      == [:accepted("kil"), :accepted("sak")]
  })
}

test "a stray click beside the dialog doesn't lose a list of words" with test_tabs {
  play(() => {
    ann = joined("ann")
    tab = ann.open_tab("/languages/{with_changes(ann)}/words")
    tab.click("Add words")
    tab.type("Old words", "take reed\nmuna moon")
    tab.point_at(css("dialog"), -20.0, 20.0)
    tab.pointer_down()
    tab.pointer_up()
    tab.click("Keep editing")
    tab.click("Add")
    expect table_rows(tab).size == 2
  })
}

test "a language holds 200 words and no more" {
  play(() => {
    ann = joined("ann")
    id = with_changes(ann)
    lines = List.filled_by(
      200,
      n => "{"k".repeat(n / 15)}{"a".repeat(1 + n % 15 / 3)}{"t".repeat(n % 3)}",
    )
    ann.send(Server.words.add(id, lines.join("\n")))
    expect ann.send(Server.words.add(id, "mun")) fails e and e.message.contains("up to 200 words")
  })
}

test "from a word's own page, the author answers, edits its meaning and removes it" with test_tabs {
  play(() => {
    ann = joined("ann")
    id = with_words(ann)
    ann.send(Server.words.add(id, "ʔáke'ŋ"))
    tab = ann.open_tab("/languages/{id}/changes")
    expect tab.is_visible("In the words, but in no class: ʔ á ' ŋ")
    tab.click("Words")
    tab.click("*ʔáke'ŋ")
    tab.reload()
    tab.click("Choose ʔáchi'ŋ")
    expect tab.is_visible("The author chose ʔáchi'ŋ, and every remaining order gives it.")
    tab.click("Edit meaning")
    tab.type("Meaning", "bell")
    tab.click("Save")
    expect tab.is_visible("‘bell’")

    tab.click("Remove word")
    tab.click("Remove")
    expect tab.address() == "/languages/{id}/words"
    expect table_rows(tab).size == 4 and table_rows(tab)[0] == "*ken | dog | kin, chin | Open"
  })
}

test "a word isn't removed from a screen that hasn't shown its answer" {
  play(() => {
    ann = joined("ann")
    id = with_words(ann)
    ann.send(choosing(id, "ken", "kin"))
    unanswered: Verdict? = none
    expect ann.send(Server.words.remove(id, "ken", Seen.of(unanswered))) fails e
      and e.code == "changed_elsewhere"
  })
}

test "open screens follow as the sound changes are removed one by one" with test_tabs {
  play(() => {
    ann = joined("ann")
    id = with_words(ann)
    ann.send(choosing(id, "ken", "chin"))
    screens: [Str] = ["/words/take?order=102", "", "/changes", "/words", "/suggestions"]
    tabs = screens.map(screen => ann.open_tab("/languages/{id}{screen}"))
    for change in ann.send(Server.progress.of(id)).phonology.changes {
      ann.send(Server.changes.remove(id, Seen.of(change)))
      wait(3s)
    }

    expect tabs[0].texts(css(".history .form")) == ["*take", "take"]
    expect tabs[1].is_visible("So far it has 0 sound changes and 4 words.")
    expect table_rows(tabs[3])[0] == "*ken | dog | ken | Set aside"
  })
}
