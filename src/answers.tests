import calls { Edit }
import test_tabs { BrowserTab, css }
import server/scenarios { becomes_true, kill, start, wait }
import ../share/phonology { SoundClass, usual_classes }
import ./account { joined }
import ./changes
import ./main { play }
import ./progress
import ./scene_helpers {
  choosing, each_lead, edit_behind, race, soften_to, table_rows, with_words, words_revision,
}
import ./words

with scenarios

test "a choice is refused once the changes have been edited, even if they were put back" {
  play(() => {
    ann = joined("ann")
    id = with_words(ann)
    for replacement in ["s", "ch"] {
      soften_to(ann, id, replacement)
      expect ann.send(choosing(id, "ken", "kin")) fails e and e.message == outdated_screen
      declaring = Server.answers.declare_irregular(id, Seen.of(words_revision), "ken", none)
      expect ann.send(declaring) fails e and e.message == outdated_screen
    }

    ann.send(choosing(id, "ken", "kin", revision: words_revision + 2))
  })
}

test "editing a class outdates a screen too, but adding a word doesn't" {
  play(() => {
    ann = joined("ann")
    id = with_words(ann)
    ann.send(Server.words.add(id, "sol"))
    ann.send(choosing(id, "ken", "kin"))
    classes = usual_classes + [SoundClass { name: "F", members: "e i" }]
    _ = ann.send(Server.changes.set_classes(id, Edit.of(usual_classes, classes)))
    expect ann.send(choosing(id, "maki", "mak")) fails e and e.message == outdated_screen
  })
}

test "a made-up form, a missing word and a second answer are refused" {
  play(() => {
    ann = joined("ann")
    id = with_words(ann)
    expect ann.send(choosing(id, "ken", "chen")) fails e and e.message.starts_with("No order")
    expect ann.send(choosing(id, "sol", "sol")) fails e
      and e.message == "That word has been removed."
    ann.send(choosing(id, "ken", "kin"))
    expect ann.send(choosing(id, "ken", "chin")) fails e and e.message.contains("already answered")
  })
}

test "a late request doesn't take back a newer answer" {
  play(() => {
    ann = joined("ann")
    id = with_words(ann)
    ann.send(choosing(id, "ken", "kin"))
    taking_back =
      Server.answers.take_back(id, Seen.of(Answer { word: "ken", verdict: :accepted("kin") }))
    ann.send(taking_back)
    ann.send(choosing(id, "ken", "chin"))
    expect ann.send(taking_back) fails e and e.code == "changed_elsewhere"
  })
}

test "of two choices at once that no order shares, just one is taken" {
  play(() => {
    ann = joined("ann")
    id = with_words(ann)
    rivals = [choosing(id, "ken", "kin"), choosing(id, "take", "tach")]
    replies = race(2, each_lead(), i => ann.post_call(rivals[i]))
    expect replies.count(it => it.contains("No order that's left")) == 1
    expect ann.send(Server.progress.of(id)).answers.map(it => it.word)
      == [if replies[0].status() == 200 { "ken" } else { "take" }]
  })
}

test "a choice that races an edit is either taken before it, or refused as outdated" {
  play(() => {
    ann = joined("ann")
    id = with_words(ann)
    raising = ann.send(Server.progress.of(id)).phonology.changes[1]
    rivals = [choosing(id, "ken", "chin"), Server.changes.remove(id, Seen.of(raising))]
    replies = race(2, each_lead(), i => ann.post_call(rivals[i]))
    left = ann.send(Server.progress.of(id))
    expect replies[1].status() == 200 and left.orders.size == 2
    if replies[0].status() == 200 {
      expect left.answers == [Answer { word: "ken", verdict: :set_aside("chin") }]
    } else {
      expect replies[0].contains(outdated_screen) and left.answers.is_empty()
    }
  })
}

test "a choice is saved once, through crashes, failed disks and a restart" {
  play(() => {
    ann = joined("ann")
    id = with_words(ann)
    same_call = ann.with_header("idempotency-key", "first-choice")
    _ = simulate(() => same_call.post_call(choosing(id, "ken", "chin")))
    same_call.send(choosing(id, "ken", "chin"))
    kill()
    start([])
    expect ann.send(Server.progress.of(id)).answers
      == [Answer { word: "ken", verdict: :accepted("chin") }]
  })
}

// ## Through the page

test "two answers take six orders down to one" with test_tabs {
  play(() => {
    ann = joined("ann")
    tab = ann.open_tab("/languages/{with_words(ann)}")
    expect tab.texts(css(".headword")) == ["*ken"]
    expect tab.texts(css(".lineage")) == ["*ken › kin", "*ken › kin › chin"]
    expect tab.texts(css(".choice .pairs li"))
      == ["Softening before Raising", "Raising before Softening"]

    tab.click("Choose chin")
    expect tab.is_focused(css("#prompt"))
    expect tab.is_visible("It divides the 3 orders best: any form leaves at most 2 orders.")
    expect tab.texts(css(".choice h3")) == ["mak", "mach"]
    expect tab.texts(css(".keeps")) == ["Keeps 2 of 3 orders", "Keeps 1 of 3 orders"]
    expect tab.attribute(css(".choice:first-child .share div"), "style") is some(bar)
      and bar.contains("67%")
    expect tab.texts(css(".choice .pairs li"))
      == ["Apocope before Softening", "Softening before Apocope"]

    tab.click("Choose mach")
    expect tab.is_visible("Raising came first")
    expect tab.texts(css(".stage .change-chip")) == ["Raising", "Softening", "Apocope"]
  })
}

test "an irregular word is passed over, and the questions can end with orders to spare"
    with test_tabs {
  play(() => {
    ann = joined("ann")
    tab = ann.open_tab("/languages/{with_words(ann)}")
    tab.click("Declare it irregular")
    tab.type("Its modern form (optional)", "kenna")
    tab.click("Declare")
    expect tab.texts(css(".keeps")) == ["Keeps 3 of 6 orders", "Keeps 3 of 6 orders"]
    tab.click("Choose mak")
    expect tab.is_visible("The 3 orders agree on every regular word")
    expect tab.texts(css(".open-pairs li")) == ["Softening and Raising", "Raising and Apocope"]
    tab.click("Words")
    expect table_rows(tab)[..3] == [
      "*ken | dog | kenna | Irregular",
      "*maki | fish | mak | Accepted",
      "*take | reed | tak | Predicted",
    ]
  })
}

test "a click that an edit overtakes is refused, and the screen says why" with test_tabs {
  play(() => {
    ann = joined("ann")
    id = with_words(ann)
    tab = ann.open_tab("/languages/{id}")
    tab.set_network(:late_request(2s))
    tab.click("Choose kin")
    soften_to(ann, id, "s")
    expect becomes_true(10s, () => tab.is_visible(outdated_screen) and tab.is_visible("Choose sin"))
    expect ann.send(Server.progress.of(id)).answers.is_empty()
  })
}

test "if an edit arrives just before she clicks, that click is stopped once" with test_tabs {
  play(() => {
    ann = joined("ann")
    id = with_words(ann)
    tab = ann.open_tab("/languages/{id}")
    soften_to(ann, id, "s")
    wait(2s)
    expect tab.is_visible("k → s / _i")
    tab.click("Choose kin")
    expect tab.screen().contains("has changed since") and tab.is_visible("6 of 6 orders left")
    tab.click("Choose kin")
    expect tab.is_visible("3 of 6 orders left")
  })
}

type Intent = choose | declare

// Goes up to the last click of an answer for *ken. Returns that button, and what it should save.
fn about_to(intent: Intent, tab: BrowserTab) -> (Text, Answer) {
  if intent is :choose {
    return ("Choose kin", Answer { word: "ken", verdict: :accepted("kin") })
  }

  tab.click("Declare it irregular")
  tab.type("Its modern form (optional)", "kenna")
  ("Declare", Answer { word: "ken", verdict: :irregular("kenna") })
}

// Some order gives kin before and after each of these edits, so only the revision can refuse it.
test "no answer is taken from a screen that hasn't heard of an edit" with test_tabs {
  (screen, intent, is_undone) =
    (each("", "/words/ken"), each(Intent.choose, :declare), each(false, true))
  play(() => {
    ann = joined("ann")
    id = with_words(ann)
    tab = ann.open_tab("/languages/{id}{screen}")
    (button, answer) = about_to(intent, tab)
    edit_behind(tab, ann, id, is_missed: true, is_undone: is_undone)
    expect tab.texts(css(".choice h3")) == ["kin", "chin"]
    tab.click(button)
    expect tab.is_visible(outdated_screen) and ann.send(Server.progress.of(id)).answers.is_empty()

    // The refusal has brought the screen up to date.
    tab.click(button)
    expect ann.send(Server.progress.of(id)).answers == [answer]
  })
}

test "an edit that arrives on a word's page, or behind the dialog, stops the next click"
    with test_tabs {
  (screen, intent) = each(("/words/ken", Intent.choose), ("/words/ken", :declare), ("", :declare))
  play(() => {
    ann = joined("ann")
    id = with_words(ann)
    tab = ann.open_tab("/languages/{id}{screen}")
    (button, answer) = about_to(intent, tab)
    soften_to(ann, id, "s")
    wait(2s)
    tab.click(button)
    expect tab.screen().contains("has changed since")
    expect ann.send(Server.progress.of(id)).answers.is_empty()
    tab.click(button)
    expect ann.send(Server.progress.of(id)).answers == [answer]
  })
}

test "an answer that an edit overtakes is refused, from a word's page or the dialog"
    with test_tabs {
  (screen, intent) = each(("/words/ken", Intent.choose), ("/words/ken", :declare), ("", :declare))
  play(() => {
    ann = joined("ann")
    id = with_words(ann)
    tab = ann.open_tab("/languages/{id}{screen}")
    (button, _) = about_to(intent, tab)
    tab.set_network(:late_request(2s))
    tab.click(button)
    soften_to(ann, id, "s")
    expect becomes_true(10s, () => tab.is_visible(outdated_screen))
    wait(5s)
    expect ann.send(Server.progress.of(id)).answers.is_empty()
  })
}

test "if an edit changes the question, the open dialog isn't passed on to the new word"
    with test_tabs {
  play(() => {
    ann = joined("ann")
    id = with_words(ann)
    tab = ann.open_tab("/languages/{id}")
    _ = about_to(:declare, tab)
    raising = ann.send(Server.progress.of(id)).phonology.changes[1]
    ann.send(Server.changes.remove(id, Seen.of(raising)))
    wait(2s)
    expect tab.texts(css(".headword")) == ["*maki"] and tab.count(css("dialog")) == 0
    tab.click("Declare it irregular")
    expect tab.value("Its modern form (optional)") == ""
  })
}

test "a choice counts once, whatever the network does" with test_tabs {
  play(() => {
    ann = joined("ann")
    tab = ann.open_tab("/languages/{with_words(ann)}")
    tab.set_network(each(:lost_request(1), :lost_reply(1), :repeat(5s)))
    tab.click("Choose chin")
    wait(45s)
    expect tab.texts(css(".headword")) == ["*maki"]
      and not tab.screen().contains("already answered")
  })
}

test "the author is warned before an edit sets an answer aside, and is then asked again"
    with test_tabs {
  play(() => {
    ann = joined("ann")
    tab = ann.open_tab("/languages/{with_words(ann)}")
    tab.click("Choose chin")
    tab.click("Choose mak")
    tab.click("Sound changes")
    warning = "This would set aside *ken → chin, which no remaining order would give."
    tab.click("Remove Raising")
    expect tab.is_visible(warning)
    tab.click("Cancel")
    tab.click("Edit Softening")
    expect not tab.is_visible(warning)
    tab.type("Becomes", "s")
    expect tab.is_visible(warning)
    tab.click("Save")
    tab.click("Workshop")
    expect tab.is_visible("It was chin before the sound changes were edited.")
    expect tab.texts(css(".set-aside a")) == ["*ken"]
    tab.click("Choose sin")
    expect tab.count(css(".set-aside")) == 0
    expect tab.is_visible("The 2 orders agree on every regular word")
  })
}

test "the chart shows where the remaining orders put each change, and follows an undo"
    with test_tabs {
  play(() => {
    ann = joined("ann")
    tab = ann.open_tab("/languages/{with_words(ann)}")
    tab.click("Choose chin")
    tab.click("Choose mak")
    expect tab.is_visible("2 of 6 orders left")
    expect tab.texts(css(".answers .word")) == ["*maki → mak", "*ken → chin"]
    expect tab.texts(css(".timeline .change-chip")) == ["Raising", "Apocope", "Softening"]
    expect tab.texts(css(".known li")) == ["Raising before Softening", "Apocope before Softening"]
    expect tab.count(css(".timeline circle")) == 5
    expect tab.name_of(css(".certain")) == "Softening is 3rd in 2 orders"
    expect tab.attribute(css(".certain circle"), "r") == "12"
    half = tab.attribute(css(`[aria-label="Apocope is 1st in 1 order"] circle`), "r")
    expect half is some(radius) and radius.starts_with("8.48")

    tab.click("Take back *ken")
    expect tab.is_visible("3 of 6 orders left") and tab.texts(css(".headword")) == ["*ken"]
  })
}

test "the keyboard reaches every tooltip of the chart" with test_tabs {
  play(() => {
    ann = joined("ann")
    tab = ann.open_tab("/languages/{with_words(ann)}")
    expect tab.count(css(`[data-tip]:not([tabindex="0"])`)) == 0
    tab.focus("Declare it irregular")
    for tip in ["k becomes ch before i", "Softening is 1st in 2 orders"] {
      tab.press("tab")
      wait(1s)
      expect tab.is_visible(css(`[role="tooltip"]`, text: tip))
    }
  })
}
