// What an edit of the sound changes does to the author's answers, and what she's told beforehand.
import calls { Seen }
import test_tabs { BrowserTab, css }
import server/scenarios { TestClient, wait }
import ../share/helpers { written }
import ../share/verdicts { Answer }
import ./account { joined }
import ./answers
import ./changes
import ./main { play }
import ./progress
import ./scene_helpers { add_changes, choosing, soften_to, started_by, told }
import ./words
import ./workshop { outdated_screen }

with scenarios

// Starts a language with Softening, Raising, *ken and *kel, and chooses chin for *ken.
fn with_chin(author: TestClient) -> Text {
  id = started_by(author)
  add_changes(author, id, [("Softening", "k > ch / _ i"), ("Raising", "e > i")])
  author.send(Server.words.add(id, "ken\nkel"))
  author.send(choosing(id, "ken", "chin", revision: 2))
  id
}

const sets_chin_aside = "This would set aside *ken → chin, which no remaining order would give."
const brings_chin_back = "This would bring back *ken → chin."

// Leaves chin set aside because it clashes with *kel → kil. Returns a tab on the sound changes.
fn put_kil_ahead(author: TestClient, id: Str) -> BrowserTab {
  tab = author.open_tab("/languages/{id}/changes")
  tab.click("Edit Raising")
  tab.type("Before", "l")
  expect told(tab) == [sets_chin_aside]
  tab.click("Save")
  author.send(choosing(id, "kel", "kil", revision: 3))
  tab.reload()
  tab.click("Edit Raising")
  tab.type("Before", "")
  expect told(tab).is_empty()
  tab.click("Save")
  tab
}

// Leaves chin set aside though it would fit.
fn free_chin(author: TestClient, id: Str) -> BrowserTab {
  tab = put_kil_ahead(author, id)
  author.send(Server.answers.take_back(id, Seen.of(Answer {
    word: "kel",
    verdict: :accepted("kil"),
  })))

  expect ken_and_orders(author, id) == (:set_aside("chin"), 2)
  tab.reload()
  tab
}

fn ken_and_orders(author: TestClient, id: Str) -> (verdicts.Verdict, Int) {
  saved = author.send(Server.progress.of(id))
  (saved.answers[0].verdict, saved.orders.size)
}

test "a rename brings no answer back, but outdates a screen" with test_tabs {
  play(() => {
    ann = joined("ann")
    id = with_chin(ann)
    tab = free_chin(ann, id)
    tab.click("Edit Raising")
    expect told(tab).is_empty()
    tab.type("Name", "Lifting")
    expect told(tab).is_empty()
    tab.click("Save")
    expect ken_and_orders(ann, id) == (:set_aside("chin"), 2)
    tab.click("Workshop")
    expect tab.texts(css(".headword")) == ["*ken"]
    expect ann.send(choosing(id, "ken", "kin", revision: 4)) fails e
      and e.message == outdated_screen
  })
}

test "she's told what an edit of the classes would bring back" with test_tabs {
  play(() => {
    ann = joined("ann")
    id = with_chin(ann)
    tab = free_chin(ann, id)
    tab.click("Edit the classes")
    expect told(tab).is_empty()
    tab.type("Sounds in class 2", "{tab.value("Sounds in class 2")} x")
    expect told(tab) == [brings_chin_back]
    tab.click("Save")
    expect ken_and_orders(ann, id) == (:accepted("chin"), 1)
  })
}

test "she's told what removing a change would bring back" with test_tabs {
  play(() => {
    ann = joined("ann")
    id = with_chin(ann)
    ann.send(Server.changes.add(id, written("n > m")))
    tab = ann.open_tab("/languages/{id}/changes")
    tab.click("Remove n > m")
    expect tab.is_visible(brings_chin_back)
    tab.click("Cancel")
    expect ken_and_orders(ann, id) == (:set_aside("chin"), 6)
    tab.click("Remove n > m")
    tab.click("Remove")
    tab.click("Workshop")
    expect ken_and_orders(ann, id).0 == :accepted("chin") and tab.is_visible("1 of 2 orders left")
  })
}

test "an open dialog's warning follows the answers" with test_tabs {
  (button, field, text) = each(
    ("Remove Raising", "", ""),
    ("Edit Softening", "Becomes", "s"),
    ("Add a sound change", "Sound", "n"),
    ("Edit the classes", "Sounds in class 2", "ch ke"),
  )

  play(() => {
    ann = joined("ann")
    id = with_chin(ann)
    ann.send(Server.answers.take_back(id, Seen.of(Answer {
      word: "ken",
      verdict: :accepted("chin"),
    })))

    tab = ann.open_tab("/languages/{id}/changes")
    tab.click(button)
    if not field.is_empty() { tab.type(field, text) }
    expect told(tab).is_empty()
    ann.send(choosing(id, "ken", "chin", revision: 2))
    wait(2s)
    expect told(tab) == [sets_chin_aside]
  })
}

type Arrival = before_question | behind_question | after_click

test "a change that's edited elsewhere isn't removed by the next click, and she's told why"
    with test_tabs {
  arrival = each(Arrival.before_question, :behind_question, :after_click)
  play(() => {
    ann = joined("ann")
    id = with_chin(ann)
    tab = ann.open_tab("/languages/{id}/changes")
    if arrival is not :before_question { tab.click("Remove Softening") }
    if arrival is :after_click {
      tab.set_network(:late_request(1s))
      tab.click("Remove")
    }

    soften_to(ann, id, "s")
    wait(5s)
    if arrival is :before_question { tab.click("Remove Softening") }
    if arrival is not :after_click { tab.click("Remove") }
    expect tab.screen().contains("changed") and tab.is_visible("2 of 5")
  })
}

// ## Each kind of edit, with each kind of answer

type Situation = chin_accepted | chin_free | chin_misfit | chin_behind_kil

fn arrange(situation: Situation, author: TestClient, id: Str) -> BrowserTab {
  if situation is :chin_free { return free_chin(author, id) }
  if situation is :chin_behind_kil { return put_kil_ahead(author, id) }
  if situation is :chin_misfit { author.send(Server.changes.add(id, written("n > m"))) }
  author.open_tab("/languages/{id}/changes")
}

test "an edit sets aside and brings back just the answers that she was told it would"
    with test_tabs {
  set_time_limit(5m)

  // A button, and then what's typed. A space alters no form, but it isn't a rename.
  doing = each(
    "Edit Softening",
    "Edit Softening|Name=Fronting",
    "Edit Softening|Name=Fronting|Becomes=s",
    "Edit Softening|Before=i ",
    "Edit Raising|Name=Lifting",
    "Edit Raising|After= ",
    "Edit Raising|Before=n",
    "Edit Raising|Before=n|Before=",
    "Add a sound change|Name=New|Sound=p|Becomes=f",
    "Add a sound change|Name=New|Sound=l|Becomes=r",
    "Remove Softening",
    "Remove Raising",
    "Edit the classes",
    "Edit the classes|Sounds in class 1=a e i o u ",
    "Edit the classes|Sounds in class 2=ch ke",
    "Edit the stress",
    "Edit the stress|Where old words are stressed=last",
  )

  situation = each(Situation.chin_accepted, :chin_free, :chin_misfit, :chin_behind_kil)
  play(() => {
    ann = joined("ann")
    id = with_chin(ann)
    tab = arrange(situation, ann, id)
    before = ann.send(Server.progress.of(id)).answers
    for action in doing.split('|') {
      if action.cut('=') is (field, some(text)) { tab.type(field, text) } else { tab.click(action) }
    }

    notice = tab.texts(css("dialog")).join(" ")
    tab.click(if doing.starts_with("Remove") { "Remove" } else { "Save" })
    expect tab.count(css("dialog")) == 0
    (first_part, of_coming_back) = notice.cut_text("would bring back")
    of_setting_aside = first_part.cut_text("would set aside").1
    for at, answer in ann.send(Server.progress.of(id)).answers {
      :accepted(form) | :set_aside(form) = answer.verdict else continue
      (named, has_moved) = ("*{answer.word} → {form}", answer != before[at])
      expect (of_setting_aside else "").contains(named)
        == (has_moved and answer.verdict is :set_aside(_))
      expect (of_coming_back else "").contains(named)
        == (has_moved and answer.verdict is :accepted(_))
    }
  })
}
