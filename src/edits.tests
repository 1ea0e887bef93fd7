// What an edit of the sound changes does to the author's answers, and what she's told beforehand.
import calls { Seen }
import test_tabs { BrowserTab, css }
import server/scenarios { TestClient }
import ../share/rules { written }
import ../share/sounds { SoundChange }
import ../share/verdicts { Answer }
import ./account { joined }
import ./answers { choosing }
import ./changes
import ./languages { started_by }
import ./main { play }
import ./progress
import ./words
import ./workshop { outdated_screen }

with scenarios

// Starts a language with Softening, Raising, *ken and *kel, and chooses chin for *ken.
fn with_chin(author: TestClient) -> Text {
  id = started_by(author)
  for (name, notation) in [("Softening", "k > ch / _ i"), ("Raising", "e > i")] {
    author.send(Server.changes.add(id, SoundChange { ..written(notation), name }))
  }

  author.send(Server.words.add(id, "ken\nkel"))
  author.send(choosing(id, "ken", "chin", revision: 2))
  id
}

fn told(tab: BrowserTab) -> List<Text> { tab.texts(css("dialog .alert")) }

const sets_chin_aside = "This would set aside *ken → chin, which no remaining order would give."
const brings_chin_back = "This would bring back *ken → chin."

// Leaves chin set aside though it would fit, with the tab on the sound changes.
fn free_chin(author: TestClient, id: Str) -> BrowserTab {
  tab = author.open_tab("/languages/{id}/changes")
  tab.click("Edit Raising")
  tab.type("Before", "l")
  expect told(tab) == [sets_chin_aside]
  tab.click("Save")
  author.send(choosing(id, "kel", "kil", revision: 3))
  tab.reload()
  tab.click("Edit Raising")
  tab.type("Before", "")
  expect told(tab).is_empty()
  tab.click("Save")
  author.send(Server.answers.take_back(id, Seen.of(Answer {
    word: "kel",
    verdict: :accepted("kil"),
  })))

  expect ken_and_orders(author, id) == (:set_aside("chin"), 2)
  tab.reload()
  tab
}

fn ken_and_orders(author: TestClient, id: Str) -> (verdicts.Verdict, Int) {
  saved = author.send(Server.progress.of(id))
  (saved.answers[0].verdict, saved.orders.size)
}

test "a rename brings no answer back, but outdates a screen" with test_tabs {
  play(() => {
    ann = joined("ann")
    id = with_chin(ann)
    tab = free_chin(ann, id)
    tab.click("Edit Raising")
    expect told(tab).is_empty()
    tab.type("Name", "Lifting")
    expect told(tab).is_empty()
    tab.click("Save")
    expect ken_and_orders(ann, id) == (:set_aside("chin"), 2)
    tab.click("Workshop")
    expect tab.texts(css(".headword")) == ["*ken"]
    expect ann.send(choosing(id, "ken", "kin", revision: 4)) fails e
      and e.message == outdated_screen
  })
}

test "she's told what an edit of the classes would bring back" with test_tabs {
  play(() => {
    ann = joined("ann")
    id = with_chin(ann)
    tab = free_chin(ann, id)
    tab.click("Edit the classes")
    expect told(tab).is_empty()
    tab.type("Sounds in class 2", "{tab.value("Sounds in class 2")} x")
    expect told(tab) == [brings_chin_back]
    tab.click("Save")
    expect ken_and_orders(ann, id) == (:accepted("chin"), 1)
  })
}

test "she's told what removing a change would bring back" with test_tabs {
  play(() => {
    ann = joined("ann")
    id = with_chin(ann)
    ann.send(Server.changes.add(id, written("n > m")))
    tab = ann.open_tab("/languages/{id}/changes")
    tab.click("Remove n > m")
    expect tab.is_visible(brings_chin_back)
    tab.click("Cancel")
    expect ken_and_orders(ann, id) == (:set_aside("chin"), 6)
    tab.click("Remove n > m")
    tab.click("Remove")
    tab.click("Workshop")
    expect ken_and_orders(ann, id).0 == :accepted("chin") and tab.is_visible("1 of 2 orders left")
  })
}
