// A word's step-by-step history, as its page shows it.
import calls { Edit }
import test_tabs { css, role }
import server/scenarios { becomes_true, wait }
import ../share/helpers { written }
import ../share/phonology { SoundClass, usual_classes }
import ./account { joined }
import ./changes
import ./main { play }
import ./progress
import ./scene_helpers { choosing, started_by, table_rows, with_words }
import ./words

with scenarios, test_tabs

test "a history is shown under an order that still fits" {
  play(() => {
    ann = joined("ann")
    id = with_words(ann)
    tab = ann.open_tab("/languages/{id}/words")
    tab.click("*take")
    expect tab.is_visible("The remaining orders give it 2 different forms.")
    expect tab.texts(css(".history .form"))
      == ["*take", "no change", "take › taki", "taki › tak", "tak"]
    expect tab.screen().contains("This is one of 5 orders that still fit and give tak")
    tab.type(css("select"), "201")
    expect tab.texts(css(".history .form"))
      == ["*take", "take › tak", "no change", "no change", "tak"]

    tab.click(role(:tab, "tach"))
    expect tab.texts(css(".history .change-chip")) == ["Raising", "Softening", "Apocope"]
    expect tab.texts(css(".history mark")) == ["e", "i", "k", "ch", "i"]

    // This rules out the order that the tab is showing.
    ann.send(choosing(id, "ken", "kin"))
    expect becomes_true(5s, () => tab.is_visible("Every remaining order gives tak."))
    expect tab.texts(css(".history .change-chip")) == ["Softening", "Raising", "Apocope"]
  })
}

test "a history's steps have a dot between sounds that came together, and no modern form does" {
  play(() => {
    ann = joined("ann")
    id = started_by(ann)
    for change in ["k > h / s _", "sh > x"] { ann.send(Server.changes.add(id, written(change))) }
    ann.send(Server.words.add(id, "aska\nasha"))
    expect ann.send(Server.progress.of(id)).question is none
    tab = ann.open_tab("/languages/{id}/words/aska")
    expect tab.texts(css(".history .form")) == ["*aska", "aska › as·ha", "no change", "asha"]
    expect tab.texts(css(".history mark")) == ["k", "h"]
    expect tab.texts(css(".lineage")) == ["*aska › asha"]
    tab.click("Choose asha")
    expect ann.send(Server.progress.of(id)).answers[0].verdict == :accepted("asha")
    tab.visit("/languages/{id}/words/asha")
    expect tab.texts(css(".history .form")) == ["*asha", "no change", "asha › axa", "axa"]
    tab.click("Words")
    expect table_rows(tab) == ["*aska |  | asha | Accepted", "*asha |  | axa | Predicted"]
  })
}

test "a step gets a dot once a class lists the two sounds as one" {
  play(() => {
    ann = joined("ann")
    id = started_by(ann)
    ann.send(Server.changes.add(id, written("s > ː / V _ C")))
    ann.send(Server.words.add(id, "kasta"))
    tab = ann.open_tab("/languages/{id}/words/kasta")
    expect tab.texts(css(".history .form")) == ["*kasta", "kasta › kaːta", "kaːta"]
    classes = [SoundClass { name: "V", members: "a e i o u aː" }, usual_classes[1]]
    _ = ann.send(Server.changes.set_classes(id, Edit.of(usual_classes, classes)))
    wait(2s)
    expect tab.texts(css(".history .form")) == ["*kasta", "kasta › ka·ːta", "kaːta"]
  })
}
