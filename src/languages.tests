import test_tabs { css, open_tab }
import server/scenarios
import ./account { join_by_form, joined }
import ./main { play }
import ./scene_helpers { collaborator, started_by, suggested }

with scenarios

test "someone joins and starts a language, which nobody else sees" with test_tabs {
  play(() => {
    tab = open_tab("/")
    join_by_form(tab, "ann")
    tab.click("New language")
    tab.type("Name", "Keshi")
    tab.click("Start")
    expect tab.is_visible("So far it has 0 sound changes and 0 words.")
    tab.visit("/")
    expect tab.texts(css(".language-card h2")) == ["Keshi"]
    expect joined("bo").send(Server.languages.list()).is_empty()
  })
}

test "the sample starts with 120 orders, and its card follows the answers" with test_tabs {
  play(() => {
    tab = joined("ann").open_tab("/")
    tab.click("Try the sample")
    expect tab.is_visible("120 of 120 orders left") and tab.is_visible("*maki")

    // Three changes compete for this k or its i, and each is the first of them in a third of the
    // orders.
    tab.click("Choose mach")

    // Raising alters four of the words by itself, and voicing six.
    tab.click("Sound changes")
    expect tab.texts(css(".examples .muted")) == ["and 1 more", "and 3 more"]
    expect not tab.is_visible("Add a sound change")
    tab.visit("/")
    expect tab.is_visible("Yours · 5 changes · 12 words") and tab.is_visible("40 orders left")
  })
}

test "the author renames a language, and then deletes it for everyone" with test_tabs {
  play(() => {
    ann = joined("ann")
    id = started_by(ann)
    bo = collaborator("bo", ann, id)
    _ = suggested(bo, id, "keki")
    tab = ann.open_tab("/languages/{id}")
    tab.click("Language options")
    tab.click("Edit name and description")
    tab.type("Name", "Hill Keshi")
    tab.click("Save")
    expect bo.send(Server.languages.list())[0].details.name == "Hill Keshi"

    tab.click("Language options")
    tab.click("Delete language")
    tab.click("Delete")
    expect tab.address() == "/" and bo.send(Server.languages.list()).is_empty()
  })
}

test "an author has at most 30 languages" {
  play(() => {
    ann = joined("ann")
    starting = Server.languages.start(Details { name: "Keshi", description: "" })
    for _ in 0..30 { _ = ann.send(starting) }
    expect ann.send(starting) fails e and e.message.contains("You have 30 languages")
  })
}
