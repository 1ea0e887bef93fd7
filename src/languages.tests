import test_tabs { css, open_tab }
import server/scenarios { TestClient }
import ./account { join_by_form, joined }
import ./main { play }

with scenarios

test "someone joins and starts a language, which nobody else sees" with test_tabs {
  play(() => {
    tab = open_tab("/")
    join_by_form(tab, "ann")
    tab.click("New language")
    tab.type("Name", "Keshi")
    tab.click("Start")
    expect tab.is_visible("So far it has 0 sound changes and 0 words.")
    tab.visit("/")
    expect tab.texts(css(".language-card h2")) == ["Keshi"]
    expect joined("bo").send(Server.languages.list()).is_empty()
  })
}

test "an author has at most 30 languages" {
  play(() => {
    ann = joined("ann")
    starting = Server.languages.start(Details { name: "Keshi", description: "" })
    for _ in 0..30 { _ = ann.send(starting) }
    expect ann.send(starting) fails e and e.message.contains("You have 30 languages")
  })
}

pub fn started_by(author: TestClient) -> Text {
  author.send(Server.languages.start(Details { name: "Keshi", description: "" }))
}
