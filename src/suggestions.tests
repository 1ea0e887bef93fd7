import test_tabs { css }
import server/scenarios { becomes_true, wait }
import ./account { joined }
import ./collaborators
import ./main { play }
import ./progress
import ./scene_helpers {
  choosing, collaborator, each_lead, race, suggested, with_sample, with_words,
}

with scenarios

test "only the author decides on a suggestion, and only its maker withdraws it" {
  play(() => {
    (ann, mal) = (joined("ann"), joined("mal"))
    id = with_words(ann)
    (bo, cy) = (collaborator("bo", ann, id), collaborator("cy", ann, id))
    keki = suggested(bo, id, "keki")
    for call in [Server.suggestions.adopt(id, keki), Server.suggestions.decline(id, keki)] {
      expect bo.send(call) fails e and e.kind is :forbidden
      expect mal.send(call) fails e and e.kind is :not_found
    }

    expect cy.send(Server.suggestions.withdraw(id, keki)) fails e and e.kind is :forbidden
    expect suggested(mal, id, "sol") fails e and e.kind is :not_found
    expect mal.send(Server.suggestions.adopt(with_words(mal), keki)) fails e
      and e.kind is :not_found
    expect ann.send(Server.suggestions.list(id)).size == 1
  })
}

test "a word that's there already is refused, as is an eleventh suggestion" {
  play(() => {
    ann = joined("ann")
    id = with_words(ann)
    (bo, cy) = (collaborator("bo", ann, id), collaborator("cy", ann, id))
    expect suggested(bo, id, "*Ken") fails e and e.message == "*ken is already one of the words."
    for size in 1..=10 { _ = suggested(bo, id, "a".repeat(size)) }
    expect suggested(bo, id, "sol") fails e and e.message.contains("You have 10 suggestions")
    _ = suggested(cy, id, "sol")

    // Bo's suggestions leave with him.
    bo.send(Server.collaborators.leave(id))
    expect ann.send(Server.suggestions.list(id)).map(it => it.word) == ["sol"]
  })
}

test "a declined word can still be added, and stays with its credit when its maker leaves" {
  play(() => {
    ann = joined("ann")
    id = with_sample(ann)
    bo = collaborator("bo", ann, id)
    (taki, _) = (suggested(bo, id, "taki"), suggested(bo, id, "nomi"))
    ann.send(Server.suggestions.decline(id, taki))
    ann.send(Server.suggestions.adopt(id, taki))
    bo.send(Server.collaborators.leave(id))
    expect ann.send(Server.suggestions.list(id)).is_empty()
    added = ann.send(Server.progress.of(id)).entries[12..]
    expect added.map(it => it.word) == ["taki"]
    expect added[0].suggested_by == "bo" and added[0].forms == ["tach", "tag", "tak"]
  })
}

test "when people act on one word at once, just one of them succeeds" {
  lead = each_lead()
  play(() => {
    ann = joined("ann")
    id = with_words(ann)
    helpers = [collaborator("bo", ann, id), collaborator("cy", ann, id)]
    suggesting = Server.suggestions.suggest(id, "keki", "", "")
    replies = race(2, lead, i => helpers[i].post_call(suggesting))
    expect replies.count(it => it.contains("has already been suggested")) == 1

    keki = ann.send(Server.suggestions.list(id))[0].id
    people = [copy ann, helpers[if replies[0].status() == 200 { 0 } else { 1 }]]
    rivals = [Server.suggestions.adopt(id, keki), Server.suggestions.withdraw(id, keki)]
    statuses = race(2, lead, i => people[i].post_call(rivals[i]).status())
    expect statuses.sorted() == [200, 404]
    expect ann.send(Server.progress.of(id)).entries.any(it => it.word == "keki")
      == (statuses[0] == 200)
  })
}

// ## Through the page

test "a suggested word is asked about once the author adds it" with test_tabs {
  play(() => {
    ann = joined("ann")
    id = with_words(ann)
    bos = collaborator("bo", ann, id).open_tab("/languages/{id}/suggestions")
    bos.type("Old word", "*Keki")
    expect bos.texts(css(".examples > span"))
      == ["kich in 2 orders", "chik in 2 orders", "chich in 1 order", "kik in 1 order"]
    bos.type("Meaning (optional)", "gull")
    bos.type("Note for the author (optional)", "It has two k's.")
    bos.click("Suggest it")
    expect bos.value("Old word") == "" and not bos.is_visible("Add *keki")

    anns = ann.open_tab("/languages/{id}")
    expect anns.texts(css(".headword")) == ["*ken"] and anns.texts(css("nav .badge")) == ["1"]
    anns.visit("/languages/{id}/suggestions")
    expect anns.is_visible("“It has two k's.”") and anns.is_visible("It tells the orders apart")
    anns.click("Add *keki")
    expect anns.count(css(".suggestion")) == 0
    anns.click("Workshop")
    expect anns.texts(css(".headword")) == ["*keki"] and anns.is_visible("‘gull’")
    anns.visit("/languages/{id}/words/keki")
    expect anns.is_visible("Suggested by bo")
  })
}

test "a collaborator sees that a word was declined, and withdraws it" with test_tabs {
  play(() => {
    ann = joined("ann")
    id = with_words(ann)
    bo = collaborator("bo", ann, id)
    _ = suggested(bo, id, "sol")
    address: Text = "/languages/{id}/suggestions"
    (anns, bos) = (ann.open_tab(address), bo.open_tab(address))
    expect anns.is_visible("Every remaining order agrees")
    anns.click("Decline *sol")
    expect becomes_true(5s, () => bos.is_visible("Declined")) and bos.count(css("nav .badge")) == 0
    wait(1s)
    bos.click("Withdraw *sol")
    expect ann.send(Server.suggestions.list(id)).is_empty()
  })
}

test "the author's own test word goes straight into the words" with test_tabs {
  play(() => {
    ann = joined("ann")
    id = with_words(ann)
    ann.send(choosing(id, "ken", "chin"))
    tab = ann.open_tab("/languages/{id}/suggestions")
    tab.type("Old word", "keki")
    expect tab.texts(css(".examples > span")) == ["chik in 2 orders", "chich in 1 order"]
    tab.click("Add to the words")
    expect ann.send(Server.progress.of(id)).entries.last()?.word == "keki"
  })
}

test "the page finds a telling word, and fills it in" with test_tabs {
  play(() => {
    ann = joined("ann")
    tab = ann.open_tab("/languages/{with_words(ann)}/suggestions")
    tab.click("Find words that would tell the orders apart")
    tab.click("*meki")
    expect tab.value("Old word") == "meki" and tab.is_visible("It tells the orders apart")
  })
}
