import tasks
import server/scenarios { TestClient }
import ./account { joined }
import ./collaborators { collaborator }
import ./main { play }
import ./progress
import ./words { with_words }

with scenarios

// Returns the suggestion's id.
pub fn suggested(person: TestClient, id: Str, word: Str) -> Text {
  person.send(Server.suggestions.suggest(id, word, "", ""))
  person.send(Server.suggestions.list(id))[0].id
}

test "only the author decides on a suggestion, and only its maker withdraws it" {
  play(() => {
    (ann, mal) = (joined("ann"), joined("mal"))
    id = with_words(ann)
    (bo, cy) = (collaborator("bo", ann, id), collaborator("cy", ann, id))
    keki = suggested(bo, id, "keki")
    for call in [Server.suggestions.adopt(id, keki), Server.suggestions.decline(id, keki)] {
      expect bo.send(call) fails e and e.kind is :forbidden
      expect mal.send(call) fails e and e.kind is :not_found
    }

    expect cy.send(Server.suggestions.withdraw(id, keki)) fails e and e.kind is :forbidden
    expect suggested(mal, id, "sol") fails e and e.kind is :not_found
    expect mal.send(Server.suggestions.adopt(with_words(mal), keki)) fails e
      and e.kind is :not_found
    expect ann.send(Server.suggestions.list(id)).size == 1
  })
}

test "a word that's there already is refused, as is an eleventh suggestion" {
  play(() => {
    ann = joined("ann")
    id = with_words(ann)
    (bo, cy) = (collaborator("bo", ann, id), collaborator("cy", ann, id))
    expect suggested(bo, id, "*Ken") fails e and e.message == "*ken is already one of the words."
    for size in 1..=10 { _ = suggested(bo, id, "a".repeat(size)) }
    expect suggested(bo, id, "sol") fails e and e.message.contains("You have 10 suggestions")
    _ = suggested(cy, id, "sol")

    // Bo's suggestions leave with him.
    bo.send(Server.collaborators.leave(id))
    expect ann.send(Server.suggestions.list(id)).map(it => it.word) == ["sol"]
  })
}

test "when people act on one word at once, just one of them succeeds" {
  play(() => {
    simulate(only: [], () => {
      ann = joined("ann")
      id = with_words(ann)
      helpers = [collaborator("bo", ann, id), collaborator("cy", ann, id)]
      replies = tasks.map_index(
        2,
        i => helpers[i].post_call(Server.suggestions.suggest(id, "keki", "", "")),
      )
      expect replies.count(it => it.contains("has already been suggested")) == 1

      keki = ann.send(Server.suggestions.list(id))[0].id
      people = [copy ann, helpers[if replies[0].status() == 200 { 0 } else { 1 }]]
      rivals = [Server.suggestions.adopt(id, keki), Server.suggestions.withdraw(id, keki)]
      statuses = tasks.map_index(2, i => people[i].post_call(rivals[i]).status())
      expect statuses.sorted() == [200, 404]
      expect ann.send(Server.progress.of(id)).entries.any(it => it.word == "keki")
        == (statuses[0] == 200)
    })
  })
}
