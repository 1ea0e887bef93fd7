import calls { Edit, Seen }
import test_tabs { css, open_tab }
import server/scenarios { Reply, TestClient, anonymous, becomes_true, wait }
import ../share/helpers { written }
import ../share/phonology { usual_classes }
import ./account { join_by_form, joined, signed_in }
import ./answers
import ./changes
import ./languages
import ./main { play }
import ./progress { Progress }
import ./scene_helpers { choosing, collaborator, link_code, with_words }
import ./words

with scenarios

// Makes each call that's only for the author, in a way that would work for her.
fn try_authors_calls(caller: TestClient, seen: Progress, person_id: Str) -> List<Reply> {
  (id, changes) = (seen.id, seen.phonology.changes)
  details = languages.Details { name: "Keshi", description: "" }
  [
    caller.post_call(choosing(id, "maki", "mak")),
    caller.post_call(Server.answers.declare_irregular(id, Seen.of(seen.revision), "take", none)),
    caller.post_call(Server.answers.take_back(id, Seen.of(seen.answers[0]))),
    caller.post_call(Server.words.add(id, "sol")),
    caller.post_call(Server.words.add_with_forms(id, Seen.of(seen.revision), "kel > chil")),
    caller.post_call(Server.words.add_one(id, "lun", "")),
    caller.post_call(Server.words.set_meaning(id, "ken", Edit.of("dog", "cat"))),
    caller.post_call(Server.words.remove(id, "mun", Seen.of(seen.entries[3].verdict))),
    caller.post_call(Server.changes.add(id, written("p > f"))),
    caller.post_call(Server.changes.update(id, "Softening", Edit.of(changes[0], written("k > s")))),
    caller.post_call(Server.changes.remove(id, Seen.of(changes[1]))),
    caller.post_call(Server.changes.set_classes(id, Edit.of(usual_classes, [usual_classes[0]]))),
    caller.post_call(Server.changes.set_stress(id, Edit.of(seen.phonology.stress, :first))),
    caller.post_call(Server.collaborators.open_link(id)),
    caller.post_call(Server.collaborators.close_link(id)),
    caller.post_call(Server.collaborators.remove(id, person_id)),
    caller.post_call(Server.languages.describe(id, Edit.of(details, details))),
    caller.post_call(Server.languages.delete(id, Seen.of(details))),
  ]
}

test "only the author can choose a form, or change anything else" {
  play(() => {
    ann = joined("ann")
    id = with_words(ann)
    ann.send(choosing(id, "ken", "chin"))
    bo = collaborator("bo", ann, id)
    (seen, team) = (bo.send(Server.progress.of(id)), bo.send(Server.collaborators.team(id)))
    bo_id = team.collaborators[0].id
    expect not seen.is_author and team.code is none
    expect try_authors_calls(bo, seen, bo_id)
      .all(it => it.contains("Only the author of Keshi can do that."))
    for outsider in [joined("mal"), signed_in("admin")] {
      expect try_authors_calls(outsider, seen, bo_id).all(it => it.status() == 404)
    }

    expect try_authors_calls(anonymous(), seen, bo_id).all(it => it.status() == 401)
    expect bo.send(Server.progress.of(id)) == seen
    expect try_authors_calls(ann, seen, bo_id).all(it => it.status() == 200)
  })
}

test "someone who is removed sees nothing more, and their old link never works again" {
  play(() => {
    (ann, bo) = (joined("ann"), joined("bo"))
    id = with_words(ann)
    expect bo.send(Server.collaborators.accept(id, "")) fails e and e.kind is :not_found
    accepting = Server.collaborators.accept(id, link_code(ann, id))
    for person in [copy ann, copy bo, copy bo] { person.send(accepting) }
    expect ann.send(Server.languages.list()).size == 1
      and bo.send(Server.languages.list()).size == 1

    ann.send(
      Server.collaborators.remove(id, ann.send(Server.collaborators.team(id)).collaborators[0].id)
    )
    _ = link_code(ann, id)
    expect bo.send(accepting) fails e and e.message.contains("Ask the author for a new one")
    expect bo.send(Server.progress.of(id)) fails e and e.kind is :not_found
    expect bo.send(Server.languages.list()).is_empty()
  })
}

test "a language takes 20 collaborators and no more" {
  play(() => {
    ann = joined("ann")
    id = with_words(ann)
    for number in 0..20 { _ = collaborator("helper{number}", ann, id) }
    expect collaborator("late", ann, id) fails e and e.message.contains("already has 20")
  })
}

// ## Through the page

test "a newcomer joins by the link, watches the author choose, and is removed" with test_tabs {
  play(() => {
    ann = joined("ann")
    id = with_words(ann)
    anns = ann.open_tab("/languages/{id}/collaborators")
    anns.click("Make an invitation link")
    anns.click("Copy link")
    path: Text = "/join/{id}/{link_code(ann, id)}"
    expect anns.copied() is some(link) and link.starts_with("http") and link.ends_with(path)

    bos = open_tab(path, browser: "bo")
    expect bos.screen().contains("You've been invited")
    join_by_form(bos, "bo")
    bos.click("Join as a collaborator")
    ann.send(choosing(id, "ken", "chin"))
    expect becomes_true(5s, () => bos.is_visible("3 of 6 orders left"))

    wait(2s)
    expect anns.texts(css(".team strong")) == ["ann", "bo"]
    anns.click("Remove bo")
    anns.click("Remove")
    expect becomes_true(5s, () => bos.screen().contains("isn't shared with you"))
    expect not bos.screen().contains("maki")
  })
}

test "a collaborator is offered none of the author's buttons, and can leave" with test_tabs {
  play(() => {
    ann = joined("ann")
    id = with_words(ann)
    ann.send(choosing(id, "ken", "chin"))
    tab = collaborator("bo", ann, id).open_tab("/")
    expect tab.is_visible("By ann · 3 changes · 4 words")
    screens: [Str] = ["", "/changes", "/words", "/words/ken", "/words/maki", "/collaborators"]
    for screen in screens {
      tab.visit("/languages/{id}{screen}")
      expect tab.is_visible("Workshop") and not tab.is_visible("Language options")
      for label in tab.texts(css("button")) {
        expect label.cut(' ').0 is not "Choose" | "Declare" | "Take" | "Add" | "Edit" | "Remove"
          | "Copy" | "Make"
      }
    }

    tab.click("Leave this language")
    tab.click("Leave")
    expect tab.address() == "/" and tab.count(css(".language-card")) == 0
  })
}
