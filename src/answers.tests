import calls { Edit, ExportCall }
import tasks
import server/scenarios { TestClient, kill, start }
import ../share/sounds { SoundChange, SoundClass, usual_classes }
import ./account { joined }
import ./changes
import ./main { play }
import ./progress
import ./words { with_words }

with scenarios

// `with_words` has added three changes, so its language is at this revision.
const first_revision = 3

pub fn choosing(id: Str, word: Str, form: Str, revision: Int = first_revision) -> ExportCall<()> {
  Server.answers.choose(id, Seen.of(revision), word, form)
}

// Changes what k becomes.
pub fn soften_to(author: TestClient, id: Str, replacement: Str) {
  seen = author.send(Server.progress.of(id)).phonology.changes[0]
  _ = author.send(Server.changes.update(id, seen.name, Edit.of(seen, SoundChange {
    ..seen,
    replacement,
  })))
}

test "a choice is refused once the changes have been edited, even if they were put back" {
  play(() => {
    ann = joined("ann")
    id = with_words(ann)
    for replacement in ["s", "ch"] {
      soften_to(ann, id, replacement)
      expect ann.send(choosing(id, "ken", "kin")) fails e and e.message == outdated_screen
      declaring = Server.answers.declare_irregular(id, Seen.of(first_revision), "ken", none)
      expect ann.send(declaring) fails e and e.message == outdated_screen
    }

    ann.send(choosing(id, "ken", "kin", revision: 5))
  })
}

test "editing a class outdates a screen too, but adding a word doesn't" {
  play(() => {
    ann = joined("ann")
    id = with_words(ann)
    ann.send(Server.words.add(id, "sol"))
    ann.send(choosing(id, "ken", "kin"))
    classes = usual_classes + [SoundClass { name: "F", members: "e i" }]
    _ = ann.send(Server.changes.set_classes(id, Edit.of(usual_classes, classes)))
    expect ann.send(choosing(id, "maki", "mak")) fails e and e.message == outdated_screen
  })
}

test "a made-up form, a missing word and a second answer are refused" {
  play(() => {
    ann = joined("ann")
    id = with_words(ann)
    expect ann.send(choosing(id, "ken", "chen")) fails e and e.message.starts_with("No order")
    expect ann.send(choosing(id, "sol", "sol")) fails e
      and e.message == "That word has been removed."
    ann.send(choosing(id, "ken", "kin"))
    expect ann.send(choosing(id, "ken", "chin")) fails e and e.message.contains("already answered")
  })
}

test "a late request doesn't take back a newer answer" {
  play(() => {
    ann = joined("ann")
    id = with_words(ann)
    ann.send(choosing(id, "ken", "kin"))
    taking_back =
      Server.answers.take_back(id, Seen.of(Answer { word: "ken", verdict: :accepted("kin") }))
    ann.send(taking_back)
    ann.send(choosing(id, "ken", "chin"))
    expect ann.send(taking_back) fails e and e.code == "changed_elsewhere"
  })
}

test "of two choices at once that no order shares, just one is taken" {
  play(() => {
    simulate(only: [], () => {
      ann = joined("ann")
      id = with_words(ann)
      rivals = [choosing(id, "ken", "kin"), choosing(id, "take", "tach")]
      replies = tasks.map_index(2, i => ann.post_call(rivals[i]))
      expect replies.count(it => it.contains("No order that's left")) == 1
      expect ann.send(Server.progress.of(id)).answers.size == 1
    })
  })
}

test "a choice is saved once, through crashes, failed disks and a restart" {
  play(() => {
    ann = joined("ann")
    id = with_words(ann)
    same_call = ann.with_header("idempotency-key", "first-choice")
    _ = simulate(() => same_call.post_call(choosing(id, "ken", "chin")))
    same_call.send(choosing(id, "ken", "chin"))
    kill()
    start([])
    expect ann.send(Server.progress.of(id)).answers
      == [Answer { word: "ken", verdict: :accepted("chin") }]
  })
}
