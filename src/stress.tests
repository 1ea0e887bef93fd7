// The stress setting, and the changes that depend on stress or move it.
import calls { Edit, ExportCall }
import server/scenarios { TestClient }
import ../share/rules { written }
import ../share/sounds { SoundClass, StressPattern, usual_classes }
import ./account { joined }
import ./changes
import ./languages { started_by }
import ./main { play }
import ./progress
import ./races { each_lead, race }
import ../share/orders

with scenarios

fn setting(id: Str, was: StressPattern?, now: StressPattern?) -> ExportCall<StressPattern?> {
  Server.changes.set_stress(id, Edit.of(was, now))
}

fn setting_classes(id: Str, classes: [SoundClass]) -> ExportCall<orders.Classes> {
  Server.changes.set_classes(id, Edit.of(usual_classes, classes))
}

fn with_stress(author: TestClient, pattern: StressPattern) -> Text {
  id = started_by(author)
  _ = author.send(setting(id, none, pattern))
  id
}

// Makes a call that has to be refused and change nothing, and returns the reason.
fn refusal<T: Owned>(author: TestClient, id: Str, call: ExportCall<T>) -> Text {
  before = author.send(Server.progress.of(id))
  _ = author.send(call) catch e {
    expect e.kind is :invalid and author.send(Server.progress.of(id)) == before
    return e.message
  }

  panic("the call was taken")
}

const marked_class = SoundClass { name: "S", members: "ˈa" }

test "stress isn't turned on while a class or a change has ˈ, or with no class V" {
  play(() => {
    ann = joined("ann")
    (by_class, by_change, vowelless) = (started_by(ann), started_by(ann), started_by(ann))
    _ = ann.send(setting_classes(by_class, usual_classes + [marked_class]))
    ann.send(Server.changes.add(by_change, written("t > d / ˈa _")))
    _ = ann.send(setting_classes(vowelless, [usual_classes[1]]))
    for (id, named) in [(by_class, "Class S"), (by_change, "“t > d”"), (vowelless, "class V")] {
      expect refusal(ann, id, setting(id, none, :first)).contains(named)
    }
  })
}

test "with stress on, no class or change takes ˈ, and class V stays" {
  play(() => {
    ann = joined("ann")
    id = with_stress(ann, :first)
    for change in ["ˈa > o", "a > ˈo", "t > d / ˈa _", "t > d / _ ˈa"] {
      expect refusal(ann, id, Server.changes.add(id, written(change))).contains("ˈ isn't a sound")
    }

    expect refusal(ann, id, setting_classes(id, usual_classes + [marked_class])).contains("Class S")
    expect refusal(ann, id, setting_classes(id, [usual_classes[1]])).contains("class V")

    voicing = written("t > d")
    ann.send(Server.changes.add(id, voicing))
    marking = Server.changes.update(id, voicing.name, Edit.of(voicing, written("t > d / ˈa _")))
    expect refusal(ann, id, marking).contains("ˈ isn't a sound")
  })
}

test "the setting isn't altered from a screen that's behind" {
  play(() => {
    ann = joined("ann")
    id = with_stress(ann, :first)
    expect ann.send(setting(id, none, :last)) fails e and e.code == "changed_elsewhere"
  })
}

test "of turning stress on and an edit that it rules out, just one wins a race" {
  play(() => {
    ann = joined("ann")
    id = started_by(ann)
    statuses = race(3, each_lead(), i => {
      match i {
        0 => ann.post_call(setting(id, none, :first)).status()
        1 => ann.post_call(Server.changes.add(id, written("ˈa > o"))).status()
        else => ann.post_call(setting_classes(id, [usual_classes[1]])).status()
      }
    })

    saved = ann.send(Server.progress.of(id)).phonology
    expect statuses == if saved.stress is none { [400, 200, 200] } else { [200, 400, 400] }
  })
}
