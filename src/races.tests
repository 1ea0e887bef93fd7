// Several of the author's tabs and a collaborator make drawn calls at once. Workshop's methods are
// proved for one call at a time, so each race has to end as some order of those calls would.
import calls { Edit, Seen }
import concurrency_check { Call, Timing }
import tasks
import server/scenarios { TestClient, set_disk_fault }
import ../share/phonology { SoundChange }
import ../share/verdicts { Answer }
import ../share/vocabulary { Spelling, Word }
import ./account { joined }
import ./answers
import ./changes
import ./main { play }
import ./progress
import ./scene_helpers { adding, choosing, collaborator, with_words, words_revision }
import ./words { WordList }
import ./workshop { Workshop }

with scenarios

// No order gives both kin and tach, and chin and tach only fit while k becomes ch.
table Choice | word: Str | form: Str {
  kin        | "ken"     | "kin"
  chin       | "ken"     | "chin"
  tach       | "take"    | "tach"
  tak        | "take"    | "tak"
}

type Action =
  | choose(choice: Choice, has_seen_edit: Bool)
  | choose_as_collaborator(Choice)
  | add_like(choice: Choice, has_seen_edit: Bool)  // a new word that develops as this one does
  | declare_ken(has_seen_edit: Bool)
  | take_back(Choice)
  | soften(is_undo: Bool)
  | look

type Actions = List<Action> where 1 <= it.size <= 4
type Outcome = taken | refused | saw(revision: Int, answers: List<Answer>, order_count: Int)

test "calls that overlap end as if they had come one at a time" (
  tabs: [Actions; 3],
  is_disk_slow: Bool,
) {
  set_time_limit(5m)
  play(() => {
    ann = joined("ann")
    id = with_words(ann)
    bo = collaborator("bo", ann, id)
    seen = ann.send(Server.progress.of(id))
    listed = seen.entries.map(it => Word { spelling: it.word })
    var first = Workshop(phonology: seen.phonology, words: listed)
    first.revision = seen.revision
    if is_disk_slow { set_disk_fault(:slow(5ms)) }

    pace = Timing { gaps: [0s, 1ms, 4ms] }
    var made = simulate(only: [], () => tasks.map_index(tabs.size, i => {
      tabs[i].map(action => concurrency_check.call(action, pace, it => send(it, ann, bo, id)))
    }))

    made.push([
      concurrency_check.call(Action.look, Timing { gaps: [1s] }, it => send(it, ann, bo, id)),
    ])
    expect made.all(list => list.all(it => it.result is not none))
    expect concurrency_check.find_violation(first, concurrency_check.merge(made), fits) is none
  })
}

fn revision_on_screen(has_seen_edit: Bool) -> Int {
  if has_seen_edit { words_revision + 1 } else { words_revision }
}

fn softening(is_original: Bool) -> SoundChange {
  SoundChange {
    name: "Softening",
    target: "k",
    replacement: if is_original { "ch" } else { "s" },
    followed_by: "i",
  }
}

fn Choice.answer(self) -> Answer { Answer { word: @word, verdict: :accepted(@form) } }

fn send(action: Action, author: TestClient, helper: TestClient, id: Str) -> Outcome {
  reply = match action {
    :choose(choice, has_seen_edit) =>
      author.post_call(choosing(id, choice.word, choice.form, revision_on_screen(has_seen_edit)))
    :choose_as_collaborator(choice) => helper.post_call(choosing(id, choice.word, choice.form))
    :add_like(choice, has_seen_edit) => {
      line = "m{choice.word} > m{choice.form}"
      author.post_call(adding(id, WordList(line), revision_on_screen(has_seen_edit)))
    }
    :declare_ken(has_seen_edit) => {
      seen = Seen.of(revision_on_screen(has_seen_edit))
      author.post_call(Server.answers.declare_irregular(id, seen, "ken", none))
    }
    :take_back(choice) => author.post_call(Server.answers.take_back(id, Seen.of(choice.answer())))
    :soften(is_undo) => {
      edited = Edit.of(softening(not is_undo), softening(is_undo))
      author.post_call(Server.changes.update(id, "Softening", edited))
    }
    :look => {
      seen = helper.send(Server.progress.of(id)) catch e { panic("Bo was refused: {e.message}") }
      return :saw(seen.revision, seen.answers, seen.orders.size)
    }
  }

  expect reply.status() < 500  // That would mean that only a rule of the store had stopped it.
  if reply.status() == 200 { :taken } else { :refused }
}

fn fits(edit model: Workshop, call: Call<Action, Outcome>) -> Bool {
  call.result == (expected(edit model, call.request) catch _ { Outcome.refused })
}

fn expected(edit model: Workshop, action: Action) -> Outcome {
  match action {
    :choose(choice, has_seen_edit) =>
      model.choose(revision_on_screen(has_seen_edit), choice.word, choice.form)
    :choose_as_collaborator(_) => return :refused
    :add_like(choice, has_seen_edit) => {
      var added = copy model
      added.add_word(Word { spelling: Spelling("m{choice.word}") })
      added.choose(revision_on_screen(has_seen_edit), "m{choice.word}", "m{choice.form}")
      model = added
    }
    :declare_ken(has_seen_edit) =>
      model.declare_irregular(revision_on_screen(has_seen_edit), "ken", none)
    :take_back(choice) => {
      if model.answers.any(it => it.word == choice.word and it != choice.answer()) {
        return :refused
      }

      model.take_back(choice.word)
    }
    :soften(is_undo) => {
      var phonology = copy model.phonology
      if phonology.changes[0] != softening(not is_undo) { return :refused }
      phonology.changes[0] = softening(is_undo)
      model.set_phonology(phonology)
    }
    :look => return :saw(model.revision, model.answers, model.remaining().size)
  }

  :taken
}
