// Adding old words to a language, and removing them.
import calls { Edit, Seen }
import server/backend { User }
import ../share/apostrophes { Apostrophes }
import ../share/typed_text { read_word }
import ../share/verdicts { Answer, Verdict }
import ../share/vocabulary { Meaning }
import ../share/word_lines { Line, read_line }
import ./access
import ./state { State }
import ./workshop { Workshop, outdated_screen }

// There's room for 200 lines, each with the longest word, form and meaning.
pub type WordList = Text
  where not it.is_blank() and it.char_count() <= 120_000, "Enter up to 200 words, one on each line."

// If any line is refused, none is saved, so the author can mend it and send them all again.
export mutation add(user: User, edit db: State, id: Text, lines: WordList) {
  claim if fails { identical(db, old db) }

  access.edit_workshop(edit db, user, id, workshop => {
    apostrophes = workshop.apostrophes()
    for index, line in lines.lines() {
      on_line(index, line, apostrophes, entry => {
        // Only a page from an earlier release sends a form here.
        if entry.form is not none {
          fail calls.invalid("Reload the page before you give a form.")
        }

        workshop.add_word(entry.word)
      })
    }
  })
}

// The same for a list in which some line has a form. That's a choice like any other, so it needs
// the revision that her screen showed.
export mutation add_with_forms(
  user: User,
  edit db: State,
  id: Text,
  revision: Seen<Int>,
  lines: WordList,
) {
  claim if fails { identical(db, old db) }
  claim if succeeds {
    (old db).languages.row(id)?.owner == user.id
      and db.languages.differs_only_at((old db).languages, id)
      and (old db).saved_workshop(id) is some(was)
      and db.saved_workshop(id) is some(now)
      and revision.value == was.revision
      and adds_just(lines.lines(), was, now)
  }

  // No list takes away her last order.
  claim if (old db).saved_workshop(id) is some(was) and db.saved_workshop(id) is some(now) {
    if was.has_order() { now.has_order() }
  }

  access.edit_workshop(edit db, user, id, workshop => {
    revision.check_unchanged(workshop.revision, message: outdated_screen)
    spec was = workshop
    (grammar, apostrophes, all_lines) = (workshop.grammar(), workshop.apostrophes(), lines.lines())
    var orders = workshop.remaining()
    for index, line in all_lines {
      invariant workshop.leaves(orders) and adds_just(all_lines[..index], was, workshop)
      invariant if was.has_order() { workshop.has_order() }

      on_line(index, line, apostrophes, entry => {
        if entry.form is some(form) {
          orders = workshop.add_accepted(revision.value, entry.word, form, grammar, orders)
        } else {
          workshop.add_word(entry.word)
        }
      })
    }
  })
}

// Passes over a blank line, and puts any other's number in its refusal.
fn on_line(
  index: Int,
  line: Str,
  apostrophes: Apostrophes,
  add_read: fn(Line) fails calls.CallError,
) {
  if line.is_blank() { return }
  add_read(read_line(line, apostrophes)) catch refusal {
    fail calls.invalid("Line {index + 1}: {refusal.message}", field: "lines")
  }
}

export mutation add_one(user: User, edit db: State, id: Text, word: Text, meaning: Meaning) {
  access.edit_workshop(edit db, user, id, workshop => {
    workshop.add_word(read_word(word, meaning, workshop.apostrophes()))
  })
}

export mutation set_meaning(
  user: User,
  edit db: State,
  id: Text,
  word: Text,
  edited: Edit<Meaning>,
) -> Meaning {
  access.edit_workshop(edit db, user, id, workshop => {
    at = workshop.words.find_where(it => it.spelling == word)
      else fail calls.invalid("That word has been removed.")
    meaning = edited.over(workshop.words[at].meaning)
    workshop.words[at].meaning = meaning
    meaning
  })
}

// The word's answer goes with it, so the author has to have seen that.
export mutation remove(user: User, edit db: State, id: Text, word: Text, seen: Seen<Verdict?>) {
  access.edit_workshop(edit db, user, id, workshop => {
    if not workshop.has_word(word) { return }
    seen.check_unchanged(workshop.verdict_on(word))
    workshop.remove_word(word)
  })
}

// ## For claims

// Whether `now` has these lines' words and answers after its own, in the lines' order, and is
// otherwise as it was.
spec fn adds_just(lines: [Str], was: Workshop, now: Workshop) -> Bool {
  apostrophes = was.apostrophes()
  (every line in lines { line.is_blank() or as_read(line, apostrophes) is not none })
    and now.words == was.words + lines.filter_map(line => as_read(line, apostrophes)?.word)
    and now.answers == was.answers + lines.filter_map(line => answer_in(line, apostrophes))
    and identical(now.phonology, was.phonology)
    and now.revision == was.revision
}

spec fn as_read(line: Str, apostrophes: Apostrophes) -> Line? {
  if not line.is_blank() and read_line(line, apostrophes) returns entry { entry } else { none }
}

spec fn answer_in(line: Str, apostrophes: Apostrophes) -> Answer? {
  entry = try as_read(line, apostrophes)
  Answer { word: entry.word.spelling, verdict: :accepted(try entry.form) }
}
