// Adding old words to a language, and removing them.
import calls { Edit, Seen }
import unicode
import server/backend { User }
import ../share/sounds { read_spelling, spelling_advice }
import ../share/verdicts { Verdict }
import ./access
import ./state { State }
import ./workshop { Meaning, Word }

pub type WordList = Text
  where not it.is_blank() and it.char_count() <= 20_000, "Enter up to 200 words, one on each line."

// If any line is refused, none is saved, so the author can mend it and send them all again.
export mutation add(user: User, edit db: State, id: Text, lines: WordList) {
  access.edit_workshop(edit db, user, id, workshop => {
    for index, line in lines.lines() {
      if line.is_blank() { continue }
      workshop.add_word(read_line(line)) catch refusal {
        fail calls.invalid("Line {index + 1}: {refusal.message}", field: "lines")
      }
    }
  })
}

export mutation add_one(user: User, edit db: State, id: Text, word: Text, meaning: Meaning) {
  access.edit_workshop(edit db, user, id, workshop => workshop.add_word(read_word(word, meaning)))
}

// Reads "kita stone" or "kita = stone", or two cells that were pasted from a spreadsheet.
fn read_line(line: Str) -> Word {
  if line.cut('\t') is (cell, some(meaning)) { return read_word(cell, meaning) }
  (spelling, rest) = unicode.split_prefix_where(unicode.trim(line), it => it is not ' ' | '=')
  read_word(spelling, rest.trim().strip_prefix("=") else rest)
}

pub fn read_word(typed: Str, typed_meaning: Str) -> Word {
  spelling = read_spelling(typed) else fail calls.invalid(spelling_advice(typed))
  meaning = Meaning.of(Text(unicode.trim(typed_meaning)))
    else fail calls.invalid("Keep the meaning to 60 characters.")
  Word { spelling, meaning }
}

export mutation set_meaning(
  user: User,
  edit db: State,
  id: Text,
  word: Text,
  edited: Edit<Meaning>,
) -> Meaning {
  access.edit_workshop(edit db, user, id, workshop => {
    at = workshop.words.find_where(it => it.spelling == word)
      else fail calls.invalid("That word has been removed.")
    meaning = edited.over(workshop.words[at].meaning)
    workshop.words[at].meaning = meaning
    meaning
  })
}

// The word's answer goes with it, so the author has to have seen that.
export mutation remove(user: User, edit db: State, id: Text, word: Text, seen: Seen<Verdict?>) {
  access.edit_workshop(edit db, user, id, workshop => {
    if not workshop.has_word(word) { return }
    seen.check_unchanged(workshop.verdict_on(word))
    workshop.remove_word(word)
  })
}
