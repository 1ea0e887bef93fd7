// What's saved of what someone typed. There's one function for each kind of thing, so that the
// server and the page's previews read it alike.
import calls
import unicode
import ./apostrophes { Apostrophes, fold_curly }
import ./letters { accent_advice, has_loose_accent, stress_mark, without_unseen }
import ./phonology { ChangeField, SoundChange, SoundClass }
import ./sounds { shown_form }
import ./vocabulary { Meaning, Spelling, Word }

pub fn read_word(typed: Str, typed_meaning: Str, apostrophes: Apostrophes) -> Word {
  spelling =
    read_spelling(typed, apostrophes) else fail calls.invalid(spelling_advice(typed, apostrophes))
  meaning = Meaning.of(Text(unicode.trim(typed_meaning)))
    else fail calls.invalid("Keep the meaning to 60 characters.")
  Word { spelling, meaning }
}

// An old word, which may have a linguist's asterisk.
pub fn read_spelling(typed: Str, apostrophes: Apostrophes) -> Spelling? {
  text = in_plain_letters(typed, apostrophes)
  if has_loose_accent(text) { return none }
  Spelling.of(Text(text.strip_prefix("*") else text))
}

// Why `read_spelling` refused this.
pub fn spelling_advice(typed: Str, apostrophes: Apostrophes) -> Text {
  if has_loose_accent(apostrophes.fold_letters(typed)) { return accent_advice }
  "A word is up to 24 letters, with no spaces, digits or commas."
}

// A modern form, or none if nothing was typed. It isn't a Spelling, since the changes can make it
// longer than one, or leave nothing of it.
pub fn read_form(typed: Str, apostrophes: Apostrophes) -> Text? {
  form = in_plain_letters(typed, apostrophes)
  if form.is_empty() { return none }
  if form == shown_form("") { "" } else { form }
}

pub fn read_class(typed: SoundClass, apostrophes: Apostrophes) -> SoundClass {
  SoundClass { ..typed, members: apostrophes.fold_letters(typed.members) }
}

// An editor keeps what was typed before a change was made a shift, and this leaves that out.
pub fn read_change(typed: SoundChange, apostrophes: Apostrophes) -> SoundChange {
  var change = copy typed
  for field in ChangeField.all {
    text = typed.text_in(field)

    // allow(slow-guard): the field that it counts has at most 40 characters.
    change.text_in(field) = if typed.shift is none { apostrophes.fold_letters(text) } else { "" }
  }

  change
}

// Words that look the same have to match, however their capitals, accents and apostrophes were
// typed. Few keyboards have the stress mark, so ^ stands for it.
fn in_plain_letters(typed: Str, apostrophes: Apostrophes) -> Text {
  seen = without_unseen(unicode.lower(apostrophes.fold_letters(typed)))
  unicode.nfc(fold_curly(unicode.trim(seen))).replace("^", stress_mark)
}
