// Sound changes and classes of sounds, as their author writes them, and how a spelling is read as
// sounds.
import unicode
import ./letters { has_loose_accent, stress_mark, visible }
import ./phonology { SoundClass }
import ./vocabulary { Spelling }

pub const accent_advice = "An accent needs a letter before it."

// Why `read_spelling` refused this.
pub fn spelling_advice(typed: Str, apostrophes: Apostrophes) -> Text {
  if has_loose_accent(apostrophes.read(typed)) { return accent_advice }
  "A word is up to 24 letters, with no spaces, digits or commas."
}

pub const change_is_gone = "That sound change has been renamed or removed."

pub type Sounds = List<Text>

// Whether an edit of the classes brings in a sound with a loose accent. One that was there may
// stay, even if its class gets another letter.
pub fn adds_loose_accent(was: [SoundClass], now: [SoundClass]) -> Bool {
  (earlier, later) = (listed_in(was), listed_in(now))
  later.any(sound => {
    has_loose_accent(sound) and later.count(it => it == sound) > earlier.count(it => it == sound)
  })
}

// Text that looks the same has to match, however its accents and apostrophes were typed.
pub fn normalized(typed: Str) -> Text {
  unicode.nfc(unicode.trim(typed).replace("’", "'").replace("‘", "'"))
}

// How a language reads ʼ (U+02BC) and ʻ (U+02BB), which Unicode counts as letters. An earlier
// release saved them as sounds of their own, and a language that has one keeps them `apart` from '.
pub type Apostrophes = alike | apart

pub fn has_letter_apostrophe(text: Str) -> Bool {
  text.chars.any(it => it is '\u{2bc}' | '\u{2bb}')
}

// Unlike `normalized`, this is for text on its way in. So what's saved is always read the same way,
// and only an earlier release's languages have either letter.
pub fn Apostrophes.read(self, typed: Str) -> Text {
  if self is :apart { typed } else { typed.replace("\u{2bc}", "'").replace("\u{2bb}", "'") }
}

// Reads a word or a form as someone typed it, which may be with capitals. Few keyboards have the
// stress mark, so ^ stands for it.
pub fn read_letters(typed: Str, apostrophes: Apostrophes) -> Text {
  normalized(visible(unicode.lower(apostrophes.read(typed)))).replace("^", stress_mark)
}

// An old word may have a linguist's asterisk.
pub fn read_spelling(typed: Str, apostrophes: Apostrophes) -> Spelling? {
  text = read_letters(typed, apostrophes)
  if has_loose_accent(text) { return none }
  Spelling.of(Text(text.strip_prefix("*") else text))
}

// The items of a list such as "p t k" or "p, t, k".
pub fn choices(list: Str) -> List<Text> {
  normalized(list).replace(",", " ").words().list().map(choice => Text(choice))
}

pub fn members_of(name: Str, classes: [SoundClass]) -> Sounds? {
  classes.first_where(class => class.name == name).map(class => choices(class.members))
}

fn listed_in(classes: [SoundClass]) -> Sounds { classes.flat_map(class => choices(class.members)) }

// The sounds that are written with several letters, such as "ch", with the longest first.
pub fn digraphs(classes: [SoundClass]) -> List<Text> {
  listed_in(classes)
    .filter(sound => unicode.grapheme_count(sound) > 1)
    .sorted_by(sound => -sound.size)
}

// Each letter is a sound, along with its accents, unless it begins one of the `digraphs`.
pub fn split(spelling: Str, digraphs: [Text]) -> Sounds {
  var sounds = Sounds(), rest: Str = spelling
  while not rest.is_empty() {
    digraph = digraphs.first_where(it => begins_with(rest, it))
    size = digraph?.size else unicode.first_graphemes(rest, 1).size
    sounds.push(Text(rest[..size]))
    rest = rest[size..]
  }

  sounds
}

// A saved change can put a loose accent after a letter. That has to spell the same form as the
// accented letter does, or the author would be asked to choose between two that look alike.
pub fn spell(word: [Text]) -> Text { unicode.nfc(word.join("")) }

// Sound changes can wear a word away altogether.
pub fn shown_form(form: Str) -> Text {
  if form.is_empty() { "∅" } else { form }
}

// An accent after "ts" makes its s another letter, so comparing the bytes isn't enough.
fn begins_with(text: Str, digraph: Str) -> Bool {
  text.starts_with(digraph)
    and unicode.first_graphemes(text, unicode.grapheme_count(digraph)) == digraph
}

// Those of these sounds that no class lists, which is often an oversight.
pub fn unclassed(used: [Text], classes: [SoundClass]) -> Sounds {
  listed = listed_in(classes)
  var missing = Sounds()
  for sound in used {
    if not listed.has(sound) and not missing.has(sound) { missing.push(sound) }
  }

  missing
}
