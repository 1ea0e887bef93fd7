// Sound changes and classes of sounds, as their author writes them, and how a spelling is read as
// sounds.
import unicode

pub const max_changes = 5
pub const max_classes = 12

// Unicode counts this as a letter, so it's a sound in a language whose stress is off.
pub const stress_mark = "ˈ"

// An old word. Capitals are kept for the names of classes, so a word has none.
pub type Spelling = Text where 1 <= it.char_count() <= 24 and is_spelled(it)

pub const accent_advice = "An accent needs a letter before it."

// Why `read_spelling` refused this.
pub fn spelling_advice(typed: Str, apostrophes: Apostrophes) -> Text {
  if has_loose_accent(apostrophes.read(typed)) { return accent_advice }
  "A word is up to 24 letters, with no spaces, digits or commas."
}

pub type ClassName = Text where it.size == 1 and it[0] is 'A'..='Z', "Use one capital, A to Z."

pub type ClassMembers = Text
  where it.char_count() <= 120 and is_list_of_sounds(it),
    "List sounds in small letters, with spaces between them, in up to 120 characters."

pub data SoundClass { name: ClassName, members: ClassMembers }

// What's saved of a class that was typed so.
pub fn SoundClass.tidied(self, apostrophes: Apostrophes) -> SoundClass {
  SoundClass { ..self, members: apostrophes.read(@members) }
}

pub type ChangeName = Text
  where not it.is_blank() and it.char_count() <= 24, "Enter a name of up to 24 characters."

pub type Notation = Text where it.char_count() <= 40, "Keep this to 40 characters."

// Which of a word's vowels is stressed.
pub table StressPattern | label: Str    | vowel: Str {
  first                 | "First"       | "the first vowel"
  last                  | "Last"        | "the last vowel"
  second_last           | "Second-last" | "the second-last vowel"
  latin                 | "Latin"       | "the second-last vowel if it has a macron or several letters, or if two or more consonants follow it, and otherwise the third-last"
}

// In the usual notation, this is `target → replacement / preceded_by _ followed_by`. A shift
// has a pattern in place of those, by which it stresses a form afresh.
pub data SoundChange {
  name: ChangeName,
  target: Notation,
  replacement: Notation,
  preceded_by: Notation = "",
  followed_by: Notation = "",
  shift: StressPattern? = none,
}

// What's saved of a change that was typed so. An editor keeps what was typed before a change was
// made a shift, and this leaves that out.
pub fn SoundChange.tidied(self, apostrophes: Apostrophes) -> SoundChange {
  if @shift is not none {
    return SoundChange { ..self, target: "", replacement: "", preceded_by: "", followed_by: "" }
  }

  SoundChange {
    ..self,
    target: apostrophes.read(@target),
    replacement: apostrophes.read(@replacement),
    preceded_by: apostrophes.read(@preceded_by),
    followed_by: apostrophes.read(@followed_by),
  }
}

pub const change_is_gone = "That sound change has been renamed or removed."

// All of a change but its name.
pub data Wording {
  target: Notation,
  replacement: Notation,
  preceded_by: Notation,
  followed_by: Notation,
  shift: StressPattern?,
}

pub fn SoundChange.wording(self) -> Wording {
  Wording {
    target: @target,
    replacement: @replacement,
    preceded_by: @preceded_by,
    followed_by: @followed_by,
    shift: @shift,
  }
}

pub type Sounds = List<Text>

pub const usual_classes: List<SoundClass> = [
  SoundClass { name: "V", members: "a e i o u" },
  SoundClass { name: "C", members: "p t k b d g ch j f v th s z sh h m n l r w y" },
]

pub fn is_spelled(text: Str) -> Bool { text.chars.all(letter => is_letter(letter)) }

fn is_list_of_sounds(text: Str) -> Bool {
  text.chars.any(it => is_letter(it))
    and text.chars.all(it => is_letter(it) or it is ' ' | ',' | '’' | '‘')
}

pub fn is_letter(letter: Char) -> Bool {
  letter is '\'' | '-'
    or (unicode.is_letter(letter) and not unicode.is_upper(letter))
    or unicode.mark_category(letter) is not none
}

// Whether some accent has no letter before it. That would be a sound of its own, though it looks
// like part of its neighbor. Saved text may have one, so the types above allow it.
pub fn has_loose_accent(text: Str) -> Bool {
  var follows_letter = false
  for symbol in visible(text).chars {
    if unicode.mark_category(symbol) is none {
      follows_letter = unicode.is_letter(symbol) and symbol != 'ˈ'
    } else if not follows_letter {
      return true
    }
  }

  false
}

pub fn begins_with_accent(sound: Str) -> Bool {
  not unicode.split_prefix_where(sound, it => unicode.mark_category(it) is not none).0.is_empty()
}

// Whether an edit of the classes brings in a sound with a loose accent. One that was there may
// stay, even if its class gets another letter.
pub fn adds_loose_accent(was: [SoundClass], now: [SoundClass]) -> Bool {
  (earlier, later) = (listed_in(was), listed_in(now))
  later.any(sound => {
    has_loose_accent(sound) and later.count(it => it == sound) > earlier.count(it => it == sound)
  })
}

// Text that looks the same has to match, however its accents and apostrophes were typed.
pub fn normalized(typed: Str) -> Text {
  unicode.nfc(unicode.trim(typed).replace("’", "'").replace("‘", "'"))
}

// How a language reads ʼ (U+02BC) and ʻ (U+02BB), which Unicode counts as letters. An earlier
// release saved them as sounds of their own, and a language that has one keeps them `apart` from '.
pub type Apostrophes = alike | apart

pub fn has_letter_apostrophe(text: Str) -> Bool {
  text.chars.any(it => it is '\u{2bc}' | '\u{2bb}')
}

// Unlike `normalized`, this is for text on its way in. So what's saved is always read the same way,
// and only an earlier release's languages have either letter.
pub fn Apostrophes.read(self, typed: Str) -> Text {
  if self is :apart { typed } else { typed.replace("\u{2bc}", "'").replace("\u{2bb}", "'") }
}

// Pasted text can have characters that don't show, and would make two things that look alike
// differ.
pub fn visible(typed: Str) -> Text {
  var shown = ""
  for letter in typed.chars {
    if not unicode.is_default_ignorable(letter) { shown.push_char(letter) }
  }

  shown
}

// Reads a word or a form as someone typed it, which may be with capitals. Few keyboards have the
// stress mark, so ^ stands for it.
pub fn read_letters(typed: Str, apostrophes: Apostrophes) -> Text {
  normalized(visible(unicode.lower(apostrophes.read(typed)))).replace("^", stress_mark)
}

// An old word may have a linguist's asterisk.
pub fn read_spelling(typed: Str, apostrophes: Apostrophes) -> Spelling? {
  text = read_letters(typed, apostrophes)
  if has_loose_accent(text) { return none }
  Spelling.of(Text(text.strip_prefix("*") else text))
}

// The items of a list such as "p t k" or "p, t, k".
pub fn choices(list: Str) -> List<Text> {
  normalized(list).replace(",", " ").words().list().map(choice => Text(choice))
}

pub fn members_of(name: Str, classes: [SoundClass]) -> Sounds? {
  classes.first_where(class => class.name == name).map(class => choices(class.members))
}

fn listed_in(classes: [SoundClass]) -> Sounds { classes.flat_map(class => choices(class.members)) }

// The sounds that are written with several letters, such as "ch", with the longest first.
pub fn digraphs(classes: [SoundClass]) -> List<Text> {
  listed_in(classes)
    .filter(sound => unicode.grapheme_count(sound) > 1)
    .sorted_by(sound => -sound.size)
}

// Each letter is a sound, along with its accents, unless it begins one of the `digraphs`.
pub fn split(spelling: Str, digraphs: [Text]) -> Sounds {
  var sounds = Sounds(), rest: Str = spelling
  while not rest.is_empty() {
    digraph = digraphs.first_where(it => begins_with(rest, it))
    size = digraph?.size else unicode.first_graphemes(rest, 1).size
    sounds.push(Text(rest[..size]))
    rest = rest[size..]
  }

  sounds
}

// A saved change can put a loose accent after a letter. That has to spell the same form as the
// accented letter does, or the author would be asked to choose between two that look alike.
pub fn spell(word: [Text]) -> Text { unicode.nfc(word.join("")) }

// Sound changes can wear a word away altogether.
pub fn shown_form(form: Str) -> Text {
  if form.is_empty() { "∅" } else { form }
}

// An accent after "ts" makes its s another letter, so comparing the bytes isn't enough.
fn begins_with(text: Str, digraph: Str) -> Bool {
  text.starts_with(digraph)
    and unicode.first_graphemes(text, unicode.grapheme_count(digraph)) == digraph
}

// Those of these sounds that no class lists, which is often an oversight.
pub fn unclassed(used: [Text], classes: [SoundClass]) -> Sounds {
  listed = listed_in(classes)
  var missing = Sounds()
  for sound in used {
    if not listed.has(sound) and not missing.has(sound) { missing.push(sound) }
  }

  missing
}
