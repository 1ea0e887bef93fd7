// A language's classes of sounds, sound changes and stress setting, as they're saved.
import ./apostrophes { is_curly_apostrophe }
import ./letters { is_letter }

pub const max_changes = 5
pub const max_classes = 12

// All that decides a word's descendant, apart from the order. The list's own order means nothing.
// `stress` is where old words are stressed, or none if stress is off.
pub data Phonology { classes: Classes, changes: Changes = [], stress: StressPattern? = none }

pub fn Phonology.unnamed_changes(self) -> List<SoundChange> { @changes.map(it => it.unnamed()) }

pub fn Phonology.is_same_but_for_names(self, other: Phonology) -> Bool {
  @classes == other.classes
    and @stress == other.stress
    and @unnamed_changes() == other.unnamed_changes()
}

// Which of a word's vowels is stressed.
pub table StressPattern | label: Str    | vowel: Str {
  first                 | "First"       | "the first vowel"
  last                  | "Last"        | "the last vowel"
  second_last           | "Second-last" | "the second-last vowel"
  latin                 | "Latin"       | "the second-last vowel if it has a macron or several letters, or if two or more consonants follow it, and otherwise the third-last"
}

// ## Classes of sounds

pub type Classes = List<SoundClass>
  where it.size <= max_classes, "A language has at most 12 classes."

pub data SoundClass { name: ClassName, members: ClassMembers }

pub type ClassName = Text where it.size == 1 and it[0] is 'A'..='Z', "Use one capital, A to Z."

pub type ClassMembers = Text
  where it.char_count() <= 120 and is_list_of_sounds(it),
    "List sounds in small letters, with spaces between them, in up to 120 characters."

fn is_list_of_sounds(text: Str) -> Bool {
  text.chars.any(it => is_letter(it))
    and text.chars.all(it => is_letter(it) or it is ' ' | ',' or is_curly_apostrophe(it))
}

pub const usual_classes: List<SoundClass> = [
  SoundClass { name: "V", members: "a e i o u" },
  SoundClass { name: "C", members: "p t k b d g ch j f v th s z sh h m n l r w y" },
]

// ## Sound changes

pub type Changes = List<SoundChange>
  where it.size <= max_changes, "A language has at most five sound changes."

// In the usual notation, this is `target → replacement / preceded_by _ followed_by`. A shift
// has a pattern in place of those, by which it stresses a form afresh.
pub data SoundChange {
  name: ChangeName,
  target: Notation,
  replacement: Notation,
  preceded_by: Notation = "",
  followed_by: Notation = "",
  shift: StressPattern? = none,
}

pub type ChangeName = Text
  where not it.is_blank() and it.char_count() <= 24, "Enter a name of up to 24 characters."

// The message below has to spell this out, since one that follows a `where` can't have a hole.
pub const max_notation_length = 40

pub type Notation = Text where it.char_count() <= max_notation_length, "Keep this to 40 characters."

// The fields of a change that hold a Notation, with their labels in the editor.
pub table ChangeField | label: Str {
  target              | "Sound"
  replacement         | "Becomes"
  preceded_by         | "After"
  followed_by         | "Before"
}

pub fn SoundChange.text_in(self, field: ChangeField) -> edit Notation {
  match field {
    :target => @target
    :replacement => @replacement
    :preceded_by => @preceded_by
    :followed_by => @followed_by
  }
}

// Two changes that differ only in their names are equal after this.
pub fn SoundChange.unnamed(self) -> SoundChange { SoundChange { ..self, name: "Unnamed" } }
