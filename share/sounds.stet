// How a word or a class is split into sounds, and how sounds are spelled again.
import unicode
import ./apostrophes { fold_curly }
import ./phonology { SoundClass }

pub type Sounds = List<Text>

// The items of a list such as "p t k" or "p, t, k". A class or a change is saved much as it was
// typed, so this is where their accents and curly apostrophes are made to match a word's.
pub fn choices(list: Str) -> List<Text> {
  plain = unicode.nfc(fold_curly(unicode.trim(list)))
  plain.replace(",", " ").words().list().map(choice => Text(choice))
}

pub fn members_of(name: Str, classes: [SoundClass]) -> Sounds? {
  classes.first_where(class => class.name == name).map(class => choices(class.members))
}

pub fn listed_in(classes: [SoundClass]) -> Sounds {
  classes.flat_map(class => choices(class.members))
}

// The sounds that are written with several letters, such as "ch", with the longest first.
pub fn digraphs(classes: [SoundClass]) -> List<Text> {
  listed_in(classes)
    .filter(sound => unicode.grapheme_count(sound) > 1)
    .sorted_by(sound => -sound.size)
}

// Each letter is a sound, along with its accents, unless it begins one of the `digraphs`.
pub fn split(spelling: Str, digraphs: [Text]) -> Sounds {
  var sounds = Sounds(), rest: Str = spelling
  while not rest.is_empty() {
    digraph = digraphs.first_where(it => begins_with(rest, it))
    size = digraph?.size else unicode.first_graphemes(rest, 1).size
    sounds.push(Text(rest[..size]))
    rest = rest[size..]
  }

  sounds
}

// A letter and then an accent have to spell the same form as the accented letter does, or the
// author would be asked to choose between two that look alike.
pub fn spell(word: [Text]) -> Text { unicode.nfc(word.join("")) }

// Sound changes can wear a word away altogether.
pub fn shown_form(form: Str) -> Text {
  if form.is_empty() { "∅" } else { form }
}

// An accent after "ts" makes its s another letter, so comparing the bytes isn't enough.
fn begins_with(text: Str, digraph: Str) -> Bool {
  text.starts_with(digraph)
    and unicode.first_graphemes(text, unicode.grapheme_count(digraph)) == digraph
}

// Those of these sounds that no class lists, which is often an oversight.
pub fn unclassed(used: [Text], classes: [SoundClass]) -> Sounds {
  listed = listed_in(classes)
  var missing = Sounds()
  for sound in used {
    if not listed.has(sound) and not missing.has(sound) { missing.push(sound) }
  }

  missing
}
