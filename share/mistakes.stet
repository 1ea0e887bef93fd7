// Why a sound change is refused. The author is told of one mistake at a time, so the order of the
// checks decides which.
import ./conditions { Symbol, are_met, has_sign, symbols, texts, without_signs }
import ./letters {
  accent_advice, has_loose_accent, is_letter, is_spelled, stress_mark, without_unseen,
}
import ./phonology { ChangeField, Phonology, SoundChange, SoundClass }
import ./rules { expand, expand_with_conditions, is_nothing, sounds_in }
import ./sounds { choices, members_of }
import ./stress { vowels_of }
import ./surroundings { Side }

pub const change_is_gone = "That sound change has been renamed or removed."

// `field` names the part of the SoundChange that's wrong.
pub data Mistake { field: Text, message: Text }

// Why this change can't be one of this language's. The stress setting comes first, since there's no
// use in mending a sign that can't be there at all.
pub fn first_mistake(change: SoundChange, phonology: Phonology) -> Mistake? {
  setting_mistake(change, phonology) else notation_mistake(change, phonology.classes)
}

// What's wrong with how it's written, whatever the stress setting is.
pub fn notation_mistake(change: SoundChange, classes: [SoundClass]) -> Mistake? {
  mistake_apart_from_loose_accents(change, classes)
    else first_in(change, ChangeField.all, list => loose_accent_mistake(list))
}

// Each step takes for granted what those before it have checked. A sign goes on a symbol, and Sound
// can only be paired with Becomes once both can be read. A saved change may have an odd sound
// (old_data.stet), so those come last, where they can't hide another mistake.
pub fn mistake_apart_from_loose_accents(change: SoundChange, classes: [SoundClass]) -> Mistake? {
  if change.shift is not none { return none }
  misused_symbol(change, classes)
    else misplaced_sign(change, classes)
    else pairing_mistake(change, classes)
    else odd_sound(change, classes)
}

// The fields that are looked for in a word, as against the one that's written there.
const matched_fields: [ChangeField] = [:target, :preceded_by, :followed_by]

// The first of these fields in which `check` finds something.
fn first_in(change: SoundChange, fields: [ChangeField], check: fn(Str) -> Text?) -> Mistake? {
  for field in fields {
    if check(change.text_in(field)) is some(message) {
      return Mistake { field: field.name, message }
    }
  }

  none
}

// ## The stress setting

// Names what doesn't go with the stress setting, if anything.
pub fn stress_obstacle(phonology: Phonology) -> Text? {
  if phonology.stress is not none {
    if members_of("V", phonology.classes) is none {
      return "With stress on, there has to be a class V, which lists the vowels."
    }

    if phonology.classes.first_where(it => it.members.contains(stress_mark)) is some(class) {
      return "Class {class.name} has ˈ in it. With stress on, that isn't a sound."
    }
  }

  for change in phonology.changes {
    if setting_mistake(change, phonology) is some(mistake) {
      return "“{change.name}” is in the way. {mistake.message}"
    }
  }

  none
}

fn setting_mistake(change: SoundChange, phonology: Phonology) -> Mistake? {
  if phonology.stress is none and change.shift is not none {
    return Mistake { field: "shift", message: "A shift needs stress to be on." }
  }

  first_in(change, ChangeField.all, list => {
    if phonology.stress is none and has_sign(list) {
      "A change with [+] or [-] needs stress to be on."
    } else if phonology.stress is not none and list.contains(stress_mark) {
      "With stress on, ˈ isn't a sound. For a stressed vowel, write [+] after it."
    } else {
      none
    }
  })
}

// ## Symbols

fn misused_symbol(change: SoundChange, classes: [SoundClass]) -> Mistake? {
  first_in(change, [:target, :replacement], list => swap_mistake(list, classes))
    else first_in(change, [:preceded_by], list => context_mistake(list, classes, :left))
    else first_in(change, [:followed_by], list => context_mistake(list, classes, :right))
}

fn swap_mistake(list: Str, classes: [SoundClass]) -> Text? {
  for choice in choices(list).map(it => without_signs(it)) {
    if is_nothing(choice) { continue }
    if choice.has('#') {
      return "# is the edge of a word, so it goes in After or Before."
    }

    if symbol_mistake(choice, classes) is some(message) { return message }
    if choice.size > 1 and not is_spelled(choice) {
      return "Here a class has to stand alone, as in V. Put its neighbors in After or Before."
    }
  }

  none
}

fn context_mistake(list: Str, classes: [SoundClass], side: Side) -> Text? {
  for choice in choices(list).map(it => without_signs(it)) {
    without_edge = if side is :left { choice.strip_prefix("#") } else { choice.strip_suffix("#") }
    inside = without_edge else choice[..]
    if inside.has('#') {
      return "# is the edge of a word, so nothing can come beyond it."
    }

    if symbol_mistake(inside, classes) is some(message) { return message }
  }

  none
}

fn symbol_mistake(choice: Str, classes: [SoundClass]) -> Text? {
  for symbol in choice.chars {
    if symbol is 'A'..='Z' {
      if members_of("{symbol}", classes) is none {
        return "There's no class {symbol}. Capitals name classes, and sounds are small letters."
      }
    } else if not is_letter(symbol) {
      return "“{symbol}” isn't a sound. Use small letters, and spaces between choices."
    }
  }

  none
}

// ## Signs

// Becomes can have no sign at all. In the other fields, it depends on what the sign follows.
fn misplaced_sign(change: SoundChange, classes: [SoundClass]) -> Mistake? {
  first_in(change, [:replacement], list => written_sign_mistake(list))
    else first_in(change, matched_fields, list => sign_mistake(list, classes))
}

fn written_sign_mistake(replacement: Str) -> Text? {
  if not has_sign(replacement) { return none }
  "Becomes can't have [+] or [-], since stress stays with its vowel."
}

fn sign_mistake(list: Str, classes: [SoundClass]) -> Text? {
  (digraphs, vowels) = (sounds.digraphs(classes), vowels_of(classes))
  for symbol in choices(list).flat_map(choice => symbols(choice, digraphs)) {
    condition = symbol.condition else continue
    if symbol.text.is_empty() {
      return "{condition.sign} goes right after a vowel or a class."
    }

    if not (members_of(symbol.text, classes) else [symbol.text]).any(it => vowels.has(it)) {
      return "“{symbol.text}” can't take {condition.sign}. Only a vowel can, which is a sound of class V."
    }
  }

  none
}

// ## Pairing Sound with Becomes

fn pairing_mistake(change: SoundChange, classes: [SoundClass]) -> Mistake? {
  (targets, replacements) = (expand(change.target, classes), expand(change.replacement, classes))
  is_anywhere = choices(change.preceded_by).is_empty() and choices(change.followed_by).is_empty()
  if targets == replacements
      or (has_sign(change.target) and targets.all(it => replacements == [it])) {
    Mistake { field: "replacement", message: "That wouldn't change anything." }
  } else if has_overlap(expand_with_conditions(change.target, classes)) {
    Mistake { field: "target", message: "A sound is listed twice." }
  } else if targets.any(it => it.is_empty()) and (is_anywhere or targets.size > 1) {
    Mistake {
      field: "target",
      message: "To insert a sound, leave this blank, and say where in After or Before.",
    }
  } else if replacements.size != 1 and replacements.size != targets.size {
    Mistake {
      field: "replacement",
      message: "That's {replacements.size} results for {targets.size.with_noun("sound", "sounds")}. Give one for each, or one for all.",
    }
  } else {
    none
  }
}

// Whether two of these match the same sounds with the same stress, as e and e[+] do.
fn has_overlap(targets: [List<Symbol>]) -> Bool {
  var matched = Set<(sounds.Sounds, Int)>()
  for target in targets {
    // At `target.size`, the stress is elsewhere in the word.
    for stressed in 0..=target.size {
      if not are_met(target, stressed) { continue }
      if matched.has((texts(target), stressed)) { return true }
      matched.add((texts(target), stressed))
    }
  }

  false
}

// ## Odd sounds

// A change can write a sound all over a word, so with `rules.max_sounds` this bounds a form's size.
const max_sound_length = 8

// Becomes is first, so that an old mistake in another field can't let an edit of the classes make
// the change write such a sound. No class has a say in an accent on a class or #, so that's last.
fn odd_sound(change: SoundChange, classes: [SoundClass]) -> Mistake? {
  first_in(change, [:replacement], list => length_mistake(list, classes))
    else first_in(change, [:replacement], list => unseen_mistake(list, classes))
    else first_in(change, matched_fields, list => unseen_mistake(list, classes))
    else first_in(change, [:preceded_by, :followed_by], list => accented_class_mistake(list))
}

fn length_mistake(replacement: Str, classes: [SoundClass]) -> Text? {
  sound = try sounds_in(replacement, classes).first_where(it => it.char_count() > max_sound_length)
  "“{sound}” is too long for one sound. Keep it to {max_sound_length} letters and accents."
}

fn unseen_mistake(list: Str, classes: [SoundClass]) -> Text? {
  sound = try sounds_in(list, classes).first_where(it => without_unseen(it) != it)
  "“{sound}” has a character that can't be seen. Delete it and type it again."
}

// With an accent, a class or # would be read as a sound, which no word can have.
fn accented_class_mistake(list: Str) -> Text? {
  symbol = try choices(list)
    .flat_map(choice => sounds.split(choice, []))
    .first_where(it => it.size > 1 and not is_spelled(it))
  "A class or # can't take an accent, as in “{symbol}”. Put the accented sounds in a class of their own."
}

fn loose_accent_mistake(list: Str) -> Text? {
  if not has_loose_accent(list) { return none }
  "{accent_advice} Write the whole sound, as in “an becomes ã”."
}
