// Finding the mistakes in a sound change, and saying what it does.
import ./conditions { Symbol, are_met, has_sign, symbols, texts, without_signs }
import ./letters {
  accent_advice, has_loose_accent, is_letter, is_spelled, stress_mark, without_unseen,
}
import ./phonology { ChangeField, Phonology, SoundChange, SoundClass }
import ./rules { expand, expand_with_conditions, is_nothing, sounds_in }
import ./sounds { choices, members_of }
import ./stress { vowels_of }
import ./surroundings { Side }

// A change can write a sound all over a word, so with `rules.max_sounds` this bounds a form's size.
const max_sound_length = 8

// `field` names the part of the SoundChange that's wrong.
pub data Mistake { field: Text, message: Text }

// Why this change can't be one of this language's.
pub fn mistake_for(change: SoundChange, phonology: Phonology) -> Mistake? {
  setting_mistake(change, phonology) else mistake_in(change, phonology.classes)
}

// Names what doesn't go with the stress setting, if anything.
pub fn stress_obstacle(phonology: Phonology) -> Text? {
  if phonology.stress is not none {
    if members_of("V", phonology.classes) is none {
      return "With stress on, there has to be a class V, which lists the vowels."
    }

    if phonology.classes.first_where(it => it.members.contains(stress_mark)) is some(class) {
      return "Class {class.name} has ˈ in it. With stress on, that isn't a sound."
    }
  }

  for change in phonology.changes {
    if setting_mistake(change, phonology) is some(mistake) {
      return "“{change.name}” is in the way. {mistake.message}"
    }
  }

  none
}

fn setting_mistake(change: SoundChange, phonology: Phonology) -> Mistake? {
  if phonology.stress is none and change.shift is not none {
    return Mistake { field: "shift", message: "A shift needs stress to be on." }
  }

  first_in_any_field(change, list => {
    if phonology.stress is none and has_sign(list) {
      "A change with [+] or [-] needs stress to be on."
    } else if phonology.stress is not none and list.contains(stress_mark) {
      "With stress on, ˈ isn't a sound. For a stressed vowel, write [+] after it."
    } else {
      none
    }
  })
}

pub fn mistake_in(change: SoundChange, classes: [SoundClass]) -> Mistake? {
  mistake_under(change, classes) else first_in_any_field(change, list => loose_accent_mistake(list))
}

// Any mistake but a loose accent, which a saved change may have whatever the classes are.
fn mistake_under(change: SoundChange, classes: [SoundClass]) -> Mistake? {
  if change.shift is not none { return none }
  misspelling = first_of([
    ("target", swap_mistake(change.target, classes)),
    ("replacement", swap_mistake(change.replacement, classes)),
    ("preceded_by", context_mistake(change.preceded_by, classes, :left)),
    ("followed_by", context_mistake(change.followed_by, classes, :right)),
    ("replacement", written_sign_mistake(change.replacement)),
    ("target", sign_mistake(change.target, classes)),
    ("preceded_by", sign_mistake(change.preceded_by, classes)),
    ("followed_by", sign_mistake(change.followed_by, classes)),
  ])

  if misspelling is some(mistake) { return mistake }
  if pairing_mistake(change, classes) is some(mistake) { return mistake }

  // Saved changes may have these, so they come last, where they can't hide another mistake.
  first_of([
    ("replacement", length_mistake(change.replacement, classes)),
    ("replacement", hidden_mistake(change.replacement, classes)),
    ("target", hidden_mistake(change.target, classes)),
    ("preceded_by", hidden_mistake(change.preceded_by, classes)),
    ("followed_by", hidden_mistake(change.followed_by, classes)),
    ("preceded_by", accent_mistake(change.preceded_by)),
    ("followed_by", accent_mistake(change.followed_by)),
  ])
}

fn first_in_any_field(change: SoundChange, mistake: fn(Str) -> Text?) -> Mistake? {
  first_of(ChangeField.all.map(it => (it.name, mistake(change.text_in(it)))))
}

fn first_of(findings: [(Str, Text?)]) -> Mistake? {
  for (field, finding) in findings {
    if finding is some(message) { return Mistake { field, message } }
  }

  none
}

// A change that an earlier release took may already have a mistake, which isn't this edit's doing.
pub fn mistake_caused(change: SoundChange, was: [SoundClass], now: [SoundClass]) -> Mistake? {
  mistake = mistake_under(change, now)
  if mistake == mistake_under(change, was) { none } else { mistake }
}

fn swap_mistake(list: Str, classes: [SoundClass]) -> Text? {
  for choice in choices(list).map(it => without_signs(it)) {
    if is_nothing(choice) { continue }
    if choice.has('#') {
      return "# is the edge of a word, so it goes in After or Before."
    }

    if symbol_mistake(choice, classes) is some(message) { return message }
    if choice.size > 1 and not is_spelled(choice) {
      return "Here a class has to stand alone, as in V. Put its neighbors in After or Before."
    }
  }

  none
}

fn context_mistake(list: Str, classes: [SoundClass], side: Side) -> Text? {
  for choice in choices(list).map(it => without_signs(it)) {
    without_edge = if side is :left { choice.strip_prefix("#") } else { choice.strip_suffix("#") }
    inside = without_edge else choice[..]
    if inside.has('#') {
      return "# is the edge of a word, so nothing can come beyond it."
    }

    if symbol_mistake(inside, classes) is some(message) { return message }
  }

  none
}

fn symbol_mistake(choice: Str, classes: [SoundClass]) -> Text? {
  for symbol in choice.chars {
    if symbol is 'A'..='Z' {
      if members_of("{symbol}", classes) is none {
        return "There's no class {symbol}. Capitals name classes, and sounds are small letters."
      }
    } else if not is_letter(symbol) {
      return "“{symbol}” isn't a sound. Use small letters, and spaces between choices."
    }
  }

  none
}

fn written_sign_mistake(replacement: Str) -> Text? {
  if not has_sign(replacement) { return none }
  "Becomes can't have [+] or [-], since stress stays with its vowel."
}

fn sign_mistake(list: Str, classes: [SoundClass]) -> Text? {
  (digraphs, vowels) = (sounds.digraphs(classes), vowels_of(classes))
  for symbol in choices(list).flat_map(choice => symbols(choice, digraphs)) {
    condition = symbol.condition else continue
    if symbol.text.is_empty() {
      return "{condition.sign} goes right after a vowel or a class."
    }

    if not (members_of(symbol.text, classes) else [symbol.text]).any(it => vowels.has(it)) {
      return "“{symbol.text}” can't take {condition.sign}. Only a vowel can, which is a sound of class V."
    }
  }

  none
}

fn pairing_mistake(change: SoundChange, classes: [SoundClass]) -> Mistake? {
  (targets, replacements) = (expand(change.target, classes), expand(change.replacement, classes))
  is_anywhere = choices(change.preceded_by).is_empty() and choices(change.followed_by).is_empty()
  if targets == replacements
      or (has_sign(change.target) and targets.all(it => replacements == [it])) {
    Mistake { field: "replacement", message: "That wouldn't change anything." }
  } else if has_overlap(expand_with_conditions(change.target, classes)) {
    Mistake { field: "target", message: "A sound is listed twice." }
  } else if targets.any(it => it.is_empty()) and (is_anywhere or targets.size > 1) {
    Mistake {
      field: "target",
      message: "To insert a sound, leave this blank, and say where in After or Before.",
    }
  } else if replacements.size != 1 and replacements.size != targets.size {
    Mistake {
      field: "replacement",
      message: "That's {replacements.size} results for {targets.size.with_noun("sound", "sounds")}. Give one for each, or one for all.",
    }
  } else {
    none
  }
}

// Whether two of these match the same sounds with the same stress, as e and e[+] do.
fn has_overlap(targets: [List<Symbol>]) -> Bool {
  var matched = Set<(sounds.Sounds, Int)>()
  for target in targets {
    // At `target.size`, the stress is elsewhere in the word.
    for stressed in 0..=target.size {
      if not are_met(target, stressed) { continue }
      if matched.has((texts(target), stressed)) { return true }
      matched.add((texts(target), stressed))
    }
  }

  false
}

fn length_mistake(replacement: Str, classes: [SoundClass]) -> Text? {
  sound = try sounds_in(replacement, classes).first_where(it => it.char_count() > max_sound_length)
  "“{sound}” is too long for one sound. Keep it to {max_sound_length} letters and accents."
}

fn hidden_mistake(list: Str, classes: [SoundClass]) -> Text? {
  sound = try sounds_in(list, classes).first_where(it => without_unseen(it) != it)
  "“{sound}” has a character that can't be seen. Delete it and type it again."
}

// With an accent, a class or # would be read as a sound, which no word can have.
fn accent_mistake(list: Str) -> Text? {
  symbol = try choices(list)
    .flat_map(choice => sounds.split(choice, []))
    .first_where(it => it.size > 1 and not is_spelled(it))
  "A class or # can't take an accent, as in “{symbol}”. Put the accented sounds in a class of their own."
}

fn loose_accent_mistake(list: Str) -> Text? {
  if not has_loose_accent(list) { return none }
  "{accent_advice} Write the whole sound, as in “an becomes ã”."
}

// Such as "k → ch / _i".
pub fn formula(change: SoundChange) -> Text {
  if change.shift is some(pattern) { return "stress → {pattern.label}" }
  swap = "{swap_symbols(change.target)} → {swap_symbols(change.replacement)}"
  context = "{context_symbols(change.preceded_by)}_{context_symbols(change.followed_by)}"
  if context == "_" { swap } else { "{swap} / {context}" }
}

fn swap_symbols(list: Str) -> Text {
  if lists_nothing(list) { return "∅" }
  choices(list).map(choice => if is_nothing(choice) { Text("∅") } else { choice }).join(" ")
}

fn context_symbols(list: Str) -> Text {
  items = choices(list)
  if items.size > 1 { "\{{items.join(",")}}" } else { items.join("") }
}

// Such as "k becomes ch before i".
pub fn in_words(change: SoundChange, classes: [SoundClass]) -> Text {
  if change.shift is some(pattern) { return "stress moves to {pattern.vowel}" }
  targets = described(change.target, classes)
  results = choices(change.replacement).map(it => if is_nothing(it) { Text("nothing") } else { it })
  (subject, is_one) = (listed(targets, "and"), targets.size == 1)
  event = if lists_nothing(change.target) {
    "{listed(results, "and")} is inserted"
  } else if lists_nothing(change.replacement) {
    "{subject} {if is_one { "is" } else { "are" }} lost"
  } else {
    "{subject} {if is_one { "becomes" } else { "become" }} {listed(results, "and")}"
  }

  (left, right) = (described(change.preceded_by, classes), described(change.followed_by, classes))
  "{event} {place_in_words(left, right)}"
}

// A list's choices with their signs in words, so that sV[+]C is "s + stressed V + C".
fn described(list: Str, classes: [SoundClass]) -> List<Text> {
  digraphs = sounds.digraphs(classes)
  choices(list).map(choice => {
    var text = "", follows_sign = false
    for symbol in symbols(choice, digraphs) {
      if not text.is_empty() and (follows_sign or symbol.condition is not none) { text.add(" + ") }
      if symbol.condition is some(condition) { text.add("{condition.name} ") }
      text.add(symbol.text)
      follows_sign = symbol.condition is not none
    }

    text
  })
}

fn place_in_words(left: [Text], right: [Text]) -> Text {
  (after, before) = (listed(left, "or"), listed(right, "or"))
  match (after[..], before[..]) {
    ("", "") => "everywhere"
    ("#", "") => "at the start of a word"
    ("", "#") => "at the end of a word"
    ("#", "#") => "when it's the whole word"
    ("#", _) => "at the start of a word, before {before}"
    (_, "#") => "at the end of a word, after {after}"
    ("", _) => "before {before}"
    (_, "") => "after {after}"
    else => "after {after} and before {before}"
  }
}

fn lists_nothing(list: Str) -> Bool { choices(list).all(choice => is_nothing(choice)) }

// Such as "p, t and k".
pub fn listed(items: [Text], conjunction: Str) -> Text {
  last = items.last() else return ""
  if items.size == 1 { last } else { "{items[..items.size - 1].join(", ")} {conjunction} {last}" }
}
