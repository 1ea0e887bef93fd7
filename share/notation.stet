// Saying what a sound change does, as a formula and in words.
import ./conditions { symbols }
import ./phonology { SoundChange, SoundClass }
import ./rules { is_nothing }
import ./sounds { choices }

// Such as "k → ch / _i".
pub fn formula(change: SoundChange) -> Text {
  if change.shift is some(pattern) { return "stress → {pattern.label}" }
  swap = "{swap_symbols(change.target)} → {swap_symbols(change.replacement)}"
  context = "{context_symbols(change.preceded_by)}_{context_symbols(change.followed_by)}"
  if context == "_" { swap } else { "{swap} / {context}" }
}

fn swap_symbols(list: Str) -> Text {
  if lists_nothing(list) { return "∅" }
  choices(list).map(choice => if is_nothing(choice) { Text("∅") } else { choice }).join(" ")
}

fn context_symbols(list: Str) -> Text {
  items = choices(list)
  if items.size > 1 { "\{{items.join(",")}}" } else { items.join("") }
}

// Such as "k becomes ch before i".
pub fn in_words(change: SoundChange, classes: [SoundClass]) -> Text {
  if change.shift is some(pattern) { return "stress moves to {pattern.vowel}" }
  targets = described(change.target, classes)
  results = choices(change.replacement).map(it => if is_nothing(it) { Text("nothing") } else { it })
  (subject, is_one) = (listed(targets, "and"), targets.size == 1)
  event = if lists_nothing(change.target) {
    "{listed(results, "and")} is inserted"
  } else if lists_nothing(change.replacement) {
    "{subject} {if is_one { "is" } else { "are" }} lost"
  } else {
    "{subject} {if is_one { "becomes" } else { "become" }} {listed(results, "and")}"
  }

  (left, right) = (described(change.preceded_by, classes), described(change.followed_by, classes))
  "{event} {place_in_words(left, right)}"
}

// A list's choices with their signs in words, so that sV[+]C is "s + stressed V + C".
fn described(list: Str, classes: [SoundClass]) -> List<Text> {
  digraphs = sounds.digraphs(classes)
  choices(list).map(choice => {
    var text = "", follows_sign = false
    for symbol in symbols(choice, digraphs) {
      if not text.is_empty() and (follows_sign or symbol.condition is not none) { text.add(" + ") }
      if symbol.condition is some(condition) { text.add("{condition.name} ") }
      text.add(symbol.text)
      follows_sign = symbol.condition is not none
    }

    text
  })
}

fn place_in_words(left: [Text], right: [Text]) -> Text {
  (after, before) = (listed(left, "or"), listed(right, "or"))
  match (after[..], before[..]) {
    ("", "") => "everywhere"
    ("#", "") => "at the start of a word"
    ("", "#") => "at the end of a word"
    ("#", "#") => "when it's the whole word"
    ("#", _) => "at the start of a word, before {before}"
    (_, "#") => "at the end of a word, after {after}"
    ("", _) => "before {before}"
    (_, "") => "after {after}"
    else => "after {after} and before {before}"
  }
}

fn lists_nothing(list: Str) -> Bool { choices(list).all(choice => is_nothing(choice)) }

// Such as "p, t and k".
pub fn listed(items: [Text], conjunction: Str) -> Text {
  last = items.last() else return ""
  if items.size == 1 { last } else { "{items[..items.size - 1].join(", ")} {conjunction} {last}" }
}
