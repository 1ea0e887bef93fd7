import unicode
import ./helpers { written }
import ./notation { formula, in_words }
import ./old_data { mistake_caused }
import ./phonology { ClassMembers, usual_classes }
import ./rules { Rule }
import ./sounds
import ./stress { Form }
import ./typed_text { read_spelling }

test "a mistake is explained at the field that has it" {
  (typed, field, explanation) = each(
    (">", "replacement", "wouldn't change anything"),
    ("k > k / _ i", "replacement", "wouldn't change anything"),
    ("K > g", "target", "no class K"),
    ("k > g / F _", "preceded_by", "no class F"),
    ("k > g / _ [ie]", "followed_by", "“[” isn't a sound"),
    ("k > g / _ #a", "followed_by", "nothing can come beyond it"),
    ("k > g / a# _", "preceded_by", "nothing can come beyond it"),
    ("t > d / V\u{301} _", "preceded_by", "can't take an accent"),
    ("k# > g", "target", "goes in After or Before"),
    ("Vn > a", "target", "has to stand alone"),
    ("a V > e", "target", "listed twice"),
    ("p t k > b d", "replacement", "2 results for 3 sounds"),
    ("a > V", "replacement", "5 results for 1 sound"),
    ("> e", "target", "To insert a sound"),
    ("a 0 > e / # _", "target", "To insert a sound"),
    ("e > i[+]", "replacement", "Becomes can't have"),
    ("t[+] > d", "target", "“t” can't take [+]"),
    ("t > d / C[-] _", "preceded_by", "“C” can't take [-]"),
    ("t > d / _ #[+]", "followed_by", "“#” can't take [+]"),
    ("0[+] > e / # _", "target", "“0” can't take [+]"),
    ("e [+] > i", "target", "right after a vowel"),
    ("e[+][-] > i", "target", "right after a vowel"),
    ("e[[+]-] > i", "target", "“[” isn't a sound"),
    ("V[+]n > a", "target", "has to stand alone"),
    ("e e[+] > i a", "target", "listed twice"),
    ("V[-] e > i", "target", "listed twice"),
    ("e[-]a ea[-] > i", "target", "listed twice"),
    ("e[+] > e", "replacement", "wouldn't change anything"),
    ("e[+] e[-] > e", "replacement", "wouldn't change anything"),
  )

  expect notation_mistake(written(typed), usual_classes) is some(mistake)
    and mistake.field == field
    and mistake.message.contains(explanation)
}

test "a sign goes on a whole sound, so an edit of the classes can break it" {
  change = written("ai[+] > e")
  (vowel, consonant) =
    (SoundClass { name: "V", members: "ai" }, SoundClass { name: "D", members: "ai" })
  expect in_words(change, [vowel]) == "stressed ai becomes e everywhere"
  expect in_words(change, usual_classes) == "a + stressed i becomes e everywhere"
  expect mistake_caused(change, usual_classes, [vowel]) is none
  expect mistake_caused(change, usual_classes, usual_classes + [consonant]) is not none
}

test "a change can't write a sound of 120 letters, but can write a long real one" {
  change = written("a > L")
  expect notation_mistake(change, [SoundClass { name: "L", members: "x".repeat(120) }])?.field
    == "replacement"
  expect notation_mistake(change, [SoundClass { name: "L", members: each("tsch", "ⁿd̠͡ʒʷʱː") }])
    is none
}

// The last of these is a letter that joins whatever comes after it, as an accent joins what's
// before.
table Key | text: Str {
  a       | "a"
  t       | "t"
  long    | "ː"
  vowel   | "V"
  edge    | "#"
  acute   | "\u{301}"
  tie     | "\u{361}"
  reph    | "\u{d4e}"
}

type Keys = List<Key> where it.size <= 4

test "any surroundings that are accepted are found in some word" (keys: Keys, side: Side) {
  typed = keys.map(it => Text(it.text)).join("")
  change = written(if side is :left { "p > f / {typed} _" } else { "p > f / _ {typed}" })
  if notation_mistake(change, usual_classes) is not none { return }
  neighbors = sounds.split(unicode.nfc(typed.replace("V", "a").replace("#", "")), [])
  word = if side is :left { neighbors + ["p"] } else { ["p"] + neighbors }
  expect Rule(change, usual_classes).sites(Form { sounds: word }).size == 1
}

test "each way of typing an apostrophe is the same sound, wherever sounds are typed" {
  mark = each("'", "’", "‘")
  expect read_spelling("{mark}a{mark}", :alike) == "'a'"
  expect ClassMembers.of("h {mark}").map(it => choices(it)) == some(["h", "'"])
  change = written("{mark} > {mark}{mark} / {mark} _ {mark}")
  expect notation_mistake(change, usual_classes) is none and formula(change) == "' → '' / '_'"
}

test "a character that can't be seen gets into no word, and no change" {
  hidden = each("\u{34f}", "\u{fe0f}", "\u{3164}")
  expect read_spelling("ke{hidden}\u{301}n", :alike) == "kén"
    and read_spelling(hidden, :alike) is none
  for typed in ["t_ > d", "t > t_", "t > d / a_ |", "t > d / | a_", "t > H"] {
    change = written(typed.replace("_", hidden).replace("|", "_"))
    expect notation_mistake(change, [SoundClass { name: "H", members: "t{hidden}" }])
        is some(mistake)
      and mistake.message.contains("can't be seen")
  }
}
