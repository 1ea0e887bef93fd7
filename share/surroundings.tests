// model.tests only draws short surroundings. This fills a whole Notation, and compares the search
// with trying each pattern at each gap.
table Symbol | text: Str {
  a          | "a"
  e          | "e"
  t          | "t"
  vowel      | "V"
  any_sound  | "X"
  edge       | "#"
  space      | " "
}

type Written = List<Symbol> where it.size <= 40
type Letter = a | e | t

const classes: List<SoundClass> = [
  SoundClass { name: "V", members: "a e" },
  SoundClass { name: "X", members: "a e t" },
]

test "a gap fits just when some pattern is beside it" (
  typed: Written,
  letters: List<Letter>,
  side: Side,
) {
  list = typed.map(it => Text(it.text)).join("")
  word = letters.map(it => Text(it.name))
  expect Surroundings(list, classes, side).fitting_gaps(Form { sounds: word })
    == List.filled_by(word.size + 1, gap => is_beside(list, side, "#{word.join("")}#", gap + 1))
}

test "the longest pattern is matched to its far end" {
  word = sounds.split("t{"a".repeat(40)}t", [])
  (side, list, gap): (Side, Text, Int) =
    each((Side.left, "t{"V".repeat(39)}", 40), (Side.right, "{"V".repeat(39)}t", 2))
  expect Surroundings(list, classes, side).fitting_gaps(Form { sounds: word })
    == List.filled_by(43, at => at == gap)
}

fn is_beside(list: Str, side: Side, with_edges: Str, gap: Int) -> Bool {
  list.is_blank() or list.words().list().any(pattern => {
    start = if side is :left { gap - pattern.size } else { gap }
    0 <= start <= with_edges.size - pattern.size and begins_with(with_edges[start..], pattern)
  })
}

fn begins_with(text: Str, pattern: Str) -> Bool {
  for at, symbol in pattern.bytes {
    is_there = match symbol {
      'V' => text[at] is 'a' | 'e'
      'X' => text[at] != '#'
      else => text[at] == symbol
    }

    if not is_there { return false }
  }

  true
}
