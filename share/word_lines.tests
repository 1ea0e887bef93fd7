test "a line is a word and then its meaning" {
  line = each("kita a stone", " *Kita = a stone ", "kita=a stone", "kita\ta stone\r")
  expect read_line(line, :alike) == Line { word: Word { spelling: "kita", meaning: "a stone" } }
  expect read_line("kita", :alike) == Line { word: Word { spelling: "kita" } }
  expect read_line(each("kita, meru", "= stone", "kita {"a".repeat(61)}"), :alike) fails _
}

test "a pasted row isn't taken if its first cell is empty or has a space" {
  expect read_line(each("\tstone", "ka ta\tstone", "ka ta\t"), :alike) fails _
}

table Key  | text: Str {
  letter   | "a"
  capital  | "K"
  asterisk | "*"
  space    | " "
  equals   | "="
}

type Cell = List<Key> where it.size <= 5

test "a pasted row is read as its two cells would be in the form for one word" (
  first: Cell,
  second: Cell,
) {
  (word, meaning) =
    (first.map(it => Text(it.text)).join(""), second.map(it => Text(it.text)).join(""))
  pasted = some(read_line("{word}\t{meaning}", :alike)) catch _ { none }
  expect pasted == (some(Line { word: read_word(word, meaning, :alike) }) catch _ { none })
}

test "an arrow straight after the word gives its form" {
  (arrow, meaning) = (
    each(">", " > ", "→", "  →", "> "),
    each(" a reed", " = a reed", "=a reed", "\ta reed\r", " \t a reed"),
  )
  expect read_line(" *Taki{arrow}Tach{meaning}", :alike)
    == Line { word: Word { spelling: "taki", meaning: "a reed" }, form: "tach" }
  expect read_line("taki{arrow}tach", :alike)
    == Line { word: Word { spelling: "taki" }, form: "tach" }
}

test "any other arrow is part of the meaning" {
  (line, meaning, form) = each(
    ("taki reed > cane", "reed > cane", none),
    ("taki\t> tach", "> tach", none),
    ("taki = > tach", "> tach", none),
    ("taki - > tach", "- > tach", none),
    ("taki = => tach", "=> tach", none),
    ("taki > tach reed > cane", "reed > cane", "tach"),
  )

  expect read_line(line, :alike) == Line { word: Word { spelling: "taki", meaning }, form }
}

test "hyphens belong to the arrow only if they're just before a >" {
  (line, spelling) = each(
    ("-ki--->-chi", "-ki"),
    ("-ki-\u{200e}>-chi", "-ki"),
    ("-ki- ->-chi", "-ki-"),
    ("-ki-=>-chi", "-ki-"),
    ("-ki-→-chi", "-ki-"),
  )

  expect read_line(line, :alike) == Line { word: Word { spelling }, form: "-chi" }
}

test "a second arrow straight after the form is refused, whatever follows it" {
  line = each("taki > tach > tash", "taki > tach >", "taki >> tach", "taki > tach > tash\treed")
  expect read_line(line, :alike) fails e
    and e.message.contains("only the old word and its modern form")
}

test "a form is read as an old word is, but may be longer or be nothing" {
  expect read_line("a > ^A\u{301}\u{200b}k’a", :alike).form == "ˈ\u{e1}k'a"
  expect read_line("a > {"a".repeat(60)}", :alike).form == "a".repeat(60)
  expect read_line("a > ∅ of", :alike).form == ""
}

test "an arrow needs a word before it and a form after it, on its side of any tab" {
  expect read_line(each("> tach", " →tach", "-> tach", "=> tach", ">", ">\treed"), :alike) fails e
    and e.message == "Put the old word before the arrow."
  expect read_line(
    each("taki >", "taki > = reed", "taki >\ttach", "taki > \u{200b}"),
    :alike,
  ) fails e and e.message == "Put the modern form after the arrow."
  expect read_line(each("taki > tach reed\tplant", "taki > tach=\treed"), :alike) fails e
    and e.message.contains("before the tab")
  expect read_line(each("ta1ki > tach", "* > tach", "taki > tach {"a".repeat(61)}"), :alike) fails _
}

table Arrow      | text: Str {
  sign           | ">"
  thin           | "→"
  hyphen         | "->"
  hyphens        | "-->"
  equals         | "=>"
  double         | "⇒"
  angle          | "›"
  parted_hyphens | "-\u{200b}-\u{200e}>"
  parted_equals  | "=\u{2060}>"
}

table Gap          | text: Str {
  nothing          | ""
  space            | " "
  no_break         | "\u{a0} "
  unseen           | "\u{200e}"
  unseen_in_spaces | " \u{fe0f} "
}

data Link { before: Gap, arrow: Arrow, after: Gap }
type Links = List<Link> where it.size <= 2

table Ending   | text: Str    | meaning: Str {
  nothing      | ""           | ""
  plain        | " sun"       | "sun"
  with_arrow   | " sun > day" | "sun > day"
  after_equals | " = > day"   | "> day"
  with_unseen  | " ☀\u{fe0f}" | "☀\u{fe0f}"
  after_tab    | "\t> day"    | "> day"
}

test "a line that gives a word's history accepts its last form, or is refused for giving several" (
  earlier: Links,
  last: Link,
  ending: Ending,
) {
  var line = "kena"
  for link in earlier {
    line.add("{link.before.text}{link.arrow.text}{link.after.text}kina")
  }

  line.add("{last.before.text}{last.arrow.text}{last.after.text}china{ending.text}")
  expect has_arrow(line)
  if earlier.is_empty() {
    expect read_line(line, :alike)
      == Line { word: Word { spelling: "kena", meaning: ending.meaning }, form: "china" }
  } else {
    expect read_line(line, :alike) fails e
      and e.message.contains("only the old word and its modern form")
  }
}

table Typed | text: Str {
  letter    | "a"
  capital   | "K"
  hyphen    | "-"
  space     | " "
  equals    | "="
  tab       | "\t"
  unseen    | "\u{200e}"
  sign      | ">"
  arrow     | "→"
  double    | "⇒"
  angle     | "›"
}

type TypedLine = List<Typed> where it.size <= 9

// The rule, key by key: what's seen after the word and any spaces is an arrow.
fn has_arrow_after_word(typed: [Typed]) -> Bool {
  keys = typed.filter(it => it is not :unseen)
  var at = 0
  while keys.get(at) is some(:space) { at += 1 }
  while keys.get(at) is some(:letter | :capital | :hyphen) { at += 1 }
  while keys.get(at) is some(:space) { at += 1 }
  if keys.get(at) is some(:arrow | :double | :angle) { return true }
  if keys.get(at) is some(:equals) { return keys.get(at + 1) is some(:sign) }
  while keys.get(at) is some(:hyphen) { at += 1 }
  keys.get(at) is some(:sign)
}

// This is a copy of `read_line` from before a line could have a form.
fn read_without_form(line: Str) -> Word {
  if line.cut('\t') is (cell, some(meaning)) { return read_word(cell, meaning, :alike) }
  (spelling, rest) = unicode.split_prefix_where(unicode.trim(line), it => it is not ' ' | '=')
  read_word(spelling, rest.trim().strip_prefix("=") else rest, :alike)
}

test "a line with no arrow straight after its word is read as it always was" (keys: TypedLine) {
  typed = each(List<Typed>(), [:letter], [:letter, :space]) + keys
  line = typed.map(it => Text(it.text)).join("")
  expect has_arrow(line) == has_arrow_after_word(typed)
  read_now = some(read_line(line, :alike)) catch _ { none }
  if has_arrow_after_word(typed) {
    expect read_now is none or read_now?.form is not none
  } else {
    expect read_now == (some(Line { word: read_without_form(line) }) catch _ { none })
  }
}
