import ./helpers { written }
import ./phonology { usual_classes }

test "an edit of the classes is only blamed for a mistake that it brings in" {
  (change, long) = (written("a > L"), SoundClass { name: "L", members: "x".repeat(9) })
  expect mistake_caused(change, [long], usual_classes + [long]) is none
  expect mistake_caused(change, [long], []) is not none
  expect mistake_caused(change, [SoundClass { name: "L", members: "x" }], [long]) is not none
}

test "an old mistake in another field doesn't hide what an edit of the classes would write" {
  change = written(each("a\u{34f} > L", "a > L / \u{3164} _", "a > L / #\u{301} _"))
  (members, reason) = each(("x".repeat(9), "too long"), ("x\u{34f}", "can't be seen"))
  (was, now) = (SoundClass { name: "L", members: "x" }, SoundClass { name: "L", members })
  expect mistake_caused(change, [was], [now]) is some(mistake)
    and mistake.field == "replacement"
    and mistake.message.contains(reason)
}

test "an edit of the classes isn't blamed for a loose accent, even by mending another mistake" {
  (change, long) = (written("a > L / _ \u{303}"), SoundClass { name: "L", members: "x".repeat(9) })
  expect mistake_caused(change, [long], [SoundClass { name: "L", members: "x" }]) is none
  expect mistake_caused(change, [long], []) is not none
}
