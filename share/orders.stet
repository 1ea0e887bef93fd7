// The orders that sound changes could have happened in, and what each makes of a word.
import ./letters { stress_mark }
import ./phonology { Phonology }
import ./rules { Rule }
import ./sounds
import ./stress { Form, Stress, vowels_of }
import ./verdicts { Answer }

// Positions in a list of changes, with the earliest change first.
pub type Order = List<Int>

// One modern form of a word, and the orders that give it.
pub data Branch { key form: Text, orders: List<Order> }

// A Phonology that's ready to be applied to many words.
pub data Grammar { digraphs: List<Text>, rules: List<Rule>, stress: Stress? }

pub fn Grammar.new(phonology: Phonology) -> Grammar {
  // Stress is on just if the author has picked a pattern, and the vowels are the sounds of class V.
  claim (result.stress is none) == (phonology.stress is none)
  claim if result.stress is some(on) {
    every sound: Text {
      on.is_vowel(sound) == vowels_of(phonology.classes).has(sound)
    }
  }

  Grammar {
    digraphs: sounds.digraphs(phonology.classes),
    rules: phonology.unnamed_changes().map(change => Rule(change, phonology.classes)),
    stress: phonology.stress.map(pattern => Stress(pattern, phonology.classes)),
  }
}

// Whether this lists each of `count` changes exactly once.
pub spec fn is_order(order: [Int], count: Int) -> Bool {
  order.size == count and begins_order(order, count)
}

spec fn begins_order(start: [Int], count: Int) -> Bool {
  every i, change in start {
    0 <= change < count and every j in 0..i { start[j] != change }
  }
}

pub spec fn are_distinct(orders: [Order]) -> Bool {
  every i, order in orders {
    every j in 0..i { orders[j] != order }
  }
}

// Every order of this many changes, sorted as in a dictionary.
pub fn all_orders(count: Size) -> List<Order> {
  claim every order in result { is_order(order, count) }
  claim are_distinct(result) and not result.is_empty()
  claim every order: Order {
    if is_order(order, count) { result.has(order) }
  }

  var orders: List<Order> = [[]]
  for placed in 0..count {
    invariant any start in orders {
      every change in start { change < placed }
    }

    // Each order's first `placed` changes are in the list.
    invariant every order: Order {
      if is_order(order, count) {
        any start in orders { start == order[..placed] }
      }
    }

    orders = lengthened(orders, count)
    prove every order: Order {
      if is_order(order, count) {
        any start in orders { start == order[..placed + 1] }
      }
    } by {
      prove not order[..placed].has(order[placed]) and 0 <= order[placed] < count
    }
  }

  orders
}

// Each way to put one more change after one of these.
fn lengthened(starts: [Order], count: Int) -> List<Order> {
  claim every longer in result {
    any start in starts {
      any next in 0..count { not start.has(next) and longer == start + [next] }
    }
  }

  claim every start in starts {
    every next in 0..count {
      start.has(next) or any longer in result { longer == start + [next] }
    }
  }

  claim if are_distinct(starts) { are_distinct(result) }

  var longer = List<Order>()
  for at, start in starts {
    invariant if are_distinct(starts) { are_distinct(longer) }

    for next in 0..count {
      invariant every made in longer {
        made.size > 0 and any i in 0..=at {
          made[..made.size - 1] == starts[i] and (i < at or made[made.size - 1] < next)
        }
      }

      if not start.has(next) { longer.push(start + [next]) }
    }
  }

  longer
}

pub fn Grammar.evolve(self, word: Str, order: [Int]) -> Text { @descendant(@old_form(word), order) }

pub fn Grammar.old_form(self, word: Str) -> Form {
  claim @is_well_stressed(result)

  stress = @stress else return Form { sounds: sounds.split(word, @digraphs) }
  stress.old_form(word, @digraphs)
}

// Splitting a word can cost more than changing it, so a loop over orders splits it only once.
fn Grammar.descendant(self, old_form: Form, order: [Int]) -> Text {
  var form = @form_after(old_form, order)
  if @stress?.mark_position(form) is some(at) { form.sounds.insert(at, stress_mark) }
  sounds.spell(form.sounds)
}

// `steps` may be any part of any order, so the claim covers each form of each history.
fn Grammar.form_after(self, old_form: Form, steps: [Int]) -> Form {
  claim if @is_well_stressed(old_form) { @is_well_stressed(result) }

  var form = copy old_form
  for position in steps { @rules[position].apply(edit form, @stress) }
  form
}

// With stress on, a form that has a vowel has one stressed. With it off, nothing is stressed.
spec fn Grammar.is_well_stressed(self, form: Form) -> Bool {
  if @stress is some(on) {
    on.is_well_placed(form.stressed, form.sounds)
  } else {
    form.stressed is none
  }
}

// Those of these orders that turn the word into this form.
pub fn Grammar.giving(self, word: Str, form: Str, orders: [Order]) -> List<Order> {
  claim result == orders.filter(order => @evolve(word, order) == form)

  old_form = @old_form(word)
  orders.filter(order => @descendant(old_form, order) == form)
}

// Whether this order gives the form that the author has accepted, if she has accepted one.
pub fn Grammar.fits(self, order: [Int], answer: Answer) -> Bool {
  if answer.verdict is :accepted(form) { @evolve(answer.word, order) == form } else { true }
}

// Whether this is an order of all the changes that reproduces every accepted word exactly.
pub spec fn Grammar.explains(self, order: Order, answers: [Answer]) -> Bool {
  is_order(order, @rules.size) and every answer in answers {
    if answer.verdict is :accepted(form) { @evolve(answer.word, order) == form }
  }
}

pub fn Grammar.remaining(self, answers: [Answer]) -> List<Order> {
  // Every remaining order reproduces every accepted word, and no order that does so is dropped.
  claim every order in result { @explains(order, answers) }
  claim every order: Order {
    if @explains(order, answers) { result.has(order) }
  }

  claim are_distinct(result)

  var fitting = all_orders(@rules.size)
  for answer in answers {
    if answer.verdict is :accepted(form) { fitting = @giving(answer.word, form, fitting) }
  }

  fitting
}

// Groups the orders by the form that they give, with the commonest form first.
pub fn Grammar.branches(self, word: Str, orders: [Order]) -> List<Branch> {
  // No form is offered twice, and each comes from one of these orders.
  claim every i, branch in result {
    every j, other in result { i == j or branch.form != other.form }
  }

  claim every branch in result {
    any order in orders { @evolve(word, order) == branch.form }
  }

  // No order's form is left out.
  claim every order in orders {
    any branch in result { @evolve(word, order) == branch.form }
  }

  // A branch has just the orders that give its form, so those are what choosing it would keep.
  claim every branch in result {
    branch.orders == orders.filter(order => @evolve(word, order) == branch.form)
  }

  // The page shows each branch's first order, and its share of them all.
  claim every branch in result { not branch.orders.is_empty() }
  claim result.sum(branch => branch.orders.size) == orders.size
  claim every i in 1..result.size { result[i - 1].orders.size >= result[i].orders.size }

  old_form = @old_form(word)
  var branches = List<Branch>()
  for order in orders {
    form = @descendant(old_form, order)
    prove form == @evolve(word, order)  // Without this step, the proof needs a long search.
    if branches.find_where(branch => branch.form == form) is some(at) {
      branches[at].orders.push(order)
    } else {
      branches.push(Branch { form, orders: [order] })
    }
  }

  branches.sorted_by(branch => -branch.orders.size)
}

// Whether the first change is earlier than the second in every one of these orders.
pub fn always_before(orders: [Order], earlier: Int, later: Int) -> Bool {
  earlier != later
    and orders.all(order => order.first_where(it => it == earlier or it == later) == earlier)
}

// The pairs of changes whose order is known, leaving out those that follow from other pairs.
pub fn known_steps(orders: [Order]) -> List<(Int, Int)> {
  changes = (orders.first() else []).sorted()
  var steps = List<(Int, Int)>()
  for earlier in changes {
    followers = changes.filter(it => always_before(orders, earlier, it))
    for later in followers {
      if not followers.any(it => always_before(orders, it, later)) { steps.push((earlier, later)) }
    }
  }

  steps
}

// The pairs of changes that could still have come either way round.
pub fn open_pairs(orders: [Order]) -> List<(Int, Int)> {
  count = orders.first()?.size else 0
  var pairs = List<(Int, Int)>()
  for a in 0..count {
    for b in a + 1..count {
      if not always_before(orders, a, b) and not always_before(orders, b, a) { pairs.push((a, b)) }
    }
  }

  pairs
}
