import random
import ./name_model

fn is_same_party(first: Str, second: Str) -> Bool {
  keys_of(first).any(key => keys_of(second).has(key))
}

test "a party is recognized however its name is typed" {
  expect is_same_party("María López", "LOPEZ,  Maria")
  expect is_same_party("María López", "Mari\u{301}a\u{a0}Lo\u{200b}pez ")
  expect is_same_party("Acme, L.L.C.", "acme llc")
  expect is_same_party("O’Brien, Pat", "Pat OBrien")
  expect is_same_party("Ana De La Cruz", "Ana Delacruz")
  expect is_same_party("Smith-Jones, Al", "Al Smith Jones")
  expect is_same_party("王 伟", "王伟")
  expect is_same_party("Иванов Пётр", "петр иванов")
}

test "initials and a company's form are often left out" {
  expect is_same_party("Acme", "The Acme Company, L.L.C.")
  expect is_same_party("Bolt & Sons, Inc.", "Bolt and Sons")
  expect is_same_party("López, María E.", "Maria Lopez")
  expect not is_same_party("A. B.", "C. D.")
  expect not is_same_party("State", "State Farm, Inc.")
}

test "other names are other parties" {
  expect not is_same_party("María López", "Mario López")
  expect not is_same_party("Amy Lee", "May Lee")
  expect not is_same_party("王伟", "王芳")
}

test "a name always matches itself" (name: Text) { expect is_same_party(name, name) }

test "names match just when a plain model says so" (seed: Int) {
  var rng = random.new(seed)
  names = name_model.alike(edit rng, 6)
  for first in names {
    expect (first, names.filter(second => is_same_party(first, second)))
      == (first, names.filter(second => name_model.is_match(first, second)))
  }
}

test "a name's keys are still those that were saved for it" (seed: Int) {
  var rng = random.new(seed)
  for name in name_model.alike(edit rng, 6) {
    expect keys_of(name) == name_model.saved_keys(name).map(key => PartyKey(key))
  }
}
