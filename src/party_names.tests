fn is_same_party(first: Str, second: Str) -> Bool {
  keys_of(first).any(key => keys_of(second).has(key))
}

test "a party is recognized however its name is typed" {
  expect is_same_party("María López", "LOPEZ,  Maria")
  expect is_same_party("María López", "Mari\u{301}a\u{a0}Lo\u{200b}pez ")
  expect is_same_party("Acme, L.L.C.", "acme llc")
  expect is_same_party("O’Brien, Pat", "Pat OBrien")
  expect is_same_party("Ana De La Cruz", "Ana Delacruz")
  expect is_same_party("Smith-Jones, Al", "Al Smith Jones")
  expect is_same_party("王 伟", "王伟")
  expect is_same_party("Иванов Пётр", "петр иванов")
}

test "initials and a company's form are often left out" {
  expect is_same_party("Acme", "The Acme Company, L.L.C.")
  expect is_same_party("Bolt & Sons, Inc.", "Bolt and Sons")
  expect is_same_party("López, María E.", "Maria Lopez")
  expect not is_same_party("A. B.", "C. D.")
  expect not is_same_party("State", "State Farm, Inc.")
}

test "other names are other parties" {
  expect not is_same_party("María López", "Mario López")
  expect not is_same_party("Amy Lee", "May Lee")
  expect not is_same_party("王伟", "王芳")
}

test "a name always matches itself" (name: Text) { expect is_same_party(name, name) }
