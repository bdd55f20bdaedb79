fn save(number: Int, egg: Str) -> Text {
  `{"egg_number":` + "{number}" + `,"collection":["avari"],"round":` + egg + "}"
}

fn sound(number: Int) -> Text { save(number, `{"species":"ossea","specimen":{"tests":[]}}`) }

fn eggless(number: Int) -> Text { save(number, "null") }

fn egg_lost(number: Int) -> Loss {
  :egg(Remains { egg_number: number, collection: Set.of([Species.avari]) })
}

fn loss_in_either_order(one: Text, other: Text) -> Loss? {
  (save_text, file) = each((one, other), (other, one))
  if each(true, false) { loss_in(save_text, file, none) } else { loss_in(save_text, none, file) }
}

test "nothing is lost if nothing was saved, or if a sound copy got as far as any" {
  expect loss_in(none, none, none) is none
  expect loss_in_either_order(sound(9), each(eggless(9), eggless(8), "")) is none
}

test "the remains that got furthest are kept, even over a sound copy that's behind" {
  expect loss_in_either_order(eggless(9), each(sound(8), eggless(8), "")) == egg_lost(9)
}

test "a damaged file doesn't hide a sound one, even if it's on a later egg" {
  (backup, second) = each((sound(8), eggless(9)), (eggless(9), sound(8)))
  expect loss_in(each(none, some(""), some(eggless(8))), backup, second) is none
}

test "of two remains of one egg, the one with the last species or mark is kept" {
  fuller = eggless(9)
    .replace(`["avari"]`, each(`["avari","ossea"]`, `["avari"],"marks":[["avari",["fair","sun"]]]`))
  expect loss_in_either_order(eggless(9), fuller) == some(:egg(json.decode<Remains>(fuller)))
}

test "text that isn't a save, or has no next number, loses the game" {
  expect loss_in(each("", "null", "[]", "\{}", eggless(Int.max_value())), none, none) == some(:game)
}
