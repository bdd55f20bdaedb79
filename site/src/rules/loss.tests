import ./helpers { Save }

// Each game here has collected Miser's Purse, unless it says otherwise.
fn game_on(egg_number: Int) -> Save { Save { egg_number, unmarked: [:avari] } }

fn sound(number: Int) -> StoredCopy { StoredCopy(game_on(number).text()) }

fn unreadable(number: Int) -> StoredCopy { StoredCopy(game_on(number).with_unreadable_egg()) }

fn egg_lost(number: Int) -> Loss {
  :egg(Remains { egg_number: number, collection: Set.of([Species.avari]) })
}

// The other file is missing.
fn loss_with_either_file(save: StoredCopy, file: StoredCopy) -> Loss? {
  if each(true, false) { loss_in(save, file, :missing) } else { loss_in(save, :missing, file) }
}

fn loss_in_either_order(one: StoredCopy, other: StoredCopy) -> Loss? {
  (save, file) = each((one, other), (other, one))
  loss_with_either_file(save, file)
}

test "nothing is lost if nothing was saved, or if a sound file got as far as the save" {
  expect loss_with_either_file(:missing, each(StoredCopy.missing, :refused)) is none
  expect loss_with_either_file(each(unreadable(9), unreadable(8), StoredCopy("")), sound(9)) is none
}

test "a damaged save is rescued if it got further than a sound file" {
  expect loss_with_either_file(unreadable(9), sound(8)) == egg_lost(9)
}

test "of two damaged copies, the remains that got furthest are kept" {
  expect loss_in_either_order(unreadable(9), each(unreadable(8), StoredCopy(""))) == egg_lost(9)
}

test "a damaged file doesn't hide a sound one, even if it's on a later egg" {
  (backup, second) = each((sound(8), unreadable(9)), (unreadable(9), sound(8)))
  expect loss_in(each(StoredCopy.missing, StoredCopy(""), unreadable(8)), backup, second) is none
}

test "of two remains of one egg, the one with the last species or mark is kept" {
  fuller = each(
    Save { egg_number: 9, unmarked: [:avari, :ossea] },
    Save { egg_number: 9, marked: [(:avari, [:fair, :sun])] },
  ).with_unreadable_egg()
  expect loss_in_either_order(unreadable(9), StoredCopy(fuller))
    == some(:egg(json.decode<Remains>(fuller)))
}

test "text that isn't a save, or has no next number, loses the game" {
  text: Text = each("", "null", "[]", "\{}", game_on(Int.max_value()).with_unreadable_egg())
  expect loss_in(StoredCopy(text), :missing, :missing) == some(:game)
}
