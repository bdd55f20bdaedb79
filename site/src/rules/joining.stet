// Makes one game of the save, the backup and its second copy. A crash leaves the save behind the
// other two, and a quick reload can leave it ahead. If they've gone different ways, it's because
// someone played on an old save, or in an older page.
//
// They're joined two at a time. `keeps_lower_egg` says which egg is played on, and `believed_finds`
// says which species and marks are kept.
import ./journal { Journal }
import ./species { Species }
import ./weather { Weather }

// Whether a page from before there was weather may have stripped the higher of two copies. It
// strips the save and the backup, but doesn't know of the second copy.
type Trust = trusted | doubted

// The game to go on with, given whichever of the backup and its second copy are sound.
pub fn join(save: Journal, backup: Journal?, second: Journal?) -> Journal {
  // The save stands in for a copy that's missing, since listing it twice changes none of these
  // claims.
  spec copies = [save, backup else save, second else save]
  claim every species: Species {
    result.collection.has(species) == any one in copies { one.collection.has(species) }
  }

  // No mark is made up, and none is lost, unless its copy may have been stripped.
  claim every species: Species {
    every weather: Weather {
      if result.has_mark(species, weather) {
        any one in copies { one.has_mark(species, weather) }
      } else {
        every one in copies {
          not one.has_mark(species, weather) or one.looks_new_or_stripped()
        }
      }
    }
  }

  // The egg is the latest, and if one copy has all the others' damage to it, none of that is
  // undone.
  claim every one in copies { result.egg_number >= one.egg_number }
  claim any one in copies {
    result.egg_number == one.egg_number and result.round == one.round
  }

  claim every one in copies {
    if every other in copies { one.egg_number > other.egg_number or one.has_egg_of(other) } {
      result.round == one.round
    }
  }

  // The second copy outranks the backup, and both outrank the save. But a backup that may have been
  // stripped comes last, so that it's weighed against the weather and marks of both the others.
  match (backup, second) {
    (some(stripped), _) if stripped.looks_new_or_stripped() =>
      join_two(join_if_any(save, second), stripped, :doubted)
    (some(whole), _) => join_two(save, join_if_any(whole, second), :trusted)
    (none, _) => join_if_any(save, second)
  }
}

fn join_if_any(lower: Journal, second: Journal?) -> Journal {
  if second is some(higher) { join_two(lower, higher, :trusted) } else { copy lower }
}

// The higher copy is the one that outranks the other.
fn join_two(lower: Journal, higher: Journal, trust: Trust) -> Journal {
  require trust == :trusted or higher.looks_new_or_stripped()

  claim if lower.follows(higher) { result == lower }
  claim has_finds_of(result, lower, higher)

  // The later egg is played on. Of two with one number, it's the lower copy's only if that has all
  // the play of the higher's, or has weather that the higher may have been stripped of.
  claim result.egg_number == max(lower.egg_number, higher.egg_number)
  claim result.round
    == if lower.egg_number > higher.egg_number
        or lower.has_egg_of(higher)
        or (trust == :doubted
          and lower.egg_number == higher.egg_number
          and lower.round.specimen.weather != :fair) {
            lower.round
          } else {
            higher.round
          }

  // Whatever the lower copy holds, it takes back no mark of the higher's that can be believed.
  claim if trust == :trusted or lower.looks_new_or_stripped() {
    every species: Species {
      every weather: Weather {
        if higher.has_mark(species, weather) { result.has_mark(species, weather) }
      }
    }
  }

  // A doubted copy adds no mark to a species that an unstripped one has.
  claim if trust == :doubted and not lower.looks_new_or_stripped() {
    every species in lower.collection {
      every weather: Weather {
        result.has_mark(species, weather) == lower.has_mark(species, weather)
      }
    }
  }

  // A lower copy that may have been stripped adds no mark to a species that the higher has.
  claim if lower.looks_new_or_stripped() and not lower.follows(higher) {
    every species in higher.collection {
      result.has_mark(species, :fair) == higher.has_mark(species, :fair)
    }
  }

  if lower.follows(higher) { return copy lower }
  (from_lower, from_higher) = believed_finds(lower, higher, trust)
  if keeps_lower_egg(lower, higher, trust) {
    with_finds_of(from_lower, from_higher)
  } else {
    with_finds_of(from_higher, from_lower)
  }
}

// Which egg is played on.
fn keeps_lower_egg(lower: Journal, higher: Journal, trust: Trust) -> Bool {
  if lower.egg_number != higher.egg_number { return lower.egg_number > higher.egg_number }

  // Stripping makes any egg fair, so an egg that isn't fair is the true one.
  lower.has_egg_of(higher) or (trust == :doubted and lower.round.specimen.weather != :fair)
}

// Which species and marks are kept. That's all of each copy's, but a stripped one reads as if each
// of its species had a fair mark, which may never have been earned. So it's first rid of the
// species that the other copy has, and their marks come from that copy alone.
fn believed_finds(lower: Journal, higher: Journal, trust: Trust) -> (Journal, Journal) {
  if lower.looks_new_or_stripped() { return (lower.without_species_of(higher), copy higher) }
  if trust == :doubted { return (copy lower, higher.without_species_of(lower)) }
  (copy lower, copy higher)
}

// The game, with the other's species and marks too.
fn with_finds_of(game: Journal, other: Journal) -> Journal {
  claim result.round == game.round and result.egg_number == game.egg_number
  claim every species: Species {
    result.collection.has(species)
        == (game.collection.has(species) or other.collection.has(species))
      and every weather: Weather {
        result.has_mark(species, weather)
          == (game.has_mark(species, weather) or other.has_mark(species, weather))
      }
  }

  var joined = copy game
  for species in other.collection {
    invariant every one: Species {
      spec is_joined = other.collection.has(one) and not _rest.has(one)
      joined.collection.has(one) == (game.collection.has(one) or is_joined)
        and every weather: Weather {
          joined.has_mark(one, weather)
            == (game.has_mark(one, weather) or (is_joined and other.has_mark(one, weather)))
        }
    }

    joined = joined.with_find(species, other.marks_of(species))
  }

  joined
}

// If both copies may have been stripped, neither knows better than the other.
pub proof fn doubt_needs_an_unstripped_copy(lower: Journal, higher: Journal) {
  require lower.looks_new_or_stripped() and higher.looks_new_or_stripped()

  claim join_two(lower, higher, :doubted) == join_two(lower, higher, :trusted)
}

// Whether the game has each species and mark of the two copies, and no others.
spec fn has_finds_of(game: Journal, one: Journal, other: Journal) -> Bool {
  every species: Species {
    game.collection.has(species) == (one.collection.has(species) or other.collection.has(species))
      and every weather: Weather {
        if game.has_mark(species, weather) {
          one.has_mark(species, weather) or other.has_mark(species, weather)
        } else {
          not vouches_for(one, species, weather, other)
            and not vouches_for(other, species, weather, one)
        }
      }
  }
}

// A copy that's been stripped of its marks reads as if each were fair, so it's believed only about
// species that the other copy lacks.
spec fn vouches_for(one: Journal, species: Species, weather: Weather, other: Journal) -> Bool {
  one.has_mark(species, weather)
    and not (one.looks_new_or_stripped()
      and not other.looks_new_or_stripped()
      and other.collection.has(species))
}
