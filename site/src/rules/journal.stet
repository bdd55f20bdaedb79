// All that's kept between visits: the current egg, the species that have been identified, and the
// weathers that they were identified in.
import json { Json }
import ./loss { Loss }
import ./round { Round }
import ./species { Species }
import ./specimen { Test }
import ./weather { Shift, Weather }

// A new player learns the game on this many eggs, before the weather turns.
const fair_eggs = 2

pub type Journal {
  pub readonly round: Round,
  pub readonly egg_number: Int,
  pub readonly collection: Set<Species>,
  // A species that's collected may have no entry, so ask `has_mark`.
  marks: Map<Species, List<Weather>> = Map(),
}
  // These hold for every move, even one that's added later.
  claim every method {
    @keeps_the_egg(old self) and @keeps_an_honest_collection(old self) and @follows(old self)
  }
  claim every method { @keeps_honest_marks(old self) }
  claim every method {
    @egg_number == old @egg_number or @round.secret().is_dealt_in(@round.specimen.weather)
  }

pub Journal is Json

// The egg keeps its species, weather, damage and name, until a named one gives way to a whole one.
pub spec fn Journal.keeps_the_egg(self, earlier: Journal) -> Bool {
  if @egg_number == earlier.egg_number {
    @round.continues(earlier.round)
  } else {
    earlier.round.named is not none and @round.named is none and @round.specimen.tests.is_empty()
  }
}

// Nothing leaves the collection, and only a right name that's beyond doubt gets in.
pub spec fn Journal.keeps_an_honest_collection(self, earlier: Journal) -> Bool {
  (every species in earlier.collection { @collection.has(species) })
    and every species in @collection {
      earlier.collection.has(species)
        or (species == @round.secret() and @round.named == species and @round.is_beyond_doubt())
    }
}

// No mark is lost, and a new one is for this egg's species and weather, named beyond doubt.
pub spec fn Journal.keeps_honest_marks(self, earlier: Journal) -> Bool {
  every species: Species {
    every weather: Weather {
      @has_mark(species, weather) == earlier.has_mark(species, weather)
        or (@has_mark(species, weather)
          and species == @round.secret()
          and weather == @round.specimen.weather
          and @round.named == species
          and @round.is_beyond_doubt())
    }
  }
}

pub fn Journal.has_mark(self, species: Species, weather: Weather) -> Bool {
  // In a game from before there was weather, each species that's collected has just its fair mark.
  claim if @marks.is_empty() { result == (@collection.has(species) and weather == :fair) }

  @collection.has(species) and marks_in(@marks, species).has(weather)
}

const only_fair: List<Weather> = [:fair]

// The marks of a species that's collected. One from before there was weather has no entry.
internal fn marks_in(marks: Map<Species, List<Weather>>, species: Species) -> [Weather] {
  marks.get(species) else only_fair
}

pub fn Journal.marks_of(self, species: Species) -> List<Weather> {
  claim every weather: Weather { result.has(weather) == @has_mark(species, weather) }
  claim result.all_distinct(weather => weather)

  Weather.all.filter(weather => @has_mark(species, weather))
}

pub fn Journal.new(first: Species) -> Journal {
  claim result.round == Round(first) and result.egg_number == 1 and result.collection.is_empty()

  Journal { round: Round(first), egg_number: 1, collection: Set() }
}

// Whether this holds all of the earlier journal's play, and perhaps some more.
pub fn Journal.follows(self, earlier: Journal) -> Bool {
  earlier.collection.all(species => @collection.has(species))
    and earlier.collection.all(
      species => Weather.all.all(
        weather => @has_mark(species, weather) or not earlier.has_mark(species, weather)
      )
    )
    and (@egg_number > earlier.egg_number or @has_egg_of(earlier))
}

// Whether this has the earlier journal's egg, perhaps with more notes or a name.
pub fn Journal.has_egg_of(self, earlier: Journal) -> Bool {
  @egg_number == earlier.egg_number and @round.follows(earlier.round)
}

// However many moves lie between two saves, the later follows the earlier, and not the reverse.
pub proof fn play_goes_one_way(first: Journal, second: Journal, third: Journal) {
  require second.follows(first) and third.follows(second)

  claim third.follows(first)
  claim if first.follows(second) {
    first.egg_number == second.egg_number and first.round == second.round
  }
}

pub type Move = run(Test) | name(Species) | find_egg(draws: List<Species>, shift: Shift)

// A tab that's behind may show another egg, or less of the evidence. No move can be taken back, so
// one counts only if the game is still just as it was shown to the player who chose it.
pub fn Journal.play(edit self, move: Move, shown: Journal) {
  claim if old self != shown { identical(self, old self) }
  claim if old self == shown {
    match move {
      :run(test) => Journal.run(_, test) called
      :name(name) => Journal.name(_, name) called
      :find_egg(draws, shift) => Journal.find_egg(_, draws, shift) called
    }
  }

  // Each move that the rules allow takes effect on this journal, and isn't just tried.
  claim if old self == shown {
    match move {
      :run(test) => if shown.round.named is none and shown.round.specimen.refusal(test) is none {
        @round.specimen.tests == shown.round.specimen.tests + [test]
      }
      :name(name) => if shown.round.named is none {
        @round.named == name
          and if name == @round.secret() and @round.is_beyond_doubt() {
            @collection.has(name) and @has_mark(name, @round.specimen.weather)
          }
      }
      :find_egg(draws, _) => if shown.round.named is not none {
        @round.named is none and draws.has(@round.secret())
      }
    }
  }

  // It makes no other move besides, even if this one is refused.
  claim identical(self, old self) or match move {
    :run(test) =>
      @round.specimen.tests == old @round.specimen.tests + [test] and @round.named is none
    :name(name) => @round.named == name and @round.specimen == old @round.specimen
    :find_egg(_, _) => @egg_number == old @egg_number + 1
  }

  // The egg counts as the same one after every move, except one that finds the next.
  claim @has_egg_of(old self) == (identical(self, old self) or move is not :find_egg(_, _))

  if self != shown { return }
  match move {
    :run(test) => @run(test)
    :name(name) => @name(name)
    :find_egg(draws, shift) => @find_egg(draws, shift)
  }
}

// Each of these moves does nothing if the rules don't allow it.
pub fn Journal.run(edit self, test: Test) {
  // A test that's allowed is run, and one that's refused changes nothing at all.
  claim if old @round.named is none and old @round.specimen.refusal(test) is none {
    @round.specimen.tests == old @round.specimen.tests + [test] and @round.named is none
  } else {
    identical(self, old self)
  }

  claim @egg_number == old @egg_number and identical(@collection, old @collection)
  claim never panics

  @round.run(test) catch _ {}
}

pub fn Journal.name(edit self, name: Species) {
  // The first name is taken, and is collected if it was earned. A second changes nothing at all.
  claim if old @round.named is none { @round.named == name } else { identical(self, old self) }
  claim if old @round.named is none and name == @round.secret() and @round.is_beyond_doubt() {
    @collection.has(name) and @has_mark(name, @round.specimen.weather)
  }

  claim @egg_number == old @egg_number and @round.specimen == old @round.specimen
  claim never panics

  @round.name(name) catch _ { return }
  if @round.ending()?.outcome != some(:identified) { return }
  earned =
    Weather.all.filter(weather => weather == @round.specimen.weather or @has_mark(name, weather))
  @marks[name] = earned
  @collection.add(name)
}

pub fn Journal.find_egg(edit self, draws: [Species], shift: Shift) {
  require not draws.is_empty()
  require every species in draws { species.is_dealt_in(@next_weather(shift)) }

  // A damaged egg can't be traded for a whole one until it has been named.
  claim if old @round.named is none { identical(self, old self) }

  // A named egg always gives way to a whole one, which is new to the collection if any draw was.
  claim if old @round.named is not none {
    @egg_number == old @egg_number + 1
      and @round == Round(@round.secret(), weather: @round.specimen.weather)
      and draws.has(@round.secret())
      and @collection.has(@round.secret()) == every species in draws { @collection.has(species) }
  }

  // The first two eggs are fair. After those, the weather always changes, whatever the species.
  claim if old @round.named is not none {
    spec last = old @round.specimen.weather
    if @egg_number <= 2 {
      @round.specimen.weather == :fair
    } else {
      @round.specimen.weather == last.shifted(shift) and @round.specimen.weather != last
    }
  }

  claim identical(@collection, old @collection)

  if @round.named is none { return }
  weather = @next_weather(shift)
  @egg_number += 1
  @round = Round(deal(draws, @collection), weather: weather)
}

// The weather is settled before the species is drawn, so hail is no rarer for having fewer.
pub fn Journal.next_weather(self, shift: Shift) -> Weather {
  if @egg_number < fair_eggs { :fair } else { @round.specimen.weather.shifted(shift) }
}

// The first of these random draws that isn't collected yet, or else the last of them. That makes
// new species likelier without ever making an old one impossible.
fn deal(draws: [Species], collection: Set<Species>) -> Species {
  require not draws.is_empty()

  draws.first_where(species => not collection.has(species)) else draws[draws.size - 1]
}

// The game to begin with when there's no saved one that can be read.
pub fn Journal.after(loss: Loss?, draws: [Species]) -> Journal {
  require not draws.is_empty()

  // This egg isn't saved until it's touched, so it's always fair, and a reload can't change that.
  claim result.round == Round(result.round.secret(), weather: :fair)
    and draws.has(result.round.secret())
  claim if loss is some(:egg(remains)) {
    result.egg_number == remains.egg_number + 1
      and identical(result.collection, remains.collection)
      and identical(result.marks, remains.marks)
  } else {
    result.egg_number == 1 and result.collection.is_empty()
  }

  some(:egg(remains)) = loss else return Journal(draws[0])
  Journal {
    round: Round(deal(draws, remains.collection)),
    egg_number: remains.egg_number + 1,
    collection: remains.collection,
    marks: remains.marks,
  }
}

// The marks just as they're saved, for a rescued game to begin with.
internal fn Journal.listed_marks(self) -> read Map<Species, List<Weather>> { @marks }

// A page from before there was weather strips any game down to this, when it saves it or backs it
// up. But it's also how every game begins, and nothing tells the two apart.
internal fn Journal.looks_new_or_stripped(self) -> Bool {
  @round.specimen.weather == :fair and @marks.is_empty()
}

// This isn't a move, and nor is the next. They're for joining.stet, which says when to use them.
internal fn Journal.with_find(self, species: Species, earned: [Weather]) -> Journal {
  claim result.round == @round and result.egg_number == @egg_number
  claim every one: Species {
    result.collection.has(one) == (@collection.has(one) or one == species)
      and every weather: Weather {
        result.has_mark(one, weather)
          == (@has_mark(one, weather) or (one == species and earned.has(weather)))
      }
  }

  if @collection.has(species) and earned.all(weather => @has_mark(species, weather)) {
    return copy self
  }

  var joined = copy self
  joined.marks[species] =
    Weather.all.filter(weather => @has_mark(species, weather) or earned.has(weather))
  joined.collection.add(species)
  joined
}

internal fn Journal.without_species_of(self, other: Journal) -> Journal {
  claim result.round == @round and result.egg_number == @egg_number
  claim every species: Species {
    result.collection.has(species)
        == (@collection.has(species) and not other.collection.has(species))
      and every weather: Weather {
        result.has_mark(species, weather)
          == (@has_mark(species, weather) and not other.collection.has(species))
      }
  }

  var rest = copy self
  rest.collection.retain(species => not other.collection.has(species))
  rest
}
