// The six tests, and what they do to the egg. A Specimen doesn't know its own species, so anything
// that's worked out from one is fair to show to the player.
import json { Json }
import ./traits { Trait }
import ./weather { Weather }

pub const portion_count = 8

// The egg can't hatch from fewer portions than this, so no test may take them.
pub const portions_to_hatch = 3

pub table Test | label: Str        | fair_cost: Int | reads: Trait {
  thin_slice   | "Slice thinly"    | 1              | :color
  deep_slice   | "Slice deeply"    | 2              | :arms
  stain        | "Stain it"        | 1              | :stain
  warm         | "Warm it"         | 1              | :scent
  short_wait   | "Wait till dark"  | 1              | :glow
  long_wait    | "Wait three days" | 2              | :tips
}

pub Test is Json

pub table cost(test: Test, weather: Weather) -> Int {
  :thin_slice | :wind => 2
  :long_wait  | :wind => 1
  _           | _     => test.fair_cost
}

// A test spoils these traits throughout the egg, and not only in the portions that it uses.
pub table spoils(test: Test, trait: Trait) -> Bool {
  :thin_slice         | :scent          => true
  :deep_slice         | :scent or :tips => true
  :stain              | :color or :glow => true
  :warm or :long_wait | :stain          => true
  _                   | _               => false
}

pub type Spoiler = weather(Weather) | test(Test)

// Why a test can't be run.
pub type Refusal = already_done | spoiled(by: Spoiler) | too_few_portions

// All that's known of the egg's condition follows from its weather, and the tests that were run, in
// order. An egg that was saved before there was weather is fair.
pub type Specimen { pub readonly tests: List<Test>, pub readonly weather: Weather = :fair }
  claim portion_count - @tests.sum(test => cost(test, @weather)) >= portions_to_hatch
  claim every test in @tests { @weather.spoils != test.reads }
  // No test is run twice, and none reads a trait that an earlier one spoiled.
  // allow(slow-guard): The claim above leaves room for only five tests.
  claim every later in 0..@tests.size {
    every earlier in 0..later {
      @tests[earlier] != @tests[later] and not spoils(@tests[earlier], @tests[later].reads)
    }
  }
  // No method takes a test back or changes the weather, even one that's added later.
  claim every method { @continues(old self) }

pub Specimen is Json

// Whether this is the earlier specimen, perhaps after some more tests.
pub spec fn Specimen.continues(self, earlier: Specimen) -> Bool {
  @weather == earlier.weather
    and earlier.tests.size <= @tests.size
    and @tests[..earlier.tests.size] == earlier.tests
}

pub fn Specimen.new(weather: Weather = :fair) -> Specimen {
  claim result.tests.is_empty() and result.living_portions() == 8 and result.weather == weather

  Specimen { tests: [], weather }
}

pub fn Specimen.cost(self, test: Test) -> Int {
  // These are README.md's prices, read from the side of each test.
  claim result == match test {
    :thin_slice => if @weather == :wind { 2 } else { 1 }
    :deep_slice => 2
    :stain | :warm | :short_wait => 1
    :long_wait => if @weather == :wind { 1 } else { 2 }
  }

  cost(test, @weather)
}

pub fn Specimen.living_portions(self) -> Int {
  claim 3 <= result <= 8
  claim result + @tests.sum(test => cost(test, @weather)) == 8

  portion_count - @tests.sum(test => cost(test, @weather))
}

pub fn Specimen.spare_portions(self) -> Int {
  claim result == @living_portions() - 3

  @living_portions() - portions_to_hatch
}

// For each portion, the test that used it up, or none if it's still alive.
pub fn Specimen.portions(self) -> List<Test?> {
  claim result.size == 8
  claim result.count(portion => portion is none) == @living_portions()

  // Portions are used up in order, so one that's gone can't trade places with one that's alive.
  claim every index, portion in result { (portion is none) == (index >= 8 - @living_portions()) }

  var portions = List<Test?>()
  for test in @tests { portions.grow_by(@cost(test), test) }
  portions.grow_by(@living_portions(), none)
  portions
}

// The first thing that spoiled this trait, if anything has.
pub fn Specimen.spoiler(self, trait: Trait) -> Spoiler? {
  if @weather.spoils == trait { return :weather(@weather) }
  :test(try @tests.first_where(test => spoils(test, trait)))
}

pub fn Specimen.is_spoiled(self, trait: Trait) -> Bool {
  // These are README.md's tables, read from the side of each trait.
  claim result == match trait {
    :color => @weather == :sun or @tests.has(:stain)
    :arms => false
    :stain => @weather == :frost or @tests.has(:warm) or @tests.has(:long_wait)
    :scent => @weather == :wind or @tests.has(:thin_slice) or @tests.has(:deep_slice)
    :glow => @tests.has(:stain)
    :tips => @weather == :hail or @tests.has(:deep_slice)
  }

  @weather.spoils == trait or @tests.any(test => spoils(test, trait))
}

fn Specimen.was_read(self, trait: Trait) -> Bool { @tests.any(test => test.reads == trait) }

// Whether a trait was spoiled before anyone had read it.
pub fn Specimen.is_lost(self, trait: Trait) -> Bool { @is_spoiled(trait) and not @was_read(trait) }

// The traits that this test would spoil, apart from those that are already read or spoiled.
pub fn Specimen.put_at_risk(self, test: Test) -> List<Trait> {
  claim every trait: Trait {
    result.has(trait)
      == (spoils(test, trait)
        and not @is_spoiled(trait)
        and every done in @tests { done.reads != trait })
  }

  Trait.all.filter(trait => spoils(test, trait) and not @was_read(trait) and not @is_spoiled(trait))
}

pub fn Specimen.refusal(self, test: Test) -> Refusal? {
  claim (result is none)
    == (not @tests.has(test) and not @is_spoiled(test.reads) and @cost(test) <= @spare_portions())

  if @tests.has(test) { return :already_done }
  if @spoiler(test.reads) is some(spoiler) { return :spoiled(spoiler) }
  if @cost(test) > @spare_portions() { return :too_few_portions }
  none
}

pub fn Specimen.possible_tests(self) -> List<Test> {
  Test.all.filter(test => @refusal(test) is none)
}

// This is the only way to change a specimen.
pub fn Specimen.undergo(edit self, test: Test) {
  claim succeeds == (old @refusal(test) is none)
  claim @tests == if succeeds { old @tests + [test] } else { old @tests }
  claim if succeeds { @living_portions() == old @living_portions() - @cost(test) }

  // No test is free, and no damage is ever undone.
  claim if succeeds { @living_portions() < old @living_portions() }
  claim every trait: Trait {
    if (old self).is_spoiled(trait) { @is_spoiled(trait) }
  }

  if @refusal(test) is some(refusal) { fail refusal }
  @tests.push(test)
}

// However many tests come between, no portion comes back and no trait can be read again.
pub proof fn damage_is_for_good(earlier: Specimen, later: Specimen) {
  require later.continues(earlier)

  claim later.living_portions() <= earlier.living_portions()
  claim every test: Test {
    if earlier.is_spoiled(test.reads) { later.refusal(test) is not none }
  }
}

// A test never costs the player a trait that its card didn't warn of, or warns of one that it
// spares.
pub proof fn no_trait_is_lost_without_warning(earlier: Specimen, test: Test, later: Specimen) {
  require later.tests == earlier.tests + [test] and later.weather == earlier.weather

  claim every trait: Trait {
    earlier.put_at_risk(test).has(trait) == (later.is_lost(trait) and not earlier.is_lost(trait))
  }
}
