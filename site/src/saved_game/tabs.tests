// Several tabs on one game, and a tab that hasn't yet heard of another's moves.
import json
import test_tabs { BrowserTab, css, open_tab }
import ../helpers { look_up, name_egg, open_egg, replace_game, saved_journal }
import ../rules/helpers as rule_helpers { Save }
import ../rules/species { Species }
import ./helpers as saving_helpers { backed_up, move_unheard }

with test_tabs

test "two tabs that take turns share one backup" {
  first = open_egg(:ossea)
  second = open_tab("/")
  first.click("Warm it")
  second.click("Slice thinly")
  first.click("Wait till dark")
  expect backed_up(second) == Save { tests: [:warm, :thin_slice, :short_wait] }.journal()
}

test "a tab that's behind spends nothing on its first press, and plays on once it has caught up" {
  tab = open_egg(:ossea)
  warmed = move_unheard(tab, [:run(:warm)])
  tab.click("Slice deeply")
  expect saved_journal(tab) == warmed
  tab.click("Slice deeply")
  expect tab.texts(css(".result")) == ["forked", "carrion"]
}

test "a tab that's behind can't read a trait that another has spoiled" {
  tab = open_egg(:ossea)
  stained = move_unheard(tab, [:run(:stain)])
  tab.click("Slice thinly")
  expect saved_journal(tab) == stained
  expect tab.texts(css(".result")) == ["green"]
}

test "a tab that's behind can't put a wrong name right" {
  tab = open_egg(:submersa, clicks: ["Slice thinly", "Slice deeply"])
  misnamed = move_unheard(tab, [:name(:ossea)])
  tab.click("Name it Drowned Bride")
  tab.click("Skip ahead")
  expect saved_journal(tab) == misnamed
  expect tab.is_visible("You said Bone Chimes, but it was…") and tab.is_visible("Collected: 0")
}

test "a tab that's behind can't throw away the next egg" {
  tab = open_egg(:ossea)
  name_egg(tab, "Bone Chimes")
  next = move_unheard(tab, [:find_egg([:avari], 1), :run(:warm)])
  tab.click("Find another egg")
  expect saved_journal(tab) == next
  expect tab.texts(css(".result")) == ["carrion"]
}

test "a tab that's a whole egg behind doesn't name or test the new one, but catches up" {
  tab = open_egg(:submersa, clicks: ["Slice thinly", "Slice deeply"])
  next = move_unheard(tab, [:name(:submersa), :find_egg([:avari], 1)])
  tab.click(each("Name it Drowned Bride", "Stain it"))
  expect saved_journal(tab) == next
  expect tab.is_visible("Egg no. 2") and tab.count(css(".egg .living")) == 8
}

test "a tab that's behind can't name a species that the guide has crossed off since" {
  tab = open_egg(:submersa)
  solved = move_unheard(tab, [:run(:thin_slice), :run(:deep_slice)])
  look_up(tab, "Red Comet")
  tab.click("Commit to this name")
  expect saved_journal(tab) == solved
  expect tab.is_visible("Name it Drowned Bride")
}

test "a tab that missed a fresh start doesn't name the new game's first egg" {
  tab = open_egg(:submersa, clicks: ["Slice thinly", "Slice deeply"])
  fresh = Save { species: :avari }
  replace_game(tab, fresh.text(), is_heard: false)
  tab.click("Name it Drowned Bride")
  expect saved_journal(tab) == fresh.journal()
  expect tab.count(css(".egg .living")) == 8
}

// The ways that the game can change under a tab that has Bone Chimes, thinly sliced, as egg no. 1.
type Change = more_notes | next_egg | next_egg_alike | fresh_start | fresh_start_alike | cleared

fn make_change(tab: BrowserTab, change: Change, is_heard: Bool) {
  var journal = saved_journal(tab)
  match change {
    :more_notes => journal.run(:stain)
    :next_egg | :next_egg_alike => {
      journal.name(:ossea)
      journal.find_egg([if change == :next_egg { Species.lugens } else { :ossea }], 1)
      journal.run(:thin_slice)
    }
    :fresh_start => journal = Save { species: :lugens, tests: [:thin_slice] }.journal()
    :fresh_start_alike => journal = Save { species: :ossea }.journal()
    :cleared => return tab.store(:local, "journal", none, is_heard: is_heard)
  }

  replace_game(tab, json.encode(journal), is_heard: is_heard)
}

test "a species' page stays open just as long as its egg does, and names no other" {
  set_time_limit(120s)
  change = Change.all[each(0..Change.all.size)]
  is_heard = each(true, false)

  tab = open_egg(:ossea, clicks: ["Slice thinly"])
  look_up(tab, "Bone Chimes")
  make_change(tab, change, is_heard)
  if not is_heard { tab.click("Commit to this name") }
  expect tab.count(css("dialog")) == if change == :more_notes { 1 } else { 0 }
  expect tab.count(css(".egg")) == 1 and tab.count(css(".verdict, .suspense")) == 0
}
