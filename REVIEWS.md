# Reviews

## 2027-01-08, of d4d5728

I found two bugs. Both need the browser's storage to fail, and I found none in ordinary play.

### What I tried

All of it was on the built page, in Chromium.

- Each of the 192 eggs twice: once by the mycologist's advice, which earned every mark, and once by
  random presses. The cards, bars, candidates, verdict and hatched fungus all matched a separate
  model of the rules.
- The hail ticket's five cases, the last with a killed browser and an idle tab from before hail.
- Storage that's full, denied or cleared, a backup that's refused or never answers, and saves that
  are cut short, impossible or hold odd numbers.
- The real pages from before hail and before weather, in tabs beside today's.
- Double clicks and taps on "Find another egg" and in the guide, and widths from 320 to 1920.

I didn't try other browsers, or a power cut.

### Bugs

**1. After a crash, one visit without the backup can lose all that's collected in that visit.**

- Input: Egg no. 5 is Bone Chimes, in hail, with nothing collected. Leave it for seven seconds. Wait
  till dark, slice thinly, slice deeply and name it, and kill the browser five seconds later. On the
  next visit, have IndexedDB refused (`indexedDB.open` throws, as in test/crash.py). Egg no. 5 is
  whole again. Guess it, and identify the next three eggs, none of them Bone Chimes. The page shows
  "Egg no. 8" and "Collected: 3". Wait 70 seconds, close the tab, and open the page with IndexedDB
  working.
- Right answer: The three species and their marks are still there. They were saved, and no crash
  came after them. For a refused backup, README.md's limit is "a minute of play", and the page's
  notice warns only of a crash.
- What it did: It showed "Egg no. 5" and "Collected: 1", with no notice. Eggs 6 to 8, with their
  species and marks, were gone.

**2. While the browser can't save, a second tab reads a spoiled trait.**

- Input: The egg is Bone Chimes, in fair weather. Wait till dark, open a second tab, and fill the
  site's local storage. Press "Stain it" in the first tab. Six seconds later, press "Slice thinly"
  in the second.
- Right answer: The second tab catches up and reads nothing. SPEC.md says that a spoiled trait never
  becomes readable again, and the stain was in the backup by then.
- What it did: It showed "Held up to the light, the flesh is ivory." for about 160 ms, and then went
  back to the stained egg.

### For the owner to decide

Each of these is a gap that README.md names or allows. I tried each, and it could hurt a player.

- **Should the guide rule the twins out in hail?** The egg is False Foxglove, in hail. Wait till
  dark and stain it, which leaves it with Miser's Purse and Rusty Rattrap. "How to play" says that
  those two never come up in hail, so the player is sure, but gets "A lucky guess, from 3 that fit."
  and no mark. Miser's Purse's page offers "Commit to this name", and doesn't say that it can't be
  right. README.md's own question, whether the twins should stay out of hail, is still open too.
- **Should play in a tab from before hail be kept?** Once another tab has earned a hail mark, it
  never is. I identified three species in such a tab, and reloading it dropped all three. That tab
  did say "Your changes couldn't be saved on this device."
- **May a tab from before weather read a hail egg's tips?** It shows the egg as fair, and "Wait
  three days" gave "bells". The move didn't count, but the player had seen the answer.
- **Should the backup's second copy be used when it's the only sound one?** With the save and the
  backup both cut short, and "journal.hail" whole, the page started afresh. The first move then
  overwrote that copy, and the collection with it.
- **Should the page give up on a backup that never answers?** With an `indexedDB.open` that neither
  succeeds nor fails, the page was still blank after 40 seconds, though the save was sound.

### What's called proved

In a scratch copy, `stet prove` still passed after each of two slips, so README.md now calls these
only tested. One had the build play its hail rounds in fair weather. The other ignored the backup's
second copy, unless the backup had been stripped of its weather.
