# Reviews

## 2027-01-08, of d4d5728

I found two bugs. Both need the browser's storage to fail, and I found none in ordinary play.

### What I tried

All of it was on the built page, in Chromium.

- Each of the 192 eggs twice: once by the mycologist's advice, which earned every mark, and once by
  random presses. The cards, bars, candidates, verdict and hatched fungus all matched a separate
  model of the rules.
- The hail ticket's five cases, the last with a killed browser and an idle tab from before hail.
- Storage that's full, denied or cleared, a backup that's refused or never answers, and saves that
  are cut short, impossible or hold odd numbers.
- The real pages from before hail and before weather, in tabs beside today's.
- Double clicks and taps on "Find another egg" and in the guide, and widths from 320 to 1920.

I didn't try other browsers, or a power cut.

### Bugs

**1. After a crash, one visit without the backup can lose all that's collected in that visit.**

- Input: Egg no. 5 is Bone Chimes, in hail, with nothing collected. Leave it for seven seconds. Wait
  till dark, slice thinly, slice deeply and name it, and kill the browser five seconds later. On the
  next visit, have IndexedDB refused (`indexedDB.open` throws, as in test/crash.py). Egg no. 5 is
  whole again. Guess it, and identify the next three eggs, none of them Bone Chimes. The page shows
  "Egg no. 8" and "Collected: 3". Wait 70 seconds, close the tab, and open the page with IndexedDB
  working.
- Right answer: The three species and their marks are still there. They were saved, and no crash
  came after them. For a refused backup, README.md's limit is "a minute of play", and the page's
  notice warns only of a crash.
- What it did: It showed "Egg no. 5" and "Collected: 1", with no notice. Eggs 6 to 8, with their
  species and marks, were gone.

**2. While the browser can't save, a second tab reads a spoiled trait.**

- Input: The egg is Bone Chimes, in fair weather. Wait till dark, open a second tab, and fill the
  site's local storage. Press "Stain it" in the first tab. Six seconds later, press "Slice thinly"
  in the second.
- Right answer: The second tab catches up and reads nothing. SPEC.md says that a spoiled trait never
  becomes readable again, and the stain was in the backup by then.
- What it did: It showed "Held up to the light, the flesh is ivory." for about 160 ms, and then went
  back to the stained egg.

### For the owner to decide

Each of these is a gap that README.md names or allows. I tried each, and it could hurt a player.

- **Should the guide rule the twins out in hail?** The egg is False Foxglove, in hail. Wait till
  dark and stain it, which leaves it with Miser's Purse and Rusty Rattrap. "How to play" says that
  those two never come up in hail, so the player is sure, but gets "A lucky guess, from 3 that fit."
  and no mark. Miser's Purse's page offers "Commit to this name", and doesn't say that it can't be
  right. README.md's own question, whether the twins should stay out of hail, is still open too.
- **Should play in a tab from before hail be kept?** Once another tab has earned a hail mark, it
  never is. I identified three species in such a tab, and reloading it dropped all three. That tab
  did say "Your changes couldn't be saved on this device."
- **May a tab from before weather read a hail egg's tips?** It shows the egg as fair, and "Wait
  three days" gave "bells". The move didn't count, but the player had seen the answer.
- **Should the backup's second copy be used when it's the only sound one?** With the save and the
  backup both cut short, and "journal.hail" whole, the page started afresh. The first move then
  overwrote that copy, and the collection with it.
- **Should the page give up on a backup that never answers?** With an `indexedDB.open` that neither
  succeeds nor fails, the page was still blank after 40 seconds, though the save was sound.

### What's called proved

In a scratch copy, `stet prove` still passed after each of two slips, so README.md now calls these
only tested. One had the build play its hail rounds in fair weather. The other ignored the backup's
second copy, unless the backup had been stripped of its weather.

## 2027-01-08, of c62504d

I looked where the review above didn't, and found five bugs. The first comes in ordinary play on a
slow phone, the next three need a damaged file on disk, and the last is only a matter of looks. The
code hasn't changed since that review, so its bugs and questions still stand.

### What I tried

All of it was on the built page, in Chromium.

- Double taps and clicks with the processor slowed, and on "Name it", "Commit to this name", "Skip
  ahead", "Close" and a dialog's backdrop. Enter and Space held down.
- The backup's own files on disk, cut short, emptied, zeroed or deleted. A quota that runs out, and
  is then raised.
- Thirty kills, each within 200 ms of a move. None lost an earlier move or damaged a file.
- Three tabs that pressed within 60 ms of each other, over 30 eggs. They always came to agree, and
  lost no mark.
- The Back button to a cached page, a frozen tab, a private window, plain HTTP and a subfolder.
- The table, sorted 250 times during play, against the species' traits. Fourteen hatchings, which
  all stayed in the frame. 120 eggs without a reload, in which the heap stayed under 10 MB.
- Dark mode, forced colors, large text, and a window as small as 400% zoom leaves.

I didn't try a real phone, other browsers, a screen reader or a power cut.

### Bugs

For bugs 2 to 4, stop the browser, and damage a file by hand. The two newest files in the profile's
Default/IndexedDB/*.indexeddb.blob/1/00/ are the backup ("journal", the higher number in hex) and
its second copy ("journal.hail").

**1. On a slow phone, a double tap on "Find another egg" runs a test on the new egg.**

- Input: Emulate a touch screen of 390×844, with the processor slowed four times
  (`Emulation.setCPUThrottlingRate`). The egg is Bone Chimes, in hail. Wait till dark, slice thinly,
  slice deeply, name it and skip ahead. Tap the left half of "Find another egg", at (135, 735),
  twice, 200 ms apart. Send the second tap without waiting for the page to answer the first.
- Right answer: The next egg is whole, as it is at full speed, and as the test "the next egg is
  whole, even if its button is double-clicked" expects. The player never saw the card, and a portion
  never comes back.
- What it did: It ran "Wait till dark" on the new egg. In sun, that opening can force a guess. It
  happened in all 16 tries at four or six times slower, in none of 24 at up to three times, and
  never with a mouse. At 15 times slower, a double tap on a species' "Close" also ran a test, and
  once a double tap in the guide named the egg.

**2. With its second copy cut short, a sound backup is ignored.**

- Input: The egg is Bone Chimes, in fair weather, after "Wait till dark". Leave it for seven
  seconds, stain it, and kill the browser five seconds later. Cut the second copy's file to 40
  bytes. Open the page, and slice thinly.
- Right answer: The egg is stained, and the slice is refused, as it is when no file is cut. The
  backup was readable and had the stain, and SPEC.md says that a spoiled trait never becomes
  readable again.
- What it did: The stain was gone, and the slice gave "Held up to the light, the flesh is ivory."
  The only notice was "Your game couldn't be backed up".
- It can hide a whole collection too. On egg no. 9, with two collected, cut both the save and the
  second copy's file to 40 bytes. README.md says that the backup is then used. The page showed "Egg
  no. 1" and "Collected: 0", with no notice until the next move.

**3. An empty backup file leaves the page blank, on every visit.**

- Input: Wait till dark, and close the browser. Cut either file to 0 bytes, and open the page.
- Right answer: The game goes on from the save, which is sound. README.md says that if only one of
  the save and its backup is damaged, the other is used. This isn't the browser that never answers,
  in the questions above: the backup's `text()` failed promptly, with NotReadableError.
- What it did: The page was still blank after 90 seconds, and again after restarting the browser.

**4. Once a backup file is cut short or deleted, the game is never backed up again.**

- Input: The egg is Bone Chimes, in fair weather, untouched. Close the browser, and cut the backup's
  file to 40 bytes. Visit twice, closing the browser each time. On a third visit, wait till dark,
  stain it seven seconds later, and kill the browser ten seconds after that. Open the page, and
  slice thinly.
- Right answer: README.md says that the save is used "with no notice". Later moves are backed up, as
  they are if the file is filled with zeros, so the slice is refused.
- What it did: Each visit said "Your game couldn't be backed up", and neither copy was written
  again. The crash undid the stain, and the slice gave "ivory". The notice is just as lasting if the
  backup's file is deleted, or the second copy's is cut short.

**5. The guide's traits run into each other on a narrow phone, or with large text.**

- Input: The egg is Electric Eel, in fair weather. Slice thinly, which leaves ten, in a window
  that's 320 wide. Or do so at 1366×768, with the browser's font size set to 24.
- Right answer: Each species' traits stay in its own column, since the player has to compare them.
- What it did: At 320, Brass Fishhook's "speckled" was printed over the "Tips" of Lion's Tail. Words
  ran 9 px into the next column there, and 24 px with the large text. At 360 wide they fit.
