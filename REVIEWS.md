# Reviews

Bugs 1 to 4 below have been fixed, and the owner has settled every question. A failed save now
leaves "Not saved" on the page, and the other behaviors stay.

## 9 January 2027, of 87a899f

I found two bugs, both in what's saved, and none in the race, the verdicts or the lessons.

I drove the built page in Chromium, beside a separate solver written from README.md's rules. About
13,000 random keys, clicks, reloads and changes of day, in one tab and in two, over nights 1 to 14
and at four sizes, gave the same positions, marks, lists, refutations and counts of due dreams. So
did all 87 lists of a night 12 with 300 jolts. I also tried double clicks, keys behind a dialog, six
sizes of window, full storage, and erased and damaged saves. I didn't listen to the sound.

### Bugs

**1. One wrong digit in one night's number loses another night, which wasn't damaged.**

- Input: win night 1 by 4 4 2 3 1 1, and night 2 by 4 3 3 3 1 1. In the saved `diary`, change
  `[[1,` to `[[2,`, and reload.
- Right: night 2 is still won, with its six moves, since its own entry is whole. README.md says that
  the page "keeps every night that it can read", and that a bad character "costs no other night".
- Seen: the notice of damage shows. Night 2 opens at move 2, with night 1's first move as its only
  mark, and is listed as "Still dreaming". After the next move, neither win is in the diary. When
  night 2 had four jolts and three recurring dreams, those went too.

**2. An erased diary comes back if an old tab is still open, and takes over a new race.**

- Input: win night 1 by 4 4 2 3 1 1, and leave that tab open. Clear the site's data. Open a second
  tab, which rightly starts afresh, and press 4.
- Right: "Dreaming · move 2", with one mark. README.md says "A diary that's been erased isn't put
  back", and nothing was done in the old tab.
- Seen: the new tab jumps to "You sleep till morning", with the whole winning line on its map, and
  the erased night is saved again. Choosing night 2 in the new tab, in place of pressing 4, also
  brings night 1 back, with its jolts and its recurring dreams. Their erased results stay erased.

### For the owner to decide

These are gaps that README.md or a closing note names. I saw each of them.

- **Should a list wait for the race in hand?** Win night 1, resume at its start, press 4 3, and
  click the win's move 2. It has no list, and the card says why. The ticket asks for a list at every
  move that held, but this one would give the slip away.
- **Should ← and → work on an older branch?** After the ticket's case 2, click the first loss's
  move 3. Neither key does anything, though the ticket gives them as a way to reach a list.
- **Should a player be told when unsaved moves give way?** Win night 1 while storage is full, make
  room, and press 3 in a second tab. In the first, "On to night 2" drops the win, and the notice of
  the failed save goes away as if all had been saved.
- **Should a wrong clock be forgiven?** A recurring dream that's won with the clock a year ahead
  says "Due in 366 days" once the clock is right. Until then every race is practice, even a loss.
- **Should leaving a lost race count?** With "Night 1, move 3" at "1 of 3" and due, slip by 3 2, and
  choose "Back to night 1". The win is kept, so three wins "in a row" can have slips between them.
- **Should more than one damaged text be kept?** Give nights 1 and 2 each a move that isn't allowed,
  and open one and then the other. The moves dropped from night 1 are then stored nowhere.
- **Should the list of nights be checked against the map?** Change a night's saved `"jolts":4` to
  `"jolts":9`. It's listed as "Won, with 9 jolts", even while it's open, and there's no notice.

## 9 January 2027, a second look, of e885134

The code is as it was for the review above, so its bugs and questions stand. I found two more bugs.
Both are small, and both need the browser's storage to be full.

I drove the built page in Chromium, where that review doesn't say that it looked. These were right:

- 3,400 random keys, clicks and taps that didn't wait for a move to end, with motion on and off.
  Nothing panicked or stuck, and at 85 stops the page was the same after a reload.
- 2,827 marks and their 1,686 lists, and each night's odds, against a separate solver, on 36 nights
  up to number 4,294,967,309. Each mark stood under its number at four sizes. In the three wide
  windows, down to 900 by 600, the card and the mark were in view together.
- Opening nights 13 to 412, each of which loaded in under a second.
- Storage that's blocked, a worker that's missing or won't load, a frozen tab, and a page that's
  returned to by Back after another tab has played.
- Midnight in Kathmandu, Kiritimati and St John's, at a year's end and on a leap day, and both
  changes of New York's clocks with the page open.
- 811 diaries with a character dropped, doubled or changed, or a wild number. None panicked or cost
  more than one night. Two lost a night with no notice, as in the second question below.
- The pitches, times and output level of a lost race's notes, and silence with the sound off. I
  measured these, and didn't listen. I also looked at one race in high-contrast colors.

### Bugs

To fill the storage, write other keys to `localStorage` until it won't take one more character.

**3. After a failed save, an erased diary comes back whole.** Unlike bug 2, this needs just one tab.

- Input: on night 1, lose by 4 4 3 2 2, choose "Just show me", resume there, and win by 2 3 1 1. Go
  on to night 2, fill the storage, and press 4, which gets the notice of a failed save. Clear the
  site's data, press 3 in the same tab, and reload.
- Right: night 1 is "Not yet dreamed", and only night 2 is saved, as happens if no save has failed.
  README.md says "A diary that's been erased isn't put back, though the next deed saves its own
  night afresh". Night 1 had nothing unsaved.
- Seen: night 1 is saved again with all its deeds, and is "Won, with 1 jolt". Its recurring dream
  is back too. I had won that dream before the erasing, and it's now due, without its win.

**4. With storage full, damaged text is written over without being set aside.**

- Input: win night 1 by 4 4 2 3 1 1. In the saved `diary`, change the second `{"play":4}` to
  `{"play":7}` or `{"plax":4}`. Fill the storage, reload, and press 4.
- Right: the old text is still stored, or else the player is told that a save failed. README.md says
  "At the next save, the old text is set aside", with no exception, and it is when there's room.
- Seen: the diary has just 4 4, and there's no `diary.replaced`, so the rest of the win is stored
  nowhere. Only the usual notice of damage shows. A damaged `recurring` goes the same way, with no
  `recurring.replaced`.

### For the owner to decide

- **Should a failed save be told of again?** Fill the storage, press 4 on night 1, and dismiss the
  notice. Then win by 4 2 3 1 1. Those five saves fail with no notice, and a reload has no moves.
- **Should a night's number be checked, as a dream's record is?** Win night 1, go on to night 2,
  change `[[1,` to `[[7,`, and reload. With no notice, night 1 is "Not yet dreamed", and night 7 is
  "Won without a jolt". README.md names only a changed deed as damage that can't be noticed.
- **May stray nights repeat?** Night 35 is night 27 again, and 6 5 5 3 4 3 1 2 1 wins both. Night 44
  is night 36. Nights 13 to 412 have 371 different starts. Changing them would change saved maps.
