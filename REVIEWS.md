# Reviews

## 9 January 2027, of 87a899f

I found two bugs, both in what's saved, and none in the race, the verdicts or the lessons.

I drove the built page in Chromium, beside a separate solver written from README.md's rules. About
13,000 random keys, clicks, reloads and changes of day, in one tab and in two, over nights 1 to 14
and at four sizes, gave the same positions, marks, lists, refutations and counts of due dreams. So
did all 87 lists of a night 12 with 300 jolts. I also tried double clicks, keys behind a dialog, six
sizes of window, full storage, and erased and damaged saves. I didn't listen to the sound.

### Bugs

**1. One wrong digit in one night's number loses another night, which wasn't damaged.**

- Input: win night 1 by 4 4 2 3 1 1, and night 2 by 4 3 3 3 1 1. In the saved `diary`, change
  `[[1,` to `[[2,`, and reload.
- Right: night 2 is still won, with its six moves, since its own entry is whole. README.md says that
  the page "keeps every night that it can read", and that a bad character "costs no other night".
- Seen: the notice of damage shows. Night 2 opens at move 2, with night 1's first move as its only
  mark, and is listed as "Still dreaming". After the next move, neither win is in the diary. When
  night 2 had four jolts and three recurring dreams, those went too.

**2. An erased diary comes back if an old tab is still open, and takes over a new race.**

- Input: win night 1 by 4 4 2 3 1 1, and leave that tab open. Clear the site's data. Open a second
  tab, which rightly starts afresh, and press 4.
- Right: "Dreaming · move 2", with one mark. README.md says "A diary that's been erased isn't put
  back", and nothing was done in the old tab.
- Seen: the new tab jumps to "You sleep till morning", with the whole winning line on its map, and
  the erased night is saved again. Choosing night 2 in the new tab, in place of pressing 4, also
  brings night 1 back, with its jolts and its recurring dreams. Their erased results stay erased.

### For the owner to decide

These are gaps that README.md or a closing note names. I saw each of them.

- **Should a list wait for the race in hand?** Win night 1, resume at its start, press 4 3, and
  click the win's move 2. It has no list, and the card says why. The ticket asks for a list at every
  move that held, but this one would give the slip away.
- **Should ← and → work on an older branch?** After the ticket's case 2, click the first loss's
  move 3. Neither key does anything, though the ticket gives them as a way to reach a list.
- **Should a player be told when unsaved moves give way?** Win night 1 while storage is full, make
  room, and press 3 in a second tab. In the first, "On to night 2" drops the win, and the notice of
  the failed save goes away as if all had been saved.
- **Should a wrong clock be forgiven?** A recurring dream that's won with the clock a year ahead
  says "Due in 366 days" once the clock is right. Until then every race is practice, even a loss.
- **Should leaving a lost race count?** With "Night 1, move 3" at "1 of 3" and due, slip by 3 2, and
  choose "Back to night 1". The win is kept, so three wins "in a row" can have slips between them.
- **Should more than one damaged text be kept?** Give nights 1 and 2 each a move that isn't allowed,
  and open one and then the other. The moves dropped from night 1 are then stored nowhere.
- **Should the list of nights be checked against the map?** Change a night's saved `"jolts":4` to
  `"jolts":9`. It's listed as "Won, with 9 jolts", even while it's open, and there's no notice.
