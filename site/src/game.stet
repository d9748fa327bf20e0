// The page's state, and all that the player can do to it.
import json
import storage
import worker
import ./erasing
import ./results
import ./rules/diary { Diary, Entry }
import ./rules/diary_text
import ./rules/lesson { Lesson }
import ./rules/nights { Night }
import ./rules/progress { Deed, Progress }
import ./rules/recurring { Recurring }
import ./rules/refutation { Refutation }
import ./rules/rerun { Rerun }
import ./rules/solver { Solver }
import ./rules/stair { Step }
import ./saving/damage { Shelf }
import ./saving/keys
import ./saving/store
import ./sound
import ./theater

// What the stair and the story are showing: the race as it stands, one of the moves so far, or the
// refutation of a missed step. Moves that are tried in a refutation aren't kept.
pub type Subject = present | memory(id: Int) | refuting(id: Int, line: Refutation)

// The move that's being looked at.
pub fn Subject.move(self) -> Int? {
  match self {
    :present => none
    :memory(id) | :refuting(id, _) => id
  }
}

live saved = storage.slot(keys.diary, Diary(), from_text: diary_text.read)
live other_tabs = storage.watch(keys.diary, on.outside_change: catch_up())
live kept = store.kept_in(keys.diary, @saved, text => is_sound(text))

var solver = Solver()
pub var night: Night = @kept.held.latest
var night_progress = diary.replay(@night, @kept.held.entry(@night).deeds)
live entry = Entry.of(@night_progress)

// Whether the open night's deeds have been erased. They're still shown, but only a deed saves them.
var is_erased = false

// The recurring dream that's being played. The open night waits behind it.
var rerun: Rerun? = none
pub live recurring_dream: Recurring? = @rerun?.of

// Whether the last one to be finished was more than practice.
pub var has_counted = false

// Its lesson, once that's been earned.
var earned: Lesson? = none

// The night or the recurring dream that's on show, but for a move that's still playing out.
pub var progress = @night_progress
pub var subject = first_subject(@progress)

// The nights that have turned out to hold a deed that isn't allowed, until a save mends them.
var damaged_nights = Set<Night>()

task check_at_start { check_night() }

pub live history = diary.cut_at_forbidden_deeds(@kept.held, @damaged_nights)
pub live is_unsaved = @kept.has_failed or results.has_failed
pub live is_busy = perform.running
pub live phase = @progress.phase()

pub live position = match @subject {
  :present => @progress.position()
  :memory(id) => @progress.dream.before(id)
  :refuting(_, line) => line.position
}

// A recurring dream's lesson takes the place of the memory of its move.
pub live dream_lesson: Lesson? = if @rerun is not none
    and @earned is some(it)
    and @subject == :memory(it.id) {
  it
} else {
  none
}

// The night's move that's being looked back at, until its refutation sets the figures moving.
live recalled: Int? = if @rerun is none and not @is_busy and @subject is :memory(id) {
  id
} else {
  none
}

pub live night_lesson: Lesson? = lesson_of_memory(@progress, try @recalled)

// Whether it has a lesson that's kept back for the sake of the race in hand.
pub live is_lesson_waiting =
  @recalled is some(id) and lesson.is_earned(@progress, id) and @night_lesson is none

// A live value can't change the page's solver, so this has one of its own.
fn lesson_of_memory(shown: Progress, id: Int) -> Lesson? {
  var fresh = Solver()
  lesson.of_memory(shown, id, edit fresh)
}

pub live choices: List<Step> = if @is_busy or @subject is :memory(_) {
  []
} else {
  @position.moves()
}

// The number of the move that led to a moment. A recurring dream keeps its night's numbers.
pub fn move_number(id: Int) -> Int {
  (@recurring_dream?.route.size else 0) + @progress.dream.path(id).size
}

// Moves a sleepwalker, in the race or in a refutation, whichever is showing.
pub fn move(from: Step) {
  if not @choices.has(from) { return }
  match @subject {
    :refuting(id, line) => perform(:refute(id, line.after(from, edit @solver)))
    else => perform(:race(from))
  }
}

pub fn show_refutation(id: Int) {
  line = refutation.of_missed_step(@progress, id, edit @solver) else return
  interrupt()
  perform(:refute(id, line))
}

pub fn play_out() { perform(:play_out) }

// All that takes time on the stair goes through one action, so that no two things overlap.
type Cue = race(from: Step) | refute(id: Int, line: Refutation) | play_out

action perform(cue: Cue) {
  skip if running

  show_stair()
  match cue {
    :race(from) => await race(from)
    :refute(id, line) => await refute(id, line)
    :play_out => {
      while @subject is :refuting(id, line) and line.stubbornest() is some(from) {
        await refute(id, line.after(from, edit @solver))
        await sleep(400ms)
      }
    }
  }
}

fn interrupt() {
  perform.stop()
  theater.clear()
}

// The new progress is held back until the move has played out, so that the words don't run ahead of
// the picture.
fn race(from: Step) {
  before = @progress.position()
  next = record(:play(from)) else return load(@night)
  await theater.play_turn(before, from, next.dream.turn(next.here).reply)
  match next.position().winner() {
    some(:shadows) => await theater.collapse(next.position())
    some(:sleepers) => {
      sound.sunrise()

      // The lesson is about to take them out of bed again.
      if @rerun is not none { await sleep(700ms) }
    }
    none => {}
  }

  show(next)
  theater.clear()
}

fn refute(id: Int, line: Refutation) {
  await theater.play_turn(line.before, line.move, line.reply)
  @subject = :refuting(id, line)
  theater.clear()
}

// Saves a deed, and returns the progress that it makes. Gives none if another tab got there first.
fn record(deed: Deed) -> Progress? {
  if not @progress.allows(deed) { panic("the page offers only deeds that are allowed") }
  if @rerun is some(current) { return record_in_rerun(current, deed) }
  var next = @progress
  next.apply(deed, edit @solver)
  if not write(@night, Entry.of(next)) { return none }
  @night_progress = next
  @is_erased = false
  next
}

fn record_in_rerun(take next: Rerun, deed: Deed) -> Progress {
  next.apply(deed, edit @solver)
  @rerun = next
  @earned = lesson.of(next, edit @solver)
  if deed is :play(_) and next.progress.position().winner() is some(winner) {
    @has_counted = can_dream(next.of) and results.count(next.of, winner == :sleepers)

    // Moves that couldn't be saved get another try.
    if @has_counted and @kept.has_failed {
      save(_ => {})
      catch_up()
    }
  }

  next.progress
}

fn write(chosen: Night, written: Entry) -> Bool { save(it => it.write(chosen, written)) }

// Every change to the saved diary goes through here.
fn save<R: Owned>(change: pure fn(edit Diary) -> R) -> R {
  erasing.check()
  found = read_saved()
  stored = found else @kept.held

  // A damaged night can't be written on to until it's mended.
  var next = diary.cut_at_forbidden_deeds(stored, @damaged_nights)
  has_forbidden_deeds = next != stored
  shelf: Shelf? = if not @kept.is_damaged and not has_forbidden_deeds {
    none
  } else if found is none {
    :unread
  } else {
    :replaced
  }

  if @kept.has_failed { next.take_in(@history) }
  answer = change(edit next)
  @kept.save(next, shelf, _ => json.encode(next))
  if not @kept.has_failed { @damaged_nights.clear() }
  erasing.stamp()
  results.save_pending()
  answer
}

pub fn saved_text() -> Text? { @kept.text() }

// What's saved by now, even if this tab hasn't heard of it.
fn read_saved() -> Diary? {
  @saved.read_again()
  @kept.check_text()

  // The slot keeps its old value if it couldn't save, or can't read any of the text.
  if @saved.has_failed or @saved.is_unreadable {
    diary_text.read(try saved_text())
  } else {
    @saved.found
  }
}

// Text that's just as the page would write it is sound, and a long diary is slow to read again.
fn is_sound(text: Str) -> Bool {
  text == json.encode(@saved.value) or not diary_text.is_damaged(text)
}

// The open night is damaged if its replay stopped short.
fn check_night() {
  if @history.entry(@night).deeds == @entry.deeds { return }
  @damaged_nights.add(@night)
  damage.tell()
}

pub fn open_night(chosen: Night) {
  interrupt()
  show_stair()
  @rerun = none

  // Loading comes first, so that the save mends any damage, and sets the text aside as it was.
  load(chosen)
  save(it => it.latest = chosen)

  // The save may have brought in another tab's moves.
  if @history.entry(chosen).deeds != @entry.deeds { load(chosen) }
}

fn load(chosen: Night) {
  if chosen != @night { @solver = Solver() }
  @night = chosen
  @night_progress = diary.replay(chosen, @history.entry(chosen).deeds)
  @is_erased = false
  check_night()
  if @rerun is not none { return }
  theater.clear()
  show(@night_progress)
}

pub fn open_dream(chosen: Recurring) {
  if not can_dream(chosen) { return }
  interrupt()
  show_stair()
  @solver = Solver()
  begun = Rerun(chosen, edit @solver)
  @rerun = begun
  @earned = none
  show(begun.progress)
}

// This asks the newest diary, since the list of dreams may be behind another tab.
fn can_dream(chosen: Recurring) -> Bool {
  catch_up()
  var newest = read_saved() else Diary()
  newest.take_in(@history)
  dreams = survey_one(chosen.night, newest.entry(chosen.night).deeds).dreams
  dreams.any(it => it.id() == chosen.id() and not it.is_on_hold)
}

pub fn back_to_night() {
  interrupt()
  show_stair()
  @rerun = none
  show(@night_progress)
}

// Drops all but the open night.
pub fn forget_erased() {
  @is_erased = not @entry.deeds.is_empty()
  if not @is_erased { @kept.stop_waiting() }
  @damaged_nights.clear()
  @kept.hold(read_saved() else Diary())
}

fn catch_up() {
  erasing.check()
  found = read_saved() else return

  // Unsaved moves wait for the next save, unless they've been erased or another tab has saved them.
  if @kept.has_failed and (@is_erased or found.has_all_of(@history)) { @kept.stop_waiting() }
  if not @kept.has_failed { @kept.hold(found) }
  if @history.entry(@night).deeds == @entry.deeds {
    @is_erased = false
    return
  }

  // A save that another tab made at the same moment may have written over this one's.
  if not @is_erased and @history.is_covered_by(@night, @entry.deeds) and write(@night, @entry) {
    return
  }

  if @rerun is none { interrupt() }
  load(@night)
}

// A night's recurring dreams, as they are after these deeds.
pub data Survey { night: Night, deeds: List<Deed>, dreams: List<Recurring> }

// Replaying a night means solving it, so this is done in a worker if one can be had.
pub fn survey(chosen: [Night]) -> List<Survey> {
  written = chosen.map(it => (it, @history.entry(it).deeds))
  if await worker.run(() => written.map(it => survey_one(it.0, it.1))) is some(done) { return done }

  var surveys = List<Survey>()
  for (number, deeds) in written {
    surveys.push(survey_one(number, deeds))
    await sleep(20ms)
  }

  surveys
}

fn survey_one(chosen: Night, deeds: [Deed]) -> Survey {
  Survey { night: chosen, deeds, dreams: recurring.of_night(chosen, diary.replay(chosen, deeds)) }
}

fn show(take next: Progress) {
  @subject = first_subject(next)
  @progress = next
}

// Where the player has something to do next.
fn first_subject(progress: Progress) -> Subject {
  if @rerun is not none and @earned is some(it) { return :memory(it.id) }
  if progress.position().winner() != :shadows { return :present }
  :memory(progress.found_step() else progress.suspects()[0])
}

// While guessing, only the attempt that was lost is open.
pub fn can_recall(id: Int) -> Bool { @phase != :guessing or @progress.path().has(id) }

pub fn recall(id: Int) {
  // A move of the race itself has to finish.
  if (@is_busy and @subject == :present) or not can_recall(id) { return }
  interrupt()
  @subject = :memory(id)
}

pub fn stop_recalling() {
  interrupt()
  show(@progress)
}

// Recalls an earlier or a later move of the latest attempt.
pub fn recall_neighbor(offset: Int) {
  :memory(id) = @subject else return
  path = @progress.path()
  index = path.find(id) else return
  if path.get(index + offset) is some(neighbor) { recall(neighbor) }
}

// The guessed move stays on show, whether or not it was the one.
pub fn guess(id: Int) { @progress = record(:guess(id)) else return load(@night) }

pub fn give_up() { show(record(:give_up) else return load(@night)) }

// Goes back into the dream, to just before this move.
pub fn resume(id: Int) {
  interrupt()
  show_stair()
  show(record(:resume(@progress.dream.turn(id).parent)) else return load(@night))
}

// On a phone, the stair may have been scrolled away to reach a button.
pub fn show_stair() { Window.scroll_into_view("stair") }
