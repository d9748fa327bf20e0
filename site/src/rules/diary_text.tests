import ./helpers { first_release_diary, plays }

fn with_entries(entries: [Text]) -> Text { `{"latest":3,"entries":[` + entries.join(",") + "]}" }

test "whatever is wrong with one entry, the nights before and after it are kept" (
  first: Entry,
  last: Entry,
) {
  broken = each(
    `[2,{"deeds":[{"hop":4}]}]`,
    `[2,{"deeds":[{"play":"4"}]}]`,
    `[2,{"deeds":7}]`,
    `[2,{"deeds":[],"deeds":[]}]`,
    `[2,{"jolts":1.5}]`,
    `[2,null]`,
    `[2]`,
    `[0,{}]`,
    `["two",{}]`,
    `[1,{}]`,
    `null`,
    "[".repeat(200) + "]".repeat(200),
  )

  text = with_entries(["[1,{json.encode(first)}]", broken, "[4,{json.encode(last)}]"])
  diary = read(text) else panic("some of it can be read")
  expect diary.entry(1).deeds == first.deeds and diary.entry(4) == last and diary.latest == 3
  expect is_damaged(text)
}

test "a damaged night keeps its deeds up to the damage, and its jolts are counted again" {
  loss = `{"play":4},{"play":4},{"play":3},{"play":2},{"play":2}`
  entry = `[1,{"jolts":9,"is_won":true,"deeds":[` + loss + `,{"hop":4},"give_up"]}]`
  expect read(with_entries([entry]))?.entry(1)
    == Entry { deeds: [:play(4), :play(4), :play(3), :play(2), :play(2)], jolts: 1 }
}

test "text with no list of entries isn't taken for an empty diary" {
  expect read(each("", "not a diary", "[]", `{"entries":7}`, `{"entries":[[1,`)) is none
}

const sample_deeds: List<List<Deed>> = [
  [:play(4), :play(4), :play(3), :play(2), :play(2), :guess(2), :give_up, :resume(2), :play(2)],
  [:play(4), :play(3)],
  [:play(4), :play(4)],
]

// Where a piece of the text begins and ends, searching from `start`.
fn span(text: Str, piece: Str, start: Int = 0) -> (Int, Int) {
  offset = text[start..].find_bytes(piece) else panic("the piece is in the text")
  (start + offset, start + offset + piece.size)
}

fn has_same_nights(take one: Diary, other: Diary) -> Bool {
  one.latest = other.latest
  one == other
}

test "wherever a diary is cut or has a bad character, only the rest of that night is lost" {
  var whole = Diary()
  for index, deeds in sample_deeds {
    night = Night(index + 1)
    expect whole.write(night, Entry.of(replay(night, deeds)))
  }

  text = json.encode(whole)
  junk: Str? = each(none, "", "x", " ", "\"", ",", ":", "[", "]", "\{", "}")
  for at in 0..text.size {
    damaged = if junk is some(bad) { "{text[..at]}{bad}{text[at + 1..]}" } else { "{text[..at]}" }
    kept = read(damaged) else Diary()
    expect has_same_nights(kept, whole) or is_damaged(damaged)
    for night in [1, 2, 3] {
      entry = whole.entry(night)
      (begins, ends) = span(text, "[{night},{json.encode(entry)}]")
      if ends <= at or (at < begins and junk is not none) {
        expect kept.entry(night) == entry
        continue
      }

      // A deed is safe once the mark that follows it is.
      var deed_ends = begins
      for index, deed in entry.deeds {
        deed_ends = span(text, json.encode(deed), start: deed_ends).1
        if deed_ends < at { expect kept.entry(night).deeds.get(index) == deed }
      }

      expect kept.entry(night).deeds == entry.deeds[..kept.entry(night).deeds.size]
    }
  }
}

// One of the copies of night 1: the first moves of an attempt, and then perhaps a flaw.
type Flaw = nothing | bad_count | unreadable_deed | forbidden_deed
data Twin { is_the_win: Bool, length: Int, flaw: Flaw } where 0 <= length <= 6
type Twins = List<Twin> where 2 <= it.size <= 4

fn Twin.moves(self) -> List<Deed> {
  attempt = plays(if @is_the_win { "4 4 2 3 1 1" } else { "3 4 4 2" })
  attempt[..min(@length, attempt.size)]
}

fn Twin.text(self) -> Text {
  var deeds = @moves().map(deed => json.encode(deed))
  if @flaw == :unreadable_deed { deeds += [`{"plax":4}`, `{"play":4}`] }
  if @flaw == :forbidden_deed { deeds += [`{"play":7}`, `{"play":4}`] }
  jolts = if @flaw == :bad_count { "x" } else { "9" }
  `[1,{"deeds":[` + deeds.join(",") + `],"jolts":` + jolts + `,"is_won":true}]`
}

test "of a night's copies, the first of the longest stands, among the whole ones if there are any" (
  twins: Twins,
) {
  whole = twins.filter(twin => twin.flaw is :nothing | :bad_count)
  rivals = (if whole.is_empty() { twins[..] } else { whole[..] }).map(twin => twin.moves())
  longest = rivals.first_where(moves => rivals.all(other => other.size <= moves.size))
  text = with_entries(twins.map(twin => twin.text()) + [`[4,{"jolts":2}]`])
  diary = read(text) else panic("some of it can be read")
  kept = replay(1, diary.entry(1).deeds)
  expect kept.deeds == longest and is_damaged(text) and diary.entry(4).jolts == 2

  // Its counts may have been another night's.
  expect diary.entry(1).jolts == kept.jolts() and diary.entry(1).is_won == kept.is_won()
}

test "a diary from the first release is salvaged too, whatever its spaces and its order of fields" {
  whole = json.decode<Diary>(first_release_diary)
  expect read(first_release_diary.cut_last('}').0) == whole
}
