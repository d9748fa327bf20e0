import test_tabs { BrowserTab }
import ./helpers/playing { open_game, play }

type Silence {}

Silence is Speaker {
  fn ring(self, _pitch: F64, _delay: F64, _length: F64, _loudness: F64) {}
}

with test_tabs, Speaker = Silence {}

// Plays one move, and gives the pitch of each note that rings until the next, in whole hertz. From
// the bed up, a sleepwalker's steps are 261, 293, 329 and 392, and a shadow's are half that.
fn listen(tab: BrowserTab, from: Int) -> List<Int> {
  earlier = Speaker.ring.calls.size
  play(tab, [from])
  Speaker.ring.calls[earlier..].map(call => call.args.pitch.floor().to_int_clamped(0, 20_000))
}

test "a slip sounds only its footsteps, and the thud waits for the end of the race" {
  tab = open_game(is_calm: each(true, false))
  expect listen(tab, 4) == [392, 329, 293, 261, 196, 164, 146]
  expect listen(tab, 4) == [392, 329, 146, 130]

  // This is the missed step.
  expect listen(tab, 3) == [329, 164]
  expect listen(tab, 2) == [293, 261, 146, 130]
  expect listen(tab, 2) == [293, 130, 62, 87, 131]
}

test "a win rings the sunrise after its last step, and not before" {
  tab = open_game()
  play(tab, [4, 4, 2, 3])
  expect listen(tab, 1) == [261, 146]
  expect listen(tab, 1) == [261, 261, 329, 392, 523, 659]
}

test "nothing rings while the sound is off" {
  tab = open_game()
  tab.click("Sound")
  expect listen(tab, 4).is_empty()
  tab.click("Sound")
  expect listen(tab, 4) == [392, 329, 146, 130]
}
