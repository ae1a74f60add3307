import test_tabs { BrowserTab, becomes_true, css, wait }
import ./player {
  advice_on, backward_hold, cross_first_family, good_hold, hold_space, is_climbing, open_game,
  tally_on,
}

with test_tabs
with Speaker, Hearing = Ear {}

port Hearing {
  has_heard_since(moment: Moment) -> Bool
}

data Sounding { from: Moment, to: Moment }

// Keeps the time at which each note sounds. Like a browser, it plays none until it has been woken.
shared type Ear { is_awake: Bool = false, notes: List<Sounding> = [] }

Ear is Speaker {
  fn wake(edit self) { @is_awake = true }

  fn play(edit self, note: Note) {
    from = Clock.now() + duration_of(note.delay)
    if @is_awake {
      @notes.push(Sounding { from, to: from + duration_of(note.length) })
    }
  }

  fn hush(edit self) {
    now = Clock.now()
    for edit note in @notes { note.to = min(note.to, now) }
  }
}

Ear is Hearing {
  fn has_heard_since(self, moment: Moment) -> Bool {
    now = Clock.now()
    @notes.any(note => max(note.from, moment) < min(note.to, now))
  }
}

fn duration_of(seconds: F64) -> Duration { Duration.from_ms((seconds * 1000.0).to_int_clamped()) }

// Whether anything is heard as Mother leaps and lands.
fn is_leap_heard(tab: BrowserTab) -> Bool {
  start = Clock.now()
  hold_space(tab, good_hold)
  wait(2s)
  expect tally_on(tab) == "1 of 2 over · 1 leap"
  Hearing.has_heard_since(start)
}

test "a leap is heard with the sound on, and not once it's off" {
  tab = open_game()
  expect is_leap_heard(tab)
  tab.press("s")
  tab.press("r")
  expect not is_leap_heard(tab)
}

test "the sound can be turned off, and stays off" {
  tab = open_game()
  expect tab.attribute("Sound", "aria-pressed") == "true"
  tab.click("Sound")
  tab.reload()
  expect tab.attribute("Sound", "aria-pressed") == "false"
  expect tab.attribute("Guide", "aria-pressed") == "true"
}

// Whether anything is heard while `time` passes.
fn is_heard_in(time: Duration) -> Bool {
  start = Clock.now()
  wait(time)
  Hearing.has_heard_since(start)
}

// The song begins 0.7 s after the last landing.
fn start_song(tab: BrowserTab) {
  cross_first_family(tab)
  expect becomes_true(3s, () => advice_on(tab) == "Everyone is over.")
  wait(700ms)
}

test "turning the sound off stops the song, and turning it on doesn't bring it back" {
  set_time_limit(120s)
  tab = open_game()
  start_song(tab)
  wait(900ms)
  expect is_heard_in(100ms)
  tab.press("s")
  wait(100ms)
  expect not is_heard_in(50ms)
  tab.press("s")
  expect tab.attribute("Sound", "aria-pressed") == "true" and not is_heard_in(4s)
}

type Noise = takeoff | miss | song | song_behind_the_study
type Switch = key | button | other_tab

fn make_noise(tab: BrowserTab, noise: Noise) {
  match noise {
    :takeoff => hold_space(tab, good_hold)
    :miss => {
      hold_space(tab, backward_hold)
      expect becomes_true(3s, () => is_climbing(tab))
    }
    :song => start_song(tab)
    :song_behind_the_study => {
      start_song(tab)
      expect becomes_true(3s, () => tab.count(css("#plate")) == 1)
    }
  }

  expect is_heard_in(100ms)
}

fn set_sound(tab: BrowserTab, switch: Switch, is_on: Bool) {
  match switch {
    :key => tab.press("s")
    :button => tab.click("Sound")
    :other_tab => tab.store(:local, "choices", "\{\"has_sound\":{is_on}}")
  }
}

test "whatever is sounding stops for good, however the sound is turned off and however briefly" {
  set_time_limit(240s)
  (noise, switch) = (each(Noise.all), each(Switch.all))

  // The study covers the button.
  if noise == :song_behind_the_study and switch == :button { return }
  tab = open_game()
  make_noise(tab, noise)
  set_sound(tab, switch, false)
  set_sound(tab, switch, true)
  wait(100ms)

  // Nothing new happens this soon.
  expect not is_heard_in(200ms)
  if noise == :song_behind_the_study { tab.click("Cross again") }
  tab.press("r")
  expect is_leap_heard(tab)
}

test "the sound's key works in the other dialogs too, and no other key does" {
  tab = open_game()
  tab.press(each("f", "?"))
  tab.press("s")
  tab.press("g")
  tab.click("Close")
  expect tab.attribute("Sound", "aria-pressed") == "false"
  expect tab.attribute("Guide", "aria-pressed") == "true"
}
