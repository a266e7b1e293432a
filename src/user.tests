// A user who types into the view and reads its screen, with no terminal.
import extra/term_ui as ui
import ./beam { Beam, Length, Part, pin }
import ./view { Explorer }

pub const left = "\x1b[D"
pub const right = "\x1b[C"
pub const up = "\x1b[A"
pub const down = "\x1b[B"
pub const shift_up = "\x1b[1;2A"
pub const shift_down = "\x1b[1;2B"
pub const shift_right = "\x1b[1;2C"
pub const shift_left = "\x1b[1;2D"
pub const shift_tab = "\x1b[Z"

// All but S and q, with some of the characters that a form takes.
pub const all_keys: List<Text> = [left, right, up, down, shift_left, shift_tab, "\x1b"]
  + "[]\tpwmshf=x,.<>gceurt?\rb@019-".char_list().map(key => "{key}")

pub data User { explorer: Explorer, session: ui.Session }

// Starts from the first example.
pub fn User.new(size: (Int, Int) = (80, 24)) -> User {
  User { explorer: Explorer.with_first_example(), session: ui.Session.new(size) }
}

// Starts as if this beam had been opened.
pub fn User.with_beam(opened: Beam, size: (Int, Int) = (80, 24)) -> User {
  User { explorer: Explorer.with_opened(opened), session: ui.Session.new(size) }
}

// The beam has the first example's EI.
pub fn User.of(length: Length, parts: [Part]) -> User {
  User.with_beam(Beam.of(length, 20_000, parts))
}

pub fn User.with_simple_span() -> User { User.of(6, [pin(0), pin(6)]) }

// Types the keys, and returns the text that's then on the screen. S and q use beam.json, so a test
// that presses them needs a fake disk.
pub fn User.press(edit self, keys: Str) -> Text {
  @session.send_keys(keys, uses_alt: false)
  edit explorer = @explorer
  @session
    .render((edit provider) => with ui.View = edit provider { explorer.show("beam.json") })
    .text()
}

// Expects the screen to give the reason, and nothing else to change.
pub fn User.expect_refusal(edit self, keys: Str, reason: Str) {
  var expected = copy @explorer
  expected.app.say(reason)
  expect says(@press(keys), reason) and @explorer.app == expected.app
  expect @explorer.file_memory == expected.file_memory
}

// From left to right.
pub fn User.supports(self) -> List<Part> {
  @explorer.app.current.beam.supports().map(support => Part.support(support))
}

pub fn screen_after(keys: Str) -> Text {
  var user = User()
  user.press(keys)
}

pub fn screen_of(length: Length, parts: [Part]) -> Text {
  var user = User.of(length, parts)
  user.press("")
}

// Whether the screen has these words, however they're spaced or wrapped.
pub fn says(shown: Str, words: Str) -> Bool { shown.words().list().join(" ").contains(words) }
