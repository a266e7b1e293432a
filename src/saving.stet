// The rules for S and q: when S may write the file, and when q asks before it quits.
import ./app { App }
import ./beam { Beam }
import ./examples
import ./setup_file

// What S and q remember about the file from one key to the next.
pub type FileMemory {
  // It's none if there was no file to open, and nothing has been saved yet.
  opened_or_saved: Frozen<Beam>? = none,
  // Whether the user has gone to an example since then.
  has_chosen_example: Bool = false,
  // Whether S has since refused or failed to save that same beam again.
  has_missed_a_save: Bool = false,
}

// What a key held back from, and would do if it were pressed again at once. `replace` has the beam
// that was in the file.
pub type Question = quit | replace(Beam)

// What to tell the user, and the question that this leaves open until the next key.
pub data Reply { notice: Text, question: Question? = none }

pub fn FileMemory.of_missing_file() -> FileMemory { FileMemory {} }

// The beam has just been opened or saved.
pub fn FileMemory.of(take beam: Beam) -> FileMemory {
  FileMemory { opened_or_saved: Frozen.of(beam) }
}

pub fn FileMemory.note_example_chosen(edit self) { @has_chosen_example = true }

fn FileMemory.is_of(self, beam: Beam) -> Bool {
  @opened_or_saved is some(last) and last.value == beam
}

// What S does. It looks at the file, and saves the beam on the screen unless that would destroy
// something. `asked` is the question that the key before left open.
pub fn FileMemory.save(edit self, app: App, path: Path, asked: Question?) -> Reply {
  spec was = old self

  // It only replaces a setup, and only one that's the user's own or that they agreed to lose.
  claim before setup_file.save(to, written) {
    written == app.current.beam and last setup_file.load(to) returned found and match found {
      none => true
      some(beam) => beam == written
        or asked == Question.replace(beam)
        or (was.opened_or_saved?.value == beam and not was.has_chosen_example)
    }
  }

  // Work only counts as saved once the beam that's on the screen is in the file.
  claim before FileMemory.of(saved) {
    saved == app.current.beam and setup_file.save(path, saved) returned _
  }

  claim setup_file.save returned _
    or (@opened_or_saved == was.opened_or_saved
      and (@has_missed_a_save or not was.has_missed_a_save))

  on_screen = app.current.beam
  in_file = setup_file.load_refusing_pipes(path) catch e {
    return @not_saved(on_screen, "Not saved: {path.display()} can't be opened as a setup: {e}")
  }

  if in_file is some(found)
      and asked != Question.replace(found)
      and @reason_to_ask(on_screen, found, path) is some(reason) {
    return @not_saved(on_screen, "{reason} Another S replaces it.", Question.replace(found))
  }

  setup_file.save(path, on_screen) catch e { return @not_saved(on_screen, "Not saved: {e}") }
  self = FileMemory.of(on_screen)
  Reply { notice: "Saved in {path.display()}" }
}

// Why the user might not mean to replace the beam that was found in the file.
fn FileMemory.reason_to_ask(self, on_screen: Beam, found: Beam, path: Path) -> Text? {
  if found == on_screen { return none }
  if not @is_of(found) { return "Not saved: {path.display()} has changed." }
  if @has_chosen_example {
    return "Not saved over {path.display()}: you pressed e for an example."
  }

  none
}

// A beam that S didn't save counts as unsaved, even if it's the one that was last opened or saved.
// Any other counts as unsaved already.
fn FileMemory.not_saved(edit self, beam: Beam, notice: Str, question: Question? = none) -> Reply {
  if @is_of(beam) { @has_missed_a_save = true }
  Reply { notice, question }
}

// What q says in place of quitting. Returns none if it should quit, since no work would be lost or
// the key before has asked already.
pub fn FileMemory.quit_warning(self, app: App, path: Path, asked: Question?) -> Reply? {
  claim never uses files except [files.read]

  if asked == :quit { return none }
  work = try app.latest_beam_where(beam => not examples.has(beam))
  is_on_screen = work == app.current.beam
  way_back = "An earlier setup isn't saved. u leads back to it, and another q quits."
  notice: Text = if @is_of(work) and not @has_missed_a_save {
    problem = try why_file_lacks(work, path)
    advice = if is_on_screen { "This setup isn't saved, and another q quits." } else { way_back }
    "{problem}. {advice}"
  } else if is_on_screen {
    "This setup isn't saved. S saves it, and another q quits."
  } else {
    way_back
  }

  Reply { notice, question: :quit }
}

// Looks at the file, and returns none if it holds this beam.
fn why_file_lacks(work: Beam, path: Path) -> Text? {
  claim never uses files except [files.read]
  claim (result is none) == (last setup_file.load(path) returned found and found == work)

  in_file = setup_file.load_refusing_pipes(path) catch e {
    return "{path.display()} can't be opened as a setup: {e}"
  }

  if in_file is none { return "{path.display()} is missing" }
  if in_file == work { none } else { "{path.display()} has changed" }
}
