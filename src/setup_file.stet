// Keeps a beam in a JSON file that people can read and edit.
import io
import json { Json }
import unix { FileInfo }
import ./beam { Amount, Beam, Hold, Length, Part, Position, Refusal, Support }

fn contents(beam: Beam) -> Text {
  claim json.means_strictly(result, beam)

  compact = json.encode(beam)
  indented = "{json.pretty(compact)}\n"

  // The strict reader refuses half a surrogate pair. A beam has no text that could hold one, but
  // that's the one thing that `pretty` doesn't promise, so the proof needs this way out.
  if json.has_lone_surrogate(indented) { compact } else { indented }
}

// A misspelled field is an error and not a lost load.
fn parse(bytes: [u8]) -> Beam {
  json.decode_strict<Beam>(bytes) catch e { fail (find_bad_part(bytes) else e) }
}

// Just where a file puts its parts. Unlike a Beam, it can be read when those make no sense.
data Listing is Json { length: Length, parts: List<Entry> }
type Entry = support(SupportAt) | point(At) | spread(Between) | couple(At) | hinge(At)
data SupportAt { at: Amount, hold: Text = "" }
data At { at: Amount }
data Between { from: Amount, to: Amount }

type NoWidth {}

// A part of its kind at its place. No rule about places depends on a load's size, so that's zero.
// A hold that isn't known counts as a pin, and is left for the reader to report.
fn Entry.to_part(self) -> Part {
  match self {
    :support(entry) =>
      :support(Support { at: position(entry.at), hold: Hold.from_name(entry.hold) else :pinned })
    :point(entry) => beam.point(position(entry.at), 0)
    :couple(entry) => beam.couple(position(entry.at), 0)
    :hinge(entry) => beam.hinge(position(entry.at))
    :spread(entry) => {
      if entry.to <= entry.from { fail NoWidth {} }
      beam.spread(position(entry.from), position(entry.to), 0)
    }
  }
}

fn position(at: Amount) -> Position { Position.of(at) else fail Refusal.off_the_beam }

// Reading a Beam doesn't say which part broke its rules, so this adds the parts one by one. Only
// parts that start in one place can clash, so giving each place a beam keeps a long file quick.
fn find_bad_part(bytes: [u8]) -> json.Error? {
  listing = json.decode_strict<Listing>(bytes, ignores_unknown_names: true) catch _ { return none }
  var by_start = Map<Position, Beam>()
  for index, entry in listing.parts {
    {
      part = entry.to_part()
      by_start.get_or_insert(part.start(), Beam(listing.length, stiffness: 1)).add(part)
    } catch e {
      reason: LogLine = match e {
        NoWidth(_) => "it doesn't end after it starts"
        Refusal(refusal) => reason_for(refusal, entry)
      }

      // A path that the reader didn't write itself is otherwise shown as *.
      return json.Error { path: "parts[{index}]", reason }.with_logged_path("parts[{index}]")
    }
  }

  none
}

table reason_for(refusal: Refusal, refused: Entry) -> LogLine {
  :off_the_beam           | _         => "it's off the beam"
  :hinge_at_an_end        | _         => "it's a hinge at an end of the beam"
  :support_in_the_way     | _         => "it shares a place with another support"
  :hinge_in_the_way       | _         => "it shares a place with another hinge"
  :hinge_on_couple        | :hinge(_) => "it's a hinge that shares a place with a couple"
  :hinge_on_couple        | _         => "it's a couple that shares a place with a hinge"
  :hinge_on_fixed_support | :hinge(_) => "it's a hinge that shares a place with a fixed support"
  :hinge_on_fixed_support | _         => "it's a fixed support that shares a place with a hinge"
}

// The very text that's saved gives the same beam to the very reader that opens it.
pub proof fn reads_back(beam: Beam) {
  claim parse(contents(beam)) == beam
  claim json.try_decode<Beam>(json.encode(beam)) == beam
}

// Returns none if there's no such file yet.
pub fn load(path: Path) -> Beam? {
  claim never uses files except [files.read]
  claim if succeeds {
    if result is none {
      io.read failed io.Error { reason: :missing, .. }
    } else {
      io.read returned _
    }
  }

  claim every io.read(from, _) returned bytes {
    from == path and every saved: Beam {
      if bytes == contents(saved).bytes { succeeds and result == saved }
    }
  }

  bytes = io.read(path) catch io.Error { reason: :missing, .. } { return none }
  parse(bytes)
}

// Reading a pipe or a device could wait forever, which would freeze the screen.
pub fn load_refusing_pipes(path: Path) -> Beam? {
  if io.stat(path) is some(found) and found.kind is not :file | :folder {
    fail io.error(path, :not_file)
  }

  load(path)
}

// Whether the folder that would hold a missing file is there.
pub fn has_folder(path: Path) -> Bool {
  if path.display().ends_with("/") { return false }  // What's missing is itself a folder.
  if io.stat_no_follow(path) is not none { return link_has_folder(path) }

  // The limits allow the file but not its folder, so `io.exists` would be denied.
  match FileInfo.open_parent(path, :read) {
    :ok(_) => true
    :failed(:missing) => false
    :failed(reason) => fail io.error(path, reason)
  }
}

type Abandoned {}

// The limits don't allow a look at the folder that a link leads into. So this begins a save, which
// follows the link, and abandons it before it has any contents.
fn link_has_folder(link: Path) -> Bool {
  claim never uses files except [io.save_with]
  claim io.save_with never returned _

  io.save_with(link, _ => { fail Abandoned {} }) catch e {
    if e is io.Error(refusal) and is_for_missing_folder(refusal) { return false }
  }

  true
}

// Whether that's why a save through a link couldn't begin. Any other reason is left for S to give.
// This leans on how the library words its errors. If that changes, the test "wherever a link leads"
// in main.tests fails, and so does test/run.stet, which tries the built program.
fn is_for_missing_folder(refusal: io.Error) -> Bool {
  match refusal.reason {
    :missing => true
    // Only this note tells it from a folder that can't be written to.
    :denied => refusal.path.ends_with("a link that this program can't follow)")
    :invalid => refusal.path.ends_with("/")
    else => false
  }
}

pub fn save(path: Path, beam: Beam) {
  claim never uses files except [io.save]
  claim before io.save(to, bytes, _) { to == path and bytes == contents(beam).bytes }
  claim if succeeds { io.save returned _ }

  io.save(path, contents(beam))
}
