// Keeps a beam in a JSON file that people can read and edit.
import io
import json { Json }
import unix { FileInfo }
import ./beam { Amount, Beam, Length }

fn contents(beam: Beam) -> Text {
  claim json.means_strictly(result, beam)

  compact = json.encode(beam)
  indented = "{json.pretty(compact)}\n"

  // The strict reader refuses half a surrogate pair. A beam has no text that could hold one, but
  // that's the one thing that `pretty` doesn't promise, so the proof needs this way out.
  if json.has_lone_surrogate(indented) { compact } else { indented }
}

// A misspelled field is an error and not a lost load.
fn parse(bytes: [u8]) -> Beam {
  json.decode_strict<Beam>(bytes) catch e { fail (find_bad_part(bytes) else e) }
}

// Just where a file puts its parts. Unlike a Beam, it can be read when those make no sense.
data Outline is Json { length: Length, parts: List<Whereabouts> }
type Whereabouts = support(Footing) | point(Place) | spread(Extent) | couple(Place) | hinge(Place)
data Footing { at: Amount, hold: Text = "" }
data Place { at: Amount }
data Extent { from: Amount, to: Amount }

fn Whereabouts.ends(self) -> (Amount, Amount) {
  match self {
    :support(footing) => (footing.at, footing.at)
    :point(place) | :couple(place) | :hinge(place) => (place.at, place.at)
    :spread(extent) => (extent.from, extent.to)
  }
}

// Why it can't be in the same place as an earlier part, if it can't.
fn Whereabouts.clash(self, earlier: Whereabouts) -> LogLine? {
  match (self, earlier) {
    (:support(_), :support(_)) => "it shares a place with another support"
    (:hinge(_), :hinge(_)) => "it shares a place with another hinge"
    (:hinge(_), :couple(_)) => "it's a hinge that shares a place with a couple"
    (:couple(_), :hinge(_)) => "it's a couple that shares a place with a hinge"
    (:hinge(_), :support(footing)) if footing.hold == "fixed" =>
      "it's a hinge that shares a place with a fixed support"
    (:support(footing), :hinge(_)) if footing.hold == "fixed" =>
      "it's a fixed support that shares a place with a hinge"
    else => none
  }
}

// A Beam's own rules decide whether a file opens, but they don't say which part broke them.
fn find_bad_part(bytes: [u8]) -> json.Error? {
  outline = json.decode_strict<Outline>(bytes, ignores_unknown_names: true) catch _ { return none }
  var by_start = Map<Amount, List<Whereabouts>>()
  for index, part in outline.parts {
    (start, end) = part.ends()
    edit earlier = by_start.get_or_insert(start, [])
    reason: LogLine = if part is :spread(_) and end <= start {
      "it doesn't end after it starts"
    } else if start < 0 or end > outline.length {
      "it's off the beam"
    } else if part is :hinge(_) and (start == 0 or start == outline.length) {
      "it's a hinge at an end of the beam"
    } else if earlier.filter_map(other => part.clash(other)).first() is some(clash) {
      clash
    } else {
      earlier.push(part)
      continue
    }

    // A path that the reader didn't write itself is otherwise shown as *.
    return json.Error { path: "parts[{index}]", reason }.with_logged_path("parts[{index}]")
  }

  none
}

// The very text that's saved gives the same beam to the very reader that opens it.
pub proof fn reads_back(beam: Beam) {
  claim parse(contents(beam)) == beam
  claim json.try_decode<Beam>(json.encode(beam)) == beam
}

// Returns none if there's no such file yet.
pub fn load(path: Path) -> Beam? {
  claim never uses files except [files.read]
  claim if succeeds {
    if result is none {
      io.read failed io.Error { reason: :missing, .. }
    } else {
      io.read returned _
    }
  }

  claim every io.read(from, _) returned bytes {
    from == path and every saved: Beam {
      if bytes == contents(saved).bytes { succeeds and result == saved }
    }
  }

  bytes = io.read(path) catch io.Error { reason: :missing, .. } { return none }
  parse(bytes)
}

// Reading a pipe or a device could wait forever, which would freeze the screen.
pub fn load_refusing_pipes(path: Path) -> Beam? {
  if io.stat(path) is some(found) and found.kind is not :file | :folder {
    fail io.error(path, :not_file)
  }

  load(path)
}

// Whether the folder that would hold a missing file is there.
pub fn has_folder(path: Path) -> Bool {
  if path.display().ends_with("/") { return false }  // What's missing is itself a folder.
  if io.stat_no_follow(path) is not none { return link_has_folder(path) }

  // The limits allow the file but not its folder, so `io.exists` would be denied.
  match FileInfo.open_parent(path, :read) {
    :ok(_) => true
    :failed(:missing) => false
    :failed(reason) => fail io.error(path, reason)
  }
}

type Abandoned {}

// The limits don't allow a look at the folder that a link leads into. So this begins a save, which
// follows the link, and abandons it before it has any contents.
fn link_has_folder(link: Path) -> Bool {
  claim never uses files except [io.save_with]
  claim io.save_with never returned _

  io.save_with(link, _ => { fail Abandoned {} }) catch e {
    if e is io.Error(refusal) and is_for_missing_folder(refusal) { return false }
  }

  true
}

// Whether that's why a save through a link couldn't begin. Any other reason is left for S to give.
fn is_for_missing_folder(refusal: io.Error) -> Bool {
  match refusal.reason {
    :missing => true
    // Only this note tells it from a folder that can't be written to.
    :denied => refusal.path.ends_with("a link that this program can't follow)")
    :invalid => refusal.path.ends_with("/")
    else => false
  }
}

pub fn save(path: Path, beam: Beam) {
  claim never uses files except [io.save]
  claim before io.save(to, bytes, _) { to == path and bytes == contents(beam).bytes }
  claim if succeeds { io.save returned _ }

  io.save(path, contents(beam))
}
