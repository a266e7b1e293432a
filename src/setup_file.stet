// Keeps a beam in a JSON file that people can read and edit.
import io
import json
import unix { FileInfo }
import ./beam { Beam }

fn contents(beam: Beam) -> Text {
  claim json.means_strictly(result, beam)

  compact = json.encode(beam)
  indented = "{json.pretty(compact)}\n"

  // The strict reader refuses half a surrogate pair. A beam has no text that could hold one, but
  // that's the one thing that `pretty` doesn't promise, so the proof needs this way out.
  if json.has_lone_surrogate(indented) { compact } else { indented }
}

// A misspelled field is an error and not a lost load.
fn parse(bytes: [u8]) -> Beam { json.decode_strict<Beam>(bytes) }

// The very text that's saved gives the same beam to the very reader that opens it.
pub proof fn reads_back(beam: Beam) {
  claim parse(contents(beam)) == beam
  claim json.try_decode<Beam>(json.encode(beam)) == beam
}

// Returns none if there's no such file yet.
pub fn load(path: Path) -> Beam? {
  claim never uses files except [files.read]
  claim if succeeds {
    if result is none {
      io.read failed io.Error { reason: :missing, .. }
    } else {
      io.read returned _
    }
  }

  claim every io.read(from, _) returned bytes {
    from == path and every saved: Beam {
      if bytes == contents(saved).bytes { succeeds and result == saved }
    }
  }

  bytes = io.read(path) catch io.Error { reason: :missing, .. } { return none }
  parse(bytes)
}

// Whether the folder that would hold a missing file is there.
pub fn has_folder(path: Path) -> Bool {
  if path.display().ends_with("/") { return false }  // What's missing is itself a folder.

  // The limits allow the file but not its folder, so `io.exists` would be denied.
  match FileInfo.open_parent(path, :read) {
    :ok(_) => true
    :failed(:missing) => false
    :failed(reason) => fail io.error(path, reason)
  }
}

pub fn save(path: Path, beam: Beam) {
  claim never uses files except [io.save]
  claim before io.save(to, bytes, _) { to == path and bytes == contents(beam).bytes }
  claim if succeeds { io.save returned _ }

  io.save(path, contents(beam))
}
