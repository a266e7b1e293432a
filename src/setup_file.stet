// Keeps a beam in a JSON file that people can read and edit.
import io
import json
import ./beam { Beam }

// Returns none if there's no such file yet. A misspelled field is an error and not a lost load.
pub fn load(path: Path) -> Beam? {
  bytes = io.read(path) catch io.Error { reason: :missing, .. } { return none }
  json.decode_strict<Beam>(bytes)
}

pub fn save(path: Path, beam: Beam) { io.save(path, "{json.pretty(json.encode(beam))}\n") }

pub proof fn reads_back(beam: Beam) { claim json.try_decode<Beam>(json.encode(beam)) == beam }
