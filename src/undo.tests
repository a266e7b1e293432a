// Undo and redo, and the refusals that leave nothing to undo.
import random
import ./beam { Beam, fixed }
import ./figures
import ./samples
import ./user { User, down, left, right, says, screen_after, shift_left, shift_tab, up }

test "undo and redo retrace the changes, and a new change ends the redo" {
  expect screen_after("{left}pxeuuuu") == screen_after("")
  expect screen_after("{left}puurr") == screen_after("{left}p")
  expect says(screen_after("pusr"), "nothing to redo")
}

test "a refused change leaves nothing to undo" {
  expect says(screen_after(">su"), "nothing to undo")
}

// A key, or a form that's filled in and sent. Many of them are refused.
fn any_action(edit rng: random.Rng, current: Beam) -> Text {
  if rng.chance(0.7) {
    keys: List<Text> = [left, right, up, down, shift_left, shift_tab]
      + "[]\t\tpwmsshhf=x,.<>gceuuurr".char_list().map(key => "{key}")
    return keys[rng.below(keys.size)]
  }

  fields = List.filled_by(rng.between(1, 4), _ => match rng.below(6) {
    0 => ""
    1 => rng.choice<Text>(["-1", "0", "1.0005", "1000000000", "1000000001", "ten"]) else ""
    2 => figures.given(rng.choice(current.parts)?.start() else 0)
    else => figures.given(samples.place(edit rng, current.length))
  })

  "{rng.choice<Text>(["\r", "\r", "b", "@"]) else ""}{fields.join("\t")}\r"
}

fn expect_hinges_in_place(shown: Beam) {
  for part in shown.parts {
    :hinge(joint) = part else continue
    here = shown.parts.filter(other => other.start() == joint.at)
    expect 0 < joint.at < shown.length and here.count(other => other is :hinge(_)) == 1
    expect not here.has(fixed(joint.at)) and not here.any(other => other is :couple(_))
  }
}

test "a refused key changes nothing, and undo and redo follow a plain list" (seed: u64) {
  set_time_limit(120s)
  var rng = random.new(seed)
  start = samples.any_beam(edit rng, max_parts: 6)
  var user = User.with_beam(start, (40, 4))
  var versions: List<Beam> = [start], at = 0
  for _ in 0..40 {
    before = copy user.explorer.app
    remembered = copy user.explorer.file_memory
    action = any_action(edit rng, before.current.beam)
    if action.starts_with("\r") and before.selected_part() is none { continue }
    _ = user.press(action)
    after = copy user.explorer.app

    // A form stays open only to explain a mistake.
    if user.explorer.mode is :typing(_) {
      expect not after.notice.is_empty()
      _ = user.press("\x1b")
    }

    // Any notice but these is a refusal.
    has_spaced = action == "=" and after.notice.contains(" spans of ")
    is_news = has_spaced or action == "e" or after.earlier != before.earlier
    expect not has_spaced or after.current.beam != before.current.beam
    if not after.notice.is_empty() and not is_news {
      var expected = before
      expected.say(after.notice)
      expect after == expected and user.explorer.file_memory == remembered
    }

    if action == "u" {
      expect after.notice.is_empty() == (at > 0)
      at = max(at - 1, 0)
    } else if action == "r" {
      expect after.notice.is_empty() == (at + 1 < versions.size)
      at = min(at + 1, versions.size - 1)
    } else if after.current.beam != versions[at] {
      at += 1
      versions.truncate(at)
      versions.push(after.current.beam)
    }

    expect user.explorer.app.current.beam == versions[at]
    expect_hinges_in_place(versions[at])
  }

  _ = user.press("r".repeat(versions.size))
  for version in reverse versions {
    expect user.explorer.app.current.beam == version
    _ = user.press("u")
  }

  expect user.explorer.app.notice == "There's nothing to undo."
}
