// Where a profile is kept, and how it's read and changed.
import error
import io
import json
import settings
import ./profile { Change, Profile }

pub fn default_path() -> Path {
  folder = settings.path("XDG_CONFIG_HOME/letters")
    else settings.path("HOME/.config/letters")
    else fail settings.invalid("HOME", "it isn't set")
  io.make_private_folders(folder)
  "{folder}/profile.json"
}

fn decode(saved: [u8]) -> Profile {
  json.decode_strict<Profile>(saved) catch e { fail error.other("the profile is damaged: {e}") }
}

// The limits deny a link that leaves its folder, with advice that's only of use to a programmer.
fn with_advice(denial: io.Error) -> error.Error {
  error.other("{denial} (if it's a link, name the file that it leads to with --profile)")
}

fn read_if_saved(path: Path) -> List<u8>? {
  io.read(path) catch e {
    if e.reason is :missing { return none }
    if e.reason is :denied { fail with_advice(e) }
    fail e
  }
}

pub fn exists(path: Path) -> Bool { read_if_saved(path) is not none }

// Someone who hasn't picked yet has an empty profile.
pub fn load(path: Path) -> Profile { decode(read_if_saved(path) else return Profile()) }

// Changes what the file holds now, so that another sitting's picks aren't lost, and returns that.
pub fn change(path: Path, changes: [Change]) -> Profile {
  var latest = Profile()
  io.update(path, saved => {
    earlier = if saved is some(bytes) { decode(bytes) } else { Profile() }
    latest = earlier
    for each_change in changes { latest.apply(each_change) }

    // The same bytes leave the file as it is, but sync it, in case an earlier run failed to.
    letters = changes.map(each_change => each_change.letter())
    is_same = letters.all(letter => latest.picks_for(letter) == earlier.picks_for(letter))
    if is_same and saved is some(bytes) { return copy bytes }
    "{json.pretty(json.encode(latest))}\n".into_bytes()
  }) catch io.Error(e) {
    if e.reason is :denied { fail with_advice(e) }
    fail e
  }

  latest
}
