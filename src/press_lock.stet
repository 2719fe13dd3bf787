// Keeps a user's second controller off a press file. The system lets go of a lock when its holder
// ends, even by a kill, so a lock file that's left behind means nothing.
import codec
import io
import settings
import sha256

// Keep this for as long as the run lasts.
pub type PressLock = held(io.Lock) | unavailable(reason: Text)

pub data AlreadyRunning {}

pub fn acquire(press: Path) -> PressLock {
  PressLock.held(io.lock(lock_file(press), 0s)) catch e {
    match e {
      io.Error { reason: :busy, .. } => fail AlreadyRunning {}
      else => :unavailable("{e}")
    }
  }
}

// The lock is named for the press file's path, since a save puts a new file there. Links are
// followed first, so that each path to the press file leads to the same lock.
fn lock_file(press: Path) -> Path {
  name = codec.hex(sha256.sha256(io.real_path(press)))

  // XDG_STATE_HOME is left out, since two of a user's sessions may not agree on it.
  folder = settings.path("HOME/.local/state/carousel/locks")
    else fail settings.invalid("HOME", "it isn't set")
  io.make_private_folders(folder, durable: false)
  "{folder}/{name}.lock"
}
