// Keeps a second controller off a press file. The system lets go of a lock when its holder ends,
// even by a kill, so a lock file that's left behind means nothing.
import io
import system

// Keep this for as long as the run lasts.
pub type PressLock = held(io.Lock) | unavailable(io.Error)

pub data AlreadyRunning {}

// It locks a file beside the press file, since a save puts a new file at that one's name. Links are
// followed first, so that each path to the press file leads to the same lock.
pub fn acquire(press: Path) -> PressLock {
  PressLock.held(io.lock(system.any_path("{io.real_path(press)}.lock"), 0s)) catch e {
    if e.reason is :busy { fail AlreadyRunning {} }
    :unavailable(e)
  }
}
