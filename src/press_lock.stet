// Keeps a user's second controller off a press file. The system lets go of a lock when its holder
// ends, even by a kill, so a lock file that's left behind means nothing.
import codec
import io
import settings
import sha256

// Keep this for as long as the run lasts. `problem` says why a lock is missing, if one is.
pub type PressLock { held: List<io.Lock> = [], pub readonly problem: Text? = none }

pub data AlreadyRunning {}

// Locks are named for paths, since a save puts a new file there. A run locks each full path that
// its press file goes by.
type Spelling =
  | given     // This one stays the same, whatever happens to the file or to a link.
  | in_shell  // The same, if the operator came to the working folder through a link.
  | real      // This one has its links followed, so every way to the file leads to it.

pub fn acquire(press: Path) -> PressLock {
  var lock = PressLock {}, paths = Set<Text>()
  for spelling in Spelling.all {
    {
      if full_path(press, spelling) is some(path) and paths.add(path) {
        lock.held.push(io.lock(lock_file(path), 0s))
      }
    } catch e {
      if e is io.Error { reason: :busy, .. } { fail AlreadyRunning {} }
      lock.problem = "{e}"
    }
  }

  lock
}

fn full_path(press: Path, spelling: Spelling) -> Text? {
  given = press.display()
  match spelling {
    :given => resolve(if given.starts_with("/") { "/" } else { io.real_path(".") }, given)
    :in_shell if given.starts_with("/") => none
    :in_shell => resolve("/", "{try shell_folder()}/{given}")
    :real => io.real_path(press)
  }
}

// A program that isn't a shell may have changed the working folder, and left PWD as it was.
fn shell_folder() -> Text? {
  folder = try settings.path("PWD")
  is_current = io.is_same_file(folder, ".") catch _ { false }
  if is_current and folder.display().starts_with("/") { folder.display() } else { none }
}

// Joins a path to a folder that has no links in it. Any name in the path may be a link, so a `..`
// that follows one has to stay.
fn resolve(real_folder: Str, path: Str) -> Text {
  var names = names_in(real_folder), is_real = true
  for name in names_in(path) {
    is_real = is_real and name == ".."
    if is_real { _ = names.pop() } else { names.push(name) }
  }

  "/{names.join("/")}"
}

expect resolve("/shop/a", ".././b//press.json") == "/shop/b/press.json"
expect resolve("/", "../link/../press.json") == "/link/../press.json"

fn names_in(path: Str) -> List<Str> { path.split('/').filter(name => name != "" and name != ".") }

fn lock_file(path: Str) -> Path {
  name = codec.hex(sha256.sha256(path))

  // XDG_STATE_HOME is left out, since two of a user's sessions may not agree on it.
  folder = settings.path("HOME/.local/state/carousel/locks")
    else fail settings.invalid("HOME", "it isn't set")
  io.make_private_folders(folder, durable: false)
  "{folder}/{name}.lock"
}
