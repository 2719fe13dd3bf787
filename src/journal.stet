// The program's output. A task of its own writes it, so that a reader who has paused can't keep the
// controller from halting a heater.
import exec
import io
import net
import queue
import system
import ./mail

pub type Entry = line(Text) | complaint(Text)

pub shared port Journal = queue.Queue<Entry> { handle }

fn entries(take request: queue.Request<Entry>) -> queue.Response<Entry> { Journal.handle(request) }

pub fn new() -> queue.Queue<Entry> { queue.Queue<Entry>.new(system.no_limit) }

pub fn add(take line: Text) { put(:line(line)) }

// This one is for standard error.
pub fn complain(take message: Text) { put(:complaint(message)) }

fn put(take entry: Entry) {
  if not queue.try_put(entries, entry) { panic("the journal has no limit, and is closed last") }
}

pub fn close() { queue.close(entries) }

// Writes until the journal is closed, and returns whether all of it reached standard output. If
// that fails, the press stops loading, and the rest goes to standard error.
pub fn write_out() -> Bool {
  errors = if Exec.standard_stream(:error) is :ok(stream) { some(stream) } else { none }
  var is_whole = true
  while queue.pop_many(entries, 1000) is :ok(batch) {
    var text = ""
    for entry in batch {
      match entry {
        :line(line) => text.add("{line}\n")
        :complaint(message) => write_error(errors, "carousel: {message}\n")
      }
    }

    if is_whole {
      io.write_stdout(text) catch e {
        is_whole = false
        mail.submit(:stop)
        write_error(errors, "carousel: output was lost: {e}\n")
      }
    }

    if not is_whole { write_error(errors, text) }
  }

  is_whole
}

// Waits for the reader while the other tasks go on. If the system gave no stream for that, it's
// better to block than to lose the lines. If the write fails, there's nowhere left to say so.
pub fn write_error(errors: net.ConnId?, text: Str) {
  claim if errors is not none { Stderr.write never called }

  if errors is some(stream) { _ = Net.write(stream, text) } else { _ = Stderr.write(text) }
}
