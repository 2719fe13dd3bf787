// The program's output. A task of its own writes it, so that a reader who has paused can't keep the
// controller from halting a heater.
import io
import queue
import system
import ./mail

pub shared port Journal = queue.Queue<Text> { handle }

fn lines(take request: queue.Request<Text>) -> queue.Response<Text> { Journal.handle(request) }

pub fn new() -> queue.Queue<Text> { queue.Queue<Text>.new(system.no_limit) }

pub fn add(take line: Text) {
  if not queue.try_put(lines, line) { panic("the journal has no limit, and is closed last") }
}

pub fn close() { queue.close(lines) }

// Writes until the journal is closed, and returns whether all of it reached standard output. If
// that fails, the press stops loading, and the rest goes to standard error.
pub fn write_out() -> Bool {
  var is_whole = true
  while queue.pop_many(lines, 1000) is :ok(batch) {
    text = batch.join("\n")
    if is_whole {
      io.write_stdout("{text}\n") catch e {
        is_whole = false
        Log.line("carousel: output was lost: {e}")
        mail.tell(:stop)
      }
    }

    if not is_whole { io.print_error(text) }
  }

  is_whole
}
