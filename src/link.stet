// The task that keeps one machine connected, and carries lines both ways.
import net
import settings
import streams
import tasks
import ./mail { Commands, Outboxes }
import ./wire { Run }

const max_line_bytes = 1024
const redial_delay = 250ms

pub data Link { place: Size, address: settings.Peer, is_flash: Bool, run: Run }

// Runs until the task is canceled.
pub fn Link.keep_connected(self) {
  // Only `converse`, which first empties the tray, takes messages from it.
  claim never uses Outboxes except [Link.converse]
  claim never uses Commands

  var is_known_to_be_down = false
  loop {
    reason = {
      connection = net.connect(@address.host, @address.port)
      is_known_to_be_down = false
      @converse(connection)
    } catch e {
      "{e}"
    }

    if not is_known_to_be_down { mail.tell(:disconnected(@place, reason)) }
    is_known_to_be_down = true
    if tasks.sleep(redial_delay) is not :woke { return }
  }
}

// Returns why the connection ended.
fn Link.converse(self, connection: net.Conn) -> Text {
  // An order that has been held up mustn't arrive later, when the press may be jammed. So what's
  // left from one connection is never sent on the next, and the press asks what became of it.
  claim before Link.speak(_, _) {
    Net.reset_on_close called and Outboxes.discard(@place) called
  }

  // That question mustn't be thrown away with the rest.
  claim before Outboxes.discard(_) { mail.tell never called }

  Net.reset_on_close(connection)
  Outboxes.discard(@place)
  mail.tell(:connected(@place))

  (heard, sent) = tasks.race(() => @listen(connection), () => @speak(connection))
  heard else sent else "the run is over"
}

// This and `speak` return why they gave up, or none if they were canceled.
fn Link.listen(self, connection: net.Conn) -> Text? {
  var lines = streams.LineReader.new_fail_fast(max_line_bytes)
  while connection.next_line(edit lines) catch e { return unless_canceled("{e}") } {
    match @run.parse(lines.line(), @is_flash) {
      some(:report(report)) => mail.tell(:report(@place, report))
      some(:jam) => mail.tell(:jam(@place))
      some(:from_another_run) => {}
      none => return "it sent a line that isn't a report"
    }
  }

  "it closed the connection"
}

fn Link.speak(self, connection: net.Conn) -> Text? {
  loop {
    line = match try mail.wait_for_message(@place) {
      :order(order) => @run.order_line(order)
      :reminder(reminder) => @run.reminder_line(reminder) else return "it has gone quiet"
    }

    connection.add("{line}\n") catch e { return unless_canceled("{e}") }
  }
}

fn unless_canceled(take reason: Text) -> Text? {
  if tasks.is_canceled() { none } else { reason }
}
