// Runs a press: one task for its decisions, one for each machine, and one for the operator.
import io
import queue
import tasks
import ./console
import ./link { Link }
import ./mail { Inbox, Input, Outboxes, Trays }
import ./press { Ending, Press }

const inbox_size = 1024

type Controller { press: Press, has_operator: Bool = true }

pub fn run(take press: Press, links: [Link]) -> Ending {
  with Inbox = queue.Queue<Input>.new(inbox_size), Outboxes = Trays.new(links.size) {
    var controller = Controller { press }
    ending = tasks.cancel_when(
      () => controller.control(),
      () => {
        _ = tasks.all(
          () => tasks.each_index(links.size, i => links[i].keep_connected()),
          read_console,
        )
      },
    )

    for notice in controller.press.leftovers() { Console.print(console.notice_line(notice)) }
    ending
  }
}

fn Controller.control(edit self) -> Ending {
  loop {
    @dispatch()
    if @press.ending(@has_operator) is some(ending) { return ending }

    // All that has arrived is handled before the next orders, so a jam overrules a report that
    // came just ahead of it.
    patience = if @press.next_deadline() is some(due) { due - Clock.monotonic() } else { forever }
    if tasks.limit_waits(patience, () => queue.pop_many(mail.inbox, inbox_size)) is :ok(inputs) {
      for input in inputs { @handle(input) }
    }
  }
}

fn Controller.dispatch(edit self) {
  now = Clock.monotonic()
  @press.tick(now)
  for place in 0..=@press.posts.size {
    if @press.take_reminder(place) is some(reminder) { Outboxes.post(place, :reminder(reminder)) }
  }

  while @press.next_order(now) is some((place, order)) { Outboxes.post(place, :order(order)) }
  @print_notices()
}

fn Controller.handle(edit self, input: Input) {
  now = Clock.monotonic()
  match input {
    :report(place, report) => @press.report(place, report)
    :jam(place) => @press.notify(place, :jammed, now)
    :connected(place) => {
      Console.print("connected to {@press.name(place)}")
      @press.notify(place, :connected, now)
    }
    :disconnected(place, reason) => {
      Console.print("no connection to {@press.name(place)}: {reason}")
      @press.notify(place, :disconnected, now)
    }
    :typed(line) => for answer in console.obey(edit @press, line, now) { Console.print(answer) }
    :console_closed => { @has_operator = false }
    :stop => @press.stop()
  }

  @print_notices()
}

fn Controller.print_notices(edit self) {
  for notice in @press.take_notices() { Console.print(console.notice_line(notice)) }
}

fn read_console() {
  io.each_stdin_line(line => mail.tell(:typed(line.utf8_lossy()))) catch e {
    if not tasks.is_canceled() { Log.line("carousel: can't read commands: {e}") }
  }

  mail.tell(:console_closed)
}
