// Runs a press. One task makes all the decisions, and others wait on each machine, the operator,
// signals and the output, so that none of those can hold it up.
import io
import queue
import sockets
import tasks
import ./console
import ./journal { Journal }
import ./link { Link }
import ./mail { Inbox, Input, Outboxes, Trays }
import ./press { Ending, Press }

const inbox_size = 1024

type Controller { press: Press, has_operator: Bool = true }

pub data RunResult { ending: Ending, is_output_whole: Bool }

pub fn run(take press: Press, links: [Link]) -> RunResult {
  var controller = Controller { press }
  with Inbox = queue.Queue<Input>.new(inbox_size),
      Outboxes = Trays.new(links.size),
      Journal = journal.new() {
    (ending, is_output_whole) = tasks.all(() => controller.work(links), journal.write_out)
    RunResult { ending, is_output_whole }
  }
}

fn Controller.work(edit self, links: [Link]) -> Ending {
  ending = sockets.receive_signals([:int, :term, :hup], signals => {
    tasks.cancel_when(() => @control(), () => gather_input(links, signals))
  })

  queue.close(mail.inbox)
  for notice in @press.leftovers() { journal.add(console.notice_line(notice)) }
  journal.close()
  ending
}

// Runs until the task is canceled.
fn gather_input(links: [Link], signals: sockets.SignalQueue) {
  _ = tasks.all(
    () => tasks.each_index(links.size, place => links[place].keep_connected()),
    read_console,
    () => {
      while signals.next() is not none { mail.tell(:stop) }
    },
  )
}

fn Controller.control(edit self) -> Ending {
  loop {
    @dispatch()
    if @press.ending(@has_operator) is some(ending) { return ending }

    // All that has arrived is handled before the next orders, so a jam overrules a report that
    // came just ahead of it.
    patience = if @press.next_deadline() is some(due) { due - Clock.monotonic() } else { forever }
    if tasks.limit_waits(patience, () => queue.pop_many(mail.inbox, inbox_size)) is :ok(inputs) {
      for input in inputs { @handle(input) }
    }
  }
}

fn Controller.dispatch(edit self) {
  now = Clock.monotonic()
  @press.tick(now)
  for place in 0..=@press.posts.size {
    if @press.take_reminder(place) is some(reminder) { Outboxes.post(place, :reminder(reminder)) }
  }

  while @press.next_order(now) is some((place, order)) { Outboxes.post(place, :order(order)) }
  @print_notices()
}

fn Controller.handle(edit self, input: Input) {
  now = Clock.monotonic()
  match input {
    :report(place, report) => @press.report(place, report)
    :jam(place) => @press.notify(place, :jammed, now)
    :connected(place) => {
      journal.add("connected to {@press.name(place)}")
      @press.notify(place, :connected, now)
    }
    :disconnected(place, reason) => {
      journal.add("no connection to {@press.name(place)}: {reason}")
      @press.notify(place, :disconnected, now)
    }
    :typed(line) => for answer in console.obey(edit @press, line, now) { journal.add(answer) }
    :console_closed => { @has_operator = false }
    :stop => @press.stop()
  }

  @print_notices()
}

fn Controller.print_notices(edit self) {
  for notice in @press.take_notices() { journal.add(console.notice_line(notice)) }
}

fn read_console() {
  io.each_stdin_line(line => mail.tell(:typed(line.utf8_lossy()))) catch e {
    if not tasks.is_canceled() { Log.line("carousel: can't read commands: {e}") }
  }

  mail.tell(:console_closed)
}
