// Runs a press. One task makes all the decisions, and others wait on each machine, the operator,
// signals and the output, so that none of those can hold it up.
import io
import queue
import sockets
import tasks
import ./console
import ./journal { Journal }
import ./link { Link }
import ./machine { Event }
import ./mail { Bulletin, Command, Commands, News, Outboxes, Trays }
import ./press { Ending, Press }

const inbox_size = 1024

type Controller { press: Press, has_operator: Bool = true }

pub data RunResult { ending: Ending, is_output_whole: Bool }

pub fn run(take press: Press, links: [Link]) -> RunResult {
  claim never uses Outboxes.post except [Controller.dispatch, Controller.chase]
  claim never uses Press.clear_jam except [Controller.handle_command]
  claim never uses Press.record_finding except [Controller.handle_command]
  claim never uses Press.spoil except [Controller.handle_command]
  claim never uses Press.cancel except [Controller.handle_command]

  // These block every task while their reader is paused, and a heater's halt can't wait for that.
  claim never uses Log except [journal.write_error]
  claim never uses Console except [io.write_stdout]

  var controller = Controller { press }
  with News = queue.Queue<Bulletin>.new(inbox_size),
      Commands = queue.Queue<Command>.new(inbox_size),
      Outboxes = Trays.new(links.size),
      Journal = journal.new() {
    (ending, is_output_whole) = tasks.all(() => controller.work(links), journal.write_out)
    RunResult { ending, is_output_whole }
  }
}

fn Controller.work(edit self, links: [Link]) -> Ending {
  ending = sockets.receive_signals([:int, :term, :hup], signals => {
    tasks.cancel_when(() => @control(), () => gather_input(links, signals))
  })

  queue.close(mail.news)
  queue.close(mail.commands)
  for notice in @press.leftovers() { journal.add(console.notice_line(notice)) }
  journal.close()
  ending
}

// Runs until the task is canceled.
fn gather_input(links: [Link], signals: sockets.SignalQueue) {
  _ = tasks.all(
    () => tasks.each_index(links.size, place => links[place].keep_connected()),
    read_console,
    () => {
      while signals.next() is not none { mail.submit(:stop) }
    },
  )
}

fn Controller.control(edit self) -> Ending {
  // The run only ends when the press says that it may.
  claim @press.ending(@has_operator) == result

  loop {
    @dispatch()
    if @press.ending(@has_operator) is some(ending) { return ending }

    // All that has arrived is handled before the next orders, so a jam overrules a report that
    // came just ahead of it.
    time_left = if @press.next_deadline() is some(due) { due - Clock.monotonic() } else { forever }
    :ok((bulletin, command)) =
      tasks.limit_waits(time_left, () => queue.pop_either(mail.news, mail.commands)) else continue
    if bulletin is some(first) { @handle_bulletin(first) }
    @hear_machines()
    if command is some(first) { @handle_batch([first] + queue.drain(mail.commands)) }
  }
}

fn Controller.hear_machines(edit self) {
  for bulletin in queue.drain(mail.news) { @handle_bulletin(bulletin) }
}

// A batch of commands may take long. So while an order is out, the machines are heard and chased
// after each one, and their links get a turn to run.
fn Controller.handle_batch(edit self, commands: [Command]) {
  for command in commands {
    @handle_command(command)
    if @press.next_deadline() is none { continue }
    _ = tasks.yield_now()
    @hear_machines()
    @chase(Clock.monotonic())
  }
}

fn Controller.dispatch(edit self) {
  // What's posted is what the press decided, for the machine that it named.
  claim before Outboxes.post(place, message) {
    match message {
      :order(order) =>
        last Press.next_order returned some((to, given)) and to == place and given == order
      :reminder(reminder) =>
        last Press.take_reminder(_, place) returned some(due) and due == reminder
    }
  }

  now = Clock.monotonic()
  @chase(now)
  while @press.next_order(now) is some((place, order)) { Outboxes.post(place, :order(order)) }
}

// Acts on the deadlines that have passed, and posts each halt or other reminder that's due.
fn Controller.chase(edit self, now: MonotonicTime) {
  claim before Outboxes.post(place, message) {
    message is :reminder(reminder)
      and last Press.take_reminder(_, place) returned some(due)
      and due == reminder
  }

  @press.tick(now)
  for place in 0..=@press.drive_place() {
    if @press.take_reminder(place) is some(reminder) { Outboxes.post(place, :reminder(reminder)) }
  }

  @print_notices()
}

fn Controller.handle_bulletin(edit self, bulletin: Bulletin) {
  // The press hears of each thing that happens.
  claim match bulletin {
    :report(place, report) => Press.report(_, place, report) called
    :jam(place) => Press.notify(_, place, Event.jammed) called and @press.is_jammed()
    :connected(place) => Press.notify(_, place, Event.connected) called
    :disconnected(place, _) => Press.notify(_, place, Event.disconnected) called
  }

  now = Clock.monotonic()
  match bulletin {
    :report(place, report) => @press.report(place, report)
    :jam(place) => @press.notify(place, :jammed, now)
    :connected(place) => {
      journal.add("connected to {@press.name(place)}")
      @press.notify(place, :connected, now)
    }
    :disconnected(place, reason) => {
      journal.add("no connection to {@press.name(place)}: {reason}")
      @press.notify(place, :disconnected, now)
    }
  }

  @print_notices()
}

fn Controller.handle_command(edit self, command: Command) {
  claim if command is :stop { @press.is_stopping }

  // Only the operator clears a jam, gives a finding, or cancels a garment or spoils it by hand.
  claim if command is not :typed(_) {
    Press.clear_jam never called
      and Press.record_finding never called
      and Press.spoil never called
      and Press.cancel never called
  }

  match command {
    :typed(line) => {
      for answer in console.obey(edit @press, line, Clock.monotonic()) { journal.add(answer) }
    }
    :console_closed => { @has_operator = false }
    :stop => @press.stop()
  }

  @print_notices()
}

// Call this straight after each thing that can leave a notice: a bulletin, a command or a tick. If
// a notice waited, it could be overtaken by an answer or a line about a connection, which go right
// to the journal. `Press.next_order` leaves none.
fn Controller.print_notices(edit self) {
  for notice in @press.take_notices() { journal.add(console.notice_line(notice)) }
}

fn read_console() {
  io.each_stdin_line(line => mail.submit(:typed(line.utf8_lossy()))) catch e {
    if not tasks.is_canceled() { journal.complain("can't read commands: {e}") }
  }

  mail.submit(:console_closed)
}
