// The helpers that the tests in press/ share, and then the tests of how a run ends.
import ./console
import ./orders { Outcome, Task }
import ./samples { at, small_layout }

table Place {
  loader
  white
  flash
  fan
  red
  unloader
  drive
}

fn press_with(garments: [(Name, Name)]) -> Press {
  var press = Press.new(small_layout())
  for (id, job) in garments { press.add(id, job) }
  press
}

fn Press.orders(edit self) -> List<(Place, Task)> {
  var orders = List<(Place, Task)>()
  while @next_order(at(0s)) is some((place, order)) { orders.push((Place.all[place], order.task)) }
  orders
}

fn Press.last_number(self, place: Place) -> Int { @machine(Int(place)).last_number }

fn Press.answer(edit self, place: Place, outcome: Outcome = :done, heat: Duration = 0s) {
  @report(Int(place), Report { number: @last_number(place), outcome, heat })
}

fn Press.answer_all_but(edit self, skipped: [Place]) {
  for place in Place.all {
    if not skipped.has(place) { @answer(place) }
  }
}

fn Press.jam(edit self, place: Place) { @notify(Int(place), :jammed, at(0s)) }

fn Press.reconnect(edit self, place: Place, now: MonotonicTime) {
  @notify(Int(place), :disconnected, now)
  @notify(Int(place), :connected, now)
}

// Does every order until one has the task `last`, and leaves that round's orders unanswered.
// Returns all the tasks but the checks.
fn Press.run(edit self, last: Task? = none) -> List<Task> {
  var tasks = List<Task>()
  loop {
    orders = @orders()
    tasks.append(orders.map(order => order.1).filter(task => task is not :check))
    if orders.is_empty() or orders.any(order => order.1 == last) { return tasks }
    for (place, _) in orders { @answer(place) }
  }
}

// Does every order until there have been that many turns, and gives none in the step that follows.
fn Press.run_turns(edit self, count: Size) {
  for _ in 0..count {
    _ = @run(:turn)
    @answer(:drive)
  }
}

fn Press.lines(edit self) -> List<Text> { @take_notices().map(console.notice_line) }

fn Press.departures(edit self) -> List<Notice> {
  @take_notices().filter(notice => notice is :finished(_) | :rejected(_, _))
}

fn turns(count: Size) -> List<Task> { List.filled(count, Task.turn) }

fn finished(numbers: [Int]) -> List<Notice> { numbers.map(n => Notice.finished("tee-{n}")) }

const all_checks: List<(Place, Task)> = Place.all[..6].map(place => (place, Task.check))

// Returns a press with a garment at every station, and all of them at work. "e" is at white.
fn busy_press() -> Press {
  var press = press_with(["a", "b", "c", "d", "e", "f"].map(id => (id, "logo")))
  _ = press.run(:unload("a"))
  _ = press.take_notices()
  press
}

// Returns a press whose dark "tee-1" has just come round to the loader, with "tee-7" still queued.
fn full_press() -> Press {
  var press = press_with([("tee-1", "dark")])
  for n in 2..=7 { press.add("tee-{n}", "plain") }
  press.run_turns(6)
  press
}

// --- How a run ends ---

test "with no operator, the press ends when its queue is done" {
  var press = press_with([("a", "plain")])
  expect press.ending(has_operator: false) is none
  _ = press.run()
  expect press.ending(has_operator: true) is none
  expect press.ending(has_operator: false) == :finished
}

test "with no operator, a jam ends the run once the other stations have reported" {
  var press = press_with([("a", "logo"), ("b", "logo")])
  _ = press.run(:print("a"))
  press.jam(:red)
  expect press.ending(has_operator: false) is none
  press.answer_all_but([])
  expect press.ending(has_operator: false) == :abandoned
  expect press.leftovers() == [:stranded("a", "white"), :stranded("b", "loader")]
}

test "stranded garments are listed in the order that they were loaded" {
  var press = full_press()
  press.jam(:red)
  expect press.leftovers() == [
    :stranded("tee-1", "loader"),
    :stranded("tee-2", "unloader"),
    :stranded("tee-3", "red"),
    :stranded("tee-4", "fan"),
    :stranded("tee-5", "flash"),
    :stranded("tee-6", "white"),
    :unstarted("tee-7", "plain"),
  ]
}

table Tee | id: Name {
  first   | "a"
  second  | "b"
  third   | "c"
}

type Rounds = Int where 1 <= it <= 15

type Act =
  | add(Tee, is_dark: Bool)
  | cancel(Tee)
  | work(Rounds)
  | answer(Place, Outcome)
  | clear(Finding)
  | stop

fn Press.act(edit self, act: Act) {
  match act {
    :add(tee, is_dark) => @add(tee.id, if is_dark { "dark" } else { "logo" })
    :cancel(tee) => @cancel(tee.id)
    :work(rounds) => for _ in 0..rounds {
      @answer_all_but([])
      _ = @orders()
    }
    :answer(place, outcome) => @answer(place, outcome)
    :clear(finding) => {
      for place in 0..=@drive_place() {
        if @machine(place).is_in_doubt() { @record_finding(@name(place), finding) }
      }

      @clear_jam(at(0s))
    }
    :stop => @stop()
  }
}

test "wherever a run ends, each garment that was queued has ended in just one way" (
  acts: List<Act>,
) {
  var press = press_with(Tee.all.map(tee => (tee.id, "logo")))
  for act in acts {
    press.act(act) catch _ {}  // A command may be refused.
  }

  var open = List<Name>()
  for notice in press.take_notices() + press.leftovers() {
    match notice {
      :queued(id) => {
        expect not open.has(id)
        open.push(id)
      }
      :worked(id, _) => expect open.has(id)
      :finished(id) | :rejected(id, _) | :canceled(id) | :stranded(id, _) | :unstarted(id, _) => {
        expect open.has(id)
        open.retain(other => other != id)
      }
      else => {}
    }
  }

  expect open == []
}
