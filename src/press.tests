import ./console
import ./orders { Outcome, Task }
import ./samples { at, small_layout }

table Place {
  loader
  white
  flash
  fan
  red
  unloader
  drive
}

fn press_with(garments: [(Name, Name)]) -> Press {
  var press = Press.new(small_layout())
  for (id, job) in garments { press.add(id, job) }
  press
}

fn Press.orders(edit self) -> List<(Place, Task)> {
  var orders = List<(Place, Task)>()
  while @next_order(at(0s)) is some((place, order)) { orders.push((Place.all[place], order.task)) }
  orders
}

fn Press.last_number(self, place: Place) -> Int { @machine(Int(place)).last_number }

fn Press.answer(edit self, place: Place, outcome: Outcome = :done, heat: Duration = 0s) {
  @report(Int(place), Report { number: @last_number(place), outcome, heat })
}

fn Press.answer_all_but(edit self, skipped: [Place]) {
  for place in Place.all {
    if not skipped.has(place) { @answer(place) }
  }
}

fn Press.jam(edit self, place: Place) { @notify(Int(place), :jammed, at(0s)) }

fn Press.reconnect(edit self, place: Place, now: MonotonicTime) {
  @notify(Int(place), :disconnected, now)
  @notify(Int(place), :connected, now)
}

// Does every order until one has the task `last`, and leaves that round's orders unanswered.
// Returns all the tasks but the checks.
fn Press.run(edit self, last: Task? = none) -> List<Task> {
  var tasks = List<Task>()
  loop {
    orders = @orders()
    tasks.append(orders.map(order => order.1).filter(task => task is not :check))
    if orders.is_empty() or orders.any(order => order.1 == last) { return tasks }
    for (place, _) in orders { @answer(place) }
  }
}

// Does every order until there have been that many turns, and gives none in the step that follows.
fn Press.run_turns(edit self, count: Size) {
  for _ in 0..count {
    _ = @run(:turn)
    @answer(:drive)
  }
}

fn Press.lines(edit self) -> List<Text> { @take_notices().map(console.notice_line) }

fn Press.departures(edit self) -> List<Notice> {
  @take_notices().filter(notice => notice is :finished(_) | :rejected(_, _))
}

fn turns(count: Size) -> List<Task> { List.filled(count, Task.turn) }

fn finished(numbers: [Int]) -> List<Notice> { numbers.map(n => Notice.finished("tee-{n}")) }

const all_checks: List<(Place, Task)> = Place.all[..6].map(place => (place, Task.check))

// Returns a press with a garment at every station, and all of them at work. "e" is at white.
fn busy_press() -> Press {
  var press = press_with(["a", "b", "c", "d", "e", "f"].map(id => (id, "logo")))
  _ = press.run(:unload("a"))
  _ = press.take_notices()
  press
}

// Returns a press whose dark "tee-1" has just come round to the loader, with "tee-7" still queued.
fn full_press() -> Press {
  var press = press_with([("tee-1", "dark")])
  for n in 2..=7 { press.add("tee-{n}", "plain") }
  press.run_turns(6)
  press
}

test "a garment goes round once, and then the press rests" {
  var press = press_with([("a", "logo")])
  expect press.run() == [
    :load("a"),
    :turn,
    :print("a"),
    :turn,
    :flash("a", 4s),
    :turn,
    :cool("a", 3s),
    :turn,
    :print("a"),
    :turn,
    :unload("a"),
  ]
  expect press.departures() == [:finished("a")] and press.is_empty()
}

test "all the stations work at once, and the turn waits for the last of them" {
  var press = busy_press()
  expect press.posts.all(post => post.is_working())

  slowest = each(Place.all[..6])
  for place in Place.all[..6] {
    if place != slowest { press.answer(place) }
    expect press.orders() == []
  }

  press.answer(slowest)
  expect press.orders() == [(:drive, :turn)]
}

test "a report from the step before doesn't count" {
  var press = press_with([("a", "logo")])
  _ = press.run(:print("a"))
  for place in [Place.loader, :white, :flash, :red, :unloader] { press.answer(place) }
  press.report(Int(Place.fan), Report { number: press.last_number(:fan) - 1, outcome: :done })
  expect press.orders() == []
  press.answer(:fan)
  expect press.orders() == [(:drive, :turn)]
}

test "a turn that's reported twice moves the garments once" {
  var press = press_with([("a", "logo")])
  _ = press.run(:turn)
  press.answer(:drive)
  press.answer(:drive)
  expect press.posts[1].garment?.id == "a"
}

test "a turn that stops short is finished before any work" {
  var press = press_with([("a", "logo")])
  _ = press.run(:turn)
  press.answer(:drive, each(Outcome.partial, :untouched))
  expect press.run(:print("a")) == [:turn, :print("a")]
}

test "garments leave in the queue's order, even after a rest" {
  var press = press_with([("a", "logo"), ("b", "plain")])
  _ = press.run()
  press.add("c", "plain")

  // No confirmation from before the rest counts.
  expect press.orders() == Place.all.map(place => (place, Task.check))
  for place in Place.all { press.answer(place) }
  _ = press.run()
  expect press.departures() == [:finished("a"), :finished("b"), :finished("c")]
}

test "with no operator, the press ends when its queue is done" {
  var press = press_with([("a", "plain")])
  expect press.ending(has_operator: false) is none
  _ = press.run()
  expect press.ending(has_operator: true) is none
  expect press.ending(has_operator: false) == :finished
}

test "with no operator, a jam ends the run once the other stations have reported" {
  var press = press_with([("a", "logo"), ("b", "logo")])
  _ = press.run(:print("a"))
  press.jam(:red)
  expect press.ending(has_operator: false) is none
  press.answer_all_but([])
  expect press.ending(has_operator: false) == :abandoned
  expect press.leftovers() == [:stranded("a", "white"), :stranded("b", "loader")]
}

test "a garment gets each lap's work, and is loaded and unloaded once" {
  var press = press_with([("a", "dark")])
  first: List<Task> = [:load("a"), :turn, :print("a"), :turn, :flash("a", 4s)]
  second: List<Task> = [
    :print("a"),
    :turn,
    :flash("a", 2500ms),
    :turn,
    :cool("a", 3s),
    :turn,
    :print("a"),
    :turn,
    :unload("a"),
  ]

  expect press.run() == first + turns(5) + second
  expect press.departures() == [:finished("a")] and press.is_empty()
}

test "the unloader and the loader only confirm that they're clear of a passing garment" {
  (count, place) = each<(Size, Place)>((5, :unloader), (6, :loader))
  var press = press_with([("a", "dark")])
  press.run_turns(count)
  expect press.take_notices().last_items(2)
    == if count == 6 { [:turned, :lap("a", 2, 2)] } else { [:turned, :turned] }

  expect press.orders() == all_checks
  press.answer_all_but([place])
  expect press.orders() == []
  press.answer(place)
  expect press.orders() == [(:drive, :turn)]
}

test "the queue waits for an empty arm" {
  var press = full_press()
  expect press.run(:turn) == [:print("tee-3"), :unload("tee-2"), :turn]
  press.answer(:drive)
  rest = press.run()
  expect rest[0] == :load("tee-7") and rest.count(task => task is :turn) == 12 - 7
  expect press.departures() == finished([2, 3, 4, 5, 6, 1, 7])
}

test "a garment that's spoiled on its first lap doesn't go round again" {
  var press = press_with([("a", "dark")])
  _ = press.run(:print("a"))
  press.answer(:white, :partial)
  press.answer_all_but([:white])
  expect press.run() == turns(4) + [:reject("a")]
  expect not press.take_notices().any(notice => notice is :lap(_, _, _))
}

test "stranded garments are listed in the order that they were loaded" {
  var press = full_press()
  press.jam(:red)
  expect press.leftovers() == [
    :stranded("tee-1", "loader"),
    :stranded("tee-2", "unloader"),
    :stranded("tee-3", "red"),
    :stranded("tee-4", "fan"),
    :stranded("tee-5", "flash"),
    :stranded("tee-6", "white"),
    :unstarted("tee-7", "plain"),
  ]
}

table Tee | id: Name {
  first   | "a"
  second  | "b"
  third   | "c"
}

type Rounds = Int where 1 <= it <= 15

type Act =
  | add(Tee, is_dark: Bool)
  | cancel(Tee)
  | work(Rounds)
  | answer(Place, Outcome)
  | clear(Finding)
  | stop

fn Press.act(edit self, act: Act) {
  match act {
    :add(tee, is_dark) => @add(tee.id, if is_dark { "dark" } else { "logo" })
    :cancel(tee) => @cancel(tee.id)
    :work(rounds) => for _ in 0..rounds {
      @answer_all_but([])
      _ = @orders()
    }
    :answer(place, outcome) => @answer(place, outcome)
    :clear(finding) => {
      for place in 0..=@drive_place() {
        if @machine(place).is_in_doubt() { @record_finding(@name(place), finding) }
      }

      @clear_jam(at(0s))
    }
    :stop => @stop()
  }
}

test "wherever a run ends, each garment that was queued has ended in just one way" (
  acts: List<Act>,
) {
  var press = press_with(Tee.all.map(tee => (tee.id, "logo")))
  for act in acts {
    press.act(act) catch _ {}  // A command may be refused.
  }

  var open = List<Name>()
  for notice in press.take_notices() + press.leftovers() {
    match notice {
      :queued(id) => {
        expect not open.has(id)
        open.push(id)
      }
      :worked(id, _) => expect open.has(id)
      :finished(id) | :rejected(id, _) | :canceled(id) | :stranded(id, _) | :unstarted(id, _) => {
        expect open.has(id)
        open.retain(other => other != id)
      }
      else => {}
    }
  }

  expect open == []
}
