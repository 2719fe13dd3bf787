import random
import ./console
import ./orders { Outcome, Task }
import ./samples { at, small_layout }

table Place {
  loader
  white
  flash
  fan
  red
  unloader
  drive
}

fn press_with(garments: [(Name, Name)]) -> Press {
  var press = Press.new(small_layout())
  for (id, job) in garments { press.add(id, job) }
  press
}

fn Press.orders(edit self) -> List<(Place, Task)> {
  var orders = List<(Place, Task)>()
  while @next_order(at(0s)) is some((place, order)) { orders.push((Place.all[place], order.task)) }
  orders
}

fn Press.last_number(self, place: Place) -> Int { @machine(Int(place)).last_number }

fn Press.answer(edit self, place: Place, outcome: Outcome = :done, heat: Duration = 0s) {
  @report(Int(place), Report { number: @last_number(place), outcome, heat })
}

fn Press.answer_all_but(edit self, skipped: [Place]) {
  for place in Place.all {
    if not skipped.has(place) { @answer(place) }
  }
}

fn Press.jam(edit self, place: Place) { @notify(Int(place), :jammed, at(0s)) }

fn Press.reconnect(edit self, place: Place, now: MonotonicTime) {
  @notify(Int(place), :disconnected, now)
  @notify(Int(place), :connected, now)
}

// Does every order until one has the task `last`, and leaves that round's orders unanswered.
// Returns all the tasks but the checks.
fn Press.run(edit self, last: Task? = none) -> List<Task> {
  var tasks = List<Task>()
  loop {
    orders = @orders()
    tasks.append(orders.map(order => order.1).filter(task => task is not :check))
    if orders.is_empty() or orders.any(order => order.1 == last) { return tasks }
    for (place, _) in orders { @answer(place) }
  }
}

// Does every order until there have been that many turns, and gives none in the step that follows.
fn Press.run_turns(edit self, count: Size) {
  for _ in 0..count {
    _ = @run(:turn)
    @answer(:drive)
  }
}

fn Press.lines(edit self) -> List<Text> { @take_notices().map(console.notice_line) }

fn Press.departures(edit self) -> List<Notice> {
  @take_notices().filter(notice => notice is :finished(_) | :rejected(_, _))
}

fn turns(count: Size) -> List<Task> { List.filled(count, Task.turn) }

fn finished(numbers: [Int]) -> List<Notice> { numbers.map(n => Notice.finished("tee-{n}")) }

const all_checks: List<(Place, Task)> = Place.all[..6].map(place => (place, Task.check))

// Returns a press with a garment at every station, and all of them at work. "e" is at white.
fn busy_press() -> Press {
  var press = press_with(["a", "b", "c", "d", "e", "f"].map(id => (id, "logo")))
  _ = press.run(:unload("a"))
  _ = press.take_notices()
  press
}

// Returns a press whose dark "tee-1" has just come round to the loader, with "tee-7" still queued.
fn full_press() -> Press {
  var press = press_with([("tee-1", "dark")])
  for n in 2..=7 { press.add("tee-{n}", "plain") }
  press.run_turns(6)
  press
}

test "a garment goes round once, and then the press rests" {
  var press = press_with([("a", "logo")])
  expect press.run() == [
    :load("a"),
    :turn,
    :print("a"),
    :turn,
    :flash("a", 4s),
    :turn,
    :cool("a", 3s),
    :turn,
    :print("a"),
    :turn,
    :unload("a"),
  ]
  expect press.departures() == [:finished("a")] and press.is_empty()
}

test "all the stations work at once, and the turn waits for the last of them" {
  var press = busy_press()
  expect press.posts.all(post => post.is_working())

  slowest = each(Place.all[..6])
  for place in Place.all[..6] {
    if place != slowest { press.answer(place) }
    expect press.orders() == []
  }

  press.answer(slowest)
  expect press.orders() == [(:drive, :turn)]
}

test "a report from the step before doesn't count" {
  var press = press_with([("a", "logo")])
  _ = press.run(:print("a"))
  for place in [Place.loader, :white, :flash, :red, :unloader] { press.answer(place) }
  press.report(Int(Place.fan), Report { number: press.last_number(:fan) - 1, outcome: :done })
  expect press.orders() == []
  press.answer(:fan)
  expect press.orders() == [(:drive, :turn)]
}

test "a turn that's reported twice moves the garments once" {
  var press = press_with([("a", "logo")])
  _ = press.run(:turn)
  press.answer(:drive)
  press.answer(:drive)
  expect press.posts[1].garment?.id == "a"
}

test "a turn that stops short is finished before any work" {
  var press = press_with([("a", "logo")])
  _ = press.run(:turn)
  press.answer(:drive, each(Outcome.partial, :untouched))
  expect press.run(:print("a")) == [:turn, :print("a")]
}

test "garments leave in the queue's order, even after a rest" {
  var press = press_with([("a", "logo"), ("b", "plain")])
  _ = press.run()
  press.add("c", "plain")

  // No confirmation from before the rest counts.
  expect press.orders() == Place.all.map(place => (place, Task.check))
  for place in Place.all { press.answer(place) }
  _ = press.run()
  expect press.departures() == [:finished("a"), :finished("b"), :finished("c")]
}

test "a garment needs a known job, and an id that's free" {
  var press = press_with([("a", "logo")])
  expect press.add("b", "tie-dye") fails :no_such_job("tie-dye")
  expect press.add("a", "plain") fails :id_in_use("a")
  _ = press.run()
  expect press.add("a", "plain") succeeds
}

test "after a jam, only the half-printed and the overheated garments are rejected" {
  var press = busy_press()
  press.jam(:white)
  press.jam(:flash)
  press.answer_all_but([:white, :flash])
  press.answer(:white, :partial)
  press.answer(:flash, :partial, 9s)
  expect press.orders() == []

  press.clear_jam(at(1m))
  _ = press.run()
  expect press.departures() == [
    :finished("a"),
    :finished("b"),
    :finished("c"),
    :rejected("d", :overheated("flash")),
    :rejected("e", :half_printed("white")),
    :finished("f"),
  ]
}

test "after a jam that spoiled nothing, the work resumes where it was" {
  var press = busy_press()
  press.jam(:white)
  press.answer_all_but([:white, :flash])
  press.answer(:white, :untouched)
  press.answer(:flash, :partial, 1s)
  press.clear_jam(at(1m))
  expect press.run(:turn) == [:print("e"), :flash("d", 3s), :turn]
  press.answer(:drive)
  _ = press.run()
  expect press.departures() == ["a", "b", "c", "d", "e", "f"].map(id => Notice.finished(id))
  expect press.is_empty()
}

test "after a jam, every station confirms again before the turn" {
  var press = busy_press()
  press.answer_all_but([])
  press.jam(each(Place.all))
  expect press.orders() == []
  press.clear_jam(at(1m))
  expect press.orders() == Place.all.map(place => (place, Task.check))
}

test "a jam during a turn halts the drive, and no work starts until the turn is complete" {
  var press = press_with([("a", "logo")])
  _ = press.run(:turn)
  press.jam(:fan)
  expect press.take_reminder(Int(Place.drive)) == :halt(press.last_number(:drive))
  press.answer(:drive, :partial)
  press.clear_jam(at(1m))
  expect press.run(:print("a")) == [:turn, :print("a")]
}

test "a turn can be found done just in a jam, once it has stopped short and isn't under way" {
  var press = press_with([("a", "logo")])
  _ = press.run(:turn)
  press.jam(:red)
  expect press.record_finding("drive", :done) fails :nothing_to_find("drive")
  press.answer(:drive, :untouched)
  expect press.record_finding("drive", :done) fails :nothing_to_find("drive")

  press.clear_jam(at(0s))
  _ = press.run(:turn)
  press.answer(:drive, :partial)
  expect press.record_finding("drive", :done) fails :nothing_to_find("drive")  // There's no jam.
  _ = press.run(:turn)
  press.jam(:red)
  expect press.record_finding("drive", :done) fails :nothing_to_find("drive")

  // This try never began, so the carousel is still where the one before left it.
  press.answer(:drive, :untouched)
  expect press.record_finding("drive", :untouched) fails :nothing_to_find("drive")
  expect press.record_finding("drive", :done) succeeds
  expect press.record_finding("drive", :done) fails :nothing_to_find("drive")
  press.clear_jam(at(0s))
  expect press.run(:turn) == [:print("a"), :turn]
}

test "a silent station jams the press, and its report still counts when it comes" {
  var press = busy_press()
  press.answer_all_but([:red])
  for seconds in [10, 20, 30] {
    expect not press.is_jammed() and press.next_deadline() == at(1s * seconds)
    press.tick(at(1s * seconds))
  }

  expect press.take_notices().last() == :jam("red", :silent)
  press.clear_jam(at(1m))
  press.answer(:red)
  expect press.run(:turn) == [:turn]
}

test "the next deadline is the earliest, so a slow printer doesn't put off a heater's halt" {
  var press = busy_press()
  expect press.next_deadline() == at(6s)
  press.tick(at(6s))
  expect press.take_reminder(Int(Place.flash)) == :halt(press.last_number(:flash))
  expect press.take_reminder(Int(Place.white)) is none and press.next_deadline() == at(10s)
}

test "a drive that goes silent is halted, and then jams the press" {
  var press = press_with([("a", "logo")])
  _ = press.run(:turn)
  expect press.next_deadline() == at(10s)
  press.tick(at(10s))
  expect press.take_reminder(Int(Place.drive)) == :halt(press.last_number(:drive))
  for seconds in [20, 30] { press.tick(at(1s * seconds)) }
  expect press.take_notices().last() == :jam("drive", :silent)
}

test "a print in doubt waits for the operator's finding" {
  var press = busy_press()
  press.answer_all_but([:red])
  press.answer(:red, :unknown)
  expect press.clear_jam(at(1m)) fails :needs_inspection("red")
  expect press.record_finding("white", :done) fails :nothing_to_find("white")

  finding = each(Finding.all)
  press.record_finding("red", finding)
  press.clear_jam(at(1m))
  expect press.run(:turn).has(:print("b")) == (finding is :untouched)
}

// Returns a press whose station has left that work untouched until it has used up its retries.
fn press_failing_at(place: Place, task: Task) -> Press {
  var press = press_with([("a", "logo")])
  for _ in 0..3 {
    _ = press.run(task)
    press.answer(place, :untouched)
  }

  expect press.take_notices().last() == :jam(press.name(Int(place)), :failing)
  press
}

test "a flash that's found done after its retries adds no heat, and leaves the jam" {
  var press = press_failing_at(:flash, :flash("a", 4s))
  press.record_finding("flash", :done)
  expect press.take_notices() == [:worked("a", "flash")] and press.is_jammed()
  expect press.posts[Int(Place.flash)].garment?.heat == 0s
}

test "no other work that keeps failing can be found done, and nor can a spoiled garment's" {
  (place, task) =
    each<(Place, Task)>((:white, :print("a")), (:fan, :cool("a", 3s)), (:flash, :flash("a", 4s)))
  var press = press_failing_at(place, task)
  if place is :flash { press.spoil("a") }
  name = press.name(Int(place))
  expect press.record_finding(name, :done) fails :nothing_to_find(name)
}

test "a turn in doubt waits for the operator's finding" {
  var press = press_with([("a", "logo")])
  _ = press.run(:turn)
  press.answer(:drive, :unknown)
  expect press.clear_jam(at(1m)) fails :needs_inspection("drive")

  finding = each(Finding.all)
  press.record_finding("drive", finding)
  press.clear_jam(at(1m))
  expect press.run(:print("a")).has(:turn) == (finding is :untouched)
}

test "during a jam, the operator can reject a garment that's aboard" {
  var press = busy_press()
  expect press.spoil("c") fails :not_jammed
  expect press.clear_jam(at(0s)) fails :not_jammed
  press.jam(:fan)
  expect press.spoil("z") fails :not_aboard("z")
  expect press.spoil("f") fails :not_aboard("f")
  press.spoil("c")

  press.answer_all_but([])
  press.clear_jam(at(1m))
  expect not press.run().has(:print("c"))
  expect press.departures() == [
    :finished("a"),
    :finished("b"),
    :rejected("c", :seen_by_operator),
    :finished("d"),
    :finished("e"),
    :finished("f"),
  ]
}

test "a garment can be spoiled while its unload is awaited, and only `done` calls the operator" {
  var press = busy_press()
  press.jam(each(Place.fan, :unloader))
  press.spoil("a")
  _ = press.take_notices()

  outcome = each(Outcome.all)
  press.answer(:unloader, outcome)
  press.answer_all_but([:unloader])
  if outcome is :partial | :unknown { press.record_finding("unloader", each(Finding.all)) }
  press.clear_jam(at(1m))
  expect not press.run().has(:unload("a"))

  notices = press.take_notices()
  expect notices.has(:rejected("a", :seen_by_operator)) and not notices.has(:finished("a"))
  expect notices.has(:jam("unloader", :misplaced("a"))) == (outcome is :done)
}

test "a garment that's spoiled again on its way to the rejects calls nobody" {
  var press = press_with([("a", "logo")])
  _ = press.run(:print("a"))
  press.answer(:white, :partial)
  press.answer_all_but([:white])
  _ = press.run(:reject("a"))
  press.jam(:fan)
  press.spoil("a")
  press.answer(:unloader)
  expect press.take_notices().last() == :rejected("a", :half_printed("white"))
}

test "a garment that's ruined as it's loaded or unloaded can be rejected" {
  (place, id) = each<(Place, Name)>((:loader, "f"), (:unloader, "a"))
  var press = busy_press()
  press.answer_all_but([place])
  press.answer(place, each(Outcome.partial, :unknown))
  expect press.spoil(id) succeeds
  press.record_finding(press.name(Int(place)), each(Finding.all))
  press.clear_jam(at(1m))
  expect not press.run().has(:print(id))

  departures = press.departures()
  expect departures.size == 6 and departures.has(:rejected(id, :seen_by_operator))
}

// Returns a press whose garment has just come to the flash station. That has answered one check at
// this stop, and has been sent another.
fn press_checking_flash(job: Name) -> Press {
  var press = press_with([("a", job)])
  press.run_turns(2)
  press.check_flash_twice()
  _ = press.take_notices()
  press
}

fn Press.check_flash_twice(edit self) {
  @reconnect(:flash, at(0s))
  expect @orders().has((:flash, :check))
  @answer_all_but([])
  @reconnect(:flash, at(0s))
  expect @orders().has((:flash, :check))
}

test "a check's heat counts once toward the flash, however often it's reported" {
  var press = press_checking_flash("logo")
  for _ in 0..2 { press.answer(:flash, :done, 1500ms) }
  expect press.take_notices() == [] and press.orders() == [(:flash, :flash("a", 2500ms))]
}

test "a check's heat can be the whole flash" {
  var press = press_checking_flash("logo")
  for _ in 0..2 { press.answer(:flash, :done, 8s) }
  expect press.take_notices() == [:worked("a", "flash")] and press.orders() == [(:drive, :turn)]
}

test "heat on a garment with no limit is announced, even if the station is already jammed" {
  var press = press_checking_flash("plain")
  if each(false, true) { press.jam(:flash) }
  press.answer(:flash, :done, 600ms)
  expect press.take_notices().last() == :jam("flash", :heated("a", 600ms))

  spoils = each(false, true)
  if spoils { press.spoil("a") }
  press.clear_jam(at(1m))
  _ = press.run()
  expect press.departures()
    == [if spoils { :rejected("a", :seen_by_operator) } else { :finished("a") }]
}

test "at a stop, heat on a spoiled garment or an empty arm calls nobody" {
  var press = press_checking_flash("plain")
  press.jam(:red)
  press.spoil("a")
  press.clear_jam(at(1m))
  press.answer(:flash, :done, 600ms)
  _ = press.run(:turn)
  press.answer(:drive)
  press.check_flash_twice()
  press.answer(:flash, :done, 600ms)
  expect not press.is_jammed()
}

fn look_around(heat: Duration) -> Text {
  "jam at flash: it heated for {heat.ms()} ms, perhaps in mid-turn, "
    + "so look at the garments there and on both sides"
}

// Returns a press whose flash station jammed as "a" was leaving it, and that has been cleared. All
// but that station have answered their checks.
fn press_after_jam_in_turn(ids: [Name], is_pushed: Bool) -> Press {
  var press = press_with(ids.map(id => (id, "logo")))
  press.run_turns(2)
  _ = press.run(:turn)
  press.jam(:flash)
  press.answer(:drive, :partial)
  if is_pushed { press.record_finding("drive", :done) }
  press.clear_jam(at(0s))
  _ = press.orders()
  press.answer_all_but([:flash])
  _ = press.take_notices()
  press
}

test "heat in mid-turn calls the operator, even if it's charged to an empty arm" {
  var press = press_after_jam_in_turn(["a"], is_pushed: true)
  press.answer(:flash, :done, 9s)
  expect press.lines() == [look_around(9s)]
  press.clear_jam(at(0s))
  _ = press.run()
  expect press.departures() == [:finished("a")]
}

test "heat in mid-turn calls the operator before the turn is ordered again" {
  var press = press_after_jam_in_turn(["a", "b"], is_pushed: false)
  press.answer(:flash, :done, 9s)
  expect press.lines() == ["spoiled a: overheated at flash", look_around(9s)]
  expect press.orders() == []
  press.clear_jam(at(0s))
  _ = press.run()
  expect press.departures() == [:rejected("a", :overheated("flash")), :finished("b")]
}

test "a jam in mid-turn with no heat calls nobody" {
  var press = press_after_jam_in_turn(["a", "b"], is_pushed: each(false, true))
  press.answer(:flash)
  expect press.lines() == [] and not press.is_jammed()
}

test "a check that's answered between two stops doesn't vouch for the rest of the turn" {
  var press = press_after_jam_in_turn(["a", "b"], is_pushed: false)
  press.jam(:flash)

  // The answer comes before the carousel is pushed on, or after that, or nobody pushes it.
  when = each(0..3)
  if when == 1 { press.record_finding("drive", :done) }
  press.answer(:flash)
  if when == 0 { press.record_finding("drive", :done) }
  press.clear_jam(at(0s))
  _ = press.orders()
  press.answer(:flash, :done, 1s)
  expect press.lines().last() == look_around(1s)
}

test "heat between a flash's report and the next turn calls nobody" {
  var press = press_with([("a", "logo"), ("b", "logo")])
  _ = press.run(:flash("a", 4s))
  press.answer(:flash, :done, 4s)
  press.jam(:flash)
  press.answer_all_but([:flash])
  press.clear_jam(at(0s))
  _ = press.orders()
  _ = press.take_notices()
  press.answer(:flash, :done, 4s)
  expect press.lines() == [] and not press.is_jammed()
}

// When things happened, counted in events, as someone who only watches the wires would know it.
data Timeline {
  now: Int = 0,
  is_turn_out: Bool = false,
  has_stopped_short: Bool = false,
  last_off_stop: Int = -1,  // the last time that the carousel may have been away from a stop
  flash_ordered: Int = 0,
  // A report can be made at any time after its order, so heat is only known up to that order.
  heat_known_until: Int = 0,
}

// Gives the machines' orders random answers, with jams and turns by hand in between.
test "a check's heat has the operator look around just if it may have come in mid-turn" (
  seed: u32,
) {
  var rng = random.new(seed), time = Timeline {}
  var press = press_with(List.filled_by(9, n => {
    (Name.of("tee-{n}") else panic("it's a name"), if n % 3 == 0 { "plain" } else { "dark" })
  }))

  for _ in 0..1500 {
    time.now += 1
    for (place, task) in press.orders() {
      if place is :flash { time.flash_ordered = time.now }
      if task is :turn { time.is_turn_out = true }
    }

    if time.is_turn_out or time.has_stopped_short { time.last_off_stop = time.now }
    place = Place.all[rng.below(Place.all.size)]
    machine = press.machine(Int(place))
    var expected = List<Text>()
    if rng.below(30) == 0 {
      press.jam(place)
    } else if rng.below(10) == 0 {
      press.record_finding(press.name(Int(place)), :done) catch _ {}  // These may be refused.
      press.clear_jam(at(0s)) catch _ {}
    } else if machine.wait is not none {
      is_faulty = rng.below(if place is :flash | :drive { 2 } else { 20 }) == 0
      outcome = if is_faulty { Outcome.all[rng.below(4)] } else { :done }
      heat = if place is :flash and outcome is :done | :partial { 3s * rng.below(3) } else { 0s }
      if machine.task is some(:check)
          and heat > 0s
          and time.heat_known_until <= time.last_off_stop {
        expected.push(look_around(heat))
      }

      if place is :flash and outcome is :done | :partial {
        time.heat_known_until = time.flash_ordered
      }

      if machine.task is some(:turn) and outcome is :partial { time.has_stopped_short = true }
      if place is :drive and outcome is not :unknown { time.is_turn_out = false }
      press.answer(place, outcome, heat)
    } else {
      press.answer(place, :done, if place is :flash { 1s } else { 0s })  // A repeat doesn't count.
    }

    lines = press.lines()
    if lines.has("turned") { (time.is_turn_out, time.has_stopped_short) = (false, false) }
    if expected.is_empty() {
      expect not lines.any(line => line.contains("mid-turn"))
    } else {
      expect lines.filter(line => line.starts_with("jam")) == expected and press.is_jammed()
    }
  }
}

test "a rejected garment's id can be used again" {
  var press = busy_press()
  press.answer(:white, :partial)
  press.answer_all_but([:white])
  expect press.add("e", "logo") fails :id_in_use("e")
  _ = press.run()
  expect press.add("e", "logo") succeeds
}

test "a stop finishes what's aboard, and loads nothing more" {
  var press = press_with([("a", "logo"), ("b", "plain"), ("c", "logo")])
  _ = press.run(:load("b"))
  press.stop()
  expect press.add("d", "plain") fails :stopping
  expect press.ending(has_operator: true) is none

  // The loader already has the order for "b", so it's aboard unless that never began.
  outcome = each(Outcome.done, :untouched)
  press.answer(:loader, outcome)
  press.answer_all_but([:loader])
  expect not press.run().any(task => task is :load(_))
  expect press.ending(has_operator: true) == :finished
  if outcome is :done {
    expect press.departures() == [:finished("a"), :finished("b")]
    expect press.leftovers() == [:unstarted("c", "logo")]
  } else {
    expect press.departures() == [:finished("a")]
    expect press.leftovers() == [:unstarted("b", "plain"), :unstarted("c", "logo")]
  }
}

test "a stop during a jam waits for the operator" {
  var press = busy_press()
  press.answer_all_but([])
  press.jam(:red)
  press.stop()
  expect press.orders() == [] and press.ending(has_operator: true) is none
  press.clear_jam(at(1m))
  _ = press.run()
  expect press.departures().size == 6 and press.ending(has_operator: true) == :finished
}

test "with no operator, the press ends when its queue is done" {
  var press = press_with([("a", "plain")])
  expect press.ending(has_operator: false) is none
  _ = press.run()
  expect press.ending(has_operator: true) is none
  expect press.ending(has_operator: false) == :finished
}

test "with no operator, a jam ends the run once the other stations have reported" {
  var press = press_with([("a", "logo"), ("b", "logo")])
  _ = press.run(:print("a"))
  press.jam(:red)
  expect press.ending(has_operator: false) is none
  press.answer_all_but([])
  expect press.ending(has_operator: false) == :abandoned
  expect press.leftovers() == [:stranded("a", "white"), :stranded("b", "loader")]
}

test "a station that's switched off as the last garment leaves doesn't jam the empty press" {
  var press = press_with([("a", "plain")])
  _ = press.run(:unload("a"))
  press.notify(Int(Place.white), :disconnected, at(0s))
  press.answer_all_but([:white])
  expect press.is_empty()

  for seconds in [10, 20, 30, 40] { press.tick(at(1s * seconds)) }
  expect not press.is_jammed() and press.next_deadline() is none
  expect press.take_reminder(Int(Place.white)) == :redial

  // It still has to confirm that it's clear before the next turn.
  press.add("b", "plain")
  expect press.orders().has((:white, :check))
}

test "machines that were switched off and on during a rest don't jam the press" {
  var press = press_with([("a", "plain")])
  _ = press.run()
  press.add("b", "plain")

  // A power cut closes no connection, so each is only found to be dead when it's next used.
  for (place, task) in press.orders() {
    press.reconnect(place, at(0s))
    press.answer(place, if task is :check { :done } else { :unknown })
  }

  expect not press.is_jammed()
  _ = press.run()
  expect press.departures() == [:finished("a"), :finished("b")]
}

type Reply = done | says(Outcome) | nothing | done_then_drops | drops_then_done

fn Press.reply(edit self, place: Place, reply: Reply, now: MonotonicTime) {
  if @machine(Int(place)).wait is none or reply is :nothing { return }
  if reply is :drops_then_done { @reconnect(place, now) }
  @answer(place, if reply is :says(outcome) { outcome } else { :done })
  if reply is :done_then_drops { @reconnect(place, now) }
}

test "lost connections hold the press up for as long as silence may, and again after a clear" {
  var press = press_with([("a", "logo")])
  _ = press.run(:load("a"))
  press.answer_all_but([])
  place = each(Place.fan, :drive)
  for start in [1m, 2m] {
    press.reconnect(place, at(start))
    press.reconnect(place, at(start + 29999ms))
    expect not press.is_jammed()
    press.reconnect(place, at(start + 30s))
    expect press.take_notices().last() == :jam(press.name(Int(place)), :dropping)
    press.clear_jam(at(start + 1m))
  }
}

test "lost connections never add up to a jam while the press gets on with its work" {
  var press = press_with([("a", "logo"), ("b", "logo")]), minute = 0
  while press.ending(has_operator: false) is none {
    orders = press.orders()
    is_work = orders.any(order => order.1 is not :check)
    if is_work {
      for _ in 0..5 {
        minute += 1
        press.reconnect(:red, at(1m * minute))
      }
    }

    press.answer_all_but([])
    if is_work { press.reconnect(:red, at(1m * minute)) }  // This one holds the press up.
    expect not press.is_jammed()
  }
}

// A habit is what a machine does in each second, over and over. Those without one work well.
test "whatever its machines keep doing, the press finishes or calls the operator" (
  habits: Map<Place, List<Reply>>,
) {
  var press = press_with([("a", "logo"), ("b", "plain")]), second = 0
  while press.ending(has_operator: false) is none and not press.is_jammed() {
    expect second < 3600
    now = at(1s * second)
    press.tick(now)
    while press.next_order(now) is not none {}
    for place in Place.all {
      habit = habits.get(place) else []
      press.reply(place, if habit.is_empty() { :done } else { habit[second % habit.size] }, now)
    }

    second += 1
  }
}

test "a station that's jammed already isn't announced again for spoiling" {
  var press = press_with([])
  for _ in 0..2 { expect press.take_round(:half_printed) == [] }
  press.add("a", "logo")
  _ = press.run(:print("a"))
  press.jam(:white)
  press.answer(:white, :partial)
  expect press.take_notices().last_items(2)
    == [:jam("white", :jammed), :spoiled("a", :half_printed("white"))]
}

type Fate =
  | skipped  // It's plain, so neither white nor the flash works on it.
  | good
  | half_printed
  | overheated
  // Its flash is reported as fine, and the check after a lost connection tells the rest.
  | scorched

// Takes a garment round, clears each jam, and returns the lines that told of those.
fn Press.take_round(edit self, fate: Fate) -> List<Text> {
  @add("a", if fate is :skipped { "plain" } else { "logo" })
  loop {
    if @is_jammed() { @clear_jam(at(0s)) }
    orders = @orders()
    if orders.is_empty() { break }
    for (place, task) in orders {
      match (place, task, fate) {
        (:white, :print(_), :half_printed) => @answer(place, :partial)
        (:flash, :flash(_, _), :overheated) => @answer(place, :done, 9s)
        (:flash, :flash(_, _), :scorched) => {
          @answer(place, :done, 4s)
          @reconnect(place, at(0s))
        }
        (:flash, :check, :scorched) =>
          @answer(place, :done, if @posts[Int(place)].garment?.is_done == true { 5s } else { 0s })
        else => @answer(place)
      }
    }
  }

  @lines().filter(line => line.starts_with("jam"))
}

test "the press jams just when one station has spoiled too many garments in a row" (
  fates: List<Fate>,
) {
  var press = press_with([]), at_white = 0, at_flash = 0
  for fate in fates {
    (at_white, at_flash) = match fate {
      :skipped => (at_white, at_flash)
      :good => (0, 0)
      :half_printed => (at_white + 1, at_flash)
      :overheated | :scorched => (0, at_flash + 1)
    }

    jams = press.take_round(fate)
    if max(at_white, at_flash) < 3 {
      expect jams == []
    } else {
      expect jams
        == ["jam at {if at_white == 3 { "white" } else { "flash" }}: it keeps spoiling garments"]
      (at_white, at_flash) = (0, 0)
    }
  }
}

test "a garment gets each lap's work, and is loaded and unloaded once" {
  var press = press_with([("a", "dark")])
  first: List<Task> = [:load("a"), :turn, :print("a"), :turn, :flash("a", 4s)]
  second: List<Task> = [
    :print("a"),
    :turn,
    :flash("a", 2500ms),
    :turn,
    :cool("a", 3s),
    :turn,
    :print("a"),
    :turn,
    :unload("a"),
  ]

  expect press.run() == first + turns(5) + second
  expect press.departures() == [:finished("a")] and press.is_empty()
}

test "the unloader and the loader only confirm that they're clear of a passing garment" {
  (count, place) = each<(Size, Place)>((5, :unloader), (6, :loader))
  var press = press_with([("a", "dark")])
  press.run_turns(count)
  expect press.take_notices().last_items(2)
    == if count == 6 { [:turned, :lap("a", 2, 2)] } else { [:turned, :turned] }

  expect press.orders() == all_checks
  press.answer_all_but([place])
  expect press.orders() == []
  press.answer(place)
  expect press.orders() == [(:drive, :turn)]
}

test "the queue waits for an empty arm" {
  var press = full_press()
  expect press.run(:turn) == [:print("tee-3"), :unload("tee-2"), :turn]
  press.answer(:drive)
  rest = press.run()
  expect rest[0] == :load("tee-7") and rest.count(task => task is :turn) == 12 - 7
  expect press.departures() == finished([2, 3, 4, 5, 6, 1, 7])
}

test "after a stop, a garment that's passing the loader gets all of its laps" {
  var press = full_press()
  press.stop()
  expect press.run().count(task => task is :turn) == 11 - 6
  expect press.departures() == finished([2, 3, 4, 5, 6, 1])
  expect press.leftovers() == [:unstarted("tee-7", "plain")]
}

test "each stay at the flash has the job's whole limit" {
  var press = press_with([("a", "dark")])
  for time in [4s, 2500ms] {
    _ = press.run(:flash("a", time))
    press.answer(:flash, :done, 8s)
    press.answer_all_but([:flash])
  }

  _ = press.run()
  expect press.departures() == [:finished("a")]
}

test "a later lap's flash is halted by that lap's time, and resumes for what's left of it" {
  var press = press_with([("a", "dark")])
  _ = press.run(:flash("a", 2500ms))
  expect press.next_deadline() == at(5250ms)
  press.answer(:flash, :partial, 1s)
  press.answer_all_but([:flash])
  expect press.run(:turn) == [:flash("a", 1500ms), :turn]
}

test "a garment that's spoiled on its first lap doesn't go round again" {
  var press = press_with([("a", "dark")])
  _ = press.run(:print("a"))
  press.answer(:white, :partial)
  press.answer_all_but([:white])
  expect press.run() == turns(4) + [:reject("a")]
  expect not press.take_notices().any(notice => notice is :lap(_, _, _))
}

test "a passing garment can be spoiled, and is rejected when it's next at the unloader" {
  (count, turns_left) = each<(Size, Size)>((5, 0), (6, 5))
  var press = press_with([("a", "dark")])
  press.run_turns(count)
  if each(false, true) { expect press.orders() == all_checks }
  press.jam(:red)
  press.spoil("a")
  press.clear_jam(at(1m))
  press.answer_all_but([])
  expect press.run() == turns(turns_left) + [:reject("a")]
  expect press.departures() == [:rejected("a", :seen_by_operator)]
}

test "a turn that's finished by hand carries a garment round" {
  var press = press_with([("a", "dark")])
  press.run_turns(5)
  press.add("b", "plain")
  _ = press.run(:turn)
  press.jam(:red)
  press.answer(:drive, each(Outcome.partial, :unknown))
  press.record_finding("drive", :done)
  expect press.take_notices().last_items(2) == [:turned, :lap("a", 2, 2)]
  press.clear_jam(at(1m))
  expect press.run(:print("a")) == [:turn, :load("b"), :print("a")]
}

// Returns a press whose dark garment is at the unloader, and whose sixth turn a jam has halted.
fn press_halted_at_unloader() -> Press {
  var press = press_with([("a", "dark")])
  press.run_turns(5)
  _ = press.run(:turn)
  press.jam(:red)
  _ = press.take_notices()
  press
}

test "a garment that's spoiled at the unloader rides round, just if the carousel has left" {
  outcome = each(Outcome.done, :partial, :untouched)
  var press = press_halted_at_unloader()

  // The drive's report comes before the two commands, between them or after them.
  when = each(0..3)
  if when == 0 { press.answer(:drive, outcome) }
  press.spoil("a")
  if when == 1 { press.answer(:drive, outcome) }
  press.clear_jam(at(1m))
  if when == 2 {
    expect press.orders() == []
    press.answer(:drive, outcome)
  }

  turns_left = match outcome {
    :untouched => 0
    :done => 5
    else => 6
  }

  expect press.run() == turns(turns_left) + [:reject("a")]
  notices = press.take_notices()
  expect notices.last() == :rejected("a", :seen_by_operator)
  expect notices.has(:lap("a", 2, 2)) == (outcome is :done and when == 0)
}

test "a retry that never began doesn't put the carousel back at the unloader" {
  var press = press_halted_at_unloader()
  press.answer(:drive, :partial)
  press.spoil("a")
  press.clear_jam(at(1m))
  expect press.run(:turn) == [:turn]
  press.answer(:drive, :untouched)
  expect press.run() == turns(6) + [:reject("a")]
}

test "the operator's finding on a turn says where a spoiled garment is" {
  (outcome, finding, turns_left) = each<(Outcome, Finding, Size)>(
    (:unknown, :untouched, 0),
    (:unknown, :done, 5),
    (:partial, :done, 5),
  )
  var press = press_halted_at_unloader()
  press.answer(:drive, outcome)
  press.spoil("a")
  press.record_finding("drive", finding)
  press.clear_jam(at(1m))
  expect press.run() == turns(turns_left) + [:reject("a")]
}

test "stranded garments are listed in the order that they were loaded" {
  var press = full_press()
  press.jam(:red)
  expect press.leftovers() == [
    :stranded("tee-1", "loader"),
    :stranded("tee-2", "unloader"),
    :stranded("tee-3", "red"),
    :stranded("tee-4", "fan"),
    :stranded("tee-5", "flash"),
    :stranded("tee-6", "white"),
    :unstarted("tee-7", "plain"),
  ]
}

fn three_tees() -> Press {
  press_with(["tee-1", "tee-2", "tee-3"].map(id => (id, "plain")))
}

fn loads_and_turns(tasks: [Task]) -> List<Task> { tasks.filter(task => task is :load(_) | :turn) }

test "the queue closes up behind a canceled garment" {
  var press = three_tees()
  _ = press.run(:load("tee-1"))
  press.cancel("tee-2")
  expect press.cancel("tee-2") fails :not_queued("tee-2")
  press.answer_all_but([])
  expect loads_and_turns(press.run()) == turns(1) + [:load("tee-3")] + turns(5)
  expect press.departures() == finished([1, 3]) and press.leftovers() == []
}

test "when the only garment at the press is canceled, a jam stays, and the next needs no turn" {
  var press = three_tees()
  _ = press.orders()
  press.jam(:loader)
  press.cancel("tee-1")
  expect press.orders() == [] and press.is_jammed()
  press.clear_jam(at(1m))
  press.answer_all_but([])
  expect loads_and_turns(press.run()) == [Task.load("tee-2"), :turn, :load("tee-3")] + turns(5)
  expect press.departures() == finished([2, 3])
}

test "the arm of a garment that's canceled at the loader goes on empty" {
  var press = three_tees()
  _ = press.run(:turn)
  press.jam(:loader)
  press.answer(:drive)
  press.cancel("tee-2")
  press.clear_jam(at(1m))
  expect loads_and_turns(press.run()) == turns(1) + [:load("tee-3")] + turns(5)
  expect press.departures() == finished([1, 3])
}

test "a garment that's canceled during a stop isn't listed" {
  var press = three_tees()
  press.run_turns(1)
  press.stop()
  if each(false, true) { _ = press.orders() }  // This takes tee-2 back from the loader.
  press.cancel("tee-2")
  press.answer_all_but([])
  _ = press.run()
  expect press.departures() == finished([1]) and press.leftovers() == [:unstarted("tee-3", "plain")]
}

test "a garment that's aboard can't be canceled, even as it passes the loader" {
  var press = press_with([("tee-1", "dark")])
  press.run_turns(each(1..=11))
  var undisturbed = copy press
  expect press.cancel("tee-1") fails :already_aboard("tee-1")
  expect press.run() == undisturbed.run() and press.take_notices() == undisturbed.take_notices()
  expect press.cancel("tee-1") fails :not_queued("tee-1")
}

test "once its load is ordered, a garment can only be canceled if that's known to be untouched" {
  var press = three_tees()
  _ = press.run(:load("tee-2"))
  press.jam(:loader)
  expect press.cancel("tee-2") fails :being_loaded("tee-2")

  outcome = each(Outcome.untouched, :partial, :unknown)
  press.answer(:loader, outcome)
  if outcome is not :untouched {
    expect press.cancel("tee-2") fails :needs_inspection("loader")
    if each(false, true) { press.spoil("tee-2") }
    press.record_finding("loader", :untouched)
  }

  press.cancel("tee-2")
  press.clear_jam(at(1m))
  press.answer_all_but([])
  expect loads_and_turns(press.run()) == turns(1) + [:load("tee-3")] + turns(5)
  expect press.departures() == finished([1, 3])
}

test "a lost connection that held up a canceled garment isn't held against a later one" {
  var press = press_with([("a", "plain")])
  _ = press.orders()
  press.reconnect(:fan, at(0s))
  press.cancel("a")
  press.answer_all_but([])

  press.add("b", "plain")
  _ = press.orders()
  press.reconnect(:fan, at(1h))
  expect not press.is_jammed()
  press.reconnect(:fan, at(1h + 30s))
  expect press.take_notices().last() == :jam("fan", :dropping)
}

table Tee | id: Name {
  first   | "a"
  second  | "b"
  third   | "c"
}

type Rounds = Int where 1 <= it <= 15

type Act =
  | add(Tee, is_dark: Bool)
  | cancel(Tee)
  | work(Rounds)
  | answer(Place, Outcome)
  | clear(Finding)
  | stop

fn Press.act(edit self, act: Act) {
  match act {
    :add(tee, is_dark) => @add(tee.id, if is_dark { "dark" } else { "logo" })
    :cancel(tee) => @cancel(tee.id)
    :work(rounds) => for _ in 0..rounds {
      @answer_all_but([])
      _ = @orders()
    }
    :answer(place, outcome) => @answer(place, outcome)
    :clear(finding) => {
      for place in 0..=@drive_place() {
        if @machine(place).is_in_doubt() { @record_finding(@name(place), finding) }
      }

      @clear_jam(at(0s))
    }
    :stop => @stop()
  }
}

test "wherever a run ends, each garment that was queued has ended in just one way" (
  acts: List<Act>,
) {
  var press = press_with(Tee.all.map(tee => (tee.id, "logo")))
  for act in acts {
    press.act(act) catch _ {}  // A command may be refused.
  }

  var open = List<Name>()
  for notice in press.take_notices() + press.leftovers() {
    match notice {
      :queued(id) => {
        expect not open.has(id)
        open.push(id)
      }
      :worked(id, _) => expect open.has(id)
      :finished(id) | :rejected(id, _) | :canceled(id) | :stranded(id, _) | :unstarted(id, _) => {
        expect open.has(id)
        open.retain(other => other != id)
      }
      else => {}
    }
  }

  expect open == []
}
