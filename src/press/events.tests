import random
import ../orders { Outcome }
import ../samples { at }

// --- Jams ---

test "after a jam, only the half-printed and the overheated garments are rejected" {
  var press = busy_press()
  press.jam(:white)
  press.jam(:flash)
  press.answer_all_but([:white, :flash])
  press.answer(:white, :partial)
  press.answer(:flash, :partial, 9s)
  expect press.orders() == []

  press.clear_jam(at(1m))
  _ = press.run()
  expect press.departures() == [
    :finished("a"),
    :finished("b"),
    :finished("c"),
    :rejected("d", :overheated("flash")),
    :rejected("e", :half_printed("white")),
    :finished("f"),
  ]
}

test "after a jam that spoiled nothing, the work resumes where it was" {
  var press = busy_press()
  press.jam(:white)
  press.answer_all_but([:white, :flash])
  press.answer(:white, :untouched)
  press.answer(:flash, :partial, 1s)
  press.clear_jam(at(1m))
  expect press.run(:turn) == [:print("e"), :flash("d", 3s), :turn]
  press.answer(:drive)
  _ = press.run()
  expect press.departures() == ["a", "b", "c", "d", "e", "f"].map(id => Notice.finished(id))
  expect press.is_empty()
}

test "after a jam, every station confirms again before the turn" {
  var press = busy_press()
  press.answer_all_but([])
  press.jam(each(Place.all))
  expect press.orders() == []
  press.clear_jam(at(1m))
  expect press.orders() == Place.all.map(place => (place, Task.check))
}

test "a jam during a turn halts the drive, and no work starts until the turn is complete" {
  var press = press_with([("a", "logo")])
  _ = press.run(:turn)
  press.jam(:fan)
  expect press.take_reminder(Int(Place.drive)) == :halt(press.last_number(:drive))
  press.answer(:drive, :partial)
  press.clear_jam(at(1m))
  expect press.run(:print("a")) == [:turn, :print("a")]
}

// --- Silence and lost connections ---

test "a silent station jams the press, and its report still counts when it comes" {
  var press = busy_press()
  press.answer_all_but([:red])
  for seconds in [10, 20, 30] {
    expect not press.is_jammed() and press.next_deadline() == at(1s * seconds)
    press.tick(at(1s * seconds))
  }

  expect press.take_notices().last() == :jam("red", :silent)
  press.clear_jam(at(1m))
  press.answer(:red)
  expect press.run(:turn) == [:turn]
}

test "the next deadline is the earliest, so a slow printer doesn't put off a heater's halt" {
  var press = busy_press()
  expect press.next_deadline() == at(6s)
  press.tick(at(6s))
  expect press.take_reminder(Int(Place.flash)) == :halt(press.last_number(:flash))
  expect press.take_reminder(Int(Place.white)) is none and press.next_deadline() == at(10s)
}

test "a drive that goes silent is halted, and then jams the press" {
  var press = press_with([("a", "logo")])
  _ = press.run(:turn)
  expect press.next_deadline() == at(10s)
  press.tick(at(10s))
  expect press.take_reminder(Int(Place.drive)) == :halt(press.last_number(:drive))
  for seconds in [20, 30] { press.tick(at(1s * seconds)) }
  expect press.take_notices().last() == :jam("drive", :silent)
}

test "a station that's switched off as the last garment leaves doesn't jam the empty press" {
  var press = press_with([("a", "plain")])
  _ = press.run(:unload("a"))
  press.notify(Int(Place.white), :disconnected, at(0s))
  press.answer_all_but([:white])
  expect press.is_empty()

  for seconds in [10, 20, 30, 40] { press.tick(at(1s * seconds)) }
  expect not press.is_jammed() and press.next_deadline() is none
  expect press.take_reminder(Int(Place.white)) == :redial

  // It still has to confirm that it's clear before the next turn.
  press.add("b", "plain")
  expect press.orders().has((:white, :check))
}

test "machines that were switched off and on during a rest don't jam the press" {
  var press = press_with([("a", "plain")])
  _ = press.run()
  press.add("b", "plain")

  // A power cut closes no connection, so each is only found to be dead when it's next used.
  for (place, task) in press.orders() {
    press.reconnect(place, at(0s))
    press.answer(place, if task is :check { :done } else { :unknown })
  }

  expect not press.is_jammed()
  _ = press.run()
  expect press.departures() == [:finished("a"), :finished("b")]
}

test "lost connections hold the press up for as long as silence may, and again after a clear" {
  var press = press_with([("a", "logo")])
  _ = press.run(:load("a"))
  press.answer_all_but([])
  place = each(Place.fan, :drive)
  for start in [1m, 2m] {
    press.reconnect(place, at(start))
    press.reconnect(place, at(start + 29999ms))
    expect not press.is_jammed()
    press.reconnect(place, at(start + 30s))
    expect press.take_notices().last() == :jam(press.name(Int(place)), :dropping)
    press.clear_jam(at(start + 1m))
  }
}

test "lost connections never add up to a jam while the press gets on with its work" {
  var press = press_with([("a", "logo"), ("b", "logo")]), minute = 0
  while press.ending(has_operator: false) is none {
    orders = press.orders()
    is_work = orders.any(order => order.1 is not :check)
    if is_work {
      for _ in 0..5 {
        minute += 1
        press.reconnect(:red, at(1m * minute))
      }
    }

    press.answer_all_but([])
    if is_work { press.reconnect(:red, at(1m * minute)) }  // This one holds the press up.
    expect not press.is_jammed()
  }
}

type Reply = done | says(Outcome) | nothing | done_then_drops | drops_then_done

fn Press.reply(edit self, place: Place, reply: Reply, now: MonotonicTime) {
  if @machine(Int(place)).wait is none or reply is :nothing { return }
  if reply is :drops_then_done { @reconnect(place, now) }
  @answer(place, if reply is :says(outcome) { outcome } else { :done })
  if reply is :done_then_drops { @reconnect(place, now) }
}

// A habit is what a machine does in each second, over and over. Those without one work well.
test "whatever its machines keep doing, the press finishes or calls the operator" (
  habits: Map<Place, List<Reply>>,
) {
  var press = press_with([("a", "logo"), ("b", "plain")]), second = 0
  while press.ending(has_operator: false) is none and not press.is_jammed() {
    expect second < 3600
    now = at(1s * second)
    press.tick(now)
    while press.next_order(now) is not none {}
    for place in Place.all {
      habit = habits.get(place) else []
      press.reply(place, if habit.is_empty() { :done } else { habit[second % habit.size] }, now)
    }

    second += 1
  }
}

// --- Heat in a flash ---

test "each stay at the flash has the job's whole limit" {
  var press = press_with([("a", "dark")])
  for time in [4s, 2500ms] {
    _ = press.run(:flash("a", time))
    press.answer(:flash, :done, 8s)
    press.answer_all_but([:flash])
  }

  _ = press.run()
  expect press.departures() == [:finished("a")]
}

test "a later lap's flash is halted by that lap's time, and resumes for what's left of it" {
  var press = press_with([("a", "dark")])
  _ = press.run(:flash("a", 2500ms))
  expect press.next_deadline() == at(5250ms)
  press.answer(:flash, :partial, 1s)
  press.answer_all_but([:flash])
  expect press.run(:turn) == [:flash("a", 1500ms), :turn]
}

// --- Stray heat at a stop ---

fn Press.check_flash_twice(edit self) {
  @reconnect(:flash, at(0s))
  expect @orders().has((:flash, :check))
  @answer_all_but([])
  @reconnect(:flash, at(0s))
  expect @orders().has((:flash, :check))
}

// Returns a press whose garment has just come to the flash station. That has answered one check at
// this stop, and has been sent another.
fn press_checking_flash(job: Name) -> Press {
  var press = press_with([("a", job)])
  press.run_turns(2)
  press.check_flash_twice()
  _ = press.take_notices()
  press
}

test "a check's heat counts once toward the flash, however often it's reported" {
  var press = press_checking_flash("logo")
  for _ in 0..2 { press.answer(:flash, :done, 1500ms) }
  expect press.take_notices() == [] and press.orders() == [(:flash, :flash("a", 2500ms))]
}

test "a check's heat can be the whole flash" {
  var press = press_checking_flash("logo")
  for _ in 0..2 { press.answer(:flash, :done, 8s) }
  expect press.take_notices() == [:worked("a", "flash")] and press.orders() == [(:drive, :turn)]
}

test "heat on a garment with no limit is announced, even if the station is already jammed" {
  var press = press_checking_flash("plain")
  if each(false, true) { press.jam(:flash) }
  press.answer(:flash, :done, 600ms)
  expect press.take_notices().last() == :jam("flash", :heated("a", 600ms))

  spoils = each(false, true)
  if spoils { press.spoil("a") }
  press.clear_jam(at(1m))
  _ = press.run()
  expect press.departures()
    == [if spoils { :rejected("a", :seen_by_operator) } else { :finished("a") }]
}

test "at a stop, heat on a spoiled garment or an empty arm calls nobody" {
  var press = press_checking_flash("plain")
  press.jam(:red)
  press.spoil("a")
  press.clear_jam(at(1m))
  press.answer(:flash, :done, 600ms)
  _ = press.run(:turn)
  press.answer(:drive)
  press.check_flash_twice()
  press.answer(:flash, :done, 600ms)
  expect not press.is_jammed()
}

test "heat between a flash's report and the next turn calls nobody" {
  var press = press_with([("a", "logo"), ("b", "logo")])
  _ = press.run(:flash("a", 4s))
  press.answer(:flash, :done, 4s)
  press.jam(:flash)
  press.answer_all_but([:flash])
  press.clear_jam(at(0s))
  _ = press.orders()
  _ = press.take_notices()
  press.answer(:flash, :done, 4s)
  expect press.lines() == [] and not press.is_jammed()
}

// --- Stray heat in mid-turn ---

fn look_around(heat: Duration) -> Text {
  "jam at flash: it heated for {heat.ms()} ms, perhaps in mid-turn, "
    + "so look at the garments there and on both sides"
}

// Returns a press whose flash station jammed as "a" was leaving it, and that has been cleared. All
// but that station have answered their checks.
fn press_after_jam_in_turn(ids: [Name], is_pushed: Bool) -> Press {
  var press = press_with(ids.map(id => (id, "logo")))
  press.run_turns(2)
  _ = press.run(:turn)
  press.jam(:flash)
  press.answer(:drive, :partial)
  if is_pushed { press.record_finding("drive", :done) }
  press.clear_jam(at(0s))
  _ = press.orders()
  press.answer_all_but([:flash])
  _ = press.take_notices()
  press
}

test "heat in mid-turn calls the operator, even if it's charged to an empty arm" {
  var press = press_after_jam_in_turn(["a"], is_pushed: true)
  press.answer(:flash, :done, 9s)
  expect press.lines() == [look_around(9s)]
  press.clear_jam(at(0s))
  _ = press.run()
  expect press.departures() == [:finished("a")]
}

test "heat in mid-turn calls the operator before the turn is ordered again" {
  var press = press_after_jam_in_turn(["a", "b"], is_pushed: false)
  press.answer(:flash, :done, 9s)
  expect press.lines() == ["spoiled a: overheated at flash", look_around(9s)]
  expect press.orders() == []
  press.clear_jam(at(0s))
  _ = press.run()
  expect press.departures() == [:rejected("a", :overheated("flash")), :finished("b")]
}

test "a jam in mid-turn with no heat calls nobody" {
  var press = press_after_jam_in_turn(["a", "b"], is_pushed: each(false, true))
  press.answer(:flash)
  expect press.lines() == [] and not press.is_jammed()
}

test "a check that's answered between two stops doesn't vouch for the rest of the turn" {
  var press = press_after_jam_in_turn(["a", "b"], is_pushed: false)
  press.jam(:flash)

  // The answer comes before the carousel is pushed on, or after that, or nobody pushes it.
  when = each(0..3)
  if when == 1 { press.record_finding("drive", :done) }
  press.answer(:flash)
  if when == 0 { press.record_finding("drive", :done) }
  press.clear_jam(at(0s))
  _ = press.orders()
  press.answer(:flash, :done, 1s)
  expect press.lines().last() == look_around(1s)
}

// When things happened, counted in events, as someone who only watches the wires would know it.
data Timeline {
  now: Int = 0,
  is_turn_out: Bool = false,
  has_stopped_short: Bool = false,
  last_off_stop: Int = -1,  // the last time that the carousel may have been away from a stop
  flash_ordered: Int = 0,
  // A report can be made at any time after its order, so heat is only known up to that order.
  heat_known_until: Int = 0,
}

// Gives the machines' orders random answers, with jams and turns by hand in between.
test "a check's heat has the operator look around just if it may have come in mid-turn" (
  seed: u32,
) {
  var rng = random.new(seed), time = Timeline {}
  var press = press_with(List.filled_by(9, n => {
    (Name.of("tee-{n}") else panic("it's a name"), if n % 3 == 0 { "plain" } else { "dark" })
  }))

  for _ in 0..1500 {
    time.now += 1
    for (place, task) in press.orders() {
      if place is :flash { time.flash_ordered = time.now }
      if task is :turn { time.is_turn_out = true }
    }

    if time.is_turn_out or time.has_stopped_short { time.last_off_stop = time.now }
    place = Place.all[rng.below(Place.all.size)]
    machine = press.machine(Int(place))
    var expected = List<Text>()
    if rng.below(30) == 0 {
      press.jam(place)
    } else if rng.below(10) == 0 {
      press.record_finding(press.name(Int(place)), :done) catch _ {}  // These may be refused.
      press.clear_jam(at(0s)) catch _ {}
    } else if machine.wait is not none {
      is_faulty = rng.below(if place is :flash | :drive { 2 } else { 20 }) == 0
      outcome = if is_faulty { Outcome.all[rng.below(4)] } else { :done }
      heat = if place is :flash and outcome is :done | :partial { 3s * rng.below(3) } else { 0s }
      if machine.task is some(:check)
          and heat > 0s
          and time.heat_known_until <= time.last_off_stop {
        expected.push(look_around(heat))
      }

      if place is :flash and outcome is :done | :partial {
        time.heat_known_until = time.flash_ordered
      }

      if machine.task is some(:turn) and outcome is :partial { time.has_stopped_short = true }
      if place is :drive and outcome is not :unknown { time.is_turn_out = false }
      press.answer(place, outcome, heat)
    } else {
      press.answer(place, :done, if place is :flash { 1s } else { 0s })  // A repeat doesn't count.
    }

    lines = press.lines()
    if lines.has("turned") { (time.is_turn_out, time.has_stopped_short) = (false, false) }
    if expected.is_empty() {
      expect not lines.any(line => line.contains("mid-turn"))
    } else {
      expect lines.filter(line => line.starts_with("jam")) == expected and press.is_jammed()
    }
  }
}

// --- Spoiling in a row ---

type Fate =
  | skipped  // It's plain, so neither white nor the flash works on it.
  | good
  | half_printed
  | overheated
  // Its flash is reported as fine, and the check after a lost connection tells the rest.
  | scorched

// Takes a garment round, clears each jam, and returns the lines that told of those.
fn Press.take_round(edit self, fate: Fate) -> List<Text> {
  @add("a", if fate is :skipped { "plain" } else { "logo" })
  loop {
    if @is_jammed() { @clear_jam(at(0s)) }
    orders = @orders()
    if orders.is_empty() { break }
    for (place, task) in orders {
      match (place, task, fate) {
        (:white, :print(_), :half_printed) => @answer(place, :partial)
        (:flash, :flash(_, _), :overheated) => @answer(place, :done, 9s)
        (:flash, :flash(_, _), :scorched) => {
          @answer(place, :done, 4s)
          @reconnect(place, at(0s))
        }
        (:flash, :check, :scorched) =>
          @answer(place, :done, if @posts[Int(place)].garment?.is_done == true { 5s } else { 0s })
        else => @answer(place)
      }
    }
  }

  @lines().filter(line => line.starts_with("jam"))
}

test "the press jams just when one station has spoiled too many garments in a row" (
  fates: List<Fate>,
) {
  var press = press_with([]), at_white = 0, at_flash = 0
  for fate in fates {
    (at_white, at_flash) = match fate {
      :skipped => (at_white, at_flash)
      :good => (0, 0)
      :half_printed => (at_white + 1, at_flash)
      :overheated | :scorched => (0, at_flash + 1)
    }

    jams = press.take_round(fate)
    if max(at_white, at_flash) < 3 {
      expect jams == []
    } else {
      expect jams
        == ["jam at {if at_white == 3 { "white" } else { "flash" }}: it keeps spoiling garments"]
      (at_white, at_flash) = (0, 0)
    }
  }
}

test "a station that's jammed already isn't announced again for spoiling" {
  var press = press_with([])
  for _ in 0..2 { expect press.take_round(:half_printed) == [] }
  press.add("a", "logo")
  _ = press.run(:print("a"))
  press.jam(:white)
  press.answer(:white, :partial)
  expect press.take_notices().last_items(2)
    == [:jam("white", :jammed), :spoiled("a", :half_printed("white"))]
}
