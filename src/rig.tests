// The machinery, as the tests play it. It's written from PROTOCOL.md, and uses none of the
// program's code. It knows what has really happened to each shirt, and fails the test at any order
// that would do harm.
//
// A shirt whose id begins with "logo", "dark" or "rested" has that job, and any other is plain red.

pub const names: [Str] = ["loader", "white", "flash", "fan", "red", "unloader", "drive"]
pub const loader = 0
pub const white = 1
pub const flash = 2
pub const red = 4
pub const unloader = 5
pub const drive = 6

// For this long after an order, a machine hasn't touched anything yet.
const approach = 300ms

// What a shirt has to get on one lap.
data Needs { colors: List<Text> = [], heat: Duration = 0s, is_cooled: Bool = false }

fn laps_of(id: Str) -> List<Needs> {
  both = Needs { colors: ["white", "red"], heat: 4s, is_cooled: true }
  base = Needs { colors: ["white"], heat: 4s }
  red_only = Needs { colors: ["red"] }
  if id.starts_with("logo") { return [both] }
  if id.starts_with("dark") { return [base, Needs { ..both, heat: 2500ms }] }
  if id.starts_with("rested") { return [base, Needs {}, red_only] }
  [red_only]
}

pub data Shirt {
  id: Text,
  laps_done: Size = 0,
  is_half_printed: Bool = false,
  is_torn: Bool = false,
  // The rest are about this lap.
  colors: List<Text> = [],
  heat: Duration = 0s,
  is_cool: Bool = false,
}

pub fn Shirt.is_ruined(self) -> Bool { @is_half_printed or @is_torn or @heat > 8s }

fn Shirt.needs(self) -> Needs { laps_of(@id)[@laps_done] }

fn Shirt.has_laps_left(self) -> Bool { @laps_done + 1 < laps_of(@id).size }

fn Shirt.on_next_lap(self) -> Shirt {
  Shirt { id: @id, laps_done: @laps_done + 1, is_torn: @is_torn }
}

fn Shirt.has_had_its_lap(self) -> Bool {
  needs = @needs()
  @colors == needs.colors and @heat >= needs.heat and @is_cool == needs.is_cooled
}

// `elapsed` is below 0 until the machine starts.
data Work { verb: Text, shirt: Text, step: Int, length: Duration, elapsed: Duration = 0s }

data Unit {
  ticket: Text? = none,
  report: Text? = none,
  work: Work? = none,
  is_jammed: Bool = false,
  sticks_at: Text? = none,  // It jams when it hears this verb, and doesn't take that order.
  is_unplugged: Bool = false,
  is_babbling: Bool = false,
  delay: Duration = 0s,  // how much too long its next work takes
  lag: Duration = 0s,    // how long it waits before it starts on each order
  balks: Int = 0,        // how many more orders it will leave untouched
  confirmed_step: Int = -1,
  botches: List<Text> = [],  // the shirts that it gives up on halfway
  said: List<Text> = [],
}

pub type Rig {
  units: List<Unit> = List.filled(7, Unit {}),
  arms: List<Shirt?> = List.filled(6, none),
  pub readonly is_between_stops: Bool = false,
  stray_heat: Duration = 0s,     // what the flash station has still to report, outside any order
  may_carry_ruin: Bool = false,  // The unloader's shirt was torn too late to stop this turn.
  late_ticket: Text? = none,     // This order to unload was given before its shirt was torn.
  ruin_among_good: Text? = none,
  pub readonly step: Int = 0,
  pub readonly heard: List<Text> = [],  // every line that has reached a machine
  pub readonly good: List<Text> = [],
  pub readonly rejects: List<Text> = [],
}

pub fn Rig.new() -> Rig { Rig {} }

pub fn Rig.take_said(edit self, place: Int) -> List<Text> {
  edit unit = @units[place]
  if unit.is_babbling and not unit.said.is_empty() { unit.said.push("ready") }
  replace(edit unit.said, [])
}

pub fn Rig.is_empty(self) -> Bool { @arms.all(arm => arm is none) }

// Whether the machine has begun to touch that shirt, and hasn't finished.
pub fn Rig.is_working_on(self, place: Int, id: Str) -> Bool {
  @units[place].work is some(work) and work.shirt == id and work.elapsed > approach
}

pub fn Rig.receive(edit self, place: Int, line: Str) {
  @heard.push(line)
  words = line.words().list()
  (verb, ticket) = (words[0], words[1])
  if @units[place].sticks_at == verb {
    @units[place].sticks_at = none
    @units[place].is_jammed = true
  }

  if @units[place].is_jammed { return @units[place].said.push("jam") }
  if verb == "ask" or verb == "halt" { return @answer(place, ticket, halts: verb == "halt") }

  if verb == "check" and @units[place].ticket == ticket {
    return @answer(place, ticket, halts: false)
  }

  expect @units[place].work is none  // A machine has one order at a time.
  expect @units[place].ticket != ticket
  shirt = words.get(2) else ""
  is_too_late = verb == "unload" and @late_ticket == ticket
  if verb != "check" { @check_order(place, verb, shirt, is_too_late) }

  edit unit = @units[place]
  length = if words.get(3)?.to_int() is some(ms) { 1ms * ms } else { 1s }
  unit.ticket = ticket
  unit.report = none
  unit.work = Work { verb, shirt, step: @step, length: length + unit.delay, elapsed: 0s - unit.lag }
  if verb == "check" { return @end_work(place, is_whole: true) }

  unit.delay = 0s
  if unit.balks > 0 {
    unit.balks -= 1
    @end_work(place, is_whole: false)
  }
}

fn Rig.check_order(self, place: Int, verb: Str, id: Str, is_too_late: Bool) {
  if place == drive {
    // Every station is out of the way, and has said so in this step.
    expect verb == "turn"
    expect @units[..drive].all(unit => unit.work is none and unit.confirmed_step == @step)
    if @arms[unloader] is some(shirt) {
      expect shirt.has_laps_left() and shirt.has_had_its_lap()
      expect not shirt.is_ruined() or @may_carry_ruin
    }

    return
  }

  expect not @is_between_stops and @units[drive].work is none
  if verb == "load" {
    expect place == loader and @arms[loader] is none
    return
  }

  shirt = @arms[place] else panic("{verb} at an empty arm")
  expect shirt.id == id and shirt.is_ruined() == (verb == "reject" or is_too_late)
  if verb == "print" { expect not shirt.colors.has(names[place]) }
  if verb == "print" { expect shirt.needs().colors.has(names[place]) }
  if verb == "flash" { expect shirt.needs().heat > 0s }
  if verb == "unload" { expect shirt.has_had_its_lap() and not shirt.has_laps_left() }
}

fn Rig.answer(edit self, place: Int, ticket: Str, halts: Bool) {
  edit unit = @units[place]
  if unit.ticket != ticket {
    unit.said.push("{if unit.ticket is none { "unknown" } else { "untouched" }} {ticket}")
  } else if unit.report is some(report) {
    unit.said.push(report)
  } else if halts {
    expect place == flash or place == drive
    @end_work(place, is_whole: false)
  }
}

// A jammed machine gets no further, and its heat stays on.
pub fn Rig.pass(edit self, time: Duration) {
  for place in 0..=drive {
    edit unit = @units[place]
    edit work = unit.work else continue
    if not unit.is_jammed or work.verb == "flash" { work.elapsed += time }
    if unit.botches.has(work.shirt) and work.elapsed > approach {
      @end_work(place, is_whole: false)
      continue
    }

    if not unit.is_jammed and work.elapsed >= work.length { @end_work(place, is_whole: true) }
  }
}

fn Rig.end_work(edit self, place: Int, is_whole: Bool) {
  work = @units[place].work.take() else return
  outcome = if is_whole {
    "done"
  } else if work.elapsed > approach {
    "partial"
  } else {
    "untouched"
  }

  if outcome != "untouched" { @apply(place, work, is_whole) }

  time_on = if place == flash and work.verb == "check" {
    replace(edit @stray_heat, 0s)
  } else {
    work.elapsed
  }

  edit unit = @units[place]
  heat = if place == flash and outcome != "untouched" { " {time_on.ms()}" } else { "" }
  report = "{outcome} {unit.ticket else panic("work has a ticket")}{heat}"
  unit.report = report
  unit.said.push(report)
  if is_whole { unit.confirmed_step = work.step }
}

fn Rig.apply(edit self, place: Int, work: Work, is_whole: Bool) {
  match work.verb {
    "check" => {}
    "turn" => if is_whole { @reach_next_stop() } else { @is_between_stops = true }
    "load" => { @arms[loader] = Shirt { id: work.shirt } }
    "unload" | "reject" => if is_whole {
      shirt = @arms[place].take() else panic("the shirt has gone")
      if work.verb == "unload" and shirt.is_ruined() { @ruin_among_good = shirt.id }
      if work.verb == "unload" { @good.push(work.shirt) } else { @rejects.push(work.shirt) }
    }
    else => {
      edit shirt = @arms[place] else panic("the shirt has gone")
      if work.verb == "flash" { shirt.heat += work.elapsed }
      if work.verb == "cool" { shirt.is_cool = is_whole }
      if work.verb == "print" {
        shirt.colors.push(names[place])
        shirt.is_half_printed = not is_whole
      }
    }
  }
}

// The drive does this, or the operator by hand.
pub fn Rig.reach_next_stop(edit self) {
  @is_between_stops = false
  @may_carry_ruin = false
  passing = @arms.remove(unloader)
  @arms.insert(loader, passing.map(shirt => shirt.on_next_lap()))
  @step += 1
}

// Tears a good shirt that's passing the unloader or the loader, and returns its id.
pub fn Rig.tear_passing(edit self, place: Int, is_turn_ordered: Bool) -> Text? {
  edit shirt = @arms[place] else return none
  is_passing = if place == unloader { shirt.has_laps_left() } else { shirt.laps_done > 0 }
  if not is_passing or shirt.is_ruined() { return none }
  shirt.is_torn = true
  if place == unloader { @may_carry_ruin = is_turn_ordered or @is_between_stops }
  shirt.id
}

// Tears a good shirt that's due to be unloaded, and returns its id. `ticket` is the latest that the
// unloader has been sent, which may still be on its way.
pub fn Rig.tear_leaving(edit self, ticket: Text? = none) -> Text? {
  edit shirt = @arms[unloader] else return none
  if shirt.has_laps_left() or shirt.is_ruined() { return none }
  shirt.is_torn = true
  @late_ticket = ticket
  shirt.id
}

// The operator moves a ruined shirt from the good ones to the rejects.
pub fn Rig.take_out(edit self, id: Str) {
  expect @ruin_among_good.take() == id and @good.pop() == id
  @rejects.push(id)
}

pub fn Rig.stick_at(edit self, place: Int, verb: Str) { @units[place].sticks_at = verb }

pub fn Rig.jam(edit self, place: Int) {
  @units[place].is_jammed = true
  @units[place].said.push("jam")
}

// The flash station's heat stays on with no order, until its shirt has had that much in all.
pub fn Rig.scorch(edit self, total: Duration) {
  edit shirt = @arms[flash] else panic("there's no shirt to scorch")
  @stray_heat += total - shirt.heat
  shirt.heat = total
}

// The same in mid-turn, when the heat reaches both the shirt that's leaving and the next.
pub fn Rig.scorch_in_turn(edit self, time: Duration) {
  @stray_heat += time
  for place in [white, flash] {
    if edit @arms[place] is some(shirt) { shirt.heat += time }
  }
}

pub fn Rig.dry_by_hand(edit self) {
  edit shirt = @arms[flash] else panic("there's no shirt to dry")
  shirt.heat = shirt.needs().heat
}

// The machine goes on with any work that it had.
pub fn Rig.release(edit self, place: Int) { @units[place].is_jammed = false }

pub fn Rig.free_all(edit self) {
  for place in 0..=drive {
    if replace(edit @units[place].is_jammed, false) { @end_work(place, is_whole: false) }
  }
}

// A slow flash station leaves its heat on for the extra time.
pub fn Rig.slow_down(edit self, place: Int, delay: Duration) { @units[place].delay = delay }

pub fn Rig.start_late(edit self, place: Int, lag: Duration) { @units[place].lag = lag }

pub fn Rig.balk(edit self, place: Int, orders: Int) { @units[place].balks = orders }

pub fn Rig.botch(edit self, place: Int, ids: [Text]) { @units[place].botches = ids }

pub fn Rig.say(edit self, place: Int, line: Str) { @units[place].said.push(line) }

// From now on, the machine follows all that it says with a line that isn't a report.
pub fn Rig.babble(edit self, place: Int) { @units[place].is_babbling = true }

// The machine drops its connection, with whatever it hadn't sent yet.
pub fn Rig.unplug(edit self, place: Int) { @units[place].is_unplugged = true }

pub fn Rig.take_unplugged(edit self, place: Int) -> Bool {
  replace(edit @units[place].is_unplugged, false)
}

pub fn Rig.restart(edit self, place: Int) {
  @end_work(place, is_whole: false)
  edit unit = @units[place]
  unit.ticket = none
  unit.report = none
  unit.said = []
}

// Returns what an honest operator types after looking at a machine whose work is in doubt.
// `step` is how many turns the controller has announced.
pub fn Rig.inspect(edit self, place: Int, step: Int) -> List<Text> {
  var lines = List<Text>()
  if place == unloader and @ruin_among_good is some(id) { @take_out(id) }
  is_done = if place == drive {
    // With a shirt at the unloader, it matters that `untouched` is strictly true.
    if @is_between_stops and @arms[unloader] is not none { @reach_next_stop() }
    @step > step
  } else if edit @arms[place] is some(shirt) {
    if shirt.is_ruined() { lines.push("spoil {shirt.id}") }
    dry = shirt.needs().heat
    if place == flash and 0s < shirt.heat < dry { shirt.heat = dry }  // They dry it by hand.
    place == loader or shirt.colors.has(names[place]) or (place == flash and shirt.heat > 0s)
  } else {
    place == unloader
  }

  lines.push("found {names[place]} {if is_done { "done" } else { "untouched" }}")
  lines
}
