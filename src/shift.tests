// Runs the press against the rig for a whole shift, with random trouble, and without any tasks.
import random
import ./console
import ./press { Press }
import ./rig { Rig }
import ./samples { at, small_layout }
import ./wire { Run }

const run = Run { tag: "ab" }
const tick = 100ms
const all_jobs: [Str] = ["plain", "logo", "dark", "rested"]

data Cable {
  to_machine: List<Text> = [],
  to_press: List<Text> = [],
  delivered: List<Text> = [],  // every report that has reached the press
  stalled_until: Duration = 0s,
}

type Shift {
  press: Press,
  rig: Rig,
  cables: List<Cable> = List.filled(7, Cable {}),
  elapsed: Duration = 0s,
  journal: List<Text> = [],
  halted_step: Int? = none,  // the last step whose turn the press has heard stop short
}

type Trouble = jam | restart | slow | balk | stall | cut | echo

fn Shift.cause(edit self, trouble: Trouble, place: Size, length: Duration) {
  match trouble {
    :jam => @rig.jam(place)
    :restart => {
      @rig.restart(place)
      @reconnect(place)
    }
    :slow => @rig.slow_down(place, length)
    :balk => @rig.balk(place, length.seconds() % 5)
    :stall => { @cables[place].stalled_until = @elapsed + length }
    :cut => @reconnect(place)
    :echo => @cables[place].to_press.extend(@cables[place].delivered.last_items(5))
  }
}

// Whatever was on its way is lost.
fn Shift.reconnect(edit self, place: Size) {
  @cables[place].to_machine.clear()
  @cables[place].to_press.clear()
  @press.notify(place, :disconnected, at(@elapsed))
  @press.notify(place, :connected, at(@elapsed))
}

fn Shift.advance(edit self) {
  @elapsed += tick
  @rig.pass(tick)
  for place in 0..=rig.drive { @deliver(place) }

  now = at(@elapsed)
  @press.tick(now)
  for place in 0..=rig.drive {
    reminder = @press.take_reminder(place) else continue
    line = run.reminder_line(reminder) else {
      @reconnect(place)
      continue
    }

    @cables[place].to_machine.push(line)
  }

  while @press.next_order(now) is some((place, order)) {
    expect not @press.is_jammed() and not (@press.is_stopping and order.task is :load(_))
    @cables[place].to_machine.push(run.order_line(order))
  }

  @read_notices()
}

fn Shift.deliver(edit self, place: Size) {
  @cables[place].to_press.append(@rig.take_said(place))
  if @elapsed < @cables[place].stalled_until { return }
  for line in replace(edit @cables[place].to_machine, []) { @rig.receive(place, line) }
  for line in replace(edit @cables[place].to_press, []) {
    match run.parse(line, place == rig.flash) {
      some(:jam) => @press.notify(place, :jammed, at(@elapsed))
      some(:report(report)) => {
        if place == rig.drive
            and report.outcome is :partial
            and @press.drive.awaits(report.number) {
          @halted_step = @rig.step
        }

        @press.report(place, report)
        @cables[place].delivered.push(line)
      }
      else => panic("the press can't read {line}")
    }
  }
}

fn Shift.attend_to_jam(edit self, pushes: Bool) {
  @rig.free_all()
  for place in 0..=rig.drive {
    if not @press.machine(place).is_in_doubt() { continue }
    for line in @rig.inspect(place, @journal.count(entry => entry == "turned")) { @type_line(line) }
  }

  if pushes { @push_carousel() }
  @type_line("clear")
}

// The operator tears a shirt that's passing that station, if there is one, and owns up.
fn Shift.tear_shirt(edit self, place: Size) {
  id = @rig.tear_passing(place, is_turn_ordered: @press.drive.task is some(:turn)) else return
  @type_line("spoil {id}")
  when = if @rig.is_between_stops { "in mid-turn" } else { "at a stop" }
  @journal.push("torn at {rig.names[place]} {when}")
}

// The same for a shirt that's due to be unloaded, whatever the unloader has been told.
fn Shift.tear_leaving_shirt(edit self) {
  unloader = @press.machine(rig.unloader)
  id = @rig.tear_leaving("{run.tag}-{unloader.last_number}") else return
  if unloader.task is some(:unload(_)) and not unloader.is_in_doubt() {
    @journal.push("torn with an order to unload")
  }

  @type_line("spoil {id}")
}

// The operator finishes a turn that has stopped short. At any other time, saying so is refused.
fn Shift.push_carousel(edit self) {
  if @halted_step == @rig.step and @press.drive.task is not some(:turn) {
    @rig.reach_next_stop()
    @type_line("found drive done")
    @journal.push("pushed by hand")
  }

  expect @press.record_finding("drive", :done) fails :nothing_to_find("drive")
}

// The operator tries to cancel a garment. The answer has to fit the lines that they've read about
// it.
fn Shift.cancel(edit self, id: Str) {
  @read_notices()
  has_left = ["finished", "rejected", "canceled"].any(word => @garments(word).has(id))
  loader = @press.machine(rig.loader)
  refusal: Text? = if has_left {
    "{id} isn't queued"
  } else if @loaded().has(id) {
    "{id} is already aboard"
  } else if loader.task is some(:load(ordered)) and ordered == id {
    if loader.is_in_doubt() {
      "look at its work, and type: found loader done|untouched"
    } else {
      "the loader hasn't reported on {id} yet"
    }
  } else {
    none
  }

  was_at_loader = @press.posts[rig.loader].garment is some(garment) and garment.id == id
  was_jammed = @press.is_jammed()
  answer = console.obey(edit @press, "cancel {id}", at(@elapsed))
    + @press.take_notices().map(console.notice_line)
  expect answer == [if refusal is some(why) { "refused: {why}" } else { "canceled {id}" }]
  expect @press.is_jammed() == was_jammed
  @journal.append(answer)
  if was_at_loader and refusal is none {
    @journal.push(if @press.is_empty() { "left the press empty" } else { "left an arm empty" })
  }
}

fn Shift.read_notices(edit self) {
  for line in @press.take_notices().map(console.notice_line) {
    if line.strip_prefix("jam at unloader: take ")?.strip_suffix(" out of the good ones")
        is some(id) {
      expect @press.is_jammed()
      @rig.take_out(id)
    }

    @journal.push(line)
  }
}

fn Shift.type_line(edit self, line: Str) {
  expect console.obey(edit @press, line, at(@elapsed)) == []
}

// Returns the garment of each line that begins with the word.
fn Shift.garments(self, word: Str) -> List<Text> {
  @journal
    .filter(line => line.starts_with(word))
    .map(line => { copy line.words().list()[1].trim_suffix(":") })
}

fn Shift.loaded(self) -> List<Text> {
  @journal.filter_map(
    line => some(Text(try line.strip_prefix("done ")?.strip_suffix(" at loader")))
  )
}

// What a shift has besides the machines' trouble. With laps, the operator also tears some shirts as
// they pass the loader or the unloader.
table Routine       | has_laps: Bool | cancels: Bool | tears_leaving: Bool {
  one_lap           | false          | false         | false
  laps              | true           | false         | false
  laps_and_cancels  | true           | true          | false
  one_lap_and_tears | false          | false         | true
  laps_and_tears    | true           | false         | true
}

// The rig checks each order as it arrives, and this checks how the shift ends.
fn work_shift(routine: Routine, seed: Int, stops: Bool = false) -> Shift {
  var rng = random.new(seed), shift = Shift { press: Press.new(small_layout()), rig: Rig.new() }
  ids = shift.queue_shirts(edit rng, routine)
  calm = 3 + rng.below(60)
  stop_at = tick * rng.below(600)
  while shift.press.ending(has_operator: false) is not some(:finished) {
    expect shift.elapsed < 10m  // The trouble ends after 3m, so the press is stuck.
    if shift.elapsed < 3m and rng.below(calm) == 0 { shift.cause_any_trouble(edit rng) }
    if stops and shift.elapsed == stop_at { shift.type_line("stop") }
    shift.play_operator(edit rng, routine, ids)
    shift.advance()
  }

  shift.journal.append(shift.press.leftovers().map(console.notice_line))
  shift.expect_accounted_for(ids)
  expect stops or shift.garments("unstarted").is_empty()
  expect routine.cancels or shift.garments("canceled").is_empty()
  shift
}

// Returns their ids, in the queue's order.
fn Shift.queue_shirts(edit self, edit rng: random.Rng, routine: Routine) -> List<Text> {
  jobs = if routine.has_laps {
    List.filled_by(8, _ => all_jobs[rng.below(all_jobs.size)])
  } else {
    List.filled_by(8, n => if n % 3 == 2 { "plain" } else { "logo" })
  }

  ids = List.filled_by(8, n => "{jobs[n]}{n}")
  for n, id in ids { @type_line("add {id} {jobs[n]}") }
  ids
}

fn Shift.cause_any_trouble(edit self, edit rng: random.Rng) {
  place = if rng.below(4) == 0 { rig.flash } else { rng.below(7) }  // It has the most rules.
  @cause(Trouble.all[rng.below(Trouble.all.size)], place, 1s * rng.below(45))
}

// Does what the operator does in one tick, which is usually nothing.
fn Shift.play_operator(edit self, edit rng: random.Rng, routine: Routine, ids: [Text]) {
  if @press.is_jammed() and rng.below(50) == 0 {
    if routine.has_laps {
      if rng.below(6) == 0 { @tear_shirt(rig.loader) }

      // A halted turn is rare, and has the most rules.
      if @rig.is_between_stops or rng.below(6) == 0 { @tear_shirt(rig.unloader) }
    }

    @attend_to_jam(pushes: rng.below(2) == 0)
  }

  if routine.tears_leaving and @press.is_jammed() and rng.below(10) == 0 { @tear_leaving_shirt() }

  // The garment at the loader has the most rules, and a load is seldom in doubt.
  odds = if @press.machine(rig.loader).is_in_doubt() { 5 } else { 100 }
  if routine.cancels and rng.below(odds) == 0 {
    id: Text = if rng.below(2) == 0 and @press.posts[rig.loader].garment is some(garment) {
      garment.id
    } else {
      ids[rng.below(ids.size)]
    }

    @cancel(id)
  }
}

// The journal matches what the rig really did, and each garment has ended in just one way.
fn Shift.expect_accounted_for(self, ids: [Text]) {
  (good, rejects) = (@rig.good, @rig.rejects)
  expect @rig.is_empty() and @journal.count(line => line == "turned") == @rig.step
  expect @garments("finished") == good and @garments("rejected") == rejects
  (canceled, unstarted) = (@garments("canceled"), @garments("unstarted"))
  expect (good + rejects + canceled + unstarted).sorted() == ids.sorted()
  expect @loaded() + unstarted == ids.filter(id => not canceled.has(id))
}

test "whatever goes wrong, no order does harm, and every garment is accounted for" (
  seed: u32,
  stops: Bool,
) {
  _ = work_shift(:one_lap, seed, stops)
}

test "with jobs of several laps, no order does harm, and every garment is accounted for" (
  seed: u32,
  stops: Bool,
) {
  _ = work_shift(:laps, seed, stops)
}

test "a cancel at any time gets the right answer, and harms no other garment" (
  seed: u32,
  stops: Bool,
) {
  _ = work_shift(:laps_and_cancels, seed, stops)
}

test "no shirt that's torn at the unloader is left among the good ones" (seed: u32, stops: Bool) {
  _ = work_shift(:laps_and_tears, seed, stops)
}

type Tenths = Int where 0 <= it <= 100

test "however late the heater starts, every shirt can be finished" (lag: Tenths) {
  var shift = Shift { press: Press.new(small_layout()), rig: Rig.new() }
  shift.rig.start_late(rig.flash, tick * lag)
  for job in all_jobs { shift.type_line("add {job}1 {job}") }
  while shift.press.ending(has_operator: false) is not some(:finished) {
    expect shift.elapsed < 10m
    if shift.press.is_jammed() {
      // README.md allows it half of the time from the flash to the limit.
      expect tick * lag >= 2s and shift.journal.last() == "jam at flash: it keeps failing"
      shift.rig.dry_by_hand()
      shift.type_line("found flash done")
      shift.type_line("clear")
    }

    shift.advance()
  }

  expect shift.rig.good.size == all_jobs.size and shift.garments("finished") == shift.rig.good
}

// Returns the lines of that many shifts, so that a test can see what the random choices reach.
fn journals(routine: Routine, count: Size) -> List<Text> {
  List.filled_by(count, seed => work_shift(routine, seed).journal).join([])
}

test "the random tears come too late for the unloader, and just in time" {
  lines = journals(:one_lap_and_tears, 50)
  taken_out = lines.count(line => line.ends_with("out of the good ones"))
  expect 0 < taken_out < lines.count(line => line == "torn with an order to unload")
}

test "the random cancels get every answer" {
  journal = journals(:laps_and_cancels, 200).join("\n")
  for text in [
    "left the press empty",
    "left an arm empty",
    "isn't queued",
    "is already aboard",
    "refused: the loader hasn't reported",
    "refused: look at its work",
  ] {
    expect journal.contains(text)
  }
}

test "the random trouble reaches garments that are going round" {
  journal = journals(:laps, 200).join("\n")
  for text in [
    "3 of 3",
    "torn at loader",
    "torn at unloader at a stop",
    "torn at unloader in mid-turn",
  ] {
    expect journal.contains(text)
  }
}

test "the random trouble reaches every kind of jam and damage" {
  journal = journals(:one_lap, 200).join("\n")
  for text in [
    "stuck", "doesn't answer", "keeps failing", "half printed", "overheated", "said so", "by hand",
  ] {
    expect journal.contains(text)
  }

  for name in ["loader", "white", "flash", "unloader", "drive"] {
    expect journal.contains("found {name}")
  }
}
