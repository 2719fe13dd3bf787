// A post is a place on the carousel: a station, and the garment on the arm that's in front of it.
import ./garment { Garment, has_arrived, is_after_heat, is_after_work }
import ./layout { Patience, Station }
import ./machine { Event, Fault, Machine }
import ./notice { Notice, Refusal }
import ./orders { Finding, Order, Outcome, Reminder, Report, Task }
import ./turn_watch { TurnWatch }

pub type Post {
  pub readonly station: Station,
  pub readonly machine: Machine,
  pub readonly garment: Garment? = none,
  pub readonly spoiled_in_a_row: Int = 0,
  pub readonly turns: TurnWatch = TurnWatch.new(),
  // The print orders for this garment, less those that are known to have left it untouched.
  coats: ProofOnly<Int> = proof_only(0),
}
  // No garment gets this color twice in one stay.
  claim 0 <= @coats <= 1
  claim if @machine.task is some(:print(_)) { @coats == 1 }
  claim if @coats == 1 {
    @station.kind is :print and (@machine.task is some(:print(_)) or not @has_work())
  }

  claim if @is_working() { @garment is not none }
  claim if @is_working() and @station.kind is :print { @machine.task is some(:print(_)) }
  claim if @is_working() and @station.kind is :flash { @machine.task is some(:flash(_, _)) }

  claim if @garment is some(garment) and garment.is_done { not garment.has_missed(@station) }

  // A garment stays at the unloader only while there's work to do on it, or it has laps left.
  claim if @station.kind is :unload and @garment is some(garment) { not garment.is_done }

  // The loader and the unloader do no work on a garment that's passing.
  claim if @is_working() and @station.kind is :load | :unload { @has_work() }

  // Nothing else touches a garment.
  claim every method except [report, record_finding, spoil, withdraw, cancel, exchange] {
    identical(@garment, old @garment)
  }

  claim every method except [report, notify, exchange] {
    @spoiled_in_a_row == old @spoiled_in_a_row
  }

  // Only the station's own report can say that its heat was off at this stop.
  claim every method except [report] {
    if old @turns.may_have_turned { @turns.may_have_turned }
  }

  // Only a garment on its last lap is on its way to the good ones.
  claim if @machine.task is some(:unload(_)) {
    @station.kind is :unload and @garment is some(garment) and not garment.has_laps_left()
  }

pub fn Post.new(take station: Station) -> Post { Post { station, machine: Machine.new() } }

fn Post.work(self) -> Task? { (try @garment).task_at(@station) }

pub fn Post.has_work(self) -> Bool {
  claim result == (@garment is some(garment) and garment.is_owed_work(@station))

  @work() is not none
}

// Its garment isn't known to be on the arm yet, though the load may have been ordered.
fn Post.needs_loading(self) -> Bool { @station.kind is :load and @has_work() }

pub spec fn Post.is_owed(self, task: Task) -> Bool {
  @has_work() and @garment is some(garment) and garment.is_right_task(task, @station.kind)
}

pub fn Post.is_working(self) -> Bool {
  claim result == (@machine.task is not (none | some(:check)))

  @machine.task is some(task) and task is not :check
}

// Its garment was good, and so passing the unloader, until the operator spoiled it.
pub spec fn Post.has_late_reject(self) -> Bool {
  @station.kind is :unload
    and @garment is some(garment)
    and garment.is_spoiled()
    and garment.has_laps_left()
}

pub spec fn Post.may_be_left(self) -> Bool {
  not @is_working() and (not @has_work() or @has_late_reject())
}

// Whether the carousel may turn, as far as this post is concerned. Between two stops, no work can
// be done, so none is waited for.
pub fn Post.is_ready(self, is_between_stops: Bool) -> Bool {
  @machine.standing is :clear and (is_between_stops or not @has_work())
}

pub fn Post.needs_order(self, is_between_stops: Bool) -> Bool {
  @machine.task is none and not @is_ready(is_between_stops)
}

// A suspect station has to pass a check first. Work that was sent to one that has restarted or is
// out of reach could end in doubt.
pub fn Post.next_order(
  edit self,
  now: MonotonicTime,
  timeout: Duration,
  is_between_stops: Bool,
) -> Order {
  proved require @machine.task is none
  claim @coats == old @coats + if result.task is :print(_) { 1 } else { 0 }
  claim result.task is :check or old @work() == result.task
  claim result.task is not :turn

  may_work = @machine.standing is not :suspect and not is_between_stops
  task = if may_work { @work() else :check } else { Task.check }
  deadline = now + @time_allowed(task, timeout)
  if task is :print(_) { @coats = proof_only(@coats + 1) }
  @turns.note_order(is_between_stops)
  @machine.give(task, deadline)
}

// Call this when a turn is ordered.
pub fn Post.expect_turn(edit self) { @turns.note_turn() }

fn Post.time_allowed(self, task: Task, timeout: Duration) -> Duration {
  match task {
    :flash(_, time) => {
      // A heater that runs on is halted halfway to the limit, while the garment is still good.
      garment = @garment else panic("a flash is for a garment")
      time + min(timeout, (garment.heat_limit() - garment.flash_time()) / 2)
    }
    :cool(_, time) => time + timeout
    :check | :load(_) | :print(_) | :unload(_) | :reject(_) | :turn => timeout
  }
}

pub fn Post.report(edit self, report: Report, patience: Patience) -> Notice? {
  claim if not (old @machine).awaits(report.number) { result is none and identical(self, old self) }
  claim if report.outcome is not :untouched { @coats == old @coats }

  claim has_taken_report(old self, self, report)
  claim if (old self).has_misplaced(report) and old @garment is some(garment) {
    @machine.fault == :misplaced(garment.id)
  }

  // Each garment that its report spoils is counted.
  claim @spoiled_in_a_row
    == old @spoiled_in_a_row
      + if old @garment?.damage is none and @garment?.damage is not none { 1 } else { 0 }

  // A turn is only forgotten at a `done` or a `partial`, on an order that was given at a stop.
  claim if old @turns.may_have_turned and not @turns.may_have_turned {
    (old @machine).awaits(report.number)
      and report.outcome is :done | :partial
      and not @turns.was_ordered_between_stops
  }

  task = try @machine.report(report, patience)
  notice = if task is :check {
    record_heat(edit @garment, @station, report.heat)
  } else {
    record_work(edit @garment, edit @coats, @station, report.outcome, report.heat)
  }

  if notice is some(:spoiled(_, _)) { @spoiled_in_a_row += 1 }
  if @find_fault(task, report.heat, notice, patience) is some(fault) { @machine.raise(fault) }
  @turns.note_report(report.outcome)  // This comes last, as the report's heat is from before it.
  notice
}

// Returns the one fault that's shown by what a report did to the garment. The first that applies
// wins. If the machine has a fault already, even from this report, `Machine.raise` chooses.
fn Post.find_fault(
  self,
  task: Task,
  heat: Duration,
  notice: Notice?,
  patience: Patience,
) -> Fault? {
  // The operator spoiled it once the order had been given.
  if task is :unload(_) and notice is some(:rejected(id, _)) { return :misplaced(id) }

  if task is :check and @station.kind is :flash and heat > 0s {
    if @turns.may_have_turned { return :heated_in_turn(heat) }
    if @garment is some(garment) and not garment.is_spoiled() and not garment.has_heat_limit() {
      return :heated(garment.id, heat)
    }
  }

  is_at_limit = @spoiled_in_a_row >= patience.spoil_limit
  if notice is some(:spoiled(_, _)) and is_at_limit { :spoiling } else { none }
}

// Takes in how the station's work ended, by its report or the operator's finding.
fn record_work(
  edit arm: Garment?,
  edit coats: ProofOnly<Int>,
  station: Station,
  outcome: Outcome,
  heat: Duration,
) -> Notice? {
  require heat >= 0s
  proved require coats >= 0

  // A garment that leaves is announced, and as finished only if it isn't spoiled.
  claim if arm is none {
    old arm is some(left) and match left.damage {
      some(damage) => result == :rejected(left.id, damage)
      none => result == :finished(left.id)
    }
  } else {
    result is not some(:finished(_) | :rejected(_, _))
  }

  if station.kind is :print and outcome is :untouched { coats = proof_only(coats - 1) }
  edit garment = arm else panic("work is only ordered for a garment")
  was_spoiled = garment.is_spoiled()
  garment.record(station, outcome, heat)
  id = garment.id
  if not was_spoiled and garment.damage is some(damage) { return :spoiled(id, damage) }
  if not garment.is_done { return none }
  if station.kind is not :unload { return :worked(id, station.name) }

  notice: Notice = if garment.damage is some(damage) {
    :rejected(id, damage)
  } else {
    :finished(id)
  }

  arm = none
  notice
}

// Takes in the answer to a check, where a flash station gives any heat that it had no order for.
fn record_heat(edit arm: Garment?, station: Station, heat: Duration) -> Notice? {
  require heat >= 0s

  if station.kind is not :flash { return none }
  edit garment = arm else return none
  (was_spoiled, was_done) = (garment.is_spoiled(), garment.is_done)
  garment.absorb(station, heat)
  if garment.damage is some(damage) {
    return if was_spoiled { none } else { :spoiled(garment.id, damage) }
  }

  if garment.is_done and not was_done { :worked(garment.id, station.name) } else { none }
}

// A report only does something to the garment if it says how the station's present work ended, or
// is a flash station's answer to its present check. So all reported heat counts, and counts once.
pub spec fn has_taken_report(before: Post, after: Post, report: Report) -> Bool {
  if before.is_working()
      and before.machine.awaits(report.number)
      and report.outcome is not :unknown {
    is_after_work(before.garment, after.garment, before.station.kind, report.outcome, report.heat)
  } else if before.is_checking_heat() and before.machine.awaits(report.number) {
    is_after_heat(before.garment, after.garment, before.station, report.heat)
      and if before.turns.may_have_turned and report.heat > 0s {
        after.machine.fault == :heated_in_turn(report.heat)
      } else {
        after.has_asked_about(report.heat)
      }
  } else {
    identical(after.garment, before.garment)
  }
}

// Whether the report says that a spoiled garment has gone to the good ones.
pub spec fn Post.has_misplaced(self, report: Report) -> Bool {
  @machine.task is some(:unload(_))
    and @machine.awaits(report.number)
    and report.outcome is :done
    and @garment?.damage is not none
}

spec fn Post.is_checking_heat(self) -> Bool {
  @station.kind is :flash and @machine.task is some(:check)
}

// Heat on a good garment whose job has no limit is put to the operator, whatever else is wrong.
spec fn Post.has_asked_about(self, heat: Duration) -> Bool {
  garment = @garment else return true
  if heat > 0s and garment.damage is none and garment.job.heat_limit_ms == 0 {
    @machine.fault == :heated(garment.id, heat)
  }
}

// The station keeps failing, and its garment is still owed the flash.
pub spec fn Post.has_given_up_flash(self) -> Bool {
  @station.kind is :flash
    and @machine.fault is some(:failing)
    and @machine.task is none
    and @garment is some(garment)
    and garment.is_owed_work(@station)
}

pub fn Post.accepts(self, finding: Finding) -> Bool {
  @machine.is_in_doubt() or (finding is :done and @may_dry_by_hand())
}

fn Post.may_dry_by_hand(self) -> Bool {
  @machine.fault is some(:failing) and @machine.task is none and @work() is some(:flash(_, _))
}

// The operator's finding stands in for the report that was in doubt, or for a flash that the
// station couldn't give.
pub fn Post.record_finding(edit self, finding: Finding) -> Notice? {
  claim if finding is not :untouched { @coats == old @coats }
  claim if old @machine.is_in_doubt() or (finding is :done and old @has_given_up_flash()) {
    is_after_work(old @garment, @garment, @station.kind, finding.outcome, 0s)
  } else {
    identical(self, old self)
  }

  if not @accepts(finding) { return none }
  _ = @machine.end_doubt()  // A flash that's dried by hand has none to end.
  record_work(edit @garment, edit @coats, @station, finding.outcome, 0s)
}

// The operator can reject any garment that they're asked to look at, and any other that's on its
// arm.
pub spec fn Post.may_be_spoiled(self) -> Bool {
  @machine.is_in_doubt()
    or @station.kind is not :load
    or (@garment is some(garment) and (garment.is_done or garment.lap_number > 1))
}

// The operator has seen that the garment is ruined.
pub fn Post.spoil(edit self) {
  claim succeeds == old @may_be_spoiled()

  may_be_aboard = not @needs_loading() or @machine.is_in_doubt()
  edit garment = @garment else panic("the caller found the garment here")
  if not may_be_aboard { fail Refusal.not_aboard(garment.id) }
  garment.spoil(:seen_by_operator)
}

pub fn Post.notify(edit self, event: Event, now: MonotonicTime, patience: Patience) {
  claim @spoiled_in_a_row == if event is :jam_cleared { 0 } else { old @spoiled_in_a_row }

  if event is :jam_cleared { @spoiled_in_a_row = 0 }
  @machine.notify(event, now, patience)
}

pub fn Post.raise(edit self, fault: Fault) { @machine.raise(fault) }

pub fn Post.drop_late_check(edit self, now: MonotonicTime) { @machine.drop_late_check(now) }

pub fn Post.take_reminder(edit self) -> Reminder? { @machine.take_reminder() }

// Returns the garment if it's still waiting to be loaded.
pub fn Post.withdraw(edit self) -> Garment? {
  if @needs_loading() and not @is_working() { @garment.take() } else { none }
}

// Gives up a garment that's waiting to be loaded. A load can't be called back, so once one is
// ordered, the arm can't be taken for empty until it's known to be untouched.
pub fn Post.cancel(edit self) {
  id = @garment?.id else panic("the caller found the garment here")
  if not @needs_loading() { fail Refusal.already_aboard(id) }
  if @machine.is_in_doubt() { fail Refusal.needs_inspection(@station.name) }
  if @is_working() { fail Refusal.being_loaded(id) }
  @garment = none
}

// Begins a step with the garment that the carousel has brought, and returns the one that it took.
pub fn Post.exchange(edit self, take arriving: Garment?) -> Garment? {
  proved require not @is_working()
  claim @machine.needs_new_order()
  claim has_arrived(old arriving, @garment) and identical(result, old @garment)
  claim @spoiled_in_a_row
    == if result is some(left) and left.is_done and left.damage is none {
      0
    } else {
      old @spoiled_in_a_row
    }

  // Good work only ends a run of spoiled garments now, since a check could still have told of heat.
  if @garment is some(garment) and garment.is_done and not garment.is_spoiled() {
    @spoiled_in_a_row = 0
  }

  leaving = replace(edit @garment, arriving.map(garment => garment.moved_on()))
  @coats = proof_only(0)
  @machine.begin_step()
  leaving
}
