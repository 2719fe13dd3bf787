// What the controller knows about one machine: its order, whether it's clear, and what's wrong.
import ./layout { Name, Patience }
import ./orders { Order, Reminder, Report, Task, needs_inspection }

pub type Fault =
  | jammed                           // It said so.
  | silent                           // It hasn't answered its reminders.
  | failing                          // It has used up its retries.
  | dropping                         // Its connection never lasts until the press can go on.
  | in_doubt                         // Someone has to look at what it did.
  | spoiling                         // It has spoiled too many garments in a row.
  | heated(garment: Name, Duration)  // That garment's job has no limit to judge the heat by.
  | heated_in_turn(Duration)         // Nobody knows which garments got that heat.
  | misplaced(garment: Name)         // It has put that spoiled garment with the good ones.

// A machine shows one fault, which is its first, unless a later one replaces it. Those that do are
// the ones that tell the operator to look at a garment, which a `clear` alone would pass over.
table replaces_earlier(fault: Fault) -> Bool {
  :jammed or :silent or :failing or :dropping or :spoiling          => false
  :in_doubt or :heated(_, _) or :heated_in_turn(_) or :misplaced(_) => true
}

// Only a `done` report makes a machine clear, and only if nothing has made it suspect since that
// order was given.
pub type Standing = suspect | unconfirmed | clear

// What can happen to a machine, apart from an order or a report.
pub type Event =
  | time_passed
  | connected
  | disconnected
  | rested  // The press has been empty, so it may have been switched off and on unnoticed.
  | jammed
  | other_jammed
  | jam_cleared

pub data Wait {
  deadline: MonotonicTime,
  timeouts: Int = 0,
  is_unheard: Bool = false,  // It has missed a deadline, and said nothing since.
  is_halted: Bool = false,
}

pub type Machine {
  pub readonly last_number: Int = 0,
  // The task of the last order, until it's known how that ended.
  pub readonly task: Task? = none,
  // This is none once the machine has reported, even if the task is still in doubt.
  pub readonly wait: Wait? = none,
  pub readonly standing: Standing = :suspect,
  pub readonly fault: Fault? = none,
  failures: Int = 0,
  pub readonly reminder: Reminder? = none,
}
  claim if @wait is not none { @task is not none }
  claim if @standing is :clear { @task is none }

  // An order is never just forgotten: it has a deadline, or the operator has been called.
  claim if @task is not none { @wait is not none or @fault is not none }
  claim if @task is some(:check) { @wait is not none }

  // A reminder is about the order that's awaited. A print is never halted, and no work is ever
  // swapped for a check, whose `done` would pass for that work's.
  claim match @reminder {
    none | some(:redial) => true
    some(:ask(number)) => @awaits(number)
    some(:halt(number)) => @awaits(number) and @is_halted()
    some(:check(number)) => @awaits(number) and @task is some(:check)
  }
  claim if @is_halted() { @task is some(:flash(_, _) | :turn) }

  claim every method except [report] {
    if @standing is :clear { old @standing is :clear }
  }
  claim every method except [give] { has_no_new_order(old self, self) }

pub spec fn has_no_new_order(before: Machine, after: Machine) -> Bool {
  after.last_number == before.last_number
    and (after.task is none or after.task == before.task)
    and (if before.standing is :suspect { after.standing is :suspect })
    and if before.needs_new_order() { after.needs_new_order() }
}

// A machine has one order at a time, and no number is used twice.
pub spec fn has_been_given(order: Order, before: Machine, after: Machine) -> Bool {
  before.task is none
    and after.task == order.task
    and after.wait is not none
    and after.standing is :unconfirmed
    and after.last_number == order.number
    and order.number > before.last_number
}

// No report on any order that's been given so far can make it clear.
pub spec fn Machine.needs_new_order(self) -> Bool {
  @standing is :suspect or (@standing is :unconfirmed and @task is none)
}

pub spec fn Machine.is_halted(self) -> Bool { @wait is some(wait) and wait.is_halted }

// It's about to be sent a halt if its order is to be halted, and otherwise to be asked again.
pub spec fn Machine.is_reminded(self) -> Bool {
  if @is_halted() { @reminder is some(:halt(_)) } else { @reminder is some(:ask(_) | :check(_)) }
}

// A missed deadline brings a reminder and a new deadline, halts a heater or a turn, and calls the
// operator once the retries are used up. Before the deadline, nothing happens.
pub spec fn has_been_chased(
  before: Machine,
  after: Machine,
  now: MonotonicTime,
  patience: Patience,
) -> Bool {
  if before.wait is some(missed) and now >= missed.deadline {
    after.wait is some(next)
      and next.deadline == now + patience.timeout
      and next.timeouts == missed.timeouts + 1
      and next.is_halted == (before.task is some(:flash(_, _) | :turn))
      and (if missed.is_unheard { after.reminder is some(:redial) } else { after.is_reminded() })
      and (after.fault is not none)
        == (before.fault is not none or missed.timeouts >= patience.retries)
  } else {
    identical(after, before)
  }
}

// It's awaited just as before, so nothing has put off its halt or the call for the operator.
pub spec fn has_same_wait(before: Machine, after: Machine) -> Bool {
  after.task == before.task
    and after.wait?.deadline == before.wait?.deadline
    and after.wait?.timeouts == before.wait?.timeouts
    and if before.is_halted() { after.is_halted() }
}

pub fn Machine.new() -> Machine { Machine {} }

pub fn Machine.is_in_doubt(self) -> Bool { @task is not none and @wait is none }

pub fn Machine.awaits(self, number: Int) -> Bool { @wait is not none and number == @last_number }

// Whether a report may still come without the operator's help. That allows one timeout more than
// it takes to call the machine silent, so that its last halt has time to work.
pub fn Machine.may_yet_report(self, patience: Patience) -> Bool {
  @wait is some(wait) and wait.timeouts <= patience.retries + 1
}

pub fn Machine.give(edit self, take task: Task, deadline: MonotonicTime) -> Order {
  proved require @task is none

  claim has_been_given(result, old self, self) and result.task == old task

  @last_number += 1
  @task = task
  @wait = Wait { deadline }
  @standing = :unconfirmed
  @reminder = none
  Order { number: @last_number, task }
}

// Returns the task that the report has settled. That's none if the report is late or repeated, or
// leaves the task in doubt.
pub fn Machine.report(edit self, report: Report, patience: Patience) -> Task? {
  claim if report.number != old @last_number or old @wait is none {
    result is none and identical(self, old self)
  }

  claim has_heard(report, old self, self)

  // Each failed try is counted, and the operator is called just when the retries are used up.
  claim if result is not none {
    if report.outcome is :done {
      @failures == old @failures and @fault == old @fault
    } else {
      @failures == old @failures + 1
        and (@fault is not none) == (old @fault is not none or old @failures >= patience.retries)
    }
  }

  if not @awaits(report.number) { return none }
  task = @task else panic("a machine that's awaited has a task")
  is_in_doubt = needs_inspection(task, report.outcome)
  if is_in_doubt { @raise(:in_doubt) }
  @wait = none
  @reminder = none
  if report.outcome is not :done { @standing = :suspect }
  if is_in_doubt { return none }

  @task = none
  if @standing is :unconfirmed { @standing = :clear }
  if report.outcome is not :done {
    @failures += 1
    if @failures > patience.retries { @raise(:failing) }
  }

  task
}

// The awaited report ends the wait. It makes the machine clear exactly if it says `done`, and
// nothing has happened since the order. Where it can't say what's on the arm, nobody guesses.
pub spec fn has_heard(report: Report, before: Machine, after: Machine) -> Bool {
  if before.wait is none or report.number != before.last_number { return identical(after, before) }
  is_doubtful = match report.outcome {
    :done | :untouched => false
    :partial => before.task is some(:load(_) | :unload(_) | :reject(_))
    :unknown => before.task is not some(:check | :cool(_, _))
  }

  after.wait is none
    and (after.standing is :clear) == (report.outcome is :done and before.standing is :unconfirmed)
    and if is_doubtful {
      after.task == before.task and after.fault == :in_doubt
    } else {
      after.task is none
    }
}

// Call this when the operator has inspected the machine. Returns the task that was in doubt.
pub fn Machine.end_doubt(edit self) -> Task? {
  if not @is_in_doubt() { return none }
  @task.take()
}

pub fn Machine.notify(edit self, event: Event, now: MonotonicTime, patience: Patience) {
  // No event settles an order, and some take back a confirmation.
  claim @task == old @task and @last_number == old @last_number
  claim if event is :disconnected | :rested | :jammed | :jam_cleared { @standing is :suspect }

  match event {
    :time_passed => @tick(now, patience)
    :connected => @remind()  // The order or its report may have been lost with the old connection.
    :disconnected | :rested => { @standing = :suspect }
    :jammed => @jam()
    :other_jammed => if @task is some(:turn) { @halt() }
    :jam_cleared => @resume(now, patience)
  }
}

// Acts on a deadline that has passed.
fn Machine.tick(edit self, now: MonotonicTime, patience: Patience) {
  claim has_been_chased(old self, self, now, patience)

  wait = @wait else return
  if now < wait.deadline { return }
  @wait = Wait {
    deadline: now + patience.timeout,
    timeouts: wait.timeouts + 1,
    is_unheard: true,
    is_halted: @may_halt(),
  }

  if wait.is_unheard { @reminder = :redial } else { @remind() }
  if wait.timeouts >= patience.retries { @raise(:silent) }
}

// The machine says that it's jammed, which takes back any earlier word that it was clear.
fn Machine.jam(edit self) {
  @raise(:jammed)
  @standing = :suspect
  @halt()
  if edit @wait is some(wait) { wait.is_unheard = false }
}

fn Machine.halt(edit self) {
  if @may_halt() and edit @wait is some(wait) and not wait.is_halted {
    wait.is_halted = true
    @remind()
  }
}

// Gives up on an overdue check that's no longer needed, and on its connection, which may be dead.
pub fn Machine.drop_late_check(edit self, now: MonotonicTime) {
  wait = @wait else return
  if @task is not some(:check) or now < wait.deadline { return }
  @task = none
  @wait = none
  @reminder = :redial
  @standing = :suspect
}

pub fn Machine.begin_step(edit self) {
  @standing = if @standing is :clear { :unconfirmed } else { :suspect }
  @failures = 0
}

// The operator has cleared the jam.
fn Machine.resume(edit self, now: MonotonicTime, patience: Patience) {
  // A machine that has been heard from is asked again before it's redialed.
  claim @wait?.is_unheard == old @wait?.is_unheard

  if not @is_in_doubt() { @fault = none }
  @failures = 0
  @standing = :suspect
  if edit @wait is some(wait) and wait.timeouts > 0 {
    wait.timeouts = 0
    wait.deadline = now + patience.timeout
  }

  @remind()
}

fn Machine.remind(edit self) {
  wait = @wait else return
  @reminder = if @task is some(:check) {
    :check(@last_number)
  } else if wait.is_halted {
    :halt(@last_number)
  } else {
    :ask(@last_number)
  }
}

pub fn Machine.take_reminder(edit self) -> Reminder? { @reminder.take() }

fn Machine.may_halt(self) -> Bool { @task is some(task) and task.may_halt() }

pub fn Machine.raise(edit self, fault: Fault) {
  if @fault is none or replaces_earlier(fault) { @fault = fault }
}
