// The whole press: the queue, the posts and the drive. It uses no ports. Its caller tells it what
// has happened, and then asks it for orders and notices.
//
// A machine is known by its place: each station's is its post's index, and the drive's comes next.
part press/commands, press/moving, press/specs

import ./garment { Garment, has_arrived, has_come_round, is_after_work }
import ./layout { Job, Layout, Name, Patience, drive_name }
import ./machine {
  Event, Fault, Machine, has_been_chased, has_been_given, has_heard, has_no_new_order,
  has_same_wait,
}
import ./notice { Notice, Refusal }
import ./orders { Finding, Order, Reminder, Report, Task }
import ./post { Post, has_taken_report }

pub type Press {
  pub readonly posts: List<Post>,
  pub readonly drive: Machine,
  pub readonly queue: Deque<Garment> = Deque(),
  pub readonly is_stopping: Bool = false,
  pub readonly patience: Patience,
  jobs: Map<Name, Frozen<Job>>,
  ids: Set<Name> = Set(),  // of the garments that are queued or aboard
  notices: List<Notice> = [],
  // When a lost connection first held the press up, unless it has gone on or been emptied since.
  held_since: MonotonicTime? = none,
  is_between_stops: Bool = false,  // The drive has reported `partial` on this step's turn.
} where posts.size >= 2
  claim @posts[0].station.kind is :load
  claim @posts[@posts.size - 1].station.kind is :unload
  claim every at in 1..@posts.size { @posts[at].station.kind is not :load }
  claim every at in 0..@posts.size - 1 { @posts[at].station.kind is not :unload }
  claim @drive.task is none | some(:check | :turn)

  claim every garment in @queue { garment.lap_number == 1 }

  // No good garment has gone past a station of its lap without that station's work.
  claim every at, post in @posts {
    if post.garment is some(garment) {
      every passed in 0..at { not garment.has_missed(@posts[passed].station) }
    }
  }

  // No station is working while the carousel may be off its stop. Nor has any work left,
  // unless the operator has since spoiled the garment that's passing the unloader.
  claim if @may_be_off_stop() {
    every post in @posts { post.may_be_left() }
  }

  // For all of that time, every station's heat is suspect, and no answer that's due can end that.
  claim if @may_be_off_stop() {
    every post in @posts {
      post.turns.may_have_turned
        and (post.machine.task is none or post.turns.was_ordered_between_stops)
    }
  }

  // A station that has spoiled its limit of garments in a row is jammed, and has no order.
  claim every post in @posts {
    post.spoiled_in_a_row < @patience.spoil_limit
      or (post.spoiled_in_a_row == @patience.spoil_limit
        and post.machine.fault is not none
        and post.machine.task is none)
  }

  // An empty carousel doesn't turn.
  claim if @may_be_off_stop() {
    any post in @posts { post.garment is not none }
  }

  claim every pub method except [report, record_finding] {
    @is_between_stops == old @is_between_stops
  }

  claim every method except [clear_jam] {
    if old @is_jammed() { @is_jammed() }
  }

  claim every method except [stop] { @is_stopping == old @is_stopping }

  // Only a station's own report makes it clear.
  claim every method except [report] {
    @posts.size == old @posts.size and every at in 0..@posts.size {
      if @posts[at].machine.standing is :clear { old @posts[at].machine.standing is :clear }
    }
  }

  // The stations never change, and only `next_order` gives an order or takes a number.
  claim every method {
    every at in 0..@posts.size { @posts[at].station == old @posts[at].station }
  }
  claim every method except [next_order] {
    has_no_new_order(old @drive, @drive) and every at in 0..@posts.size {
      has_no_new_order(old @posts[at].machine, @posts[at].machine)
    }
  }

  claim every pub method except [next_order, report, notify, tick, clear_jam, record_finding] {
    every place in 0..=@drive_place() { has_same_wait((old self).machine(place), @machine(place)) }
  }

  // Timeouts, jams, lost connections and stops do nothing to a garment. Each of the exceptions says
  // just what it does.
  claim every pub method except [next_order, report, record_finding, spoil, cancel, leftovers] {
    are_untouched(old @posts, @posts)
  }

pub type Ending =
  | finished   // Nothing is aboard.
  | abandoned  // It's jammed, and nobody is there to clear it.

pub fn Press.new(layout: Layout) -> Press {
  claim result.posts.map(post => post.station) == layout.stations
  claim result.is_empty() and not result.is_jammed() and not result.is_stopping
  claim every post in result.posts { post.machine.needs_new_order() }

  Press {
    posts: layout.stations.map(station => Post.new(station)),
    drive: Machine.new(),
    patience: layout.patience,
    jobs: Map.of(layout.jobs, job => (job.name, Frozen.of(job))),
  }
}

// This is the last place, so `0..=@drive_place()` is every machine.
pub fn Press.drive_place(self) -> Size {
  claim result == @posts.size  // Other claims rely on this to leave out no machine.

  @posts.size
}

fn Press.is_drive(self, place: Int) -> Bool {
  claim result == (place == @posts.size)

  place == @drive_place()
}

pub fn Press.machine(self, place: Size) -> read Machine {
  if @is_drive(place) { @drive } else { @posts[place].machine }
}

pub fn Press.name(self, place: Size) -> Name {
  if @is_drive(place) { drive_name } else { @posts[place].station.name }
}

pub fn Press.is_empty(self) -> Bool {
  claim result == every post in @posts { post.garment is none }

  @posts.all(post => post.garment is none)
}

pub fn Press.is_jammed(self) -> Bool {
  claim result == any place in 0..=@drive_place() { @machine(place).fault is not none }

  @drive.fault is not none or @posts.any(post => post.machine.fault is not none)
}

pub fn Press.take_notices(edit self) -> List<Notice> { replace(edit @notices, []) }

// Returns an order and the place of the machine that it's for. Call it until it returns none, and
// every station that has something to do is working at once.
pub fn Press.next_order(edit self, now: MonotonicTime) -> (Size, Order)? {
  // The carousel never turns until every station has confirmed that it's clear.
  claim if result is some((_, order)) and order.task is :turn {
    every post in @posts { post.machine.standing is :clear and @has_nothing_to_do(post) }
  }

  claim if old @is_jammed() { result is none }
  claim if @is_stopping and result is some((_, order)) { order.task is not :load(_) }

  // The order is recorded at the machine that it's for, and at no other.
  claim if result is some((place, order)) {
    place <= @drive_place() and has_been_given(order, (old self).machine(place), @machine(place))
  }

  claim every place in 0..=@drive_place() {
    result?.0 == place
      or (has_no_new_order((old self).machine(place), @machine(place))
        and has_same_wait((old self).machine(place), @machine(place)))
  }

  // A station is only ordered to do the work that its garment is owed.
  claim if result is some((place, order)) and order.task is not :check {
    if @is_drive(place) { order.task is :turn } else { @posts[place].is_owed(order.task) }
  }

  // A check only takes the place of work or a turn if the machine is suspect, or has been at rest.
  claim if result is some((place, order)) and order.task is :check {
    (not @is_drive(place) and @has_nothing_to_do(@posts[place]))
      or (old self).machine(place).standing is :suspect
      or old @is_empty()
  }

  // And then it always does, since the machine may have restarted, and work could end in doubt.
  claim if result is some((place, order)) and order.task is not :check {
    (old self).machine(place).standing is not :suspect and not old @is_empty()
  }

  claim if old @is_empty() and not @is_empty() {
    every place in 0..=@drive_place() { result?.0 == place or @machine(place).standing is :suspect }
  }

  claim if result is some((place, order)) {
    @machine(place).wait is some(wait)
      and wait.timeouts == 0
      and not wait.is_unheard
      and wait.deadline
        == now + time_to_report(order.task, @posts.get(place)?.garment, @patience.timeout)
  }

  // A heater's halt is due before the garment is ruined. A layout refuses a job with no margin.
  claim if result is some((place, order))
      and order.task is :flash(_, _)
      and @posts[place].garment is some(garment)
      and garment.lap().flash_ms < garment.job.heat_limit_ms {
    @machine(place).wait is some(wait)
      and wait.deadline <= now + (Duration.from_ms(garment.job.heat_limit_ms) - garment.heat)
  }

  // Nothing is loaded onto an arm whose garment has been loaded already, or has come round.
  claim if result is some((place, order)) and order.task is :load(_) {
    place == 0
      and @posts[0].garment is some(garment)
      and not garment.is_done
      and garment.lap_number == 1
  }

  // A garment only goes to the good ones on its last lap, and with all of that lap's work done.
  claim if result is some((place, order)) and order.task is :unload(_) {
    @posts[place].garment is some(garment)
      and garment.lap_number == garment.job.laps.size
      and every post in @posts[..@posts.size - 1] { not garment.has_missed(post.station) }
  }

  // All the stations work at once: the orders go on until each has one, or has nothing left to do.
  claim if result is none
      and not @is_empty()
      and not @is_jammed()
      and @drive.task is not some(:turn) {
    every post in @posts {
      post.machine.wait is not none
        or (post.machine.standing is :clear and @has_nothing_to_do(post))
    }
  }

  // No garment moves, except between the queue and the loader, before it has been loaded.
  claim are_untouched_except(0, old @posts, @posts)
  claim identical(@posts[0].garment, old @posts[0].garment)
    or (old @is_empty() and has_taken_next(old self, self))
    or (@is_stopping and is_withdrawn(old @posts[0], @posts[0]))

  // The press never stalls: with a garment aboard, it's jammed or it has a deadline for a report.
  claim if result is none and not @is_empty() and not @is_jammed() {
    @drive.wait is not none or any post in @posts { post.machine.wait is not none }
  }

  if @is_stopping {
    @withdraw_unloaded()
  } else if @is_empty() and not @queue.is_empty() {
    @end_rest(now)
  }

  if @is_empty() or @is_jammed() or @drive.task is some(:turn) { return none }

  if @posts.find_where(post => post.needs_order(@is_between_stops)) is some(place) {
    order = @posts[place].next_order(now, @patience.timeout, @is_between_stops)
    prove @posts[place].machine.wait is some(wait)
      and wait.deadline
        == now + time_to_report(order.task, @posts[place].garment, @patience.timeout)
    if order.task is not :check { @held_since = none }
    return (place, order)
  }

  if @drive.task is not none { return none }
  deadline = now + @patience.timeout
  if @drive.standing is :suspect { return (@drive_place(), @drive.give(:check, deadline)) }
  if not @posts.all(post => post.is_ready(@is_between_stops)) { return none }
  @held_since = none
  @expect_turn()
  (@drive_place(), @drive.give(:turn, deadline))
}

pub fn Press.report(edit self, place: Size, report: Report) {
  require place <= @drive_place()

  // A report that's late or repeated changes nothing at all.
  claim if not (old self).machine(place).awaits(report.number) { identical(self, old self) }
  claim every at in 0..@posts.size {
    if @posts[at].machine.standing is :clear and old @posts[at].machine.standing is not :clear {
      at == place and report.outcome is :done and not old @posts[at].machine.needs_new_order()
    }
  }

  // The garments move exactly when the drive says that its turn is done. A station's report is only
  // about the garment in front of it.
  spec is_on_turn = (old self).is_drive(place)
    and old @drive.task is some(:turn)
    and (old @drive).awaits(report.number)
  claim if is_on_turn and report.outcome is :done {
    has_turned(old @posts, @posts) and has_taken_next(old self, self) and @drive.task is none
  } else {
    are_untouched_except(place, old @posts, @posts)
  }

  claim @is_between_stops
    == if is_on_turn and report.outcome is :done | :partial {
      report.outcome is :partial
    } else {
      old @is_between_stops
    }

  claim every other in 0..=@drive_place() {
    other == place or has_same_wait((old self).machine(other), @machine(other))
  }

  claim if not @is_drive(place) { has_taken_report(old @posts[place], @posts[place], report) }
  claim (is_on_turn and report.outcome is :done)
    or has_heard(report, (old self).machine(place), @machine(place))

  // If the unloader has put a spoiled garment with the good ones, the operator is called.
  claim if not @is_drive(place) and (old @posts)[place].has_misplaced(report) { @is_jammed() }

  // A new fault is announced, even at a machine that had one already.
  claim if @machine(place).fault is some(raised) and (old self).machine(place).fault != raised {
    @notices.last() == :jam(@name(place), raised)
  }

  fault = @machine(place).fault
  if not @is_drive(place) {
    if @posts[place].report(report, @patience) is some(notice) { @announce(notice) }
  } else if @drive.report(report, @patience) is some(:turn) {
    if report.outcome is :partial { @is_between_stops = true }
    if report.outcome is :done { @complete_turn() }
  }

  @announce_fault(place, fault)
}

// A station that jams stops a turn. The other stations finish the work that they have, since to
// stop them would spoil more garments.
pub fn Press.notify(edit self, place: Size, event: Event, now: MonotonicTime) {
  require place <= @drive_place()
  proved require event is not :jam_cleared  // That's for `clear_jam`, which tells every machine.
  claim if event is :jammed { @is_jammed() }

  // A jam halts a turn, and the jammed station's own heater.
  claim if event is :jammed {
    every at in 0..=@drive_place() {
      if (at == place or @is_drive(at))
          and @machine(at).task is some(:flash(_, _) | :turn)
          and @machine(at).wait is not none
          and not (old self).machine(at).is_halted() {
        @machine(at).reminder == :halt(@machine(at).last_number)
      }
    }
  }

  claim if event is :jammed | :disconnected { @machine(place).standing is :suspect }

  // A lost connection never jams an empty press, or one that's getting on with its work.
  spec is_at_work = old @drive.task is some(:turn) or any post in old @posts { post.is_working() }
  claim if event is :disconnected and (is_at_work or old @is_empty()) {
    @is_jammed() == old @is_jammed()
  }

  // On a new connection it's asked again, or halted again.
  claim if event is :connected and @machine(place).wait is not none {
    @machine(place).is_reminded()
  }

  claim every at in 0..=@drive_place() {
    if event is not :time_passed {
      has_same_wait((old self).machine(at), @machine(at))
    } else if at == place {
      has_been_chased((old self).machine(at), @machine(at), now, @patience)
    } else {
      identical(@machine(at), (old self).machine(at))
    }
  }

  fault = @machine(place).fault
  if @is_drive(place) {
    @drive.notify(event, now, @patience)
  } else {
    @posts[place].notify(event, now, @patience)
    if event is :jammed { @drive.notify(:other_jammed, now, @patience) }
  }

  if event is :disconnected and @is_only_checking() { @limit_holdup(place, now) }
  @announce_fault(place, fault)
}

// Whether the press would go on, if only its machines had confirmed that they're clear.
fn Press.is_only_checking(self) -> Bool {
  not @is_empty()
    and not @is_jammed()
    and @drive.task is not some(:turn)
    and not @posts.any(post => post.is_working())
}

// A machine can answer every check, and lose each confirmation with its connection. That may hold
// the press up only for as long as silence may.
fn Press.limit_holdup(edit self, place: Size, now: MonotonicTime) {
  require place <= @drive_place()

  since = @held_since else now
  @held_since = since
  if now - since < @patience.timeout * (@patience.retries + 1) { return }
  if @is_drive(place) { @drive.raise(:dropping) } else { @posts[place].raise(:dropping) }
}

// Acts on the deadlines that have passed.
pub fn Press.tick(edit self, now: MonotonicTime) {
  claim if old @is_empty() {
    @is_jammed() == old @is_jammed() and every place in 0..=@drive_place() {
      if @machine(place).wait is some(wait) { now < wait.deadline }
    }
  } else {
    every place in 0..=@drive_place() {
      has_been_chased((old self).machine(place), @machine(place), now, @patience)
    }
  }

  // An empty press doesn't call the operator, so its machines can be switched off.
  if @is_empty() {
    for edit post in @posts { post.drop_late_check(now) }
    @drive.drop_late_check(now)

    // The loop is over posts, and the claim is about places.
    prove every post in @posts {
      if post.machine.wait is some(wait) { now < wait.deadline }
    }

    return
  }

  for place in 0..=@drive_place() {
    invariant every at in 0..=@drive_place() {
      if at < place {
        has_been_chased((old self).machine(at), @machine(at), now, @patience)
      } else {
        identical(@machine(at), (old self).machine(at))
      }
    }

    @notify(place, :time_passed, now)
  }
}

pub fn Press.next_deadline(self) -> MonotonicTime? {
  claim every place in 0..=@drive_place() {
    if @machine(place).wait is some(wait) { result is some(next) and next <= wait.deadline }
  }

  var deadlines = @posts.filter_map(post => post.machine.wait?.deadline)
  if @drive.wait is some(wait) { deadlines.push(wait.deadline) }
  deadlines.min()
}

pub fn Press.take_reminder(edit self, place: Size) -> Reminder? {
  require place <= @drive_place()
  claim result == (old self).machine(place).reminder
  claim every other in 0..=@drive_place() {
    other == place or identical(@machine(other), (old self).machine(other))
  }

  if @is_drive(place) { @drive.take_reminder() } else { @posts[place].take_reminder() }
}

// Returns none while the press should keep running. Ask once `next_order` has returned none.
pub fn Press.ending(self, has_operator: Bool) -> Ending? {
  // A run only leaves a garment aboard at a jam that nobody can clear.
  claim if result is some(:finished) {
    @is_empty() and (@is_stopping or (not has_operator and @queue.is_empty()))
  }

  claim if result is some(:abandoned) { @is_jammed() and not has_operator }
  claim if @is_stopping and @is_empty() { result is some(:finished) }

  if @is_empty() and (@is_stopping or (not has_operator and @queue.is_empty())) { return :finished }
  may_hear_more =
    @drive.may_yet_report(@patience) or @posts.any(post => post.machine.may_yet_report(@patience))
  if @is_jammed() and not has_operator and not may_hear_more { :abandoned } else { none }
}

// Call this when the run is over. Returns a notice for each garment that hasn't left the press, in
// the queue's order.
pub fn Press.leftovers(edit self) -> List<Notice> {
  claim are_untouched_except(0, old @posts, @posts)
  claim identical(@posts[0].garment, old @posts[0].garment)
    or is_withdrawn(old @posts[0], @posts[0])

  @withdraw_unloaded()

  // The further a garment has come, the earlier it was loaded.
  furthest_first = @posts.sorted_by(post => post.garment?.lap_number else 0).reversed()
  aboard = furthest_first.filter_map(post => {
    some(Notice.stranded(try post.garment?.id, post.station.name))
  })

  aboard + @queue.map(garment => Notice.unstarted(garment.id, garment.job.name))
}

fn Press.announce_fault(edit self, place: Size, before: Fault?) {
  if @machine(place).fault is some(fault) and before != fault {
    @notices.push(:jam(@name(place), fault))
  }
}

fn Press.announce(edit self, take notice: Notice) {
  if notice is :finished(id) | :rejected(id, _) | :canceled(id) { @ids.swap_remove(id) }
  @notices.push(notice)
}
