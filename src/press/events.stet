// What the press makes of reports, jams, lost connections and missed deadlines.
part of press

pub fn Press.report(edit self, place: Size, report: Report) {
  require place <= @drive_place()

  // A report that's late or repeated changes nothing at all.
  claim if not (old self).machine(place).awaits(report.number) { identical(self, old self) }
  claim every at in 0..@posts.size {
    if @posts[at].machine.standing is :clear and old @posts[at].machine.standing is not :clear {
      at == place and report.outcome is :done and not old @posts[at].machine.needs_new_order()
    }
  }

  // The garments move exactly when the drive says that its turn is done. A station's report is only
  // about the garment in front of it.
  spec is_on_turn = (old self).is_drive(place)
    and old @drive.task is some(:turn)
    and (old @drive).awaits(report.number)
  claim if is_on_turn and report.outcome is :done {
    has_turned(old @posts, @posts) and has_taken_next(old self, self) and @drive.task is none
  } else {
    are_untouched_except(place, old @posts, @posts)
  }

  claim @is_between_stops
    == if is_on_turn and report.outcome is :done | :partial {
      report.outcome is :partial
    } else {
      old @is_between_stops
    }

  claim every other in 0..=@drive_place() {
    other == place or has_same_wait((old self).machine(other), @machine(other))
  }

  claim if not @is_drive(place) { has_taken_report(old @posts[place], @posts[place], report) }
  claim (is_on_turn and report.outcome is :done)
    or has_heard(report, (old self).machine(place), @machine(place))

  // If the unloader has put a spoiled garment with the good ones, the operator is called.
  claim if not @is_drive(place) and (old @posts)[place].has_misplaced(report) { @is_jammed() }

  // A new fault is announced, even at a machine that had one already.
  claim if @machine(place).fault is some(raised) and (old self).machine(place).fault != raised {
    @notices.last() == :jam(@name(place), raised)
  }

  fault = @machine(place).fault
  if not @is_drive(place) {
    if @posts[place].report(report, @patience) is some(notice) { @announce(notice) }
  } else if @drive.report(report, @patience) is some(:turn) {
    if report.outcome is :partial { @is_between_stops = true }
    if report.outcome is :done { @complete_turn() }
  }

  @announce_fault(place, fault)
}

// A station that jams stops a turn. The other stations finish the work that they have, since to
// stop them would spoil more garments.
pub fn Press.notify(edit self, place: Size, event: Event, now: MonotonicTime) {
  require place <= @drive_place()
  proved require event is not :jam_cleared  // That's for `clear_jam`, which tells every machine.
  claim if event is :jammed { @is_jammed() }

  // A jam halts a turn, and the jammed station's own heater.
  claim if event is :jammed {
    every at in 0..=@drive_place() {
      if (at == place or @is_drive(at))
          and @machine(at).task is some(:flash(_, _) | :turn)
          and @machine(at).wait is not none
          and not (old self).machine(at).is_halted() {
        @machine(at).reminder == :halt(@machine(at).last_number)
      }
    }
  }

  claim if event is :jammed | :disconnected { @machine(place).standing is :suspect }

  // A lost connection never jams an empty press, or one that's getting on with its work.
  spec is_at_work = old @drive.task is some(:turn) or any post in old @posts { post.is_working() }
  claim if event is :disconnected and (is_at_work or old @is_empty()) {
    @is_jammed() == old @is_jammed()
  }

  // On a new connection it's asked again, or halted again.
  claim if event is :connected and @machine(place).wait is not none {
    @machine(place).is_reminded()
  }

  claim every at in 0..=@drive_place() {
    if event is not :time_passed {
      has_same_wait((old self).machine(at), @machine(at))
    } else if at == place {
      has_been_chased((old self).machine(at), @machine(at), now, @patience)
    } else {
      identical(@machine(at), (old self).machine(at))
    }
  }

  fault = @machine(place).fault
  if @is_drive(place) {
    @drive.notify(event, now, @patience)
  } else {
    @posts[place].notify(event, now, @patience)
    if event is :jammed { @drive.notify(:other_jammed, now, @patience) }
  }

  if event is :disconnected and @is_only_checking() { @limit_holdup(place, now) }
  @announce_fault(place, fault)
}

// Whether the press would go on, if only its machines had confirmed that they're clear.
fn Press.is_only_checking(self) -> Bool {
  not @is_empty()
    and not @is_jammed()
    and @drive.task is not some(:turn)
    and not @posts.any(post => post.is_working())
}

// A machine can answer every check, and lose each confirmation with its connection. That may hold
// the press up only for as long as silence may.
fn Press.limit_holdup(edit self, place: Size, now: MonotonicTime) {
  require place <= @drive_place()

  since = @held_since else now
  @held_since = since
  if now - since < @patience.timeout * (@patience.retries + 1) { return }
  if @is_drive(place) { @drive.raise(:dropping) } else { @posts[place].raise(:dropping) }
}

// Acts on the deadlines that have passed.
pub fn Press.tick(edit self, now: MonotonicTime) {
  claim if old @is_empty() {
    @is_jammed() == old @is_jammed() and every place in 0..=@drive_place() {
      if @machine(place).wait is some(wait) { now < wait.deadline }
    }
  } else {
    every place in 0..=@drive_place() {
      has_been_chased((old self).machine(place), @machine(place), now, @patience)
    }
  }

  // An empty press doesn't call the operator, so its machines can be switched off.
  if @is_empty() {
    for edit post in @posts { post.drop_late_check(now) }
    @drive.drop_late_check(now)
    return
  }

  for place in 0..=@drive_place() {
    invariant every at in 0..=@drive_place() {
      if at < place {
        has_been_chased((old self).machine(at), @machine(at), now, @patience)
      } else {
        identical(@machine(at), (old self).machine(at))
      }
    }

    @notify(place, :time_passed, now)
  }
}

pub fn Press.next_deadline(self) -> MonotonicTime? {
  claim every place in 0..=@drive_place() {
    if @machine(place).wait is some(wait) { result is some(next) and next <= wait.deadline }
  }

  var deadlines = @posts.filter_map(post => post.machine.wait?.deadline)
  if @drive.wait is some(wait) { deadlines.push(wait.deadline) }
  deadlines.min()
}

pub fn Press.take_reminder(edit self, place: Size) -> Reminder? {
  require place <= @drive_place()
  claim result == (old self).machine(place).reminder
  claim every other in 0..=@drive_place() {
    other == place or identical(@machine(other), (old self).machine(other))
  }

  if @is_drive(place) { @drive.take_reminder() } else { @posts[place].take_reminder() }
}
