// Which order the press gives next.
part of press

// Returns an order and the place of the machine that it's for. Call it until it returns none, and
// every station that has something to do is working at once.
pub fn Press.next_order(edit self, now: MonotonicTime) -> (Size, Order)? {
  // The carousel never turns until every station has confirmed that it's clear.
  claim if result is some((_, order)) and order.task is :turn {
    every post in @posts { post.machine.standing is :clear and @has_nothing_to_do(post) }
  }

  claim @notices == old @notices  // So its caller has nothing to print.
  claim if old @is_jammed() { result is none }
  claim if @is_stopping and result is some((_, order)) { order.task is not :load(_) }

  // The order is recorded at the machine that it's for, and at no other.
  claim if result is some((place, order)) {
    place <= @drive_place() and has_been_given(order, (old self).machine(place), @machine(place))
  }

  claim every place in 0..=@drive_place() {
    result?.0 == place
      or (has_no_new_order((old self).machine(place), @machine(place))
        and has_same_wait((old self).machine(place), @machine(place)))
  }

  // A station is only ordered to do the work that its garment is owed.
  claim if result is some((place, order)) and order.task is not :check {
    if @is_drive(place) { order.task is :turn } else { @posts[place].is_owed(order.task) }
  }

  // A check only takes the place of work or a turn if the machine is suspect, or has been at rest.
  claim if result is some((place, order)) and order.task is :check {
    (not @is_drive(place) and @has_nothing_to_do(@posts[place]))
      or (old self).machine(place).standing is :suspect
      or old @is_empty()
  }

  // And then it always does, since the machine may have restarted, and work could end in doubt.
  claim if result is some((place, order)) and order.task is not :check {
    (old self).machine(place).standing is not :suspect and not old @is_empty()
  }

  claim if old @is_empty() and not @is_empty() {
    every place in 0..=@drive_place() { result?.0 == place or @machine(place).standing is :suspect }
  }

  claim if result is some((place, order)) {
    @machine(place).wait is some(wait)
      and wait.timeouts == 0
      and not wait.is_unheard
      and wait.deadline
        == now + time_to_report(order.task, @posts.get(place)?.garment, @patience.timeout)
  }

  // A heater's halt is due before the garment is ruined. A layout refuses a job with no margin.
  claim if result is some((place, order))
      and order.task is :flash(_, _)
      and @posts[place].garment is some(garment)
      and garment.lap().flash_ms < garment.job.heat_limit_ms {
    @machine(place).wait is some(wait)
      and wait.deadline <= now + (Duration.from_ms(garment.job.heat_limit_ms) - garment.heat)
  }

  // Nothing is loaded onto an arm whose garment has been loaded already, or has come round.
  claim if result is some((place, order)) and order.task is :load(_) {
    place == 0
      and @posts[0].garment is some(garment)
      and not garment.is_done
      and garment.lap_number == 1
  }

  // A garment only goes to the good ones on its last lap, and with all of that lap's work done.
  claim if result is some((place, order)) and order.task is :unload(_) {
    @posts[place].garment is some(garment)
      and garment.lap_number == garment.job.laps.size
      and every post in @posts[..@posts.size - 1] { not garment.has_missed(post.station) }
  }

  // All the stations work at once: the orders go on until each has one, or has nothing left to do.
  claim if result is none
      and not @is_empty()
      and not @is_jammed()
      and @drive.task is not some(:turn) {
    every post in @posts {
      post.machine.wait is not none
        or (post.machine.standing is :clear and @has_nothing_to_do(post))
    }
  }

  // No garment moves, except between the queue and the loader, before it has been loaded.
  claim are_untouched_except(0, old @posts, @posts)
  claim identical(@posts[0].garment, old @posts[0].garment)
    or (old @is_empty() and has_taken_next(old self, self))
    or (@is_stopping and is_withdrawn(old @posts[0], @posts[0]))

  // The press never stalls: with a garment aboard, it's jammed or it has a deadline for a report.
  claim if result is none and not @is_empty() and not @is_jammed() {
    @drive.wait is not none or any post in @posts { post.machine.wait is not none }
  }

  if @is_stopping {
    @withdraw_unloaded()
  } else if @is_empty() and not @queue.is_empty() {
    @end_rest(now)
  }

  if @is_empty() or @is_jammed() or @drive.task is some(:turn) { return none }

  if @posts.find_where(post => post.needs_order(@is_between_stops)) is some(place) {
    order = @posts[place].next_order(now, @patience.timeout, @is_between_stops)

    // This ties the post's deadline to `time_to_report`. Without it, the proof takes a long search.
    prove @machine(place).wait is some(wait)
      and wait.deadline
        == now + time_to_report(order.task, @posts.get(place)?.garment, @patience.timeout)
    if order.task is not :check { @held_since = none }
    return (place, order)
  }

  if @drive.task is not none { return none }
  deadline = now + @patience.timeout
  if @drive.standing is :suspect { return (@drive_place(), @drive.give(:check, deadline)) }
  if not @posts.all(post => post.is_ready(@is_between_stops)) { return none }
  @held_since = none
  @expect_turn()
  (@drive_place(), @drive.give(:turn, deadline))
}
