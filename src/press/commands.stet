// What the operator can ask of the press.
part of press

pub fn Press.add(edit self, id: Name, job_name: Name) {
  claim succeeds == (not @is_stopping and @jobs.has(job_name) and not (old @ids).has(id))
  claim if succeeds {
    @queue.size == old @queue.size + 1
      and @queue.last() is some(garment)
      and garment.id == id
      and garment.damage is none
      and @jobs.get(job_name) is some(job)
      and identical(garment.job, job)
  }

  if @is_stopping { fail Refusal.stopping }
  job = @jobs.get(job_name) else fail Refusal.no_such_job(job_name)
  if @ids.has(id) { fail Refusal.id_in_use(id) }
  @queue.push_back(Garment.new(id, job))
  @ids.add(id)
  @notices.push(:queued(id))
}

// Drops a garment that hasn't been loaded, from the queue or from in front of the loader.
pub fn Press.cancel(edit self, id: Name) {
  spec shown_at = (old @posts).find_where(post => post.garment?.id == id)
  claim succeeds == match shown_at {
    some(place) => place == 0 and is_waiting_for_load(old @posts[0])
    none => any garment in old @queue { garment.id == id }
  }

  claim if fails { identical(self, old self) }

  // Only that garment goes. The others keep their work, and their places aboard or in the queue.
  claim if succeeds {
    if shown_at is none {
      are_untouched(old @posts, @posts) and is_queue_without(id, old @queue, @queue)
    } else {
      @posts[0].garment is none
        and are_untouched_except(0, old @posts, @posts)
        and identical(@queue, old @queue)
    }
  }

  claim if succeeds {
    not @ids.has(id) and @notices == old @notices + [Notice.canceled(id)]
  }

  // No arm is taken for empty while it holds a garment, or may be about to.
  claim every at, before in old @posts {
    if at > 0 or before.is_working() or not before.has_work() {
      identical(@posts[at].garment, before.garment)
    }
  }

  // No jam is cleared, and no order is forgotten.
  claim every place in 0..=@drive_place() { identical(@machine(place), (old self).machine(place)) }

  if @posts.find_where(post => post.garment?.id == id) is some(place) {
    @posts[place].cancel()
  } else {
    at = @find_queued(id) else fail Refusal.not_queued(id)
    @queue.remove(at)
  }

  if @is_empty() { @held_since = none }
  @announce(:canceled(id))
}

fn Press.find_queued(self, id: Name) -> Size? {
  for at, garment in @queue {
    if garment.id == id { return at }
  }

  none
}

pub fn Press.spoil(edit self, id: Name) {
  claim succeeds
    == (old @is_jammed()
      and (old @posts).find_where(post => post.garment?.id == id) is some(at)
      and old @posts[at].may_be_spoiled())

  claim if succeeds {
    any post in @posts {
      post.garment is some(garment) and garment.id == id and garment.is_spoiled()
    }
  }

  // In a jam, no garment that has left the loader is beyond the operator's word.
  claim if old @is_jammed()
      and (old @posts).find_where(post => post.garment?.id == id) is some(at)
      and at > 0 {
    succeeds
  }

  claim every at, before in old @posts {
    identical(@posts[at].garment, before.garment)
      or (succeeds and @is_jammed() and is_condemned(before.garment, @posts[at].garment, id))
  }

  if not @is_jammed() { fail Refusal.not_jammed }
  place = @posts.find_where(post => post.garment?.id == id) else fail Refusal.not_aboard(id)
  @posts[place].spoil()
  if @posts[place].garment?.damage is some(damage) { @notices.push(:spoiled(id, damage)) }
}

// Takes the operator's word for work that's in doubt, a flash that they've dried by hand, or a turn
// that they've pushed to the next stop.
pub fn Press.record_finding(edit self, name: Name, finding: Finding) {
  claim every place in 0..=@drive_place() {
    (old @name(place) == name and (old self).machine(place).is_in_doubt())
      or has_same_wait((old self).machine(place), @machine(place))
  }

  // A station's work can be found either way if it's in doubt, and a flash can be finished by hand.
  claim if name != drive_name {
    succeeds == any post in old @posts {
      post.station.name == name
        and (post.machine.is_in_doubt() or (finding is :done and post.has_given_up_flash()))
    }
  }

  // A finding is only about such work at the machine that it names, or a turn that's in doubt or
  // has stopped short in a jam. Once a turn is found done, nobody can finish it again.
  spec is_turn_open = if old @drive.task is some(:turn) {
    old @drive.is_in_doubt()
  } else {
    old @is_between_stops and old @is_jammed()
  }

  claim if name == drive_name and is_turn_open and finding is :done {
    succeeds
      and has_turned(old @posts, @posts)
      and has_taken_next(old self, self)
      and @drive.task is not some(:turn)
      and not @is_between_stops
  } else {
    @is_between_stops == old @is_between_stops and every at, before in old @posts {
      identical(@posts[at].garment, before.garment)
        or (before.station.name == name
          and (before.machine.is_in_doubt() or (finding is :done and before.has_given_up_flash()))
          and is_after_work(
            before.garment,
            @posts[at].garment,
            before.station.kind,
            finding.outcome,
            0s,
          ))
    }
  }

  if name == drive_name and @drive.is_in_doubt() {
    if @drive.end_doubt() is some(:turn) and finding is :done { @complete_turn() }
    return
  }

  if name == drive_name and finding is :done and @may_turn_by_hand() { return @complete_turn() }

  place = @posts.find_where(post => post.station.name == name and post.accepts(finding))
    else fail Refusal.nothing_to_find(name)
  if @posts[place].record_finding(finding) is some(notice) { @announce(notice) }
}

fn Press.may_turn_by_hand(self) -> Bool {
  @is_jammed() and @is_between_stops and @drive.task is not some(:turn)
}

// Someone has had their hands in the press, so every machine has to confirm again that it's clear.
pub fn Press.clear_jam(edit self, now: MonotonicTime) {
  claim if succeeds {
    not @is_jammed() and every place in 0..=@drive_place() { @machine(place).standing is :suspect }
  } else {
    identical(self, old self)
  }

  // It's refused just if there's no jam, or some work is still in doubt.
  claim succeeds
    == (old @is_jammed()
      and every place in 0..=@drive_place() { not (old self).machine(place).is_in_doubt() })

  // An overdue machine gets one more timeout, and no other deadline moves.
  claim every place in 0..=@drive_place() {
    if (old self).machine(place).wait is some(before) {
      @machine(place).wait is some(after)
        and after.deadline
          == if succeeds and before.timeouts > 0 {
            now + @patience.timeout
          } else {
            before.deadline
          }
    }
  }

  // Each order that's still out is asked about, and isn't given again.
  claim every place in 0..=@drive_place() {
    @machine(place).task == (old self).machine(place).task
      and if succeeds and @machine(place).task is not none { @machine(place).is_reminded() }
  }

  if not @is_jammed() { fail Refusal.not_jammed }
  for place in 0..=@drive_place() {
    if @machine(place).is_in_doubt() { fail Refusal.needs_inspection(@name(place)) }
  }

  // The claims and the loop above go by places, while the loop below goes by posts, and the prover
  // can't get from one to the other alone. So these two steps restate what's known for that loop.
  prove every at, post in @posts {
    identical(@machine(at), post.machine) and not post.machine.is_in_doubt()
  }

  prove not @machine(@drive_place()).is_in_doubt()

  for edit post in @posts { post.notify(:jam_cleared, now, @patience) }
  @drive.notify(:jam_cleared, now, @patience)

  // And these three say what it did to each post, from which the claims on each place follow.
  prove every post in @posts { post.machine.standing is :suspect }
  prove every post in @posts { post.machine.fault is none }
  prove every post in @posts {
    if post.machine.wait is not none { post.machine.is_reminded() }
  }

  @held_since = none
  @notices.push(:resumed)
}

// Stops loading. The garments that are aboard go on.
pub fn Press.stop(edit self) {
  claim @is_stopping

  if not @is_stopping { @notices.push(:stopping) }
  @is_stopping = true
}
