// The terms that the press's claims are written in. None of this runs, and the code has its own
// version of each rule, so that one slip can't change both.
part of press

// A turn is out or in doubt, or has stopped short.
spec fn Press.may_be_off_stop(self) -> Bool { @drive.task is some(:turn) or @is_between_stops }

spec fn Press.may_move(self) -> Bool {
  @drive.task is not some(:turn) and every post in @posts { post.may_be_left() }
}

// The only work that's ever put off is a reject, once the carousel has left the stop.
spec fn Press.has_nothing_to_do(self, post: Post) -> Bool {
  not post.has_work() or (@is_between_stops and post.has_late_reject())
}

// A report is due within the timeout, beyond the time that the work takes. A heater's is due at
// most halfway from the flash time to the limit, while there's still time to halt it.
spec fn time_to_report(task: Task, arm: Garment?, timeout: Duration) -> Duration {
  match (task, arm) {
    (:flash(_, time), some(garment)) => {
      margin =
        Duration.from_ms(garment.job.heat_limit_ms) - Duration.from_ms(garment.lap().flash_ms)
      time + min(timeout, margin / 2)
    }
    (:cool(_, time), _) => time + timeout
    else => timeout
  }
}

// No earlier confirmation counts, and no garment has skipped a station or come back to one. A good
// one only begins its next lap with all the work of the last.
spec fn has_turned(before: [Post], after: [Post]) -> Bool {
  after.size == before.size
    and (every post in after { post.machine.needs_new_order() })
    and (if before.last()?.garment is some(passing) {
      has_come_round(passing, after[0].garment)
        and every post in before[..before.size - 1] { not passing.has_missed(post.station) }
    })
    and every at in 1..after.size { has_arrived(before[at - 1].garment, after[at].garment) }
}

// The first garment in the queue has come to the loader, if the arm is empty and the press isn't
// stopping.
spec fn has_taken_next(before: Press, after: Press) -> Bool {
  if before.posts[before.posts.size - 1].garment is not none {
    identical(after.queue, before.queue)
  } else if before.is_stopping or before.queue.is_empty() {
    after.posts[0].garment is none and identical(after.queue, before.queue)
  } else {
    has_arrived(before.queue[0], after.posts[0].garment)
      and after.queue.size == before.queue.size - 1
      and every at in 0..after.queue.size { identical(after.queue[at], before.queue[at + 1]) }
  }
}

// Every garment is where it was and as it was, with the same work left.
spec fn are_untouched(before: [Post], after: [Post]) -> Bool {
  after.size == before.size
    and every at in 0..after.size { identical(after[at].garment, before[at].garment) }
}

spec fn are_untouched_except(place: Int, before: [Post], after: [Post]) -> Bool {
  after.size == before.size and every at in 0..after.size {
    at == place or identical(after[at].garment, before[at].garment)
  }
}

spec fn is_waiting_for_load(loader: Post) -> Bool {
  loader.garment is some(garment)
    and not garment.is_done
    and garment.lap_number == 1
    and not loader.is_working()
}

// The loader's garment wasn't loaded or being loaded, and has been taken away.
spec fn is_withdrawn(before: Post, after: Post) -> Bool {
  is_waiting_for_load(before) and after.garment is none
}

// One garment, which has that id, has left the queue, and those behind it have moved up.
spec fn is_queue_without(id: Name, before: Deque<Garment>, after: Deque<Garment>) -> Bool {
  after.size == before.size - 1 and any gap in 0..before.size {
    before[gap].id == id and every at in 0..after.size {
      identical(after[at], before[if at < gap { at } else { at + 1 }])
    }
  }
}

// It's the garment with that id, and all that has changed is that it's spoiled.
spec fn is_condemned(before: Garment?, after: Garment?, id: Name) -> Bool {
  before is some(was)
    and after is some(now)
    and was.id == id
    and now.id == id
    and now.is_spoiled()
    and identical(now.job, was.job)
    and now.lap_number == was.lap_number
    and now.is_done == was.is_done
    and now.heat == was.heat
}
