// How garments move: from post to post at a turn, and between the queue and the loader.
part of press

fn Press.expect_turn(edit self) {
  claim are_untouched(old @posts, @posts)
  claim every at, post in @posts {
    post.turns.may_have_turned and identical(post.machine, old @posts[at].machine)
  }

  for edit post in @posts { post.expect_turn() }
}

fn Press.complete_turn(edit self) {
  proved require @may_move()

  @notices.push(:turned)
  @begin_step()
}

// Brings the next garment to an empty press, which needs no turn for that.
fn Press.end_rest(edit self, now: MonotonicTime) {
  proved require @is_empty()
  claim has_turned(old @posts, @posts) and has_taken_next(old self, self)
  claim @drive.standing is :suspect and every post in @posts { post.machine.standing is :suspect }
  claim has_same_wait(old @drive, @drive)
    and every at in 0..@posts.size { has_same_wait(old @posts[at].machine, @posts[at].machine) }

  @begin_step()
  for edit post in @posts { post.notify(:rested, now, @patience) }
  @drive.notify(:rested, now, @patience)
}

// Moves every garment on by one post.
fn Press.begin_step(edit self) {
  proved require @may_move()
  claim has_turned(old @posts, @posts) and has_taken_next(old self, self)
  claim not @is_between_stops

  var moving = @next_for_loader()
  spec entering = moving
  for at, edit post in @posts {
    invariant if at == 0 {
      identical(moving, entering)
    } else {
      has_arrived(entering, @posts[0].garment) and identical(moving, (old @posts)[at - 1].garment)
    }

    invariant every moved in 1..at {
      has_arrived((old @posts)[moved - 1].garment, @posts[moved].garment)
    }

    moving = post.exchange(moving)
  }

  @drive.begin_step()
  @is_between_stops = false
}

// The unloader's arm comes to the loader. Only if it's empty can it take a garment from the queue.
fn Press.next_for_loader(edit self) -> Garment? {
  proved require @may_move()

  passing = @posts[@posts.size - 1].garment else {
    return if @is_stopping { none } else { @queue.pop_front() }
  }

  garment = passing.on_next_lap()
  if not garment.is_spoiled() {
    @notices.push(:lap(garment.id, garment.lap_number, garment.job.laps.size))
  }

  garment
}

fn Press.withdraw_unloaded(edit self) {
  if @posts[0].withdraw() is some(garment) { @queue.push_front(garment) }
}
