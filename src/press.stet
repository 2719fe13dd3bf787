// The whole press: the queue, the posts and the drive. It uses no ports. Its caller tells it what
// has happened, and then asks it for orders and notices. This file has its state, the claims that
// every method keeps, its notices and its ending. The rest is in the parts.
//
// A machine is known by its place: each station's is its post's index, and the drive's comes next.
part press/commands, press/events, press/moving, press/ordering, press/specs

import ./garment { Garment, has_arrived, has_come_round, is_after_work }
import ./layout { Job, Layout, Name, Patience, drive_name }
import ./machine {
  Event, Fault, Machine, has_been_chased, has_been_given, has_heard, has_no_new_order,
  has_same_wait,
}
import ./notice { Notice, Refusal }
import ./orders { Finding, Order, Reminder, Report, Task }
import ./post { Post, has_taken_report }

pub type Press {
  pub readonly posts: List<Post>,
  pub readonly drive: Machine,
  pub readonly queue: Deque<Garment> = Deque(),
  pub readonly is_stopping: Bool = false,
  pub readonly patience: Patience,
  jobs: Map<Name, Frozen<Job>>,
  ids: Set<Name> = Set(),  // of the garments that are queued or aboard
  notices: List<Notice> = [],
  // When a lost connection first held the press up, unless it has gone on or been emptied since.
  held_since: MonotonicTime? = none,
  is_between_stops: Bool = false,  // The drive has reported `partial` on this step's turn.
} where posts.size >= 2
  claim @posts[0].station.kind is :load
  claim @posts[@posts.size - 1].station.kind is :unload
  claim every at in 1..@posts.size { @posts[at].station.kind is not :load }
  claim every at in 0..@posts.size - 1 { @posts[at].station.kind is not :unload }
  claim @drive.task is none | some(:check | :turn)

  claim every garment in @queue { garment.lap_number == 1 }

  // No good garment has gone past a station of its lap without that station's work.
  claim every at, post in @posts {
    if post.garment is some(garment) {
      every passed in 0..at { not garment.has_missed(@posts[passed].station) }
    }
  }

  // No station is working while the carousel may be off its stop. Nor has any work left,
  // unless the operator has since spoiled the garment that's passing the unloader.
  claim if @may_be_off_stop() {
    every post in @posts { post.may_be_left() }
  }

  // For all of that time, every station's heat is suspect, and no answer that's due can end that.
  claim if @may_be_off_stop() {
    every post in @posts {
      post.turns.may_have_turned
        and (post.machine.task is none or post.turns.was_ordered_between_stops)
    }
  }

  // A station that has spoiled its limit of garments in a row is jammed, and has no order.
  claim every post in @posts {
    post.spoiled_in_a_row < @patience.spoil_limit
      or (post.spoiled_in_a_row == @patience.spoil_limit
        and post.machine.fault is not none
        and post.machine.task is none)
  }

  // An empty carousel doesn't turn.
  claim if @may_be_off_stop() {
    any post in @posts { post.garment is not none }
  }

  claim every pub method except [report, record_finding] {
    @is_between_stops == old @is_between_stops
  }

  claim every method except [clear_jam] {
    if old @is_jammed() { @is_jammed() }
  }

  claim every method except [stop] { @is_stopping == old @is_stopping }

  // Only a station's own report makes it clear.
  claim every method except [report] {
    @posts.size == old @posts.size and every at in 0..@posts.size {
      if @posts[at].machine.standing is :clear { old @posts[at].machine.standing is :clear }
    }
  }

  // The stations never change, and only `next_order` gives an order or takes a number.
  claim every method {
    every at in 0..@posts.size { @posts[at].station == old @posts[at].station }
  }
  claim every method except [next_order] {
    has_no_new_order(old @drive, @drive) and every at in 0..@posts.size {
      has_no_new_order(old @posts[at].machine, @posts[at].machine)
    }
  }

  claim every pub method except [next_order, report, notify, tick, clear_jam, record_finding] {
    every place in 0..=@drive_place() { has_same_wait((old self).machine(place), @machine(place)) }
  }

  // Timeouts, jams, lost connections and stops do nothing to a garment. Each of the exceptions says
  // just what it does.
  claim every pub method except [next_order, report, record_finding, spoil, cancel, leftovers] {
    are_untouched(old @posts, @posts)
  }

pub type Ending =
  | finished   // Nothing is aboard.
  | abandoned  // It's jammed, and nobody is there to clear it.

pub fn Press.new(layout: Layout) -> Press {
  claim result.posts.map(post => post.station) == layout.stations
  claim result.is_empty() and not result.is_jammed() and not result.is_stopping
  claim every post in result.posts { post.machine.needs_new_order() }

  Press {
    posts: layout.stations.map(station => Post.new(station)),
    drive: Machine.new(),
    patience: layout.patience,
    jobs: Map.of(layout.jobs, job => (job.name, Frozen.of(job))),
  }
}

// This is the last place, so `0..=@drive_place()` is every machine.
pub fn Press.drive_place(self) -> Size { @posts.size }

fn Press.is_drive(self, place: Int) -> Bool { place == @posts.size }

pub fn Press.machine(self, place: Size) -> read Machine {
  if @is_drive(place) { @drive } else { @posts[place].machine }
}

pub fn Press.name(self, place: Size) -> Name {
  if @is_drive(place) { drive_name } else { @posts[place].station.name }
}

pub fn Press.is_empty(self) -> Bool {
  claim result == every post in @posts { post.garment is none }

  @posts.all(post => post.garment is none)
}

pub fn Press.is_jammed(self) -> Bool {
  claim result == any place in 0..=@drive_place() { @machine(place).fault is not none }

  @drive.fault is not none or @posts.any(post => post.machine.fault is not none)
}

pub fn Press.take_notices(edit self) -> List<Notice> { replace(edit @notices, []) }

fn Press.announce(edit self, take notice: Notice) {
  if notice is :finished(id) | :rejected(id, _) | :canceled(id) { @ids.swap_remove(id) }
  @notices.push(notice)
}

fn Press.announce_fault(edit self, place: Size, before: Fault?) {
  if @machine(place).fault is some(fault) and before != fault {
    @notices.push(:jam(@name(place), fault))
  }
}

// Returns none while the press should keep running. Ask once `next_order` has returned none.
pub fn Press.ending(self, has_operator: Bool) -> Ending? {
  // A run only leaves a garment aboard at a jam that nobody can clear.
  claim if result is some(:finished) {
    @is_empty() and (@is_stopping or (not has_operator and @queue.is_empty()))
  }

  claim if result is some(:abandoned) { @is_jammed() and not has_operator }
  claim if @is_stopping and @is_empty() { result is some(:finished) }

  if @is_empty() and (@is_stopping or (not has_operator and @queue.is_empty())) { return :finished }
  may_hear_more =
    @drive.may_yet_report(@patience) or @posts.any(post => post.machine.may_yet_report(@patience))
  if @is_jammed() and not has_operator and not may_hear_more { :abandoned } else { none }
}

// Call this when the run is over. Returns a notice for each garment that hasn't left the press, in
// the queue's order.
pub fn Press.leftovers(edit self) -> List<Notice> {
  claim are_untouched_except(0, old @posts, @posts)
  claim identical(@posts[0].garment, old @posts[0].garment)
    or is_withdrawn(old @posts[0], @posts[0])

  @withdraw_unloaded()

  // The further a garment has come, the earlier it was loaded.
  furthest_first = @posts.sorted_by(post => post.garment?.lap_number else 0).reversed()
  aboard = furthest_first.filter_map(post => {
    some(Notice.stranded(try post.garment?.id, post.station.name))
  })

  aboard + @queue.map(garment => Notice.unstarted(garment.id, garment.job.name))
}
