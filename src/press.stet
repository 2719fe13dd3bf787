// The whole press: the queue, the posts and the drive. It uses no ports. Its caller tells it what
// has happened, and then asks it for orders and notices.
//
// A machine is known by its place: each station's is its post's index, and the drive's comes next.
import ./garment { Garment }
import ./layout { Job, Layout, Name, Patience }
import ./machine { Machine }
import ./notice { Notice, Refusal }
import ./orders { Order, Outcome, Report, Task }
import ./post { Post }

pub type Press {
  pub readonly posts: List<Post>,
  pub readonly drive: Machine,
  pub readonly queue: Deque<Garment> = Deque(),
  patience: Patience,
  jobs: Map<Name, Frozen<Job>>,
  ids: Set<Name> = Set(),  // of the garments that are queued or aboard
  notices: List<Notice> = [],
} where posts.size >= 2

pub fn Press.new(layout: Layout) -> Press {
  Press {
    posts: layout.stations.map(station => Post.new(station)),
    drive: Machine.new(),
    patience: layout.patience,
    jobs: Map.of(layout.jobs, job => (job.name, Frozen.of(job))),
  }
}

pub fn Press.is_empty(self) -> Bool { @posts.all(post => post.garment is none) }

pub fn Press.is_jammed(self) -> Bool {
  @drive.fault is not none or @posts.any(post => post.machine.fault is not none)
}

pub fn Press.take_notices(edit self) -> List<Notice> { replace(edit @notices, []) }

pub fn Press.add(edit self, id: Name, job_name: Name) {
  job = @jobs.get(job_name) else fail Refusal.no_such_job(job_name)
  if @ids.has(id) { fail Refusal.id_in_use(id) }
  @queue.push_back(Garment.new(id, job))
  @ids.add(id)
  @notices.push(:queued(id))
}

// Returns an order and the place of the machine that it's for. Call it until it returns none, and
// every station that has something to do is working at once.
pub fn Press.next_order(edit self, now: MonotonicTime) -> (Size, Order)? {
  if @is_empty() and not @queue.is_empty() { @begin_step() }
  if @is_empty() or @is_jammed() or @drive.task is some(:turn) { return none }

  if @posts.find_where(post => post.needs_order()) is some(place) {
    return (place, @posts[place].next_order(now, @patience.timeout))
  }

  if @drive.task is not none { return none }
  deadline = now + @patience.timeout
  if @drive.standing is :suspect { return (@posts.size, @drive.give(:check, deadline)) }
  if not @posts.all(post => post.is_ready()) { return none }
  (@posts.size, @drive.give(:turn, deadline))
}

pub fn Press.report(edit self, place: Size, report: Report) {
  require place <= @posts.size

  if place < @posts.size {
    if @posts[place].report(report, @patience) is some(notice) { @announce(notice) }
  } else if @drive.report(report, @patience) is some(:turn) and report.outcome is :done {
    @notices.push(:turned)
    @begin_step()
  }
}

fn Press.announce(edit self, take notice: Notice) {
  if notice is :finished(id) | :rejected(id, _) { @ids.swap_remove(id) }
  @notices.push(notice)
}

// Moves every garment on by one post, and brings the next in the queue to the loader.
fn Press.begin_step(edit self) {
  var moving = @queue.pop_front()
  for edit post in @posts { moving = post.exchange(moving) }
  if moving is not none { panic("the unloader's arm is empty before a turn") }
  @drive.begin_step()
}
