// What a garment needs at each station, and what spoils it.
import ./layout { Job, Kind, Lap, Name, Station }
import ./orders { Outcome, Task }

pub type Damage = half_printed(station: Name) | overheated(station: Name) | seen_by_operator

pub type Garment {
  pub readonly id: Name,
  pub readonly job: Frozen<Job>,
  pub readonly lap_number: Int = 1,
  pub readonly damage: Damage? = none,
  // These two are about the station that it's at now.
  pub readonly is_done: Bool = false,
  pub readonly heat: Duration = 0s,
  // The stations that have reported this lap's work as done, or have given the whole flash time.
  pub readonly worked_at: ProofOnly<List<Name>> = proof_only([]),
} where heat >= 0s and 1 <= lap_number <= job.laps.size
  claim if 0s < Duration.from_ms(@job.heat_limit_ms) < @heat { @damage is not none }

  // Damage is never undone.
  claim every method {
    if old @damage is not none { @damage == old @damage }
  }

pub fn Garment.new(id: Name, take job: Frozen<Job>) -> Garment { Garment { id, job } }

pub fn Garment.lap(self) -> read Lap {
  claim result == @job.laps[@lap_number - 1]

  @job.laps[@lap_number - 1]
}

pub fn Garment.flash_time(self) -> Duration { Duration.from_ms(@lap().flash_ms) }

pub fn Garment.heat_limit(self) -> Duration { Duration.from_ms(@job.heat_limit_ms) }

pub fn Garment.has_heat_limit(self) -> Bool { @job.heat_limit_ms > 0 }

pub fn Garment.has_laps_left(self) -> Bool { @lap_number < @job.laps.size }

// A garment is loaded on its first lap, and unloaded on its last or once it's spoiled. In between,
// a good one gets its lap's work and no other.
pub spec fn Garment.is_owed_work(self, station: Station) -> Bool {
  not @is_done and match station.kind {
    :load => @lap_number == 1
    :unload => @lap_number == @job.laps.size or @damage is not none
    :print | :flash | :cool => @damage is none and @lap().stations.has(station.name)
  }
}

// A flash is for the time that's left, cooling starts over, and a garment goes to the rejects
// exactly if it's spoiled.
pub spec fn Garment.is_right_task(self, task: Task, kind: Kind) -> Bool {
  match task {
    :load(id) => id == @id and kind is :load
    :print(id) => id == @id and kind is :print
    :flash(id, time) =>
      id == @id and kind is :flash and @heat + time == Duration.from_ms(@lap().flash_ms)
    :cool(id, time) => id == @id and kind is :cool and time == Duration.from_ms(@lap().cool_ms)
    :unload(id) => id == @id and kind is :unload and @damage is none
    :reject(id) => id == @id and kind is :unload and @damage is not none
    :check | :turn => false
  }
}

// This is about the lap that it's on. A layout refuses a lap that lists the loader.
pub spec fn Garment.has_missed(self, station: Station) -> Bool {
  station.kind is not :load
    and @damage is none
    and @lap().stations.has(station.name)
    and not @worked_at.has(station.name)
}

// Returns the work that's left for the station that the garment is at.
pub fn Garment.task_at(self, station: Station) -> Task? {
  claim (result is not none) == @is_owed_work(station)
  claim if result is some(task) { @is_right_task(task, station.kind) }

  if @is_done { return none }
  match station.kind {
    :load => if @lap_number == 1 { :load(@id) } else { none }
    :unload if @is_spoiled() => :reject(@id)
    :unload => if @has_laps_left() { none } else { :unload(@id) }
    :print => if @needs(station) { :print(@id) } else { none }
    :flash => if @needs(station) { :flash(@id, @flash_time() - @heat) } else { none }
    :cool => if @needs(station) { :cool(@id, Duration.from_ms(@lap().cool_ms)) } else { none }
  }
}

pub fn Garment.is_spoiled(self) -> Bool { @damage is not none }

fn Garment.needs(self, station: Station) -> Bool {
  not @is_done and not @is_spoiled() and @lap().stations.has(station.name)
}

// Takes in how the station's work on the garment ended.
pub fn Garment.record(edit self, station: Station, outcome: Outcome, heat: Duration) {
  require heat >= 0s

  // Only half a print, or more heat than the job's limit, spoils a garment. Either always does.
  claim @is_spoiled()
    == (old @is_spoiled()
      or (station.kind is :print and outcome is :partial)
      or (station.kind is :flash and old @heat + heat > Duration.from_ms(@job.heat_limit_ms)))

  claim if station.kind is :flash { @heat == old @heat + heat }

  // Work that wasn't finished is still to do, unless the garment is dry or spoiled.
  claim if @is_done and not old @is_done and outcome is not :done {
    @is_spoiled() or (station.kind is :flash and @heat >= @flash_time())
  }

  spec is_dry = station.kind is :flash and @heat + heat >= Duration.from_ms(@lap().flash_ms)
  @worked_at =
    proof_only(if outcome is :done or is_dry { @worked_at + [station.name] } else { @worked_at })

  if outcome is :done { @is_done = true }
  match station.kind {
    :print => if outcome is :partial { @spoil(:half_printed(station.name)) }
    :flash => {
      total = @heat + heat
      if total >= @flash_time() { @is_done = true }
      if total > @heat_limit() { @spoil(:overheated(station.name)) }
      @heat = total
    }
    :load | :cool | :unload => {}
  }
}

// Takes in heat that the flash station gave it with no order.
pub fn Garment.absorb(edit self, station: Station, heat: Duration) {
  require heat >= 0s

  total = @heat + heat
  if @needs(station) and total >= @flash_time() {
    @is_done = true
    @worked_at = proof_only(@worked_at + [station.name])
  }

  if @has_heat_limit() and total > @heat_limit() { @spoil(:overheated(station.name)) }
  @heat = total
}

// The first damage is the one that's reported.
pub fn Garment.spoil(edit self, take damage: Damage) {
  if @damage is none { @damage = damage }
}

// Returns the garment as it arrives at the next station.
pub fn Garment.moved_on(take self) -> Garment { Garment { ..self, is_done: false, heat: 0s } }

// Returns the garment as it leaves the unloader to go round again.
pub fn Garment.on_next_lap(take self) -> Garment {
  proved require @has_laps_left()

  Garment { ..self, lap_number: @lap_number + 1, worked_at: proof_only([]) }
}

// Whether it's the same garment, at the start of its next lap, with all of that lap's work to do.
pub spec fn has_come_round(left: Garment, after: Garment?) -> Bool {
  after is some(arrived)
    and arrived.id == left.id
    and identical(arrived.job, left.job)
    and arrived.damage == left.damage
    and arrived.lap_number == left.lap_number + 1
    and not arrived.is_done
    and arrived.heat == 0s
    and arrived.worked_at.is_empty()
}

// Whether an arm has brought its garment to the next station as it was, with that station's work
// still to do, or has stayed empty.
pub spec fn has_arrived(before: Garment?, after: Garment?) -> Bool {
  match (before, after) {
    (some(left), some(arrived)) => identical(arrived, Garment { ..left, is_done: false, heat: 0s })
    (none, none) => true
    else => false
  }
}

// What's on an arm once a station's work there has ended that way. The garment is spoiled exactly
// by half a print or too much heat, and the work only counts as done if it is.
pub spec fn is_after_work(
  before: Garment?,
  after: Garment?,
  kind: Kind,
  outcome: Outcome,
  heat: Duration,
) -> Bool {
  given = before else return false
  if kind is :unload and outcome is :done { return after is none }
  left = after else return false

  total_heat = if kind is :flash { given.heat + heat } else { given.heat }
  is_half_printed = kind is :print and outcome is :partial
  is_overheated = kind is :flash and total_heat > Duration.from_ms(given.job.heat_limit_ms)
  is_dry = kind is :flash and total_heat >= Duration.from_ms(given.lap().flash_ms)
  left.id == given.id
    and identical(left.job, given.job)
    and left.lap_number == given.lap_number
    and left.heat == total_heat
    and (left.damage is not none) == (given.damage is not none or is_half_printed or is_overheated)
    and left.is_done == (given.is_done or outcome is :done or is_dry)
}

// What's on an arm once it has had that much heat with no order. The heat counts toward the job's
// limit, if it has one, and toward a flash that's owed there.
pub spec fn is_after_heat(
  before: Garment?,
  after: Garment?,
  station: Station,
  heat: Duration,
) -> Bool {
  given = before else return after is none
  left = after else return false

  limit = Duration.from_ms(given.job.heat_limit_ms)
  is_dry = given.is_owed_work(station) and left.heat >= Duration.from_ms(given.lap().flash_ms)
  left.id == given.id
    and identical(left.job, given.job)
    and left.lap_number == given.lap_number
    and left.heat == given.heat + heat
    and (left.damage is not none) == (given.damage is not none or 0s < limit < left.heat)
    and left.is_done == (given.is_done or is_dry)
}
