// How a press is set up: its stations, its jobs, and how patient it is.
import json { Json }

// A name is one word, so that it can't break a line that it's sent or printed in.
pub type Name = Text where is_name(it), "must be one word of letters, digits and . _ -"

fn is_name(text: Str) -> Bool {
  not text.is_empty()
    and text.bytes.all(byte => byte is 'a'..='z' | 'A'..='Z' | '0'..='9' | '.' | '_' | '-')
}

pub type Kind = load | print | flash | cool | unload
pub Kind is Json

// A print station is named for its color.
pub data Station { name: Name, kind: Kind }

// The motor that turns the carousel goes by this name.
pub const drive_name: Name = "drive"

// One trip round the carousel.
pub data Lap {
  stations: List<Name>,  // the stations that work on the garment, in the carousel's order
  flash_ms: Size = 0,    // how long each flash station heats it
  cool_ms: Size = 0,     // how long each cool station takes
}

pub data Job {
  name: Name,
  laps: List<Lap>,
  heat_limit_ms: Size = 0,  // more heat than this in one stay spoils a garment, unless it's 0
} where laps.size >= 1

pub type SpoilLimit = Int where it >= 1

pub data Patience {
  timeout: Duration,        // how late a report may be
  retries: Size,            // how often to ask or try again before the operator is called
  spoil_limit: SpoilLimit,  // how many garments in a row a station may spoil before that
}

// The stations are in the order that a garment passes them, and there's an arm for each.
pub type Layout {
  pub readonly stations: List<Station>,
  pub readonly jobs: List<Job>,
  pub readonly patience: Patience,
} where stations.size >= 2
  claim @stations[@stations.size - 1].kind is :unload
  claim every at in 1..@stations.size { @stations[at].kind is not :load }
  claim every at in 0..@stations.size - 1 { @stations[at].kind is not :unload }
  claim @stations[0].kind is :load

  // No two stations print the same color.
  claim every at, station in @stations {
    every other in @stations[..at] { other.name != station.name }
  }

pub data Mistake { message: Text }

pub fn Layout.new(
  take stations: List<Station>,
  take jobs: List<Job>,
  patience: Patience,
) -> Layout {
  check(stations.size >= 2, "a press needs a load station and an unload station")
  var names = Set.of([drive_name])
  for at, station in stations {
    check(not names.has(station.name), "the name {station.name} is already in use")
    names.add(station.name)
    check((station.kind is :load) == (at == 0), "the first station, and no other, has to load")
    check(
      (station.kind is :unload) == (at == stations.size - 1),
      "the last station, and no other, has to unload",
    )
  }

  for at, job in jobs {
    check(jobs[..at].all(other => other.name != job.name), "two jobs are named {job.name}")
    for index, lap in job.laps {
      check_lap(lap, job.heat_limit_ms, stations) catch mistake {
        which = if job.laps.size > 1 { ", lap {index + 1}" } else { "" }
        fail Mistake { message: "job {job.name}{which}: {mistake.message}" }
      }
    }
  }

  Layout { stations, jobs, patience }
}

fn check_lap(lap: Lap, heat_limit_ms: Size, stations: [Station]) {
  var previous = 0
  for name in lap.stations {
    at = stations.find_where(station => station.name == name)
      else fail Mistake { message: "there's no station named {name}" }
    match stations[at].kind {
      :load | :unload => fail Mistake { message: "{name} handles every garment, so leave it out" }
      :print => {}
      :flash => check(
        0 < lap.flash_ms < heat_limit_ms,
        "{name} needs a flash_ms above 0, and a heat_limit_ms above that",
      )
      :cool => check(lap.cool_ms > 0, "{name} needs a cool_ms above 0")
    }

    check(at > previous, "{name} is repeated, or out of the carousel's order")
    previous = at
  }
}

fn check(holds: Bool, message: Str) {
  if not holds { fail Mistake { message } }
}
