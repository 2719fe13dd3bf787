// Reads the file that describes a press.
import json { Json }
import settings
import system
import ./layout { Job, Kind, Lap, Layout, Mistake, Name, Patience, SpoilLimit, Station }

type Timeout = Int where it > 0

data StationEntry is Json { name: Name, kind: Kind, address: system.Setting }

data LapEntry { stations: List<Name>, flash_ms: Size?, cool_ms: Size? }
LapEntry is Json { null_is_none = false }

data JobEntry {
  name: Name,
  stations: List<Name>?,
  laps: json.RawJson?,  // These are read later, so that any mistake in them can name the job.
  flash_ms: Size = 0,
  heat_limit_ms: Size = 0,
  cool_ms: Size = 0,
}

JobEntry is Json { null_is_none = false }

pub data PressFile is Json {
  drive: system.Setting,
  stations: List<StationEntry>,
  jobs: List<JobEntry>,
  timeout_ms: Timeout = 10_000,
  retries: Size = 2,
  spoil_limit: SpoilLimit = 3,
}

// `addresses` has one for each station, and then the drive's.
pub data Setup { layout: Layout, addresses: List<settings.Peer> }

// Call this inside `settings.load`, which lets the file name hosts.
pub fn read(path: Path) -> Setup {
  file = settings.read_json<PressFile>(path)
  stations = file.stations.map(entry => Station { name: entry.name, kind: entry.kind })
  patience = Patience {
    timeout: Duration.from_ms(file.timeout_ms),
    retries: file.retries,
    spoil_limit: file.spoil_limit,
  }

  var addresses = List<settings.Peer>(), seen = Set<Text>()
  for address in file.stations.map(entry => entry.address) + [file.drive] {
    peer = settings.parse_peer(address)
      else fail Mistake { message: "the address {address} isn't HOST:PORT" }
    if seen.has(address) {
      fail Mistake { message: "two machines have the address {address}" }
    }

    seen.add(address)
    addresses.push(peer)
  }

  Setup { layout: Layout.new(stations, file.jobs.map(read_job), patience), addresses }
}

fn read_job(entry: JobEntry) -> Job {
  laps = lap_entries(entry).map(lap => Lap {
    stations: lap.stations,
    flash_ms: lap.flash_ms else entry.flash_ms,
    cool_ms: lap.cool_ms else entry.cool_ms,
  })

  if laps.is_empty() {
    fail Mistake { message: "job {entry.name}: it needs at least one lap" }
  }

  Job { name: entry.name, laps, heat_limit_ms: entry.heat_limit_ms }
}

fn lap_entries(job: JobEntry) -> List<LapEntry> {
  match (job.stations, job.laps) {
    (some(stations), none) => [LapEntry { stations, flash_ms: none, cool_ms: none }]
    (none, some(laps)) => json.parse(laps.text()).root().decode_strict<List<LapEntry>>() catch e {
      fail Mistake { message: "job {job.name}: in its laps, {e}" }
    }
    else => fail Mistake { message: "job {job.name}: it needs stations or laps, and not both" }
  }
}
