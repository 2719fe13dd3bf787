// Reads the file that describes a press.
import json { Json }
import settings
import system
import ./layout { Job, Kind, Lap, Layout, Mistake, Name, Patience, SpoilLimit, Station }

type Timeout = Int where it > 0

data StationEntry is Json { name: Name, kind: Kind, address: system.Setting }

data JobEntry is Json {
  name: Name,
  stations: List<Name>,
  flash_ms: Size = 0,
  heat_limit_ms: Size = 0,
  cool_ms: Size = 0,
}

pub data PressFile is Json {
  drive: system.Setting,
  stations: List<StationEntry>,
  jobs: List<JobEntry>,
  timeout_ms: Timeout = 10_000,
  retries: Size = 2,
  spoil_limit: SpoilLimit = 3,
}

// `addresses` has one for each station, and then the drive's.
pub data Setup { layout: Layout, addresses: List<settings.Peer> }

// Call this inside `settings.load`, which lets the file name hosts.
pub fn read(path: Path) -> Setup {
  file = settings.read_json<PressFile>(path)
  stations = file.stations.map(entry => Station { name: entry.name, kind: entry.kind })
  patience = Patience {
    timeout: Duration.from_ms(file.timeout_ms),
    retries: file.retries,
    spoil_limit: file.spoil_limit,
  }

  var addresses = List<settings.Peer>(), seen = Set<Text>()
  for address in file.stations.map(entry => entry.address) + [file.drive] {
    peer = settings.parse_peer(address)
      else fail Mistake { message: "the address {address} isn't HOST:PORT" }
    if seen.has(address) {
      fail Mistake { message: "two machines have the address {address}" }
    }

    seen.add(address)
    addresses.push(peer)
  }

  Setup { layout: Layout.new(stations, file.jobs.map(read_job), patience), addresses }
}

fn read_job(entry: JobEntry) -> Job {
  lap = Lap { stations: entry.stations, flash_ms: entry.flash_ms, cool_ms: entry.cool_ms }
  Job { name: entry.name, laps: [lap], heat_limit_ms: entry.heat_limit_ms }
}
