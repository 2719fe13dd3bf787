// A small press that several files of tests use.
import ./garment { Garment }
import ./layout { Job, Lap, Layout, Patience, Station }

pub const loader = Station { name: "loader", kind: :load }
pub const white = Station { name: "white", kind: :print }
pub const flash = Station { name: "flash", kind: :flash }
pub const fan = Station { name: "fan", kind: :cool }
pub const red = Station { name: "red", kind: :print }
pub const unloader = Station { name: "unloader", kind: :unload }

pub const plain = Job { name: "plain", laps: [Lap { stations: ["red"] }] }

pub const logo = Job {
  name: "logo",
  laps: [Lap { stations: ["white", "flash", "fan", "red"], flash_ms: 4000, cool_ms: 3000 }],
  heat_limit_ms: 8000,
}

pub const dark = Job {
  name: "dark",
  laps: [
    Lap { stations: ["white", "flash"], flash_ms: 4000 },
    Lap { stations: ["white", "flash", "fan", "red"], flash_ms: 2500, cool_ms: 3000 },
  ],
  heat_limit_ms: 8000,
}

pub const rested = Job {
  name: "rested",
  laps: [
    Lap { stations: ["white", "flash"], flash_ms: 4000 },
    Lap { stations: [] },
    Lap { stations: ["red"] },
  ],
  heat_limit_ms: 8000,
}

pub fn shirt(job: Job) -> Garment { Garment.new("a", Frozen.of(job)) }

pub const patience = Patience { timeout: 10s, retries: 2, spoil_limit: 3 }

// Returns the time that long after a test began.
pub fn at(elapsed: Duration) -> MonotonicTime { MonotonicTime.distant_past() + elapsed }

pub fn small_layout() -> Layout {
  Layout.new([loader, white, flash, fan, red, unloader], [plain, logo, dark, rested], patience)
}
