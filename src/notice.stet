// What the press tells its operator.
import ./garment { Damage }
import ./layout { Name }

pub type Notice =
  | queued(garment: Name)
  | turned
  | worked(garment: Name, station: Name)
  | spoiled(garment: Name, Damage)
  | finished(garment: Name)
  | rejected(garment: Name, Damage)

// Why the press won't do what the operator asked.
pub type Refusal = no_such_job(Name) | id_in_use(Name)
