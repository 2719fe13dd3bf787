// What the press tells its operator.
import ./garment { Damage }
import ./layout { Name }
import ./machine { Fault }

pub type Notice =
  | queued(garment: Name)
  | canceled(garment: Name)
  | turned
  | lap(garment: Name, number: Int, total: Int)
  | worked(garment: Name, station: Name)
  | spoiled(garment: Name, Damage)
  | finished(garment: Name)
  | rejected(garment: Name, Damage)
  | jam(machine: Name, Fault)
  | resumed
  | stopping
  | stranded(garment: Name, station: Name)
  | unstarted(garment: Name, job: Name)

// Why the press won't do what the operator asked.
pub type Refusal =
  | unknown_command
  | bad_name
  | no_such_job(Name)
  | id_in_use(Name)
  | stopping
  | not_jammed
  | needs_inspection(machine: Name)
  | nothing_to_find(machine: Name)  // It has no work that this finding could settle.
  | not_aboard(garment: Name)
  | not_queued(garment: Name)
  | being_loaded(garment: Name)
  | already_aboard(garment: Name)
