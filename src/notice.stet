// What the press tells its operator.
import ./garment { Damage }
import ./layout { Name }

pub type Notice =
  | worked(garment: Name, station: Name)
  | spoiled(garment: Name, Damage)
  | finished(garment: Name)
  | rejected(garment: Name, Damage)
