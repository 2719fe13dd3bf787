// Keeps track, for one station, of whether the heat that it reports next may have come in mid-turn.
import ./orders { Outcome }

pub type TurnWatch {
  // The carousel may have been off its stop since the station's last `done` or `partial`.
  pub readonly may_have_turned: Bool = false,
  pub readonly was_ordered_between_stops: Bool = false,  // This is about its latest order.
}

pub fn TurnWatch.new() -> TurnWatch { TurnWatch {} }

// Call this when the drive is ordered to turn.
pub fn TurnWatch.note_turn(edit self) { @may_have_turned = true }

pub fn TurnWatch.note_order(edit self, is_between_stops: Bool) {
  @was_ordered_between_stops = is_between_stops
}

// Only `done` and `partial` give the heat so far. After an answer from between two stops, the next
// heat may still come in mid-turn.
pub fn TurnWatch.note_report(edit self, outcome: Outcome) {
  if outcome is :done | :partial { @may_have_turned = @was_ordered_between_stops }
}
