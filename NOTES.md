# Notes

## Open questions about the spec
- **Should a flash station be checked after every turn?** Its `done` on a flash is taken to end the
  turn before it, as the ticket says. But only a check gives stray heat. If a heater came on in a turn,
  and its `jam` was lost or came after that flash, the next check's heat counts as heat at the stop.
  A check before each flash would catch that, and would add a round trip to each step.

## Rules that must always hold
1. The carousel never turns until every station has confirmed that it's clear, in this step and
   since the last jam.
2. A late report from an earlier step doesn't count.
3. A garment gets a color once for each lap that lists it, and never more, whatever is retried.
4. A garment is rejected only if it's really spoiled. A spoiled one is never called finished, and if
   the unloader puts one with the good ones, the operator is told.
5. While the press is jammed, nothing new starts. Afterward the other garments resume where they
   were, on the same lap, and miss no work.
6. A silent station never leaves the press waiting without a word: it's asked again, and then the
   operator is called.
7. After a shutdown begins nothing more is loaded, and what's aboard gets all of its laps.
8. The garments move on exactly once for each turn, whoever finishes it.
9. Reported heat counts once, and a garment over its limit never leaves as good.
10. No station spoils more than `spoil_limit` garments in a row without a jam.
11. Nothing is ever loaded onto an arm that holds a garment.
12. A garment leaves as good only with all the work of every lap, in order.
13. A run contacts only the machines that its press file names, and changes only its own locks.
14. Canceling a garment changes no other garment's work, nor the order in which the others are loaded.
15. Each garment that's queued ends in just one way: finished, rejected, canceled, stranded or
    unstarted.
16. Reported heat that may have come in mid-turn always calls the operator.
17. No burst of commands holds up a heater's halt.

## Other rules
- A job's heat limit is for one stay at one flash station, with all the heat there added up. Each
  lap is a new stay.
- A lap's flash or cooling time is only checked if the lap lists a station that uses it. A lap has
  no heat limit of its own.
- The carousel may have left its stop from when a turn is ordered, until that's reported or found
  `untouched`. After a `partial`, that lasts until the turn is finished. Otherwise
  `found drive untouched` means that it never left, so a garment that's spoiled at the unloader is
  rejected there.
- A spoiled garment that rides past the loader has no `lap` line, though `status` counts that trip.
- Nothing is saved, so nothing outlives a kill or a power cut. Each run takes the arms to be empty.
- Orders don't expire. One that's held up in the network can start a turn during a jam, with its
  halt right behind it.
- An unanswered halt is redialed after a whole timeout, so a heater that runs on behind a dead
  connection may spoil its garment first. That garment is then rejected.
- At a jam, the other stations finish the orders that they have. A turn is halted, and so is the
  jammed station's own flash. A lost connection doesn't halt a turn.
- Heat is what the flash station says it measured, so a late report alone never spoils a garment.
  Heat that's exactly at the limit is fine. A flash that the operator finds `done` adds none, and
  heat that a station forgets is never counted.
- `it heated GARMENT` is printed even if that station is jammed already, and gives the heat of that
  one answer. A check whose heat completes a flash prints `done GARMENT at STATION`.
- The `perhaps in mid-turn` line is printed even if that station is jammed already, or its arm is
  empty, and replaces any other jam line for that answer. A repeated or late report isn't the
  station's last `done` or `partial`, and nor is its answer to a check that it was sent between two
  stops, since the rest of the turn is still to come.
- A flash is halted when it's overdue by the timeout, or halfway from the lap's flash time to the
  job's limit if that's sooner. A flash that stopped short resumes for the time that's left, and
  cooling starts over.
- Half a print spoils its garment. Like any work that stops short, it counts as a failed try, so it
  only jams the press by itself if `retries` is 0 or `spoil_limit` is 1. A spoiled garment gets no
  more work, and rides on to the unloader.
- A garment that's reported `done`, and then overheated by a check's heat, adds to that station's
  spoiled garments in a row, and doesn't start the count afresh. Skipped garments, empty arms and
  `spoil` leave it alone. If one report uses up both `retries` and `spoil_limit`, the jam says
  "it keeps failing".
- Good work on any lap ends a station's run of spoiled garments.
- Work is in doubt when a machine has forgotten a print, a flash, a turn, a load or an unload, or
  when a load or an unload stopped partway. Nobody guesses: the operator looks, and `clear` is
  refused until they've said what they found.
- `spoil` is refused for a garment that isn't loaded yet, unless that load is in doubt. If it's
  spoiled and then found `untouched`, it's still loaded, or unloaded to the rejects.
- `take GARMENT out of the good ones` is printed even if the unloader is jammed already. It doesn't
  follow `found`, since the operator has then seen where the garment is. If it leaves the press empty
  after a stop, or at the end of the input and the queue, the run still ends, with 0.
- Commands and signals are answered in the order that they came, but a machine's report or jam goes
  ahead of any that are still waiting.
- Lost connections may hold up a press with no work under way for as long as silence may, which is
  `retries` + 1 timeouts from the first. The next one then jams it. That time starts afresh if a
  `cancel` leaves the press empty.
- A machine's retries start afresh at each turn and each `clear`, and when a garment comes to an
  empty press.
- A garment that's added in mid-step waits for the next step. An empty press doesn't turn, gives no
  orders, and doesn't jam because a machine is switched off. If a check from its last step is
  overdue, it gives that up and redials. After a rest, each machine is checked before it gets work.
- An order for work that's still unsent when its connection is lost is never sent. The machine is
  asked about it, and an `untouched` then counts as a failed try.
- A garment's id can be used again once that garment has left or been canceled.
- `cancel` is refused while the garment's load is unreported or in doubt, since a load can't be called
  back. It's allowed again once the load is reported or found `untouched`.
- A garment that was spoiled while its load was in doubt, and then found `untouched`, can still be
  canceled.
- A load that was ordered before a stop still counts as aboard, unless it never began.
- A stop during a jam waits for the operator if anything is aboard, however many signals come. To
  give up, end the input.
- If standard output is lost, the press stops as at a shutdown, and prints to standard error.
- A second run is refused before its files are read, by any path or symbolic link to the press file.
  A hard link counts as a copy. The locks are under HOME, so a run with another HOME counts as
  another user's, and one with none warns and goes ahead.
- A relative path's full path starts at the working folder, both as it really is and as the shell's
  PWD spells it. `.`, doubled slashes and a leading `..` make no difference. A later `..` does, since
  it may follow a link.
