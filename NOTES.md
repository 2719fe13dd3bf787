# Notes

## Rules that must always hold
1. The carousel never turns until every station has confirmed that it's clear, in this step and
   since the last jam. A late report from an earlier step doesn't count.
2. The garments move on exactly once for each turn, whoever finishes it, and nothing is ever loaded
   onto an arm that holds a garment.
3. A garment gets a color once for each lap that lists it, and never more, whatever is retried. It
   leaves as good only with all the work of every lap, in order.
4. A garment is rejected only if it's really spoiled. A spoiled one is never called finished, and if
   the unloader puts one with the good ones, the operator is told.
5. Reported heat counts once, and a garment over its limit never leaves as good. Reported heat that
   may have come in mid-turn calls the operator, apart from the one case in README.md's limits.
6. No station spoils more than `spoil_limit` garments in a row without a jam.
7. While the press is jammed, nothing new starts. Afterward the other garments resume where they
   were, on the same lap, and miss no work.
8. A silent station never leaves the press waiting without a word: it's asked again, and then the
   operator is called.
9. No burst of commands holds up a heater's halt.
10. After a shutdown begins nothing more is loaded, and what's aboard gets all of its laps.
11. Each garment that's queued ends in just one way: finished, rejected, canceled, stranded or
    unstarted. Canceling one changes no other's work, nor the order in which the others are loaded.
12. A run contacts only the machines that its press file names, and changes only its own locks. The
    limits in package.stet, which allow the lookups of the working folder, are to widen no further.

## Other rules
### Loading and laps
- A garment that's added in mid-step waits for the next step. Its id can be used again once it has
  left or been canceled.
- A lap may list no stations, and may have a `flash_ms` or `cool_ms` that replaces the job's, which is
  only checked if the lap lists a station that uses it. A lap has no heat limit of its own.
- A good garment with laps left stays on its arm past the unloader and the loader, and `lap GARMENT N
  of TOTAL` follows that turn. `status` shows its lap.
- If a canceled garment was waiting at the loader, that arm goes on empty, unless nothing else is
  aboard. `cancel` works again once a load is reported or found `untouched`, even for a garment that
  was spoiled while that load was in doubt.

### Heat
- Heat is what the flash station says it measured, so a late report alone never spoils a garment,
  and heat that a station forgets is never counted. A job's limit is for one stay at one flash
  station, and each lap is a new stay. Heat that's exactly at the limit is fine.
- A flash is halted when it's overdue by the timeout, or halfway from the lap's flash time to the
  job's limit if that's sooner. An unanswered halt is redialed after a whole timeout. A flash that
  stopped short resumes for the time that's left, and cooling starts over.
- A flash counts as done once the garment has had the whole flash time, even from stray heat, which
  then prints `done GARMENT at STATION`.
- Stray heat counts for the garment that `status` shows there, whether or not its job uses that
  station. A `heat_limit_ms` of 0 is no limit. Both `it heated` lines give the heat of one answer.
- Stray heat is `perhaps in mid-turn` if a turn is unfinished, or has been ordered since the station's
  last `done` or `partial`. A repeated or late report isn't its last, and nor is its answer to a check
  that it was sent between two stops. That line is printed even if the arm is empty, and replaces any
  other jam line for that answer.

### Spoiling
- Half a print, like any work that stops short, counts as a failed try. So it only jams the press by
  itself if `retries` is 0 or `spoil_limit` is 1. A spoiled garment gets no more work.
- A station's count of spoiled garments in a row starts afresh at each `clear`, and with good work on
  any lap. A garment that's reported `done`, and then overheated by a check's heat, adds to it
  instead. Skipped garments, empty arms and `spoil` leave it alone. If one report uses up both
  `retries` and `spoil_limit`, the jam says `it keeps failing`.
- `spoil` works only in a jam, for a garment that's loaded or whose load is in doubt. If it's spoiled
  and then found `untouched`, it's still loaded, or unloaded to the rejects.
- A garment that's spoiled at the unloader rides round if the carousel may have left that stop. That's
  so from when a turn is ordered until it's reported or found `untouched`, and after a `partial`, until
  the turn is finished. It has no `lap` line, though `status` counts that trip.
- If the unloader reports `done` on an order to unload a garment that has since been spoiled, that's
  listed as `rejected`, and `take GARMENT out of the good ones` follows. It doesn't follow `found`,
  since the operator has then seen where the garment is. If it leaves the press empty after a stop, or
  at the end of the input and the queue, the run still ends, with 0.

### Jams
- At a jam, the other stations finish the orders that they have.
- A machine that's jammed already keeps its first fault, and gets no second jam line. But work in
  doubt, both `it heated` lines and `take GARMENT out of the good ones` replace that fault.
- Work is in doubt when a machine has forgotten a print, a flash, a turn, a load or an unload, or
  when a load or an unload stopped partway.
- No finding clears a jam. For a turn that isn't in doubt, `found drive done` needs a jam and a
  `partial` on this turn, and is refused while a turn order awaits its report.
- A machine's retries start afresh at each turn and each `clear`, and when a garment comes to an
  empty press.
- Commands and signals are answered in the order that they came, but a machine's report or jam goes
  ahead of any that are still waiting.

### Connections
- A lost connection doesn't halt a turn. An order for work that's still unsent then is never sent.
  The machine is asked about it, and an `untouched` counts as a failed try.
- Lost connections may hold up a press with no work under way for as long as silence may, which is
  `retries` + 1 timeouts from the first. The next one then jams it. That time starts afresh if a
  `cancel` leaves the press empty.
- An empty press doesn't turn, gives no orders, and doesn't jam because a machine is switched off. If
  a check from its last step is overdue, it gives that up and redials. After such a rest, each machine
  is checked before it gets work.

### Stopping
- A load that was ordered before a stop still counts as aboard, unless it never began.
- A stop during a jam waits for the operator if anything is aboard, however many signals come. To
  give up, end the input.
- `stranded` garments are listed in the order of their loading.
- If standard output is lost, the press stops as at a shutdown, and prints to standard error.

### Locks
- A second run is refused before its files are read, by any path or symbolic link to the press file.
  So is one that's given the same full path, whatever has happened to the file or to a link on the
  way. A hard link counts as a copy.
- The locks are free again after a kill. They're under HOME, so a run with another HOME counts as
  another user's, and one with none warns and goes ahead.
- A relative path's full path starts at the working folder, both as it really is and as the shell's
  PWD spells it. `.`, doubled slashes and a leading `..` make no difference. A later `..` does, since
  it may follow a link.
