# Carousel press scheduler
A controller for a rotating garment press. It takes a queue of garments, sets all the stations
working at once, and turns the carousel when every one has reported that it's clear. After a jam it
rejects only the garments that were spoiled, and the rest resume where they were.

## Try it
    stet build
    python3 demo/machinery.py demo/press.json white:tee-2 &
    tmp/main demo/press.json demo/queue.txt

That plays a press whose white station jams halfway through tee-2. When you read `spoiled tee-2`,
type `clear`. The other three shirts are finished, and tee-2 is rejected. Ctrl-D then ends the run.

## Running a press
The arguments are `PRESS [QUEUE]`. Start with the arms empty and the carousel at a stop.

PRESS is a JSON file like demo/press.json. Its `stations` are in the order that a garment passes
them: one that loads, any that print, flash or cool, and one that unloads. A print station is named
for its color. Each station, and the `drive`, has a TCP address, and speaks [PROTOCOL.md](PROTOCOL.md).
A job lists the stations that work on its garments, with `flash_ms`, `heat_limit_ms` and `cool_ms`
if it needs them. In place of `stations` it may have `laps`, a list of trips round the carousel, as
the demo's `dark` does. Each lap has its `stations`, which may be none, and any `flash_ms` or
`cool_ms` that replaces the job's. `timeout_ms` (10,000) is how late a report may be, and `retries` (2) is how often
a machine is asked or tried again before the press jams. It also jams when one station's reports
have spoiled `spoil_limit` (3) garments in a row. That count starts afresh when the station does a
garment well, and at each `clear`.

A good garment with laps left stays on its arm past the unloader and the loader, and `lap GARMENT N
of TOTAL` follows that turn. The queue waits for an empty arm, so garments may finish out of order. A
spoiled garment is rejected when it's next at the unloader. If you spoil it there once the carousel
may have left that stop, the turn is finished first, and it rides round.

QUEUE has a garment's id and its job on each line. What happens is printed a line at a time, and the
operator types these on standard input:

| Command | What it does |
|-|-|
| `add GARMENT JOB` | Adds a garment to the queue |
| `cancel GARMENT` | Drops a garment that hasn't been loaded, and frees its id. If it was waiting at the loader, that arm goes on empty, unless nothing else is aboard. It's refused while the garment's load order awaits its report or is in doubt, since it may be on the arm. It doesn't clear a jam |
| `status` | Shows each machine, and the garment in front of it, with its lap if it has several |
| `spoil GARMENT` | During a jam, marks a garment that you can see is ruined. If the unloader already has the order to unload it, and reports that `done`, it's listed as `rejected`, and the press jams with `take GARMENT out of the good ones` |
| `found MACHINE done`, `found MACHINE untouched` | Says what became of work that's in doubt. If it's half done, finish it by hand or `spoil` the garment, and say `done`. For the drive, `done` means that it reached the next stop, and `untouched` that it hasn't moved at all |
| `found drive done` | During a jam, also says that you've pushed the carousel to the next stop. It's refused until the drive has reported `partial` on this turn, and while a turn order awaits its report |
| `found STATION done` | While a flash station is jammed with `it keeps failing`, also says that you've dried its garment by hand. That adds no heat, and doesn't clear the jam |
| `clear` | Resumes after a jam, once you've freed the machines. The drive finishes a halted turn, unless you've said that you did |
| `stop` | Stops loading, finishes every lap of what's aboard, lists the rest as `unstarted` and exits. So do SIGINT, SIGTERM and SIGHUP |

Heat that a flash station reports with no order counts for the garment that `status` shows there,
whether or not its job uses that station. If the job has no `heat_limit_ms`, or it's 0, the press
jams with `it heated GARMENT for MS ms`. Look at the garment, and then `spoil` it or just `clear`.

If a turn has been ordered since that station's last `done` or `partial`, or is unfinished, the heat
may have been charged to the wrong garment, or to none. The press then jams with `it heated for MS
ms, perhaps in mid-turn, so look at the garments there and on both sides`. `spoil` any that are burnt,
and `clear`.

When standard input ends, it finishes the whole queue and exits. Nobody can clear a jam then, so a
jam ends the run, and the garments aboard are listed as `stranded`, in the order of their loading.

It exits with 0 when the carousel is empty, 1 after such a jam, 2 for a mistake in its arguments or
files or if it's already running, and 3 if its output was lost.

## Limits
This is a scheduler, and doesn't replace the press's own guards. It assumes that the machines keep to
PROTOCOL.md, and that what you tell it is true.

**Heaters**
- A suspended controller can't halt a heater. Ctrl-Z suspends it, and so can typing at the terminal
  of a run that was started with `&`.
- A halt can't reach a heater that's cut off, so one that runs on may spoil its garment.
- A heater has to start within half of the time from `flash_ms` to `heat_limit_ms`, or within
  `timeout_ms` if that's less. For the demo's `logo`, that's 300 ms from each order. A slower one is
  halted on every try, and the press jams with `it keeps failing`.
- Heat from a turn counts as heat at the stop, if the station never says `jam` and finishes a flash
  before its next check.

**Orders**
- An order that's already in the network when a jam begins can still arrive, and even start a turn,
  with its halt right behind it.
- If the loader jams on its order, `cancel` is refused until it has reported.
- A garment that has been unloaded can't be called back. So after heat in mid-turn, look at the last
  of the good ones too, if the unloader is next to the flash.
- Each `cancel` searches the queue. Canceling 100,000 garments from the back of the queue takes about
  half a minute, and with a million queued, a heater's halt has been 75 ms late.

**The record of a run**
- Nothing is saved, so nothing outlives a kill or a power cut.
- If the press has finished but the output is still unread, another Ctrl-C loses that output.
- A spoiled garment that was never loaded is listed as `unstarted`, like a good one.

**Second runs, and access**
- Your second run on a press file, or on the same full path, is refused with "already running".
  Another user's run isn't noticed, and nor is one on a copy of the file, or on its new path after a
  rename. So keep one user and one file for each press.
- The locks for that are empty files in ~/.local/state/carousel/locks, which mustn't be removed during
  a run. If it can't lock them, it warns and runs.
- It can only change files in that folder, and contact the machines that the press file names. It can
  only read its locks and the files on its command line, and look up the working folder and the one
  that PWD names. package.stet sets those limits.

## What's proved
These hold for any layout, and for reports, events and commands in any order. They're about what the
controller decides, from what it has been told.
- **Turns.** A turn is ordered only when every station is clear and has no work left, apart from
  a reject that has to wait because the turn has already stopped short. Only its own `done` makes a
  station clear. After a turn, a cleared jam or a lost connection, it has to answer a new order.
- **Late reports.** A report on any order but the one that's awaited changes nothing, and no
  machine's order number is used twice in a run.
- **Moving.** The garments aboard move on, by exactly one station, when the drive reports its turn
  `done` or the operator finds it so, and only once for each turn. Otherwise they stay put until
  they're unloaded. No station is ordered to work while a turn order is out or in doubt, or between
  a turn's `partial` and its end.
- **Laps.** A garment starts on its first lap, and begins the next exactly when a turn takes it from
  the unloader to the loader. A good one has then had all of its lap's work. The queue waits at that
  turn, and no load is ordered for an arm whose garment has come round or is loaded already.
- **Colors.** A station is only ordered to print a garment on a lap that lists it, and again on that
  lap only if the last order is known to have left it untouched. No two stations have the same name,
  which for a print station is its color.
- **Spoiling.** A garment aboard is spoiled exactly by a report of half a print, by reported heat in
  one stay that adds up to more than its job's limit, or by the operator's `spoil` during a jam.
  Timeouts, jams, lost connections and `clear` do nothing to it. It's ordered to the rejects only if
  it's spoiled, and to the good ones only if it isn't. In a jam, `spoil` works for any garment that
  has left the loader. A spoiled one is never announced as finished, and if the unloader reports
  that it has put one with the good ones, a jam is announced that names it.
- **Stray heat.** The heat in a flash station's answer to a check is added once to the garment
  that's there, and counts toward a flash that it's owed. If that garment is good and its job has no
  limit, the press jams. It always jams, and says that the heat may have come in mid-turn, if a turn
  has been ordered since that station last reported `done` or `partial` on an order given at a stop.
  That it says so at no other time is only tested.
- **Findings.** `found` is accepted for a station exactly if its work is in doubt, or if it says `done`
  of a flash that's still owed, at a station that keeps failing and has no order. It adds no heat,
  and clears no jam.
- **Spoiling in a row.** The press jams when one station's reports have spoiled `spoil_limit`
  garments in a row. The count starts afresh when a garment leaves that station done and good, and
  at each `clear`. That it jams no sooner is only tested.
- **No missed work.** A station is ordered to do just what its garment's lap still needs, with a
  flash for the time that's left and cooling from the start. Unless the press is jammed or in mid-turn,
  every station with work left has an order: that work, or first a check. A garment is ordered to
  the good ones only after all the work of every lap. Work counts once it's reported or found `done`,
  and a flash also counts once the garment has been heated for the whole flash time.
- **Checks.** After a lost connection, a cleared jam or a spell with the press empty, a machine is
  given a check before it gets any work.
- **Jams.** A machine that says it's jammed jams the press until the operator clears it, and no
  order is given meanwhile. A halt is then due for any turn, and for that station's own flash, but
  never for a print. `clear` works exactly when there's a jam and no work is still in doubt.
- **Silence and heat.** With a garment aboard, the press always has an order to give, a deadline for
  a report, or a jam. When it's told that a deadline has passed, it asks again, halts a flash or a
  turn, or redials, and it jams once the retries are used up. A flash's first deadline is at most
  halfway from its time to the job's limit. Time passing and lost connections never jam an empty
  press.
- **Canceling.** `cancel` works for a garment that's in the queue, or waiting at the loader with no
  load order out or in doubt, and for no other. It removes that one garment and frees its id. It
  leaves the others' work and places as they were, and changes no machine's order and no jam. A
  refusal changes nothing.
- **Stopping.** No load is ordered after a stop, and a stop is never taken back. The controller
  only gives up with a garment aboard if the press is jammed and there's no operator.
- **Sending.** Only the orders and reminders that the press decided on are handed over for sending,
  each marked for the machine that it chose. On a new connection, any that were still waiting are
  thrown away first. Each connection is set to drop what it hasn't sent when it's closed.

## What's only tested
The proofs stop at the press's decisions and the calls next to them. These parts are only tested:
- Reading the files, commands, signals and reports, and wording the orders and the output. That
  includes giving each lap its times, the `lap` lines, the order of the `stranded` ones, and keeping
  one run's tickets apart from another's.
- That each order reaches the address of the machine that it's for, and that each report is credited
  to the machine that sent it.
- That the controller wakes at each deadline, and that each order and reminder then goes out once
  and in order. So it's proved that a heater's halt is due in time, and tested that it's sent.
- That a lost connection is noticed and made again, and that a machine which keeps failing or losing
  its connection jams the press. So it's proved that there's always a next order or a deadline, and
  tested that the orders get somewhere.
- That the locks keep out a second run, whatever happens to links, and are free again after a kill.
- That a heater which starts in time finishes its garments without a jam.
- That a burst of commands doesn't hold up a heater's halt, which goes out within 50 ms with 100,000
  garments queued.
- That the press goes on while nobody reads its output or its errors.
- That the queue is kept whole and in order through a run, with no id in use twice, and that each
  garment ends in just one way: finished, rejected, canceled, stranded or unstarted.
- That the operator is taken to be gone only when standard input has ended or failed.
- Which reason is given when a `cancel` is refused.

The tests play the machinery, with jams, restarts, delays and lost lines, and fail at any order that
would harm a shirt. A simulation runs the whole program under most of the single faults that it
could meet, and under two chosen kinds of pair. `stet test --for 5m` tries more. test/press.py uses
real sockets, pipes and signals.

It isn't proved that the program never panics. That each report or event names one of the press's
machines is checked at run time.
