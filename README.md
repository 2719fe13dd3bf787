# Carousel press scheduler
This program runs a carousel press in a T-shirt printing shop. Garments ride on the carousel's arms
past fixed stations, which print a color, flash the ink dry with heat, or let it cool. The program
takes a queue of garments, sets all the stations working at once, and turns the carousel when every
one has reported that it's clear. After a jam it rejects only the garments that were spoiled, and the
rest resume where they were.

## Try it
These commands play a press whose white station jams halfway through the second of four shirts.

    stet build
    python3 demo/machinery.py demo/press.json white:tee-2 &
    tmp/main demo/press.json demo/queue.txt

The program may say `no connection` until the machinery has started. After a few seconds the press
jams, and the output includes these two lines.

    jam at white: it's stuck
    spoiled tee-2: half printed at white

When you've seen both, type `clear`. The other three shirts are finished, and tee-2 is rejected. After
`finished tee-4`, press Ctrl-D to end the run.

## Running a queue
Start with the arms empty and the carousel at a stop, and run `tmp/main PRESS [QUEUE]`.

PRESS is the *press file*, which describes your press in JSON, as [demo/press.json](demo/press.json)
does.
- Its `stations` are in the order that a garment passes them: one that loads, any that print, flash
  or cool, and one that unloads. Each has a name of its own, which for a print station is its color.
  Each has a TCP address and speaks [PROTOCOL.md](PROTOCOL.md), as does the `drive`, which turns the
  carousel.
- Each of its `jobs` lists the stations that work on a garment, with `flash_ms`, `heat_limit_ms` and
  `cool_ms` if it needs them. A job that goes round several times lists `laps` instead, as the demo's
  `dark` does. The queue waits for an empty arm, so garments may then finish out of order.
- `timeout_ms` is how late a report may be, and `retries` is how often a machine is asked or tried
  again before the press jams. It also jams when one station has spoiled `spoil_limit` garments in a
  row. If you leave those out, they're 10,000, 2 and 3.

QUEUE is a file with a garment's id and its job on each line, such as `tee-1 logo`. The program
prints a line for each thing that happens, and you can type these commands at any time.

| Command | What it does |
|-|-|
| `add GARMENT JOB` | It adds a garment to the queue. |
| `cancel GARMENT` | It drops a garment that hasn't been loaded, unless its load is under way or in doubt. |
| `status` | It shows each machine, and the garment in front of it. |
| `stop` | It stops loading, finishes what's aboard, lists the rest as `unstarted`, and exits. So do SIGINT (Ctrl-C), SIGTERM and SIGHUP. |

When its input ends, the program finishes the whole queue and exits. Nobody can clear a jam then, so
a jam ends the run, and the garments aboard are listed as `stranded`. The exit code is 0 when the
carousel is empty, 1 after such a jam, 2 for a mistake in the arguments or files or for a second run,
and 3 if the output was lost.

## Clearing a jam
A jam prints `jam at MACHINE` and a reason, and nothing new starts until you've cleared it.
1. Free the machine, and do what the table below says for that reason.
2. Type `spoil GARMENT` for each garment that you can see is ruined. Like one that's half printed or
   overheated, it's rejected when it's next at the unloader.
3. Type `clear`. If a turn was halted, the drive then finishes it. If you've pushed the carousel to
   the next stop yourself, type `found drive done` first.

| The reason | What to do |
|-|-|
| `look at its work` | The work is *in doubt*, and `clear` is refused until you type `found MACHINE done` or `found MACHINE untouched`. If it's half done, finish it by hand or spoil the garment, and say `done`. For the drive, `done` means that it reached the next stop, and `untouched` that it hasn't moved at all. |
| `it keeps failing` | Mend the machine. If it's a flash station, you can dry the garment by hand, and type `found STATION done`. |
| `it heated GARMENT for MS ms` | A flash station heated that garment with no order, and its job has no limit to judge by. Look at it. |
| `it heated for MS ms, perhaps in mid-turn` | That heat may have been charged to the wrong garment. Look at the garments there and on both sides. |
| `take GARMENT out of the good ones` | You spoiled it too late to stop the unloader, so move it to the rejects. |
| Any other | The machine is stuck or silent, or keeps losing its connection or spoiling garments. Mend it. |

## Limits
This is a scheduler, and doesn't replace the press's own guards. It assumes that the machines keep to
PROTOCOL.md, and that what you tell it is true.

### Heaters
- A suspended controller can't halt a heater. Ctrl-Z suspends it, and so can typing at the terminal
  of a run that was started with `&`.
- A halt can't reach a heater that's cut off, so one that runs on may spoil its garment.
- A heater has to start within half of the time from `flash_ms` to `heat_limit_ms`, or within
  `timeout_ms` if that's less. For the demo's `logo`, that's 300 ms from each order. A slower one is
  halted on every try, and the press jams with `it keeps failing`.
- Heat from a turn counts as heat at the stop, if the station never says `jam` and finishes a flash
  before its next check.

### Orders
- An order that's already in the network when a jam begins can still arrive, and even start a turn,
  with its halt right behind it.
- If the loader jams on its order, `cancel` is refused until it has reported.
- A garment that has been unloaded can't be called back. So after heat in mid-turn, look at the last
  of the good ones too, if the unloader is next to the flash.
- Each `cancel` searches the queue. Canceling 100,000 garments from the back of the queue takes about
  half a minute. A heater's halt can wait for a few commands, so with a million queued it has been
  75 ms late.

### The record of a run
- Nothing is saved, so nothing outlives a kill or a power cut.
- If the press has finished but the output is still unread, another Ctrl-C loses that output.
- A spoiled garment that was never loaded is listed as `unstarted`, like a good one.

### Second runs, and access
- While your run lasts, your second run on that press file is refused with "already running". Another
  user's run isn't noticed, and nor is one on a copy of the file, or on its new path after the file or
  its folder is renamed. So keep one user and one file for each press.
- The locks for that are empty files in ~/.local/state/carousel/locks, which mustn't be removed during
  a run. If it can't lock them, it warns and runs.
- It can only change files in that folder, and contact the machines that the press file names. It can
  only read its locks and the files on its command line, and look up the working folder and the one
  that PWD names. package.stet sets those limits.

## What's proved
These hold for any press, and for reports and commands in any order. They're about what the program
decides, from what it has been told.
- **Turns.** A turn is ordered only when every station has confirmed that it's clear and has no work
  left, apart from a reject that has to wait for the rest of a halted turn. A late report changes
  nothing. Each turn moves the garments on once, and no work is ordered in mid-turn.
- **Work.** A station is ordered to do just what its garment's lap still needs. It prints a garment
  again on that lap only if its last order is known to have left it untouched. A garment is ordered
  to the good ones only after all the work of every lap, and nothing is loaded onto a full arm.
- **Spoiling.** A garment aboard is spoiled exactly by a report of half a print, by more reported heat
  in one stay than its job's limit, or by your `spoil`. It's ordered to the rejects only if it's
  spoiled, and to the good ones only if it isn't. If the unloader reports that a spoiled one has gone
  to the good ones, a jam names it. The press also jams when one station has spoiled `spoil_limit`
  garments in a row.
- **Stray heat.** Heat that a flash station reports with no order counts once, for the garment that's
  there. The press jams if that garment is good and has no limit, or if a turn has been ordered since
  the station last reported its heat at a stop.
- **Jams.** No order is given during a jam, and only your `clear` ends it, which works exactly when no
  work is in doubt. A machine that says it's jammed makes a halt due for any turn and for its own
  flash, but never for a print. After a jam or a lost connection, a machine is checked before it gets
  work.
- **Silence.** With a garment aboard, the press always has an order to give, a deadline or a jam. At
  a missed deadline it asks again, halts a flash or a turn, or reconnects, and it jams once the
  retries are used up. A flash's first deadline is at most halfway from its time to the job's limit.
- **Commands.** `found` is accepted for a station only for work in doubt or a flash that keeps
  failing, and adds no heat. `cancel` works exactly for a garment that isn't loaded and has no load
  under way or in doubt, and leaves the others and any jam as they were. No load is ordered after a
  stop. The program only gives up with a garment aboard at a jam with no operator.
- **Sending.** Only what the press decided on is handed over for sending, and what's left from one
  connection is thrown away before the next.

## What's only tested
The proofs stop at the press's decisions and the calls next to them. The rest is only tested.
- The files, commands, signals and reports are read rightly, and the orders and the output are
  worded rightly. The operator is taken to be gone only when the input has ended or failed.
- Each order goes once and in order to the right machine, and each report is credited to its sender.
- The program wakes at each deadline. So it's proved that a heater's halt is due in time, and tested
  that it's sent, within 50 ms even in a burst of commands with 100,000 garments queued.
- A lost connection is made again, and a machine that keeps failing or losing its connection jams
  the press. A heater that starts in time doesn't, and the jams for spoiling in a row and for heat in
  mid-turn come at no other time.
- The queue is kept whole and in order, no id is in use twice, and each garment ends in just one way.
- The locks keep out a second run, and the press goes on while nobody reads its output.

It isn't proved that the program never panics. That each report or event names one of the press's
machines is checked at run time.

The tests play the machinery, with jams, restarts, delays and lost lines, and fail at any order that
would harm a shirt. A simulation runs the whole program under most of the single faults that it could
meet, and under two chosen kinds of pair. test/press.py uses real sockets, pipes and signals.

## Changing it
[NOTES.md](NOTES.md) has the rules that must always hold, and the finer ones that aren't given here.
The decisions are made in src/press.stet and src/press/, and src/controller.stet connects them to the
machines and the operator. Check a change with `stet prove --thorough`, and then
`stet test --thorough --scripts`.
