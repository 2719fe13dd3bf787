#!/usr/bin/env python3
"""Runs the built program, $PROGRAM, with real sockets, pipes and signals.

Each test has an empty folder and a home of its own. To run only some, give their names.
"""
import asyncio
import json
import os
import random
import signal
import sys
import tempfile
import time
from asyncio.subprocess import DEVNULL, PIPE
from contextlib import asynccontextmanager, suppress
from pathlib import Path

DEMO = Path(__file__).resolve().parent.parent / "demo"
sys.dont_write_bytecode = True
sys.path.insert(0, str(DEMO))
import machinery

os.environ["PROGRAM"] = os.path.abspath(os.environ["PROGRAM"])


@asynccontextmanager
async def demo_press(**options):
    """Plays the demo's machines on free ports, and writes the press.json that names them."""
    press = json.loads((DEMO / "press.json").read_text())
    press["timeout_ms"] = 30_000  # A busy computer mustn't look like a silent station.
    press["drive"] = "127.0.0.1:0"
    for station in press["stations"]:
        station["address"] = "127.0.0.1:0"
    machines = await machinery.start(press, **options)
    Path("press.json").write_text(json.dumps(press))
    try:
        yield machines
    finally:
        while any(machine.connection for machine in machines.values()):
            await asyncio.sleep(0.05)


@asynccontextmanager
async def running(garments, stdout=PIPE, stderr=None, jobs={}, **options):
    Path("queue").write_text("".join(f"{each} {jobs.get(each, 'logo')}\n" for each in garments))
    async with demo_press(**options) as machines:
        carousel = await asyncio.create_subprocess_exec(
            os.environ["PROGRAM"], "press.json", "queue", stdin=PIPE, stdout=stdout, stderr=stderr
        )
        try:
            yield carousel, machines
        finally:
            if carousel.returncode is None:
                carousel.kill()


async def read_until(carousel, *lines):
    missing = set(lines)
    while missing:
        line = await carousel.stdout.readline()
        assert line, f"the output ended without {missing}"
        missing.discard(line.decode().strip())


async def jam_and_shutdown():
    async with running("abcde", jams=["white:b", "flash:a"]) as (carousel, machines):
        await read_until(
            carousel, "spoiled a: overheated at flash", "spoiled b: half printed at white"
        )
        carousel.send_signal(signal.SIGTERM)
        await read_until(carousel, "stopping")
        carousel.stdin.write(b"clear\n")
        await read_until(carousel, "finished c", "unstarted d logo", "unstarted e logo")
        assert await carousel.wait() == 0
        assert machines["unloader"].orders == [("reject", "a"), ("reject", "b"), ("unload", "c")]
        assert machines["white"].orders == [("print", garment) for garment in "abc"]
        assert machines["red"].orders == [("print", "c")]


async def long_queue_with_unread_output():
    garments = [f"tee-{n}" for n in range(int(os.environ.get("GARMENTS", 5000)))]
    read_end, write_end = os.pipe()
    async with running(garments, stdout=write_end, pace=0) as (carousel, machines):
        os.close(write_end)
        carousel.stdin.close()

        # The pipe fills long before this, and the press has to go on all the same.
        while len(machines["unloader"].orders) < len(garments):
            await asyncio.sleep(0.1)
        with open(read_end) as output:
            lines = (await asyncio.to_thread(output.read)).splitlines()
        assert await carousel.wait() == 0
        assert [line.split()[1] for line in lines if line.startswith("finished")] == garments
        for color in ["white", "red"]:
            assert machines[color].orders == [("print", garment) for garment in garments]


async def lines_to_the_end(carousel):
    output = await carousel.stdout.read()
    assert await carousel.wait() == 0
    return output.decode().splitlines()


async def dark_shirt_among_plain_ones():
    jobs = {"tee-1": "dark"} | {f"tee-{n}": "plain" for n in range(2, 8)}
    async with running(jobs, jobs=jobs, pace=0) as (carousel, machines):
        carousel.stdin.close()
        lines = await lines_to_the_end(carousel)
        turns = [at for at, line in enumerate(lines) if line == "turned"]
        assert len(turns) == 12 and lines[turns[5] + 1] == "lap tee-1 2 of 2"
        assert turns[6] < lines.index("done tee-7 at loader") < turns[7]
        stations = [line.split()[-1] for line in lines if line.startswith("done tee-1")]
        assert stations == ["loader", "white", "flash", "white", "flash", "fan", "red"]
        assert machines["flash"].times == [400, 250] and machines["fan"].times == [300]
        assert machines["unloader"].orders == [
            ("unload", f"tee-{n}") for n in [2, 3, 4, 5, 6, 1, 7]
        ]


async def long_order_cut_short():
    jobs = {f"tee-{n}": "plain" for n in range(1, 10_001)}
    cut = list(jobs)[:2:-1] + ["tee-2"]
    async with running(jobs, jobs=jobs, jams=["loader:tee-1"], pace=0) as (carousel, machines):
        advice = "look at its work, and type: found loader done|untouched"
        await read_until(carousel, f"jam at loader: {advice}")
        carousel.stdin.write("".join(f"cancel {each}\n" for each in ["tee-1"] + cut).encode())
        carousel.stdin.write(b"add tee-2 logo\nfound loader done\nclear\n")
        carousel.stdin.close()
        lines = await lines_to_the_end(carousel)
        assert [line for line in lines if line.startswith("refused")] == [f"refused: {advice}"]
        assert [line.split()[1] for line in lines if line.startswith("canceled")] == cut
        assert machines["unloader"].orders == [("unload", f"tee-{n}") for n in [1, 3, 2]]
        stations = [line.split()[-1] for line in lines if line.startswith("done tee-2")]
        assert stations == ["loader", "white", "flash", "fan", "red"] and lines.count("turned") == 7


LONG_ORDER = {f"t{n}": "plain" for n in range(1, 100_001)}


@asynccontextmanager
async def halt_during_burst(lines, cause, lead):
    """Lets tee-1's heater run on, with a long order behind it, and types the lines `lead` seconds
    before its halt is due, by the "deadline" or by a "jam". Yields the run, and how late that was.
    """
    garments = ["tee-1", *LONG_ORDER]
    burst = "".join(f"{line}\n" for line in lines).encode()
    with open("output", "w") as output:
        async with running(garments, output, jobs=LONG_ORDER, pace=0) as (carousel, machines):
            flash = machines["flash"]
            flash.pace = 1000
            while not flash.orders:
                await asyncio.sleep(0.001)
            due = time.monotonic() + 0.7
            if cause == "deadline":
                await asyncio.sleep(0.7 - lead)
            carousel.stdin.write(burst)
            if cause == "jam":
                await asyncio.sleep(lead)
                due = time.monotonic()
                flash.say("jam")
            await flash.halted.wait()
            yield carousel, time.monotonic() - due


async def expect_prompt_halt(scene, *args):
    """A busy computer can hold up any one halt, so it's a failure if three in a row are late."""
    delays = []
    while not delays or delays[-1] > 0.05:
        assert len(delays) < 3, (scene.__name__, args, delays)
        delays.append(await scene(*args))


async def cancels_as_a_halt_comes_due():
    cut = list(LONG_ORDER)[98_000:]
    burst = [f"cancel {each}" for each in cut] + ["stop"]
    async with halt_during_burst(burst, "deadline", 0.02) as (carousel, delay):
        assert await carousel.wait() == 0
    lines = Path("output").read_text().splitlines()
    assert [line.split()[1] for line in lines if line.startswith("canceled")] == cut
    assert "finished tee-1" in lines or delay > 0.05
    return delay


async def canceling_burns_no_other_shirt():
    await expect_prompt_halt(cancels_as_a_halt_comes_due)


# Each gives the nth line of a burst, and how many lines keep the controller busy for a while.
BURSTS = {
    "cancel": (lambda n: f"cancel t{100_000 - n}", 5_000),
    "refused": (lambda n: f"cancel nobody{n}", 5_000),
    "add": (lambda n: f"add u{n} plain", 300_000),
    "status": (lambda n: "status", 100_000),
    "mixed": (lambda n: ["cancel nobody", "spoil t9", "found red done", "?", ""][n % 5], 25_000),
}


async def burst_before_a_halt(kind, cause, lead):
    line, count = BURSTS[kind]
    async with halt_during_burst(map(line, range(count)), cause, lead) as (_, delay):
        return delay


async def no_burst_holds_up_a_halt():
    rng = random.Random(1)
    for kind in BURSTS:
        for cause in ["deadline", "jam"]:
            await expect_prompt_halt(burst_before_a_halt, kind, cause, rng.uniform(0.005, 0.1))


def full_pipe():
    read_end, write_end = os.pipe()
    os.set_blocking(write_end, False)
    with suppress(BlockingIOError):
        while True:
            os.write(write_end, b"\n" * 4096)
    os.set_blocking(write_end, True)
    return read_end, write_end


async def lost_output_with_unread_errors():
    output, stdout = os.pipe()
    errors, stderr = full_pipe()
    async with running("a", stdout=stdout, stderr=stderr) as (carousel, machines):
        os.close(stdout)
        os.close(stderr)
        while not machines["white"].orders:
            await asyncio.sleep(0.01)
        os.close(output)

        # Nothing can be printed now, and the shirt still has to get past the heater and out.
        for _ in range(300):
            if machines["unloader"].orders:
                break
            await asyncio.sleep(0.1)
        assert machines["unloader"].orders == [("unload", "a")]
        with open(errors) as unread:
            lines = (await asyncio.to_thread(unread.read)).strip().splitlines()
        assert await carousel.wait() == 3
        assert lines[0].startswith("carousel: output was lost") and lines[-1] == "finished a"


async def run_idle(press_path, **options):
    """Runs it with nothing to do, and returns its exit code and its errors."""
    carousel = await asyncio.create_subprocess_exec(
        os.environ["PROGRAM"], press_path, stdin=DEVNULL, stdout=DEVNULL, stderr=PIPE, **options
    )
    _, errors = await carousel.communicate()
    return carousel.returncode, errors.decode()


async def second_controller():
    async with running("ab") as (carousel, machines):
        await read_until(carousel, "turned")
        connections = [machine.connection for machine in machines.values()]
        text = Path("press.json").read_text()
        Path("saved").write_text(text)
        os.replace("saved", "press.json")
        os.mkdir("links")
        os.symlink("../press.json", "links/press.json")
        os.symlink(".", "here")
        for path in [
            "press.json", os.path.abspath("press.json"), "links/press.json", "here/press.json"
        ]:
            code, errors = await run_idle(path)
            assert code == 2 and "already running" in errors, (path, code, errors)

        Path("other.json").write_text(text.replace("127.0.0.1", "127.0.0.2"))
        assert await run_idle("other.json") == (0, "")
        await read_until(carousel, "finished a", "finished b")
        assert [machine.connection for machine in machines.values()] == connections
        carousel.kill()
        await carousel.wait()
        assert await run_idle("press.json") == (0, "")


async def second_controller_after_a_link_changes():
    os.mkdir("elsewhere")
    for change in ["replaced", "repointed", "removed"]:
        Path("press.json").unlink(missing_ok=True)
        os.symlink("real.json", "press.json")
        async with running("a", pace=0) as (carousel, machines):
            await read_until(carousel, "finished a")
            connections = [machine.connection for machine in machines.values()]
            text = Path("press.json").read_text()
            Path("new.json").write_text(text)
            os.remove("press.json")
            if change == "replaced":
                Path("press.json").write_text(text)
            elif change == "repointed":
                os.symlink("new.json", "press.json")

            for path, folder in [
                ("press.json", "."),
                (os.path.abspath("press.json"), "elsewhere"),
                ("../press.json", "elsewhere"),
                ("real.json", "."),
            ]:
                code, errors = await run_idle(path, cwd=folder)
                assert code == 2 and "already running" in errors, (change, path, code, errors)

            Path("elsewhere/press.json").write_text(text.replace("127.0.0.1", "127.0.0.2"))
            assert await run_idle("press.json", cwd="elsewhere") == (0, "")
            assert [machine.connection for machine in machines.values()] == connections
            carousel.kill()
            await carousel.wait()
            Path("press.json").write_text(text)
            assert await run_idle("press.json") == (0, "")


async def second_controller_in_a_linked_folder():
    async with demo_press():
        for folder in ["v1", "v2"]:
            os.mkdir(folder)
            Path(folder, "press.json").write_text(Path("press.json").read_text())
        os.symlink("v1", "current")
        shell = {"cwd": "current", "env": os.environ | {"PWD": os.path.abspath("current")}}
        first = await asyncio.create_subprocess_exec(
            os.environ["PROGRAM"], "press.json", stdin=PIPE, stdout=PIPE, **shell
        )
        try:
            first.stdin.write(b"status\n")
            await read_until(first, "status: idle, 0 queued")

            # A PWD that's out of date says nothing about this run's press file.
            assert await run_idle("press.json", cwd="v2", env=shell["env"]) == (0, "")
            os.remove("current")
            os.symlink("v2", "current")
            for path, options in [("press.json", shell), ("current/press.json", {})]:
                code, errors = await run_idle(path, **options)
                assert code == 2 and "already running" in errors, (path, code, errors)
        finally:
            first.kill()
            await first.wait()


async def only_its_own_locks():
    async with demo_press():
        press = Path("deep", "x" * 200, "y" * 200, "press.json")  # too long for one file's name
        press.parent.mkdir(parents=True)
        press.write_text(Path("press.json").read_text())
        before = set(Path().rglob("*"))
        assert await run_idle(str(press)) == (0, "")
        [lock] = Path("home/.local/state/carousel/locks").iterdir()
        assert set(Path().rglob("*")) - before == {lock, *lock.parents} - {Path("home"), Path()}

        # Not even a link that's planted there leads it to another file.
        lock.unlink()
        lock.symlink_to(os.path.abspath("outside"))
        code, errors = await run_idle(str(press))
        assert code == 0 and "can't lock" in errors and not Path("outside").exists()


TESTS = [
    jam_and_shutdown,
    long_queue_with_unread_output,
    dark_shirt_among_plain_ones,
    long_order_cut_short,
    canceling_burns_no_other_shirt,
    no_burst_holds_up_a_halt,
    lost_output_with_unread_errors,
    second_controller,
    second_controller_after_a_link_changes,
    second_controller_in_a_linked_folder,
    only_its_own_locks,
]


def run_alone(test):
    start = os.getcwd()
    with tempfile.TemporaryDirectory(dir=start) as folder:
        os.chdir(folder)
        os.mkdir("home")
        os.environ["HOME"] = os.path.abspath("home")  # for the locks
        try:
            asyncio.run(asyncio.wait_for(test(), 120))
        finally:
            os.chdir(start)


by_name = {test.__name__: test for test in TESTS}
for name in sys.argv[1:] or by_name:
    run_alone(by_name[name])
