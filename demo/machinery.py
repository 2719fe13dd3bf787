"""Plays every machine of a press, as PROTOCOL.md describes, for the demo and for test/press.py.

    python3 demo/machinery.py PRESS [STATION:GARMENT ...]

Each STATION:GARMENT jams that station halfway through that garment, and frees it a second later.
It exits once the controller has come and gone, or after ten minutes.
"""
import asyncio
import json
import sys
import time


class Machine:
    def __init__(self, name, is_flash, jams, pace):
        self.name, self.is_flash, self.jams, self.pace = name, is_flash, jams, pace
        self.ticket = self.report = self.connection = self.work = None
        self.is_jammed = False
        self.halted = asyncio.Event()
        self.orders = []  # (verb, garment), for all but the checks
        self.times = []  # the milliseconds of each of those

    async def serve(self, reader, writer):
        if self.connection:
            self.connection.close()
        self.connection = writer
        try:
            while (line := await reader.readline()) and self.connection is writer:
                self.receive(*line.decode().split())
        except ConnectionError:
            pass
        writer.close()
        if self.connection is writer:
            self.connection = None

    def say(self, line):
        if self.connection:
            self.connection.write(f"{line}\n".encode())

    def receive(self, verb, ticket, garment=None, ms=300):
        if self.is_jammed:
            self.say("jam")
        elif verb not in ("ask", "halt"):
            self.ticket, self.report = ticket, None
            self.halted.clear()
            if verb == "check":
                self.finish("done", 0)
            else:
                self.orders.append((verb, garment))
                self.times.append(int(ms))
                self.work = asyncio.create_task(self.do(garment, int(ms)))
        elif ticket != self.ticket:
            self.say(f"{'untouched' if self.ticket else 'unknown'} {ticket}")
        elif self.report:
            self.say(self.report)
        elif verb == "halt":
            self.halted.set()

    async def do(self, garment, ms):
        seconds, began = ms / 1000 * self.pace, time.monotonic()
        if f"{self.name}:{garment}" in self.jams:
            self.jams.remove(f"{self.name}:{garment}")
            await asyncio.sleep(seconds / 2)
            self.is_jammed = True
            self.say("jam")
            await asyncio.sleep(1)
            self.is_jammed = False
        else:
            try:
                await asyncio.wait_for(self.halted.wait(), seconds)
            except asyncio.TimeoutError:
                return self.finish("done", ms)
        self.finish("partial", int((time.monotonic() - began) * 1000))

    def finish(self, outcome, heat_ms):
        self.report = f"{outcome} {self.ticket}" + (f" {heat_ms}" if self.is_flash else "")
        self.say(self.report)


async def start(press, jams=(), pace=1):
    """Listens at each of the press's addresses, and writes the chosen port in place of a port 0."""
    machines, jams = {}, set(jams)

    async def listen(name, is_flash, address):
        machine = machines[name] = Machine(name, is_flash, jams, pace)
        host, port = address.rsplit(":", 1)
        machine.server = await asyncio.start_server(machine.serve, host, int(port))
        return f"{host}:{machine.server.sockets[0].getsockname()[1]}"

    for station in press["stations"]:
        is_flash = station["kind"] == "flash"
        station["address"] = await listen(station["name"], is_flash, station["address"])
    press["drive"] = await listen("drive", False, press["drive"])
    return machines


async def main(press_path, *jams):
    with open(press_path) as file:
        machines = await start(json.load(file), jams)
    for _ in range(600):
        await asyncio.sleep(1)
        if machines["drive"].ticket and not any(each.connection for each in machines.values()):
            return


if __name__ == "__main__":
    asyncio.run(main(*sys.argv[1:]))
