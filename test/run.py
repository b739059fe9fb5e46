#!/usr/bin/env python3
"""Runs the built server and simulator on real sockets, at a usual size and at the largest.

It starts in an empty folder, with the server's path in PROGRAM, the folder of the other programs in
BIN, and a free port in PORT.
"""
import contextlib
import json
import os
import resource
import signal
import socket
import subprocess
import time

PORT = int(os.environ["PORT"])
TOKENS = {"KEEPER_TOKEN": os.urandom(16).hex(), "CONTROLLER_TOKEN": os.urandom(16).hex()}

# The most boats that may wait, each with a name of the greatest length.
NAMES = [f"{number:032}" for number in range(1000)]


class Client:
    def __init__(self, opening):
        self.socket = socket.create_connection(("127.0.0.1", PORT), timeout=60)
        self.lines = self.socket.makefile("r")
        self.send(opening)

    def send(self, line):
        self.socket.sendall(f"{line}\n".encode())

    def until(self, start):
        """Returns the lines up to and including the first that begins with `start`."""
        seen = []
        for line in self.lines:
            seen.append(line.rstrip("\n"))
            if line.startswith(start):
                return seen
        raise AssertionError(f"closed before {start!r}, after {seen[-5:]}")


@contextlib.contextmanager
def staircase(lengths, max_files=None):
    """Starts both programs, and yields the simulator and a lockkeeper who has seen it connect."""
    chamber = {"width_mm": 4400, "rise_mm": 3000, "depth_mm": 1500, "freeboard_mm": 500}
    with open("layout.json", "w") as file:
        json.dump({"chambers": [{**chamber, "length_mm": length} for length in lengths]}, file)

    with contextlib.ExitStack() as stack:
        def start(*command, **options):
            command += ("--layout", "layout.json")
            process = subprocess.Popen(command, env={**os.environ, **TOKENS}, **options)
            stack.callback(process.wait)
            stack.callback(process.kill)
            return process

        def limit_files():
            if max_files:
                resource.setrlimit(resource.RLIMIT_NOFILE, (max_files, max_files))

        address = f"127.0.0.1:{PORT}"
        server = start(
            os.environ["PROGRAM"], "--listen", address, stdout=subprocess.PIPE, preexec_fn=limit_files
        )
        assert server.stdout.readline().startswith(b"listening")
        keeper = Client(f"keeper {TOKENS['KEEPER_TOKEN']}")
        keeper.until("end")
        simulator = start(
            f"{os.environ['BIN']}/sim", "--server", address, "--speed", "1000", "--console",
            stdin=subprocess.PIPE, bufsize=0,
        )
        for _ in lengths:
            keeper.until("online")

        yield simulator, keeper

        assert simulator.poll() is None, "the simulator saw a mishap"
        server.terminate()
        assert server.wait(10) == 0


def fill_queue(alone=()):
    """Queues a boat for each of NAMES, and returns their boaters. Those in `alone` won't share."""
    boaters = []
    for place, name in enumerate(NAMES, 1):
        ending = " alone" if name in alone else ""
        boaters.append(Client(f"request {name} down 17000 2100 800{ending}"))
        assert boaters[-1].until("queued")[-1] == f"queued {name} down {place}"
    return boaters


def passages_outlast_frozen_controllers():
    with staircase([22000, 19000]) as (simulator, keeper):
        keeper.send("resume")
        kate = Client("request Kate up 17000 2100 1380")
        kate.until("arrived Kate chamber 0")
        dave = Client("request Dave down 17000 2100 1380")

        simulator.send_signal(signal.SIGSTOP)
        kate.until("offline")
        simulator.send_signal(signal.SIGCONT)

        events = keeper.until("done Dave")
        assert events.index("done Kate") < events.index("proceed Dave gate 2")
        dave.until("done Dave")


def a_halt_counts_though_its_sender_has_hung_up():
    with staircase([20000]) as (_, keeper):
        hasty = Client(f"keeper {TOKENS['KEEPER_TOKEN']}\nresume\nstatus\nstatus\n\nhlat\nhalt")
        hasty.lines.close()
        hasty.socket.close()
        keeper.until("halted")


def the_largest_staircase_and_queue_keep_moving():
    with staircase([20000] * 100) as (_, keeper):
        boaters = fill_queue()
        assert Client("request Late up 17000 2100 800").until("refused") == ["refused queue-full"]

        # Together, the replies are more than an outbox holds.
        keeper.send("\n".join(["status"] * 10))
        for _ in range(10):
            assert sum(line.startswith("waiting") for line in keeper.until("end")) == 1000
        keeper.send("resume")
        boaters[0].until(f"arrived {NAMES[0]} chamber 98")

        asked_at = time.monotonic()
        keeper.send("halt")
        boaters[-1].until("resumed")
        boaters[-1].until("halted")
        print(f"the last of 1000 boaters heard the halt in {time.monotonic() - asked_at:.3f} s")


def the_largest_queue_goes_on_after_strikes():
    with staircase([20000] * 100) as (simulator, keeper):
        simulator.stdin.write(f"absent {NAMES[0]}\n".encode())
        boaters = fill_queue()
        keeper.send("resume")
        keeper.until(f"proceed {NAMES[0]}")
        keeper.send("status")
        assert keeper.until("end")[-1001] == f"entering {NAMES[0]} down"

        # All but the last boat are struck, and the entering one after the others.
        asked_at = time.monotonic()
        keeper.send("\n".join(f"strike {name}" for name in reversed(NAMES[:-1])))
        events = keeper.until(f"arrived {NAMES[-1]}")
        print(f"999 boats were struck off, and the next came in, in {time.monotonic() - asked_at:.3f} s")
        assert sum(event.startswith("canceled") for event in events) == 999
        for name, boater in zip(NAMES[:-1], boaters):
            assert boater.lines.read().endswith(f"canceled {name}\n")


def the_last_of_the_largest_queue_is_found_as_a_partner():
    with staircase([20000] * 100) as (_, keeper):
        first, last = NAMES[0], NAMES[-1]
        boaters = fill_queue(alone=NAMES[1:-1])
        keeper.send("resume")
        assert f"sharing {first} {last}" in boaters[-1].until(f"arrived {last} chamber 98")
        keeper.send("status")
        assert sum(line.endswith(" down alone") for line in keeper.until("end")) == 998


def all_of_the_largest_queue_is_promoted():
    with staircase([20000] * 100) as (_, keeper):
        _boaters = fill_queue()  # A boat loses its place if its boater is dropped.

        asked_at = time.monotonic()
        keeper.send("\n".join(f"promote {name}" for name in reversed(NAMES)))
        keeper.until(f"promoted {NAMES[0]}")
        promoted_at = time.monotonic()
        keeper.send("status")
        lines = keeper.until("end")
        print(f"1000 boats were promoted in {promoted_at - asked_at:.3f} s,", end=" ")
        print(f"and listed in {time.monotonic() - promoted_at:.3f} s")

        # The last three pass all the others, which can then be passed no more.
        order = NAMES[:-4:-1] + NAMES[:-3]
        assert lines[-1001:-1] == [f"waiting {name} down promoted" for name in order]
        keeper.send("resume")
        events = keeper.until(f"sharing {order[2]} {order[3]}")
        assert f"sharing {order[0]} {order[1]}" in events


def a_crowd_of_boaters_leaves_room_for_a_lockkeeper():
    with staircase([20000], max_files=512) as (_, keeper):
        boaters = []
        while True:
            boater = Client(f"request Boat{len(boaters)} up 17000 2100 800")
            if boater.until(("queued", "refused"))[-1] == "refused queue-full":
                break
            boaters.append(boater)

        assert 100 < len(boaters) < 512
        Client(f"keeper {TOKENS['KEEPER_TOKEN']}").until("status halted")

        # A stranger who speaks can't keep a spare connection. Silent ones are evicted to make room,
        # and nobody who has a role is.
        assert Client("limits").until("error") == ["limits 20000 4400 1380", "error full"]
        talkers = [Client("limits") for _ in range(100)]
        for _ in range(10):
            for talker in talkers:
                with contextlib.suppress(OSError):
                    talker.send("limits")
            time.sleep(0.1)
        Client(f"keeper {TOKENS['KEEPER_TOKEN']}").until("status halted")

        strangers = [socket.create_connection(("127.0.0.1", PORT)) for _ in range(100)]
        time.sleep(7)
        Client(f"keeper {TOKENS['KEEPER_TOKEN']}").until("status halted")
        keeper.send("status")
        lines = keeper.until("end")
        assert not any(line.startswith(("offline", "canceled")) for line in lines)
        assert sum(line.startswith("waiting") for line in lines) == len(boaters)


_, most_files = resource.getrlimit(resource.RLIMIT_NOFILE)
resource.setrlimit(resource.RLIMIT_NOFILE, (min(most_files, 8192), most_files))
passages_outlast_frozen_controllers()
a_halt_counts_though_its_sender_has_hung_up()
the_largest_staircase_and_queue_keep_moving()
the_largest_queue_goes_on_after_strikes()
the_last_of_the_largest_queue_is_found_as_a_partner()
all_of_the_largest_queue_is_promoted()
a_crowd_of_boaters_leaves_room_for_a_lockkeeper()
