#!/usr/bin/env python3
# Runs a city with one pupil more than it has seats through the built server. Every school lodges a
# full order, and then tens of thousands of rounds follow, in most of which one pupil moves. It's run
# once straight through, and once with a kill partway. This is in Python because Python's random
# numbers define the city, and so which round is its last.
import heapq
import os
import random
import re
import socket
import subprocess
import time

SCHOOL_COUNT, CAPACITY, PUPIL_COUNT, CHOICE_COUNT = 400, 200, 80_001, 12
LAST_ROUND = 33_861
REPORT_SECONDS, RESTART_SECONDS, LOG_BYTES = 60, 10, 50_000_000
PORT = int(os.environ["PORT"])

rng = random.Random(1)
schools = [f"s{at}" for at in range(SCHOOL_COUNT)]
rankings = {f"p{at}": rng.sample(schools, CHOICE_COUNT) for at in range(PUPIL_COUNT)}
orders = {school: [] for school in schools}
for pupil, ranking in rankings.items():
    for school in ranking:
        orders[school].append(pupil)
for school in schools:
    rng.shuffle(orders[school])


def token(school):
    return f"secret-of-school-{school}"


def write_files():
    with open("schools.csv", "w") as file:
        file.write("school,capacity\n")
        file.writelines(f"{school},{CAPACITY}\n" for school in schools)
    with open("tokens.txt", "w") as file:
        file.writelines(f"{school} 0 {token(school)}\n" for school in schools)
    with open("pupils.csv", "w") as file:
        file.write("pupil,ranking\n")
        file.writelines(f"{pupil},{' '.join(ranking)}\n" for pupil, ranking in rankings.items())


def read(path):
    with open(path) as file:
        return file.read()


def plain_report():
    """Deferred acceptance with no rounds, in which pupils apply one at a time."""
    ranks = {school: {pupil: at for at, pupil in enumerate(orders[school])} for school in schools}
    held = {school: [] for school in schools}
    tried = dict.fromkeys(rankings, 0)
    waiting = list(rankings)
    while waiting:
        pupil = waiting.pop()
        if tried[pupil] < CHOICE_COUNT:
            school = rankings[pupil][tried[pupil]]
            tried[pupil] += 1
            heapq.heappush(held[school], (-ranks[school][pupil], pupil))
            if len(held[school]) > CAPACITY:
                waiting.append(heapq.heappop(held[school])[1])

    places = {pupil: f"{school},{tried[pupil]}" for school in schools for _, pupil in held[school]}
    assert len(places) == SCHOOL_COUNT * CAPACITY
    rows = (f"{pupil},{places.get(pupil, ',')}\n" for pupil in rankings)
    return "pupil,school,choice\n" + "".join(rows)


def wait_for(what, seconds, has_happened):
    began = time.monotonic()
    while not has_happened():
        assert time.monotonic() - began < seconds, f"{what} took over {seconds} seconds"
        time.sleep(0.01)
    print(f"{what} took {time.monotonic() - began:.1f} seconds")


class Server:
    """Runs until the end of the `with`, and is then killed."""

    def __init__(self, name):
        self.name = name

    def __enter__(self):
        options = "--schools schools.csv --pupils pupils.csv --tokens tokens.txt"
        options += f" --listen 127.0.0.1:{PORT} --report {self.name}.csv --data {self.name}"
        with open(f"{self.name}.out", "w") as output, open(f"{self.name}.log", "a") as log:
            command = [os.environ["PROGRAM"], *options.split()]
            self.process = subprocess.Popen(command, stdout=output, stderr=log)
        try:
            wait_for("starting", RESTART_SECONDS, lambda: "listening" in read(f"{self.name}.out"))
        except BaseException:
            self.__exit__()
            raise

    def __exit__(self, *_):
        self.process.kill()
        self.process.wait()


def ask(school, lines, last_reply):
    with socket.create_connection(("127.0.0.1", PORT), timeout=60) as connection:
        connection.sendall(f"HELLO {school} {token(school)}\n{lines}".encode())
        with connection.makefile() as replies:
            assert f"{last_reply}\n" in replies, f"{school} wasn't sent {last_reply}"


def lodge_orders():
    for school, order in orders.items():
        ranks = (f"RANK {' '.join(order[at:at + 500])}\n" for at in range(0, len(order), 500))
        ask(school, f"ORDER\n{''.join(ranks)}LODGE {len(order)}\n", f"LODGED {len(order)}")


def check_report(name, expected):
    wait_for("the report", REPORT_SECONDS, lambda: os.path.exists(f"{name}.csv"))
    assert read(f"{name}.csv") == expected, "the report differs from plain deferred acceptance"


def closed_rounds(name):
    return [int(number) for number in re.findall(r"round (\d+) is closed", read(f"{name}.log"))]


write_files()
expected = plain_report()

with Server("whole"):
    lodge_orders()
    check_report("whole", expected)
assert closed_rounds("whole") == list(range(1, LAST_ROUND + 1))
assert os.path.getsize("whole.log") < LOG_BYTES
with Server("whole"):
    ask(schools[0], "", f"FINAL {CAPACITY}")

with Server("killed"):
    lodge_orders()
    wait_for("round 1,000", REPORT_SECONDS, lambda: "round 1000 is closed" in read("killed.log"))
assert not os.path.exists("killed.csv"), "the kill came too late"
with Server("killed"):
    check_report("killed", expected)
assert closed_rounds("killed")[-1] == LAST_ROUND
