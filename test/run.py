#!/usr/bin/env python3
"""Tries the built server for what a simulation can't show: real sockets, a real kill, and speed.

The test runner starts this in an empty folder, and sets PROGRAM and PORT. Set SCALE to multiply the
size of the backlogs.
"""
import itertools
import os
import resource
import select
import socket
import subprocess
import threading
import time
from concurrent.futures import ThreadPoolExecutor
from contextlib import contextmanager

PORT = int(os.environ["PORT"])
SCALE = int(os.environ.get("SCALE", "1"))
COMPANY = "11222333000181"
AT = "2027-01-07T12:00:00Z"
SUPPORT = "SUPPORT the-support-secret-token"


class Client:
    def __init__(self, sign_in=None):
        self.socket = socket.create_connection(("127.0.0.1", PORT), timeout=120)
        self.replies = self.socket.makefile("r")
        if sign_in:
            assert self.send([sign_in]) == ["OK"]

    def send(self, lines):
        """Sends the lines without waiting for replies, and returns a line of reply for each."""
        data = "".join(line + "\n" for line in lines).encode()
        writer = threading.Thread(target=self.socket.sendall, args=(data,))
        writer.start()
        replies = [self.read() for _ in lines]
        writer.join()
        return replies

    def read(self):
        return self.replies.readline().rstrip("\n")

    def list(self, command, rest):
        """Returns the lines of every page, without their company and series."""
        lines, resume = [], ""
        while True:
            status, count, *cursor = self.send([f"{command} {COMPANY} {rest}{resume}"])[0].split()
            assert status in ("OK", "MORE"), (status, count)
            lines += [self.read().removeprefix(f"{COMPANY} {rest} ") for _ in range(int(count))]
            if status == "OK":
                return lines
            resume = f" FROM {cursor[0]}"


def register(name):
    return Client(f"REGISTER the-company-secret-token {name}")


def support():
    return Client(SUPPORT)


@contextmanager
def running(data, options=(), max_files=None, **settings):
    """Starts a server on this folder, and kills it when the block ends."""
    flags = ["--listen", f"127.0.0.1:{PORT}", "--tokens", "tokens", "--data", data, *options]
    command = [os.environ["PROGRAM"], *flags, "--overdue-after", "0s"]
    if max_files:
        command = ["sh", "-c", f'ulimit -n {max_files} && exec "$@"', "sh", *command]
    server = subprocess.Popen(command, stdout=subprocess.PIPE, env={**os.environ, **settings})
    try:
        assert server.stdout.readline().startswith(b"listening")
        yield server
    finally:
        server.kill()
        server.wait()


def issue(series, number, prefix=35):
    return f"ISSUE {AT} {series} {number} {prefix}{number:042}"


def long_backlog():
    """A register reserves and issues one number at a time, and loses every tenth invoice."""
    count = 25_000 * SCALE
    lines = []
    for number in range(1, count + 2):
        lines.append(f"RESERVE {AT} 65-001 {number} {number}")
        if number % 10 != 0:
            lines.append(issue("65-001", number))

    till = register("till")
    assert set(till.send(lines + ["SYNC"])) == {"OK"}
    assert support().list("CANDIDATES", "65-001") == [f"{n} {n}" for n in range(10, count + 1, 10)]
    assert set(till.send(lines)) == {"OK repeat"}


def many_registers():
    """Two hundred registers share a series, and all send their backlogs at once."""
    count = 20_000 * SCALE

    def catch_up(i):
        lines = [issue("65-002", number) for number in range(i + 1, count + 1, 200)]
        return set(register(f"till-{i}").send(lines))

    with ThreadPoolExecutor(200) as pool:
        assert set.union(*pool.map(catch_up, range(200))) <= {"OK", "OK jump"}
    assert support().list("RANGES", "65-002") == [f"1 {count} issued"]


def stuck_register():
    """A register gives every invoice the same number, and then cancels them all."""
    count = 10_000 * SCALE
    till = register("stuck")
    invoices = [issue("65-003", 7, prefix) for prefix in range(count)]
    assert till.send(invoices) == ["OK"] + ["OK conflict"] * (count - 1)
    assert len(set(support().list("INVOICES", "65-003 7"))) == count

    cancellations = [line.replace("ISSUE", "CANCEL") for line in invoices]
    assert set(till.send(cancellations)) == {"OK conflict"}
    assert support().list("RANGES", "65-003") == ["7 7 canceled conflict=duplicate"]


def widest_series():
    lines = [issue("65-004", 1), issue("65-004", 999_999_999), f"VOID {AT} 65-004 2 999999998"]
    assert register("wide").send(lines) == ["OK", "OK jump", "OK"]
    assert support().list("RANGES", "65-004")[1] == "2 999999998 voided"


def widest_event():
    """An event may rewrite 10,000 ranges, and no more."""
    till = register("sparse")
    assert set(till.send([issue("65-005", number) for number in range(1, 10_004, 2)])) == {"OK"}
    assert till.send([f"RESERVE {AT} 65-005 1 10001"]) == ["OK conflict restart"]
    assert len(support().list("CONFLICTS", "65-005")) == 5_001

    lines = [issue("65-005", 10_004), f"VOID {AT} 65-005 1 10002", issue("65-005", 10_005)]
    assert till.send(lines) == ["OK", "ERR wide", ""]
    assert support().list("RANGES", "65-005")[-1] == "10003 10004 issued"

    # A register that's new to the series holds back its gaps until it has sent the event in parts.
    assert register("office").send([f"VOID {AT} 65-005 1 10002"]) == ["ERR wide"]
    assert support().list("GAPS", "65-005")[-1].endswith(" refused=office")
    parts = [f"VOID {AT} 65-005 1 5000", f"VOID {AT} 65-005 5001 10000"]
    assert register("office").send(parts) == ["OK conflict"] * 2
    assert support().list("GAPS", "65-005")[-1].endswith(" refused=sparse")


def long_ways():
    """Hundreds of registers jump over, or would count on through, the same many ranges."""
    count = 60_000 * SCALE
    tills = [register(f"far-{i}") for i in range(400)]
    for till in tills:
        assert till.send([issue("65-008", 1), issue("65-009", 1)]) == ["OK", "OK"]
    for start in (2, 3):
        lines = [f"RESERVE {AT} 65-008 {n} {n}" for n in range(start, count + 1, 2)]
        assert set(register(f"holder-{start}").send(lines)) == {"OK"}
    for i, till in enumerate(tills):
        to = count + 200 * (i + 1)
        lines = [issue("65-008", to), f"VOID {AT} 65-008 {to - 199} {to - 1}"]
        assert till.send(lines) == ["OK jump", "OK"]

    lines = [f"{('VOID', 'CANCEL')[n % 2]} {AT} 65-009 {n} {n}" for n in range(2, count + 2)]
    assert set(register("office").send(lines[:-2] + lines[-1:])) == {"OK"}
    for till in tills:
        assert till.send(["SYNC"]) == ["OK"]

    # Every register waits meanwhile, so a report mustn't read those ranges once for each.
    began = time.monotonic()
    [gap] = support().list("GAPS", "65-009")
    assert gap.startswith(f"{count} {count} ") and gap.endswith(" upcoming=far-0")
    assert [line.split()[-1] for line in support().list("ALERTS", "65-008")] == ["explained"] * 400
    assert time.monotonic() - began < 3 * SCALE


def largest_filings():
    """One filing covers 10,000 ranges, and thousands of others cut a single gap."""
    count = 5_000
    tills = [register("odd"), register("even")]
    for i, till in enumerate(tills):
        lines = [f"RESERVE {AT} 65-010 {n} {n}" for n in range(1 + i, 10_001, 2)]
        assert set(till.send(lines + [issue("65-010", 10_001 + i), "SYNC"])) == {"OK"}
    staff = support()
    lines = [f"FILE {COMPANY} 65-010 1 10000", f"CONFIRM {COMPANY} 65-010 1 035270000000001"]
    assert staff.send(lines) == ["OK filing=1", "OK"]
    assert staff.list("RANGES", "65-010") == ["1 10000 voided", "10001 10002 issued"]

    lines = [issue("65-011", 1), issue("65-011", 2 * count + 2), "SYNC"]
    assert tills[0].send(lines) == ["OK", "OK jump", "OK"]
    lines = [f"FILE {COMPANY} 65-011 {2 * n} {2 * n}" for n in range(1, count + 1)]
    assert staff.send(lines) == [f"OK filing={n}" for n in range(1, count + 1)]
    verdicts = [line.split()[-1] for line in staff.list("GAPS", "65-011")]
    assert verdicts == [it for n in range(1, count + 1) for it in (f"filing={n}", "voidable")]

    assert tills[1].send([f"RESERVE {AT} 65-011 2 {2 * count}"]) == ["OK filing"]
    endings = [line.split()[-1] for line in staff.list("FILINGS", "65-011")]
    assert endings == ["contested=even"] * count


def too_many_registers():
    """A company may have 2,000 registers. A batch that adds another is saved up to that event."""
    for i in range(2_000 - len(support().list("REGISTERS", ""))):
        assert register(f"extra-{i}").send([f"RESERVE {AT} 65-006 1 9"])[0].startswith("OK")

    lines = [f"VOID {AT} 65-007 1 1", issue("65-007", 2), f"VOID {AT} 65-007 3 3"]
    assert register("one-more").send(lines) == ["OK", "ERR quota", ""]
    assert support().list("RANGES", "65-007") == ["1 1 voided"]


def closing_time():
    """All 2,000 registers sign off, the last with a backlog before its BYE and another after."""
    with running("closing"):
        def close_up(i):
            return register(f"till-{i}").send([issue("65-001", i), "BYE", "SYNC"])

        with ThreadPoolExecutor(50) as pool:
            assert all(replies[1:] == ["OK", ""] for replies in pool.map(close_up, range(1, 2_000)))

        last = register("last")
        backlog = [issue("65-001", number) for number in range(2_000, 22_001, 2)]
        gaps = range(2_001, 22_000, 2)
        ignored = [issue("65-001", number) for number in gaps]
        assert last.send(backlog + ["BYE"] + ignored) == ["OK"] * 10_002 + [""] * 10_000
        staff = support()
        assert [line.split()[-1] for line in staff.list("REGISTERS", "")] == ["signed-off"] * 2_000
        assert staff.list("CANDIDATES", "65-001") == [f"{n} {n}" for n in gaps]


@contextmanager
def backlogs(token):
    """Twelve registers keep sending 1,000 invoices at a time, each in its own series."""
    done = threading.Event()

    def keep_sending(i):
        till = Client(f"REGISTER {token} busy-{i}")
        for first in itertools.count(1, 1_000):
            lines = [issue(f"55-{i}", number) for number in range(first, first + 1_000)]
            assert set(till.send(lines)) == {"OK"}
            if done.is_set():
                return

    with ThreadPoolExecutor(12) as pool:
        senders = pool.map(keep_sending, range(12))
        try:
            yield
        finally:
            done.set()
        list(senders)


def race(staff, filing, rival, line):
    """Sends a FILE, and the rival's line a millisecond later. Returns the reply to the FILE."""
    staff.socket.sendall(f"FILE {COMPANY} {filing}\n".encode())
    time.sleep(0.001)
    rival.socket.sendall(f"{line}\n".encode())
    assert rival.read().startswith("OK")
    return staff.read()


def reserved_and_upcoming(series, staff, t1):
    assert t1.send([f"RESERVE {AT} {series} 1 100", issue(series, 1), "SYNC"]) == ["OK"] * 3
    return race(staff, f"{series} 2 4", t1, issue(series, 5))


def leave_upcoming(series, t1):
    """Leaves 2 to 999 unexplained, and held back only because t1 would count on into them."""
    assert t1.send([issue(series, 1), "SYNC"]) == ["OK", "OK"]
    assert register("t2").send([issue(series, 1_000), "BYE"]) == ["OK jump", "OK"]


def unexplained_and_upcoming(series, staff, t1):
    leave_upcoming(series, t1)
    return race(staff, f"{series} 2 4", t1, issue(series, 5))


def split_by_a_void(series, staff, t1):
    leave_upcoming(series, t1)
    return race(staff, f"{series} 6 8", t1, f"VOID {AT} {series} 5 5")


def safe_and_quiet(series, staff, t1):
    assert t1.send([issue(series, 1), issue(series, 5), "SYNC"]) == ["OK"] * 3
    return staff.send([f"FILE {COMPANY} {series} 2 4"])[0]


# Each of these sends a FILE in a new series, and has to get this reply every time.
BUSY_FILINGS = [
    (reserved_and_upcoming, "ERR unsafe"),
    (unexplained_and_upcoming, "ERR unsafe"),
    (split_by_a_void, "ERR unsafe"),
    (safe_and_quiet, "OK filing=1"),
]


def busy_filings():
    """A busy store makes changes out of order. Work takes no time in a simulation."""
    with running("busy"):
        staff, t1, wrong = support(), register("t1"), {}
        with backlogs("the-neighbor-secret-token"):
            for model, (attempt, reply) in enumerate(BUSY_FILINGS, 60):
                replies = [attempt(f"{model}-{i}", staff, t1) for i in range(100)]
                wrong[attempt.__name__] = len(replies) - replies.count(reply)
        assert not any(wrong.values()), wrong

        # Nor do the company's own backlogs keep a FILE from its turn.
        with backlogs("the-company-secret-token"):
            assert {safe_and_quiet(f"70-{i}", staff, t1) for i in range(20)} == {"OK filing=1"}


def crowded_ranges():
    """One company can't fill the memory by splitting a range that many of its registers hold."""
    with running("crowded", ["--max-ranges", "50000"], STET_MEMORY="256M"):
        for i in range(1_000):
            assert register(f"{i:032}").send([f"RESERVE {AT} 65-001 1 99999"])[0].startswith("OK")

        till = register("till")
        replies = (till.send([issue("65-001", number)])[0] for number in range(1, 99_999, 2))
        refusal = next(reply for reply in replies if not reply.startswith("OK"))
        neighbor = Client("REGISTER the-neighbor-secret-token till")
        assert (refusal, neighbor.send([issue("65-001", 1)])) == ("ERR quota", ["OK"]), refusal


def greedy_company():
    """By default a company gets 2,000 connections, of the 2,100 or so that fit here."""
    with running("greedy", max_files=4_400):
        tills, replies = [], []
        for i in range(2_300):
            tills.append(Client())
            replies += tills[-1].send([f"REGISTER the-company-secret-token till-{i}"])

        assert replies == ["OK"] * 2_000 + ["ERR later"] * 300, replies.count("OK")
        assert Client("REGISTER the-neighbor-secret-token till").send(["SYNC"]) == ["OK"]
        assert support().send(["SERIES"]) == ["OK 0"]


def full_server():
    """Under a hundred connections fit here. Those that haven't signed in give way, one at a time."""
    with running("full", max_files=256):
        signed_in = []
        while (reply := (client := Client()).send([SUPPORT])) == ["OK"]:
            signed_in.append(client)
        assert reply == ["ERR later"] and client.replies.read() == "" and len(signed_in) > 50
        for client in signed_in:
            assert client.send(["SERIES"]) == ["OK 0"]
            client.socket.shutdown(socket.SHUT_WR)
            assert client.replies.read() == ""

        silent = [Client().socket for _ in signed_in]
        newcomers = []
        while silent:
            newcomers.append(support())
            [closed], _, _ = select.select(silent, [], [], 20)
            assert closed.makefile().read() == "ERR later\n"
            silent.remove(closed)
        assert Client().send([SUPPORT]) == ["ERR later"]


# These share one server, and run in this order.
CHECKS = [
    long_backlog,
    many_registers,
    stuck_register,
    widest_series,
    widest_event,
    long_ways,
    largest_filings,
    too_many_registers,
]


def ranges_and_filings():
    return [support().list(command, "") for command in ("RANGES", "FILINGS")]


def main():
    with open("tokens", "w") as tokens:
        tokens.write(f"{COMPANY} 1 the-company-secret-token\nana 2 the-support-secret-token\n")
        tokens.write("12ABC34501DE35 1 the-neighbor-secret-token\n")

    _, most_files = resource.getrlimit(resource.RLIMIT_NOFILE)
    resource.setrlimit(resource.RLIMIT_NOFILE, (4_400, most_files))
    closing_time()
    busy_filings()
    crowded_ranges()
    greedy_company()
    full_server()

    with running("data"):
        for check in CHECKS:
            began = time.monotonic()
            check()
            print(f"{check.__name__}: {time.monotonic() - began:.1f} s")
        before_the_kill = ranges_and_filings()

    with running("data") as server:
        assert ranges_and_filings() == before_the_kill
        server.terminate()
        assert server.wait(timeout=20) == 0


main()
