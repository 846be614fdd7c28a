#!/usr/bin/env python3
# Runs the built server with a full roster. One worker has as many supplies as are allowed, and ten
# years of reports and weekly deliveries. It's killed once they're confirmed, and every list has to
# be the same afterward. That worker then has ten years of deliveries ticked off, and it's killed again.
# The test runner sets PROGRAM and PORT. For a larger run, raise SUPPLIES (up to 100) or WEEKS.
import datetime
import os
import socket
import subprocess
import time
from concurrent.futures import ThreadPoolExecutor

PORT = int(os.environ["PORT"])
WORKERS, MOST_SUPPLIES, TEN_YEARS = 5000, 100, 520
SUPPLIES, WEEKS = int(os.environ.get("SUPPLIES", 3)), int(os.environ.get("WEEKS", 2))
LINKS = 32
FOLDER = "reports"


def start():
    tokens = {f"{role.upper()}_TOKENS": f"test:{role}-token-for-tests" for role in ("gateway", "coordinator")}
    command = [os.environ["PROGRAM"], "--listen", f"127.0.0.1:{PORT}", "--data", FOLDER]
    server = subprocess.Popen(command, env={**os.environ, **tokens}, stdout=subprocess.PIPE)
    assert server.stdout.readline().startswith(b"listening on"), "the server didn't start"
    return server


class Client:
    def __init__(self, role):
        self.stream = socket.create_connection(("127.0.0.1", PORT), timeout=120).makefile("rw")
        assert self.ask(f"LOGIN {role} {role}-token-for-tests") == "OK"

    def ask(self, line):
        print(line, file=self.stream, flush=True)
        return self.stream.readline().rstrip("\n")

    def listing(self, line):
        began, lines = time.monotonic(), [self.ask(line)]
        while lines[-1] != "END":
            assert lines[-1].startswith("+"), lines[-1]
            lines.append(self.stream.readline().rstrip("\n"))
        print(f"{line}: {len(lines) - 1} lines in {time.monotonic() - began:.2f} s")
        return lines[:-1]


def send_all(role, lines, is_expected):
    def send_share(link):
        client = Client(role)
        for line in lines[link::LINKS]:
            reply = client.ask(line)
            assert is_expected(reply), f"{line} gave {reply}"

    with ThreadPoolExecutor(LINKS) as pool:
        list(pool.map(send_share, range(LINKS)))


def phone(worker):
    return f"+2547{worker:08}"


def week(index):
    year, number, _ = (datetime.date(2015, 1, 5) + datetime.timedelta(weeks=index)).isocalendar()
    return f"{year}-W{number:02}"


def supplies(worker):
    return [f"SUPPLY-{n:03}" for n in range(MOST_SUPPLIES if worker == 0 else SUPPLIES)]


def weeks(worker):
    return TEN_YEARS if worker == 0 else WEEKS


# Each week, 10 are used in five days, and one more goes missing.
def texts(worker):
    items = ", ".join(f"{supply} 11 10 0 2" for supply in supplies(worker))
    return [f"SMS {phone(worker)} 2025-06-01T09:00:00Z {week(n)} {items}" for n in range(weeks(worker))]


# Each week, 12 are sent and take two weeks. A report only says 11, so most stay short, and the last
# two are on their way.
def waybills(worker):
    items = " ".join(f"{supply} 12" for supply in supplies(worker))
    return [f"SENT {phone(worker)} WB-{n} {week(n)} {week(n + 2)} {items}" for n in range(weeks(worker))]


def total(lines, field):
    return sum(int(line.split(f" {field}=")[1].split()[0]) for line in lines)


def read_lists():
    office = Client("coordinator")
    commands = ["ROSTER", "RESUPPLY", "MISSING", "CALLS", f"HISTORY {phone(0)} SUPPLY-099"]
    commands += ["DELIVERIES", f"DELIVERIES {phone(0)}"]
    return [office.listing(command) for command in commands]


def without_last_weeks(missing):
    return [line.split("..")[0] for line in missing]  # A week may end while this runs.


server = start()
try:
    everyone = range(WORKERS)
    is_ok = lambda reply: reply == "OK"
    send_all("coordinator", [f"ENROLL {phone(n)} Worker {n}" for n in everyone], is_ok)
    send_all("coordinator", [f"TRACK {phone(n)} {week(0)} {' '.join(supplies(n))}" for n in everyone], is_ok)
    assert Client("coordinator").ask(f"ENROLL {phone(WORKERS)} One more") == "ERR full"

    lines = [line for n in everyone for line in texts(n)]
    began = time.monotonic()
    send_all("gateway", lines, lambda reply: " saved, " in reply and "NOT" not in reply)
    print(f"{len(lines)} texts in {time.monotonic() - began:.2f} s")

    lines = [line for n in everyone for line in waybills(n)]
    began = time.monotonic()
    send_all("coordinator", lines, is_ok)
    print(f"{len(lines)} waybills in {time.monotonic() - began:.2f} s")
    send_all("coordinator", [f"WRITEOFF {phone(0)} WB-{TEN_YEARS - 1} {supply}" for supply in supplies(0)], is_ok)

    roster, resupply, missing, calls, history, outstanding, deliveries = read_lists()
    cards = MOST_SUPPLIES + (WORKERS - 1) * SUPPLIES
    assert (len(roster), len(resupply), len(missing), len(history)) == (WORKERS, cards, cards, TEN_YEARS)
    assert len(calls) == MOST_SUPPLIES * TEN_YEARS + (WORKERS - 1) * SUPPLIES * WEEKS
    assert all(" send=56 per_week=14.0 " in line for line in resupply)
    assert all(" balance=short:1 " in line or " balance=short_at_least:1 " in line for line in calls)

    # Every unit that was received fills a delivery, and the rest are outstanding or written off.
    assert len(deliveries) == MOST_SUPPLIES * TEN_YEARS
    assert total(deliveries, "arrived") == 11 * len(deliveries)
    written_off = total(deliveries, "written_off")
    assert written_off == 12 * MOST_SUPPLIES
    assert total(outstanding, "amount") - total(outstanding, "arrived") == len(calls) - written_off
    on_way = [line for line in outstanding if " state=on_way " in line]
    assert total(resupply, "on_way") == total(on_way, "amount") - total(on_way, "arrived") > 0

    # Someone who can read the files doesn't need a coordinator's token.
    files = [os.path.join(FOLDER, name) for name in os.listdir(FOLDER)]
    assert files and all(os.stat(file).st_mode & 0o077 == 0 for file in files), "others can read the data"

    server.kill()
    server.wait()
    server = start()
    after = read_lists()
    assert without_last_weeks(after.pop(2)) == without_last_weeks(missing)
    assert after == [roster, resupply, calls, history, outstanding, deliveries]

    # Each of these came in one of the ten years of weeks before the first report.
    early, ticked = range(-TEN_YEARS, 0), supplies(0)[:SUPPLIES]
    items = " ".join(f"{supply} 12" for supply in ticked)
    send_all("coordinator", [f"SENT {phone(0)} OLD{n} {week(n)} {week(n)} {items}" for n in early], is_ok)
    lines = [f"ARRIVED {phone(0)} OLD{n} {supply} {week(n)}" for n in early for supply in ticked]
    began = time.monotonic()
    send_all("coordinator", lines, is_ok)
    print(f"{len(lines)} deliveries ticked off in {time.monotonic() - began:.2f} s")

    server.kill()
    server.wait()
    server = start()
    *after, all_deliveries = read_lists()
    assert without_last_weeks(after.pop(2)) == without_last_weeks(missing)
    assert after == [roster, resupply, calls, history, outstanding]
    assert [line for line in all_deliveries if " ref=OLD" not in line] == deliveries
    old = [line for line in all_deliveries if " ref=OLD" in line]
    assert len(old) == len(lines) and all(" arrived=12 written_off=0 state=done " in line for line in old)

    # The latest report has 11 of a delivery of 11, but not also of a second one.
    office, latest = Client("coordinator"), week(TEN_YEARS - 1)
    items = " ".join(f"{supply} 11" for supply in supplies(0))
    began = time.monotonic()
    for ref, reply in [("NEW1", "OK"), ("NEW2", "ERR bad_week")]:
        assert office.ask(f"SENT {phone(0)} {ref} {latest} {latest} {items}") == "OK"
        for supply in supplies(0):
            assert office.ask(f"ARRIVED {phone(0)} {ref} {supply} {latest}") == reply
    print(f"{2 * MOST_SUPPLIES} ARRIVEDs for a reported week in {time.monotonic() - began:.2f} s")

    server.terminate()
    assert server.wait(20) == 0, "the server didn't stop cleanly"
finally:
    server.kill()
