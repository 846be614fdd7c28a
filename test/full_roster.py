#!/usr/bin/env python3
# Runs the built server with a full roster. Worker 0 has as many supplies as are allowed, and ten
# years of reports and weekly deliveries. The scenes share one data folder, and go in this order:
# 1. The roster is filled, every report and waybill is sent, and the lists have to add up.
# 2. Nobody else can read the data.
# 3. The server is killed, and every list has to be the same afterward.
# 4. Ten years of deliveries are ticked off in weeks with no report, and that outlasts another kill.
# 5. Deliveries are ticked off in the latest reported week, for as long as its receipts cover them.
# 6. The server stops cleanly.
# The test runner sets PROGRAM and PORT. For a larger run, raise SUPPLIES (up to 100) or WEEKS.
import contextlib
import datetime
import os
import socket
import subprocess
import time
from concurrent.futures import ThreadPoolExecutor

PORT = int(os.environ["PORT"])
WORKERS, MOST_SUPPLIES, TEN_YEARS = 5000, 100, 520
SUPPLIES, WEEKS = int(os.environ.get("SUPPLIES", 3)), int(os.environ.get("WEEKS", 2))
REPORTS = MOST_SUPPLIES * TEN_YEARS + (WORKERS - 1) * SUPPLIES * WEEKS
LINKS = 32
FOLDER = "reports"


class Server:
    def start(self):
        tokens = {f"{role.upper()}_TOKENS": f"test:{role}-token-for-tests" for role in ("gateway", "coordinator")}
        command = [os.environ["PROGRAM"], "--listen", f"127.0.0.1:{PORT}", "--data", FOLDER]
        self.process = subprocess.Popen(command, env={**os.environ, **tokens}, stdout=subprocess.PIPE)
        assert self.process.stdout.readline().startswith(b"listening on"), "the server didn't start"

    def kill(self):
        self.process.kill()
        self.process.wait()

    def kill_and_restart(self):
        self.kill()
        self.start()


class Client:
    def __init__(self, role):
        self.stream = socket.create_connection(("127.0.0.1", PORT), timeout=120).makefile("rw")
        assert self.ask(f"LOGIN {role} {role}-token-for-tests") == "OK"

    def ask(self, line):
        print(line, file=self.stream, flush=True)
        return self.stream.readline().rstrip("\n")

    def listing(self, line):
        began, lines = time.monotonic(), [self.ask(line)]
        while lines[-1] != "END":
            assert lines[-1].startswith("+"), lines[-1]
            lines.append(self.stream.readline().rstrip("\n"))
        print(f"{line}: {len(lines) - 1} lines in {time.monotonic() - began:.2f} s")
        return lines[:-1]


@contextlib.contextmanager
def timed(what):
    began = time.monotonic()
    yield
    print(f"{what} in {time.monotonic() - began:.2f} s")


def send_all(role, lines, is_expected=lambda reply: reply == "OK"):
    def send_share(link):
        client = Client(role)
        for line in lines[link::LINKS]:
            reply = client.ask(line)
            assert is_expected(reply), f"{line} gave {reply}"

    with ThreadPoolExecutor(LINKS) as pool:
        list(pool.map(send_share, range(LINKS)))


def phone(worker):
    return f"+2547{worker:08}"


def week(index):
    year, number, _ = (datetime.date(2015, 1, 5) + datetime.timedelta(weeks=index)).isocalendar()
    return f"{year}-W{number:02}"


def supplies(worker):
    return [f"SUPPLY-{n:03}" for n in range(MOST_SUPPLIES if worker == 0 else SUPPLIES)]


def weeks(worker):
    return TEN_YEARS if worker == 0 else WEEKS


# Each week, 10 are used in five days, and one more goes missing.
def texts(worker):
    items = ", ".join(f"{supply} 11 10 0 2" for supply in supplies(worker))
    return [f"SMS {phone(worker)} 2025-06-01T09:00:00Z {week(n)} {items}" for n in range(weeks(worker))]


# Each week, 12 are sent and take two weeks. A report only says 11, so most stay short, and the last
# two are on their way.
def waybills(worker):
    items = " ".join(f"{supply} 12" for supply in supplies(worker))
    return [f"SENT {phone(worker)} WB-{n} {week(n)} {week(n + 2)} {items}" for n in range(weeks(worker))]


def total(lines, field):
    return sum(int(line.split(f" {field}=")[1].split()[0]) for line in lines)


def read_lists():
    office = Client("coordinator")
    return {
        "roster": office.listing("ROSTER"),
        "resupply": office.listing("RESUPPLY"),
        # This leaves out where each gap ends, since a week may end while this runs.
        "missing": [line.split("..")[0] for line in office.listing("MISSING")],
        "calls": office.listing("CALLS"),
        "history": office.listing(f"HISTORY {phone(0)} SUPPLY-099"),
        "outstanding": office.listing("DELIVERIES"),
        "deliveries": office.listing(f"DELIVERIES {phone(0)}"),
    }


def check_same_lists(after, before):
    for name in before:
        assert after[name] == before[name], f"the list of {name} has changed"


def fill_the_store():
    everyone = range(WORKERS)
    send_all("coordinator", [f"ENROLL {phone(n)} Worker {n}" for n in everyone])
    send_all("coordinator", [f"TRACK {phone(n)} {week(0)} {' '.join(supplies(n))}" for n in everyone])
    assert Client("coordinator").ask(f"ENROLL {phone(WORKERS)} One more") == "ERR full"

    lines = [line for n in everyone for line in texts(n)]
    with timed(f"{len(lines)} texts"):
        send_all("gateway", lines, lambda reply: " saved, " in reply and "NOT" not in reply)

    lines = [line for n in everyone for line in waybills(n)]
    with timed(f"{len(lines)} waybills"):
        send_all("coordinator", lines)
    send_all("coordinator", [f"WRITEOFF {phone(0)} WB-{TEN_YEARS - 1} {supply}" for supply in supplies(0)])


def check_reports(lists):
    cards = MOST_SUPPLIES + (WORKERS - 1) * SUPPLIES
    assert len(lists["roster"]) == WORKERS
    assert len(lists["resupply"]) == len(lists["missing"]) == cards
    assert len(lists["history"]) == TEN_YEARS
    assert len(lists["calls"]) == REPORTS
    assert all(" send=56 per_week=14.0 " in line for line in lists["resupply"])
    assert all(" balance=short:1 " in line or " balance=short_at_least:1 " in line for line in lists["calls"])


# Every unit that was received fills a delivery, and the rest are outstanding or written off.
def check_deliveries(lists):
    deliveries, outstanding = lists["deliveries"], lists["outstanding"]
    assert len(deliveries) == MOST_SUPPLIES * TEN_YEARS
    assert total(deliveries, "arrived") == 11 * len(deliveries)
    written_off = total(deliveries, "written_off")
    assert written_off == 12 * MOST_SUPPLIES
    assert total(outstanding, "amount") - total(outstanding, "arrived") == REPORTS - written_off
    on_way = [line for line in outstanding if " state=on_way " in line]
    assert total(lists["resupply"], "on_way") == total(on_way, "amount") - total(on_way, "arrived") > 0


# Someone who can read the files doesn't need a coordinator's token.
def check_files_are_private():
    files = [os.path.join(FOLDER, name) for name in os.listdir(FOLDER)]
    assert files and all(os.stat(file).st_mode & 0o077 == 0 for file in files), "others can read the data"


def check_lists_outlast_a_kill(server, before):
    server.kill_and_restart()
    check_same_lists(read_lists(), before)


# Each of these deliveries came in one of the ten years of weeks before the first report.
def check_ticks_in_unreported_weeks(server, before):
    early, ticked = range(-TEN_YEARS, 0), supplies(0)[:SUPPLIES]
    items = " ".join(f"{supply} 12" for supply in ticked)
    send_all("coordinator", [f"SENT {phone(0)} OLD{n} {week(n)} {week(n)} {items}" for n in early])
    lines = [f"ARRIVED {phone(0)} OLD{n} {supply} {week(n)}" for n in early for supply in ticked]
    with timed(f"{len(lines)} deliveries ticked off"):
        send_all("coordinator", lines)

    server.kill_and_restart()
    after = read_lists()
    old = [line for line in after["deliveries"] if " ref=OLD" in line]
    others = [line for line in after["deliveries"] if " ref=OLD" not in line]
    assert len(old) == len(lines) and all(" arrived=12 written_off=0 state=done " in line for line in old)
    check_same_lists({**after, "deliveries": others}, before)


# The latest report has 11 of a delivery of 11, but not also of a second one.
def check_ticks_in_a_reported_week():
    office, latest = Client("coordinator"), week(TEN_YEARS - 1)
    items = " ".join(f"{supply} 11" for supply in supplies(0))
    with timed(f"{2 * MOST_SUPPLIES} ARRIVEDs for a reported week"):
        for ref, reply in [("NEW1", "OK"), ("NEW2", "ERR bad_week")]:
            assert office.ask(f"SENT {phone(0)} {ref} {latest} {latest} {items}") == "OK"
            for supply in supplies(0):
                assert office.ask(f"ARRIVED {phone(0)} {ref} {supply} {latest}") == reply


def check_a_clean_stop(server):
    server.process.terminate()
    assert server.process.wait(20) == 0, "the server didn't stop cleanly"


def main():
    server = Server()
    server.start()
    try:
        fill_the_store()
        lists = read_lists()
        check_reports(lists)
        check_deliveries(lists)
        check_files_are_private()
        check_lists_outlast_a_kill(server, lists)
        check_ticks_in_unreported_weeks(server, lists)
        check_ticks_in_a_reported_week()
        check_a_clean_stop(server)
    finally:
        server.kill()


main()
