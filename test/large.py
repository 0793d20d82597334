#!/usr/bin/env python3
"""Runs the built program on large fleets, whose credits can be worked out by hand.

Each scenario builds the records that it needs, so it can be read or run alone.
"""
import functools
import json
import os
import subprocess
import sys
import tempfile

LEASES = int(sys.argv[1]) if len(sys.argv) > 1 else 10_000
GROUPS = LEASES // 20


# The fleets.


@functools.cache
def month(number):
    return f"{2020 + number // 12}-{number % 12 + 1:02}-01"


def place(lease):
    return {"group": f"g{lease % GROUPS}", "department": f"d{lease % 7}"}


def machine(serial, model, first, months):
    readings = [
        {"date": month(first + n), "black": 1000 * n, "color": 300 * n} for n in range(months + 1)
    ]
    return {"serial": serial, "model": model, "readings": readings}


def old_machines(records):
    return [listed for listed in records["machines"] if listed["model"] == "CX"]


def plain_fleet(factor=0.1, periods=60):
    """Each lease is read monthly for five years. Its machine moves to the next group after one
    year, and is replaced under warranty, by a model that counts correctly, after three."""
    terms = {"start": month(0), "periods": periods, "overage_price": {"black": 0.01, "color": 0.1}}
    allowance = {"monthly_allowance": {"black": 1000, "color": 200}}
    machines, history = [], []
    for lease in range(LEASES):
        old, new = f"old{lease}", f"new{lease}"
        machines += [machine(old, "CX", 0, 36), machine(new, "DX", 36, 24)]
        history += [
            {"type": "added", "date": month(0), "serial": old, **place(lease), **allowance},
            {"type": "moved", "date": month(12), "serial": old, **place(lease + 1)},
            {"type": "replaced", "date": month(36), "serial": old, "by": new},
        ]
    return {
        "contracts": [{"group": f"g{n}", "customer": "Acme", **terms} for n in range(GROUPS)],
        "machines": machines,
        "history": history,
        "corrections": [{"model": "CX", "factor": factor}],
    }


def amended_fleet():
    """The plain fleet, but color pages cost a cent more each year, each machine is resized to 400
    of them for the second, and unused pages are carried for only a month."""
    records = plain_fleet()
    for contract in records["contracts"]:
        contract["carry_periods"] = 1
        contract["amendments"] = [
            {"date": month(12 * year), "overage_price": {"black": 0.01, "color": (10 + year) / 100}}
            for year in range(1, 5)
        ]
    for old in old_machines(records):
        for number, color in [(12, 400), (24, 200)]:
            resize = {"serial": old["serial"], "monthly_allowance": {"black": 1000, "color": color}}
            records["history"].append({"type": "resized", "date": month(number), **resize})
    return records


def fleet_collected_late():
    """The amended fleet, but each old machine prints for a month after it's replaced."""
    records = amended_fleet()
    for old in old_machines(records):
        old["readings"].append({"date": month(37), "black": 1000 * 37, "color": 300 * 37})
    for change in records["history"]:
        if change["type"] == "replaced":
            change["collected"] = month(37)
    return records


# Running the program.


def save(folder, name, records):
    path = os.path.join(folder, name)
    with open(path, "w") as file:
        file.write(json.dumps(records))
    return path


def resettle(latest, earlier=(), options=()):
    """Returns the lines that the program prints."""
    with tempfile.TemporaryDirectory() as folder:
        command = [os.environ["PROGRAM"], save(folder, "latest", latest), *options]
        for at, records in enumerate(earlier):
            command += ["--billed", save(folder, f"earlier{at}", records)]
        return subprocess.check_output(command, text=True).splitlines()


def cents_credited(table):
    return int(table[1].split()[3].replace(".", ""))


# The scenarios.


def check_first_resettlement():
    """For 36 months, each lease had 30 pages that were billed at 10 cents instead of 1."""
    table = resettle(plain_fleet())
    assert cents_credited(table) == LEASES * 36 * 30 * 9, table


def check_revised_factors():
    """The correction is withdrawn, and then doubled, which is 30 pages more than the first. One old
    machine's last reading also turns out to be 7 black pages too low, and they cost a cent each."""
    latest = plain_fleet(factor=0.2)
    old_machines(latest)[0]["readings"][-1]["black"] += 7
    table = resettle(latest, earlier=[plain_fleet(factor=0.1), plain_fleet(factor=0)])
    assert cents_credited(table) == LEASES * 36 * 30 * 9 - 7, table
    assert [row.split() for row in table[-2:]] == [
        ["Machine", "Billed", "Rebuilt"],
        ["old0", "46800", "46807"],
    ], table


def check_running_contract():
    """The first resettlement had 30 periods, so the 6 faulty months after them are still due."""
    table = resettle(plain_fleet(), earlier=[plain_fleet(periods=30)])
    assert cents_credited(table) == LEASES * 6 * 30 * 9, table
    assert "" not in table, table  # No other table follows, so nothing is pointed out.


def check_changing_terms():
    """The second year carries 400 pages into the next month, and what that leaves of them expires.
    So 30 pages are credited for 12 months at 10 cents and 11 at 12, and cost a cent for all 36."""
    table = resettle(amended_fleet())
    assert cents_credited(table) == LEASES * 30 * (12 * 10 + 11 * 12 - 36), table


def check_late_collections():
    """30 pages are credited for 12 months at 10 cents, 11 at 12 and the month before collection at
    13, and cost a cent for all 37. In the other months, they only leave more pages to expire."""
    table = resettle(fleet_collected_late())
    assert cents_credited(table) == LEASES * 30 * (12 * 10 + 11 * 12 + 13 - 37), table


def check_mistyped_readings():
    """Every old machine has its black and color counts exchanged, and is last read a month late."""
    latest = fleet_collected_late()
    for old in old_machines(latest):
        old["readings"][-1]["date"] = month(38)
        for reading in old["readings"]:
            reading["black"], reading["color"] = reading["color"], reading["black"]
    output = json.loads(resettle(latest, earlier=[fleet_collected_late()], options=["--json"])[0])
    serials = sorted(old["serial"] for old in old_machines(latest))
    assert output["recounted"] == []
    assert output["shifted"] == [{"serial": serial, "pages": 37 * 700} for serial in serials]
    assert output["unread"] == [{"serial": serial, "date": month(37)} for serial in serials]


if __name__ == "__main__":
    check_first_resettlement()
    check_revised_factors()
    check_running_contract()
    check_changing_terms()
    check_late_collections()
    check_mistyped_readings()
