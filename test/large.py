#!/usr/bin/env python3
"""Runs the built program on a large fleet, whose credit can be worked out by hand.

Each lease is read monthly for five years. Its machine moves to the next group after one year, and
is replaced under warranty, by a model that counts correctly, after three.
"""
import json
import os
import subprocess
import sys
import tempfile

LEASES = int(sys.argv[1]) if len(sys.argv) > 1 else 10_000
GROUPS = LEASES // 20


def month(number):
    return f"{2020 + number // 12}-{number % 12 + 1:02}-01"


def place(lease):
    return {"group": f"g{lease % GROUPS}", "department": f"d{lease % 7}"}


def machine(serial, model, first, months):
    readings = [
        {"date": month(first + n), "black": 1000 * n, "color": 300 * n} for n in range(months + 1)
    ]
    return {"serial": serial, "model": model, "readings": readings}


terms = {"start": month(0), "periods": 60, "overage_price": {"black": 0.01, "color": 0.1}}
machines, history = [], []
for lease in range(LEASES):
    old, new = f"old{lease}", f"new{lease}"
    allowance = {"monthly_allowance": {"black": 1000, "color": 200}}
    machines += [machine(old, "CX", 0, 36), machine(new, "DX", 36, 24)]
    history += [
        {"type": "added", "date": month(0), "serial": old, **place(lease), **allowance},
        {"type": "moved", "date": month(12), "serial": old, **place(lease + 1)},
        {"type": "replaced", "date": month(36), "serial": old, "by": new},
    ]

records = {
    "contracts": [{"group": f"g{n}", "customer": "Acme", **terms} for n in range(GROUPS)],
    "machines": machines,
    "history": history,
}


def save(folder, name, factor):
    path = os.path.join(folder, name)
    with open(path, "w") as file:
        file.write(json.dumps({**records, "corrections": [{"model": "CX", "factor": factor}]}))
    return path


def set_periods(periods):
    for contract in records["contracts"]:
        contract["periods"] = periods


def run(*arguments):
    return subprocess.check_output([os.environ["PROGRAM"], *arguments], text=True).splitlines()


def cents_credited(table):
    return int(table[1].split()[3].replace(".", ""))


with tempfile.TemporaryDirectory() as folder:
    # For 36 months, each lease had 30 pages that were billed at 10 cents instead of 1.
    first = save(folder, "first", 0.1)
    table = run(first)
    assert cents_credited(table) == LEASES * 36 * 30 * 9, table

    # The correction is withdrawn, and then doubled, which is 30 pages more than the first. One old
    # machine's last reading also turns out to be 7 black pages too low, and they cost a cent each.
    second = save(folder, "second", 0)
    machines[0]["readings"][-1]["black"] += 7
    table = run(save(folder, "third", 0.2), "--billed", first, "--billed", second)
    assert cents_credited(table) == LEASES * 36 * 30 * 9 - 7, table
    assert [row.split() for row in table[-2:]] == [
        ["Machine", "Billed", "Rebuilt"],
        ["old0", "46800", "46807"],
    ], table

    # The first resettlement had only 30 periods, so the 6 faulty months after them are still due.
    machines[0]["readings"][-1]["black"] -= 7
    set_periods(30)
    half = save(folder, "half", 0.1)
    set_periods(60)
    table = run(first, "--billed", half)
    assert cents_credited(table) == LEASES * 6 * 30 * 9, table
    assert "" not in table, table

    # Color pages cost a cent more each year, and each machine is resized to 400 for the second.
    # That year carries 400 pages into the next month, and what that month leaves of them expires.
    # So 30 pages are credited for 12 months at 10 cents and 11 at 12, and cost a cent for all 36.
    for contract in records["contracts"]:
        contract["carry_periods"] = 1
        contract["amendments"] = [
            {"date": month(12 * year), "overage_price": {"black": 0.01, "color": (10 + year) / 100}}
            for year in range(1, 5)
        ]
    for lease in range(LEASES):
        for number, color in [(12, 400), (24, 200)]:
            resize = {"serial": f"old{lease}", "monthly_allowance": {"black": 1000, "color": color}}
            history.append({"type": "resized", "date": month(number), **resize})
    table = run(save(folder, "amended", 0.1))
    assert cents_credited(table) == LEASES * 30 * (12 * 10 + 11 * 12 - 36), table

    # Each old machine prints for a month after it's replaced. So 30 more pages are credited, at 13
    # cents less 1.
    for old in machines[::2]:
        old["readings"].append({"date": month(37), "black": 1000 * 37, "color": 300 * 37})
    for change in history:
        if change["type"] == "replaced":
            change["collected"] = month(37)
    collected = save(folder, "collected", 0.1)
    table = run(collected)
    assert cents_credited(table) == LEASES * 30 * (12 * 10 + 11 * 12 - 36 + 12), table

    # Every old machine has its black and color counts exchanged, and is last read a month late.
    for old in machines[::2]:
        old["readings"][-1]["date"] = month(38)
        for reading in old["readings"]:
            reading["black"], reading["color"] = reading["color"], reading["black"]
    output = json.loads(run(save(folder, "mistyped", 0.1), "--billed", collected, "--json")[0])
    serials = sorted(old["serial"] for old in machines[::2])
    assert output["recounted"] == []
    assert output["shifted"] == [{"serial": serial, "pages": 37 * 700} for serial in serials]
    assert output["unread"] == [{"serial": serial, "date": month(37)} for serial in serials]
