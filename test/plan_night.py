#!/usr/bin/env python3
"""Presses P on a terminal, for six telescopes with ten slots each and for a far larger night. Checks
the time that it takes, the five limits, and that it hides fewer slots than O does."""
import json
import os
import random
import subprocess
from itertools import accumulate

from terminal import PROGRAM, Terminal

KINDS = ["planet", "star", "double", "cluster", "nebula", "galaxy"]


def make_night(rng, telescopes, slots, lengths):
    """Each slot has an object of its own, which is up in the evening. Returns the night's length too."""
    count = telescopes * slots
    objects = [
        {
            "name": f"O{n}", "kind": rng.choice(KINDS),
            "right_ascension": f"{n * 100 / count:.3f}d", "declination": f"{n * 7 % 80}",
        }
        for n in range(count)
    ]
    names = rng.sample([each["name"] for each in objects], count)
    length = min(sum(lengths) * slots // len(lengths), 1440)
    closes = (18 * 60 + length) % 1440
    return length, {
        "site": {
            "name": "Test", "latitude": "40 N", "longitude": "105 W", "time_zone": "America/Denver",
            "date": "2027-01-09", "opens": "18:00", "closes": f"{closes // 60:02}:{closes % 60:02}",
        },
        "objects": objects,
        "telescopes": [
            {
                "name": f"T{lane}",
                "skyline": f"all 10, {lane * 55 % 360}-{(lane * 55 + 140) % 360} 70",
                "avoids": [rng.choice(KINDS)],
                "slots": [
                    {"object": names.pop(), "minutes": rng.choice(lengths), "pinned": rng.random() < 0.05}
                    for _ in range(slots)
                ],
            }
            for lane in range(telescopes)
        ],
    }


def search(plan, key, outcome):
    """Returns the telescopes afterward, how many slots are hidden, and the processor time taken."""
    with open("plan.json", "w") as file:
        json.dump(plan, file)

    began = os.times()
    with Terminal([PROGRAM, "plan.json"]) as terminal:
        terminal.wait_for(b"approved", seconds=60)
        terminal.type(key)
        terminal.wait_for(b"Searching", outcome, seconds=60)
        terminal.type(b"q")
        assert terminal.exit_code() == 0

    ended = os.times()
    seconds = ended.children_user + ended.children_system - began.children_user - began.children_system
    hidden = subprocess.check_output([PROGRAM, "plan.json", "--cards"]).count(b"NOT APPROVED")
    with open("plan.json", encoding="utf-8") as file:
        return json.load(file)["telescopes"], hidden, seconds


def placed(telescopes):
    """Gives the lane, start, length and pin of each object's slot."""
    return {
        slot["object"]: (lane, end - slot["minutes"], slot["minutes"], slot.get("pinned", False))
        for lane, telescope in enumerate(telescopes)
        for slot, end in zip(telescope["slots"], accumulate(each["minutes"] for each in telescope["slots"]))
    }


def check_limits(plan, planned, length):
    before, after = placed(plan["telescopes"]), placed(planned)
    assert sum(len(telescope["slots"]) for telescope in planned) == len(before), "a slot was lost or repeated"
    for each in plan["objects"]:
        was, now = before[each["name"]], after[each["name"]]
        assert was[2:] == now[2:] and (was == now or not was[3]), (was, now)
        assert was[0] == now[0] or each["kind"] not in planned[now[0]]["avoids"], each

    for telescopes in zip(plan["telescopes"], planned, strict=True):
        old_end, end = (sum(slot["minutes"] for slot in each["slots"]) for each in telescopes)
        assert min(old_end, length - 15) <= end <= max(old_end, length)


NIGHTS = [(6, 10, [15]), (6, 10, range(8, 35)), (6, 10, range(100, 180)), (12, 60, range(2, 9))]
for seed, (telescopes, slots, lengths) in enumerate(NIGHTS):
    length, plan = make_night(random.Random(seed), telescopes, slots, lengths)
    _, hidden_by_order, _ = search(plan, b"O", b"Reordered")
    planned, hidden, seconds = search(plan, b"P", b"changed telescope")
    print(f"{telescopes} by {slots}: O hides {hidden_by_order}, and P {hidden} in {seconds:.1f} s")
    check_limits(plan, planned, length)
    assert hidden < hidden_by_order
    if slots == 10:
        assert seconds <= 3
        assert search(plan, b"P", b"changed telescope")[0] == planned, "the same plan gave another result"
