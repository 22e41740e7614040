#!/usr/bin/env python3
"""Prints the cards for a very full night at sites around the world, and orders one on a terminal. Each
slot is checked against a separate calculation, which uses matrices and the IAU's 2006 angles."""
import fcntl
import json
import os
import pty
import random
import re
import select
import struct
import subprocess
import termios
from datetime import datetime, timedelta, timezone
from math import asin, atan2, cos, degrees, pi, radians, sin

PROGRAM = os.environ["PROGRAM"]
TELESCOPES, SLOTS, OBJECTS = 12, 60, 300
KINDS = ["planet", "double", "cluster", "nebula", "galaxy"]

# Latitude, longitude, zone, date, and the zone's hours from UTC at 18:00 on that date.
SITES = [
    (40.0, -105.25, "America/Denver", "2027-03-13", -7),
    (-33.75, 151.25, "Australia/Sydney", "2031-06-05", 10),
    (69.5, 19.0, "Europe/Oslo", "2090-12-31", 1),
]

# The two calculations may differ by this many degrees, so closer calls than that aren't judged.
MARGIN = 0.02

SLOT = re.compile(r"^\d\d:\d\d-\d\d:\d\d  (O\d+) .*?Point \w+ (\d+)°, (\d+)° (up|below).*?Next:", re.M | re.S)


def about_z(angle, x, y, z):
    return cos(angle) * x + sin(angle) * y, cos(angle) * y - sin(angle) * x, z


def about_y(angle, x, y, z):
    return cos(angle) * x - sin(angle) * z, y, sin(angle) * x + cos(angle) * z


def locate(place, latitude, longitude, moment):
    days = (moment - datetime(2000, 1, 1, 12, tzinfo=timezone.utc)).total_seconds() / 86400
    t = days / 36525
    ra, dec = map(radians, place)
    vector = cos(dec) * cos(ra), cos(dec) * sin(ra), sin(dec)
    vector = about_z(-radians((2.650545 + 2306.083227 * t + 0.29885 * t * t) / 3600), *vector)
    vector = about_y(radians((2004.191903 * t - 0.429493 * t * t) / 3600), *vector)
    vector = about_z(-radians((-2.650545 + 2306.077181 * t + 1.092735 * t * t) / 3600), *vector)
    rotation = 2 * pi * (0.779057273264 + 1.00273781191135448 * days)
    sidereal = rotation + radians((4612.156534 * t + 1.391582 * t * t) / 3600 + longitude)
    south, east, up = about_y(radians(90 - latitude), *about_z(sidereal, *vector))
    return degrees(atan2(east, -south)) % 360, degrees(asin(up))


def is_hidden(bearing, height, obstacles, grown):
    return height <= grown or any(
        height <= top + grown and (bearing - left + grown) % 360 <= width + 2 * grown
        for left, width, top in obstacles
    )


def order_every_lane():
    ours, theirs = pty.openpty()
    fcntl.ioctl(theirs, termios.TIOCSWINSZ, struct.pack("HHHH", 40, 160, 0, 0))
    child = subprocess.Popen([PROGRAM, "plan.json"], stdin=theirs, stdout=theirs)
    try:
        shown = b""
        for awaited, key in [(b"approved", b"O"), (b"Reordered", b"q")]:
            while awaited not in shown:
                assert select.select([ours], [], [], 60)[0], f"it didn't show {awaited}"
                shown += os.read(ours, 65536)
            os.write(ours, key)
        assert child.wait(30) == 0
    finally:
        child.kill()


def check_site(latitude, longitude, zone, date, offset, rng, is_ordered):
    # No two of these are close enough to count as the same object.
    places = {f"O{n}": (n * 1.125, rng.randint(-89, 89)) for n in range(OBJECTS)}
    skylines = [
        [(rng.randrange(360), rng.randint(1, 120), rng.randint(5, 60)) for _ in range(5)]
        for _ in range(TELESCOPES)
    ]
    lanes = [
        [{"object": rng.choice(list(places)), "minutes": rng.randint(3, 20)} for _ in range(SLOTS)]
        for _ in range(TELESCOPES)
    ]
    plan = {
        "site": {
            "name": "Test", "latitude": f"{latitude:+}", "longitude": f"{longitude:+}",
            "time_zone": zone, "date": date, "opens": "18:00", "closes": "06:00",
        },
        "objects": [
            {"name": name, "kind": rng.choice(KINDS), "right_ascension": f"{ra}d", "declination": f"{dec}"}
            for name, (ra, dec) in places.items()
        ],
        "telescopes": [
            {
                "name": f"T{lane}",
                "skyline": ", ".join(f"{left}-{(left + width) % 360} {top}" for left, width, top in skylines[lane]),
                "slots": lanes[lane],
            }
            for lane in range(TELESCOPES)
        ],
    }
    with open("plan.json", "w") as file:
        json.dump(plan, file)

    opening = datetime.fromisoformat(date).replace(hour=18, tzinfo=timezone(timedelta(hours=offset)))

    def path_of(name, start, end):
        return [
            locate(places[name], latitude, longitude, opening + timedelta(minutes=minute))
            for minute in range(start, end + 1)
        ]

    unordered = check_cards(lanes, skylines, path_of)
    assert "CLASH" in unordered and "NOT APPROVED" in unordered
    if not is_ordered:
        return

    order_every_lane()
    with open("plan.json", encoding="utf-8") as file:
        ordered = [telescope["slots"] for telescope in json.load(file)["telescopes"]]
    for before, after in zip(lanes, ordered, strict=True):
        assert sorted(map(str, before)) == sorted(map(str, after)), "a slot was lost"

    assert check_cards(ordered, skylines, path_of).count("NOT APPROVED") < unordered.count("NOT APPROVED")


def check_cards(lanes, skylines, path_of):
    times = []
    for lane, slots in enumerate(lanes):
        start = 0
        for slot in slots:
            times.append((lane, slot["object"], start, start + slot["minutes"]))
            start += slot["minutes"]

    cards = subprocess.check_output([PROGRAM, "plan.json", "--cards"]).decode()
    for (lane, name, start, end), printed in zip(times, SLOT.finditer(cards), strict=True):
        text = printed[0]
        path = path_of(name, start, end)
        bearing, height = path[0]
        assert printed[1] == name, text
        assert abs((int(printed[2]) - bearing + 180) % 360 - 180) <= 0.5 + MARGIN / cos(radians(height)), text
        assert abs(int(printed[3]) * (1 if printed[4] == "up" else -1) - height) <= 0.5 + MARGIN, text

        if "NOT APPROVED" in text:
            assert any(is_hidden(*position, skylines[lane], MARGIN) for position in path), text
        else:
            assert not any(is_hidden(*position, skylines[lane], -MARGIN) for position in path), text

        clashes = any(
            other_lane != lane and other_name == name and other_start < end and start < other_end
            for other_lane, other_name, other_start, other_end in times
        )
        assert ("CLASH" in text) == clashes, text

    return cards


for seed, site in enumerate(SITES):
    check_site(*site, random.Random(seed), is_ordered=seed == 0)
