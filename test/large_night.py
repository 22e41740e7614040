#!/usr/bin/env python3
"""Prints the cards for a very full night at sites around the world, and orders one on a terminal. Each
slot is checked against a separate calculation, which uses matrices and the IAU's 2006 angles. The
pocket cards are checked against the full ones."""
import json
import os
import random
import re
import subprocess
from dataclasses import dataclass
from datetime import datetime, timedelta, timezone
from math import asin, atan2, cos, degrees, inf, pi, radians, sin

from terminal import PROGRAM, Terminal

TELESCOPES, SLOTS, OBJECTS = 12, 60, 300

# How far down the Sun has to be for each kind. Two moons would count as one object.
KINDS = {"planet": 3, "star": 6, "double": 6, "other": 6, "cluster": 12, "nebula": 12, "galaxy": 12}
COMPASS = ["N", "NE", "E", "SE", "S", "SW", "W", "NW"]

# Latitude, longitude, zone, date, the zone's hours from UTC at 18:00 on that date, and how many
# minutes after that its clocks go forward.
SITES = [
    (40.0, -105.25, "America/Denver", "2027-03-13", -7, 480),
    (-33.75, 151.25, "Australia/Sydney", "2031-06-05", 10, inf),
    (69.5, 19.0, "Europe/Oslo", "2090-12-31", 1, inf),
]

# The two calculations may differ by this many degrees, so closer calls than that aren't judged.
MARGIN = 0.02

SLOT = re.compile(r"^\d\d:\d\d-\d\d:\d\d  .*?Next: .*?$", re.M | re.S)
POINTING = re.compile(r"(\w+) (\d+)°, (\d+)° (up|below)")


def about_z(angle, x, y, z):
    return cos(angle) * x + sin(angle) * y, cos(angle) * y - sin(angle) * x, z


def about_y(angle, x, y, z):
    return cos(angle) * x - sin(angle) * z, y, sin(angle) * x + cos(angle) * z


def locate(place, latitude, longitude, moment):
    days = (moment - datetime(2000, 1, 1, 12, tzinfo=timezone.utc)).total_seconds() / 86400
    t = days / 36525
    ra, dec = map(radians, place)
    vector = cos(dec) * cos(ra), cos(dec) * sin(ra), sin(dec)
    vector = about_z(-radians((2.650545 + 2306.083227 * t + 0.29885 * t * t) / 3600), *vector)
    vector = about_y(radians((2004.191903 * t - 0.429493 * t * t) / 3600), *vector)
    vector = about_z(-radians((-2.650545 + 2306.077181 * t + 1.092735 * t * t) / 3600), *vector)
    rotation = 2 * pi * (0.779057273264 + 1.00273781191135448 * days)
    sidereal = rotation + radians((4612.156534 * t + 1.391582 * t * t) / 3600 + longitude)
    south, east, up = about_y(radians(90 - latitude), *about_z(sidereal, *vector))
    return degrees(atan2(east, -south)) % 360, degrees(asin(up))


def place_of_sun(moment):
    """For J2000, by the Earth's orbit in Standish's elements."""
    t = (moment - datetime(2000, 1, 1, 12, tzinfo=timezone.utc)).total_seconds() / 86400 / 36525
    mean, perihelion = 100.46457166 + 35999.37244981 * t, 102.93768193 + 0.32327364 * t
    anomaly, e = radians(mean - perihelion), 0.01671123 - 0.00004392 * t
    along = radians(mean + 180 - 0.0057) + 2 * e * sin(anomaly) + 1.25 * e * e * sin(2 * anomaly)
    tilt = radians(23.43928 - 0.01294668 * t)
    return degrees(atan2(cos(tilt) * sin(along), cos(along))), degrees(asin(sin(tilt) * sin(along)))


@dataclass
class Night:
    latitude: float
    longitude: float
    opening: datetime
    clocks_jump: float
    places: dict
    kinds: dict

    def position(self, name, minute):
        moment = self.opening + timedelta(minutes=minute)
        place = place_of_sun(moment) if name == "Sun" else self.places[name]
        return locate(place, self.latitude, self.longitude, moment)

    def clock(self, minute):
        return f"{self.opening + timedelta(minutes=minute + 60 * (minute >= self.clocks_jump)):%H:%M}"

    def length(self):
        return next(minute for minute in range(1440) if self.clock(minute) == "06:00")


def is_hidden(bearing, height, obstacles, grown):
    return height <= grown or any(
        height <= top + grown and (bearing - left + grown) % 360 <= width + 2 * grown
        for left, width, top in obstacles
    )


def order_every_lane():
    with Terminal([PROGRAM, "plan.json"], columns=160, rows=40) as terminal:
        terminal.wait_for(b"approved", seconds=60)
        terminal.type(b"O")
        terminal.wait_for(b"Reordered", seconds=60)
        terminal.type(b"q")
        assert terminal.exit_code() == 0


def check_site(latitude, longitude, zone, date, offset, clocks_jump, rng, is_ordered):
    # No two of these are close enough to count as the same object.
    places = {f"O{n}": (n * 1.125, rng.randint(-89, 89)) for n in range(OBJECTS)}
    skylines = [
        [(rng.randrange(360), rng.randint(1, 120), rng.randint(5, 60)) for _ in range(5)]
        for _ in range(TELESCOPES)
    ]
    kinds = {name: rng.choice(list(KINDS)) for name in places}

    # A few objects are favorites, so that three or more telescopes sometimes share one.
    choices = list(places) + ["O0", "O100", "O200"] * 30
    lanes = [
        [{"object": rng.choice(choices), "minutes": rng.randint(3, 20)} for _ in range(SLOTS)]
        for _ in range(TELESCOPES)
    ]
    plan = {
        "site": {
            "name": "Test", "latitude": f"{latitude:+}", "longitude": f"{longitude:+}",
            "time_zone": zone, "date": date, "opens": "18:00", "closes": "06:00",
        },
        "objects": [
            {"name": name, "kind": kinds[name], "right_ascension": f"{ra}d", "declination": f"{dec}"}
            for name, (ra, dec) in places.items()
        ],
        "telescopes": [
            {
                "name": f"T{lane}",
                "skyline": ", ".join(f"{left}-{(left + width) % 360} {top}" for left, width, top in skylines[lane]),
                "slots": lanes[lane],
            }
            for lane in range(TELESCOPES)
        ],
    }
    with open("plan.json", "w") as file:
        json.dump(plan, file)

    opening = datetime.fromisoformat(date).replace(hour=18, tzinfo=timezone(timedelta(hours=offset)))
    night = Night(latitude, longitude, opening, clocks_jump, places, kinds)
    unordered = check_cards(lanes, skylines, night)
    assert "CLASH" in unordered and "NOT APPROVED" in unordered
    if not is_ordered:
        return unordered

    order_every_lane()
    with open("plan.json", encoding="utf-8") as file:
        ordered = [telescope["slots"] for telescope in json.load(file)["telescopes"]]
    for before, after in zip(lanes, ordered, strict=True):
        assert sorted(map(str, before)) == sorted(map(str, after)), "a slot was lost"

    assert check_cards(ordered, skylines, night).count("NOT APPROVED") < unordered.count("NOT APPROVED")
    return unordered


def check_pointing(printed, position, text):
    point, printed_bearing, printed_height, side = printed
    bearing, height = position
    slack = MARGIN / cos(radians(height))
    assert abs((int(printed_bearing) - bearing + 180) % 360 - 180) <= 0.5 + slack, text
    assert abs((COMPASS.index(point) * 45 - bearing + 180) % 360 - 180) <= 22.5 + slack, text
    assert abs(int(printed_height) * (1 if side == "up" else -1) - height) <= 0.5 + MARGIN, text


def check_cards(lanes, skylines, night):
    times = []
    for lane, slots in enumerate(lanes):
        start = 0
        for row, slot in enumerate(slots):
            times.append((lane, row, slot["object"], start, start + slot["minutes"]))
            start += slot["minutes"]

    length = night.length()
    cards = subprocess.check_output([PROGRAM, "plan.json", "--cards"]).decode()
    for (lane, row, name, start, end), text in zip(times, SLOT.findall(cards), strict=True):
        kind, minutes = night.kinds[name], range(start, end + 1)
        path = [night.position(name, minute) for minute in minutes]
        assert text.startswith(f"{night.clock(start)}-{night.clock(end)}  {name} ({kind})\n"), text
        assert f"By {night.clock(end)}: " in text, text

        pointings = [path[0], path[-1]]
        if row + 1 < len(lanes[lane]):
            following = lanes[lane][row + 1]["object"]
            assert f"Next: {following} at {night.clock(end)}, " in text, text
            pointings.append(night.position(following, end))
        else:
            assert text.endswith("Next: pack up."), text
        for printed, position in zip(POINTING.findall(text), pointings, strict=True):
            check_pointing(printed, position, text)

        # It's in view until the minute that the warning gives, or to the end if there's none.
        hidden = re.search(r"NOT APPROVED: .*?(\d\d:\d\d|never rises)", text)
        clocks = [night.clock(minute) for minute in minutes]
        first = len(path) if not hidden else 0 if hidden[1] == "never rises" else clocks.index(hidden[1])
        assert bool(hidden) == ("NOT APPROVED" in text), text
        assert not any(is_hidden(*position, skylines[lane], -MARGIN) for position in path[:first]), text
        assert not hidden or is_hidden(*path[first], skylines[lane], MARGIN), text

        others = sorted({
            other_lane
            for other_lane, _, other_name, other_start, other_end in times
            if other_lane != lane and other_name == name and other_start < end and start < other_end
        })
        named = [" and ".join(f"T{other}" for other in others)] if others else []
        assert re.findall(r"CLASH: also showing on (.*)", text) == named, text

        too_high = max(night.position("Sun", minute)[1] for minute in minutes) + KINDS[kind]
        assert ("Too bright" in text) == (too_high > 0) or abs(too_high) <= MARGIN, text
        assert ("Runs late" in text) == (end > length), text
        assert ("No variety" in text) == (row > 0 and night.kinds[lanes[lane][row - 1]["object"]] == kind), text

    check_pocket_cards(cards)
    return cards


def check_pocket_cards(cards):
    with open("plan.json", "rb") as file:
        before = file.read()
    pockets = subprocess.check_output([PROGRAM, "plan.json", "--pocket"]).decode()
    with open("plan.json", "rb") as file:
        assert file.read() == before and os.listdir() == ["plan.json"], "a file was changed"

    for card, pocket in zip(cards.split("\f"), pockets.split("\f"), strict=True):
        title, site_and_date = card.splitlines()[:2]
        wanted = [title, site_and_date.removeprefix("Test · ")]
        for text in SLOT.findall(card):
            start, end, name = re.match(r"(\S+)-(\S+)  (\w+)", text).groups()
            point, bearing, height, side = POINTING.search(text).groups()
            wanted.append(f"{start} {name} {point} {bearing}° {height}° {side}")
            wanted += text[:text.index("Point ")].splitlines()[1:]
        assert pocket.split() == " ".join([*wanted, end, "pack up"]).split(), pocket
        assert all(len(line) <= 40 for line in pocket.splitlines()), pocket


all_cards = "".join(check_site(*site, random.Random(seed), is_ordered=seed == 0) for seed, site in enumerate(SITES))
for wanted in ["Too bright", "Runs late", "No variety", r"also showing on \w+ and \w+"]:
    assert re.search(wanted, all_cards), f"no slot tried {wanted}"
