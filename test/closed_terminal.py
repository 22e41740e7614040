#!/usr/bin/env python3
"""Closes a real terminal at NOT SAVED, under the program's real limits on files."""
import json
import os

from terminal import PROGRAM, Terminal

PLAN = {
    "site": {
        "name": "Test", "latitude": "40 N", "longitude": "105 W", "time_zone": "America/Denver",
        "date": "2027-01-09", "opens": "18:00", "closes": "20:00",
    },
    "telescopes": [{"name": "Dob", "skyline": "all 0", "slots": [{"minutes": 25}]}],
}


def close_at_not_saved(name, home, awaited):
    """Removes the plan's file, lengthens its slot, and closes the terminal once it shows `awaited`."""
    with open(name, "w") as file:
        json.dump(PLAN, file)
    with Terminal([PROGRAM, name], env={} if home is None else {"HOME": home}) as terminal:
        terminal.wait_for(b"approved")
        os.remove(name)
        terminal.type(b"+?")
        terminal.wait_for(awaited)
        terminal.close()
        assert terminal.exit_code() != 0 and not os.path.exists(name)


# The first is closed as soon as the keys have been read, so it's likely to be rescued on the way out.
for number, (name, start, awaited) in enumerate([
    (b"party.json", b"party-", b"Help"),
    (b"caf\xe9 night.json", b"caf\xe9 night-", b"Rescue"),
    (b"n" * 250 + b".json", b"n" * 241 + b"-", b"Rescue"),
]):
    home = os.path.abspath(f"home{number}")
    os.mkdir(home)
    close_at_not_saved(name, home, awaited)
    folder = os.fsencode(f"{home}/star-party-rescue")
    [copy] = os.listdir(folder)
    assert copy.startswith(start) and os.stat(folder).st_mode & 0o077 == 0, copy
    with open(os.path.join(folder, copy), encoding="utf-8") as file:
        assert json.load(file)["telescopes"][0]["slots"][0]["minutes"] == 30

# The program starts and goes on, even where the place that its limits name can't be used.
os.mkdir("blocked")
open("blocked/star-party-rescue", "w").close()
before = sorted(os.listdir())
for home in [None, "", os.path.abspath("missing"), os.path.abspath("blocked")]:
    close_at_not_saved(b"party.json", home, b"either")
    assert sorted(os.listdir()) == before and os.path.getsize("blocked/star-party-rescue") == 0
