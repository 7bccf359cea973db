#!/usr/bin/env python3
"""Puts junk of every known kind among ordinary copies, and expects it to hold up nobody else."""
import os
import random
import time

from client import (
    MAX_TEXT, call, confirm, join, log_in, pages_of, start, upload, wait_for_rechecks,
)

SIZE = MAX_TEXT - 20_000

# Each is costly in another way: to search, to match, to put in plain form or to look for clues in.
JUNK = {
    "dates": ["\ufb01" + "11M" * (SIZE // 3) + "".join(f"press{n}" for n in range(100))],
    "endings": [
        "Downloaded by \ufb01" + "on" * (SIZE // 2) + "".join(f"from press {n}" for n in range(900))
    ],
    "lines": ["Downloadedby\ufb01on\n" * 199_000],
    "accents": ["a" + "\u0344\u0f73" * (SIZE // 5)],
    "matches": ["\ufb01" + "1/1/1111press11" * (SIZE // 15)],
    "words": [f"{page:x} " + "a 1 " * 95 for page in range(10_000)],
}


def fill_paper(rng, tokens, kind):
    """Sends one ordinary copy and two junk ones, which may be stamped. Returns the junk."""
    ordinary_at, sent = rng.randrange(3), []
    for at in range(3):
        if at == ordinary_at:
            token, pages = tokens["ann"], [f"Moths fly.\nKopie {kind} für Ann"]
        else:
            token, pages = tokens["mal"], JUNK[kind] + rng.choice([[], ["3 May 2026 press 1"]])
        sent.append({"id": upload(token, kind, f"{kind} {at}".encode(), pages)["id"], "paper": kind})
    return sent[:ordinary_at] + sent[ordinary_at + 1:]


def confirm_presses(curator):
    for number in range(899):
        confirm(curator, "Downloaded by {text} on {date} from press %d" % number)
    for number in range(100):
        confirm(curator, "{anywhere}{date} press %d {text}" % number)


def expect_room(curator, token, kind):
    """The upload is stored, and is still compared with the ordinary copy."""
    upload(token, kind, f"{kind} for Bo".encode(), [f"Moths fly.\nKopie {kind} für Bo"])
    waiting = call("GET", "/templates?limit=200", 200, token=curator)["templates"]
    assert f"Kopie {kind} für {{text}}" in [each["pattern"] for each in waiting], kind


def wait_for_stuck(curator, junk):
    deadline = time.monotonic() + 300
    while not (stuck := call("GET", "/rechecks", 200, token=curator)["stuck"]):
        assert time.monotonic() < deadline, "no copy was listed as stuck"
        time.sleep(0.1)
    assert stuck == [copy for copy in junk if copy in stuck]
    return stuck


def main():
    rng = random.Random(os.environ.get("SEED", "1"))
    server = start()
    try:
        curator, tokens = log_in(), {name: join(name)[1] for name in ["ann", "bob", "mal"]}
        kinds = rng.sample(list(JUNK), len(JUNK))
        junk = []
        for kind in kinds:
            junk += fill_paper(rng, tokens, kind)
            for number in range(40):
                upload(tokens["ann"], "moths", f"{kind}: {number}".encode(), pages_of(15, 50, 80))

        confirm_presses(curator)
        wait_for_rechecks(curator, left=len(junk), seconds=120)
        for kind in kinds:
            expect_room(curator, tokens["bob"], kind)

        stuck = wait_for_stuck(curator, junk)
        confirm(curator, "Licensed to {text}")
        server.kill()
        server.wait()
        server = start()
        wait_for_rechecks(curator, left=len(junk), seconds=120)
        assert stuck[0] in wait_for_stuck(curator, junk)

        for copy in junk:
            call("DELETE", f"/copies/{copy['id']}", 204, token=curator)
        assert call("GET", "/rechecks", 200, token=curator)["stuck"] == []
        wait_for_rechecks(curator)
    finally:
        server.kill()


main()
