#!/usr/bin/env python3
"""Puts junk of every known kind among ordinary copies, and expects it to hold up nobody else."""
import os
import random

from client import (
    Server, call, confirm, join, log_in, pages_of, rechecks, upload, wait_for_progress,
    wait_for_rechecks,
)
from junk_texts import JUNK, confirm_floating_presses, confirm_line_presses


def fill_paper(rng, tokens, kind):
    """Sends one ordinary copy and two junk ones, which may be stamped. Returns the junk."""
    ordinary_at, sent = rng.randrange(3), []
    for at in range(3):
        if at == ordinary_at:
            token, pages = tokens["ann"], [f"Moths fly.\nKopie {kind} für Ann"]
        else:
            token, pages = tokens["mal"], JUNK[kind] + rng.choice([[], ["3 May 2026 press 1"]])
        sent.append({"id": upload(token, kind, f"{kind} {at}".encode(), pages)["id"], "paper": kind})
    return sent[:ordinary_at] + sent[ordinary_at + 1:]


def expect_room(curator, token, kind):
    """The upload is stored, and is still compared with the ordinary copy."""
    upload(token, kind, f"{kind} for Bo".encode(), [f"Moths fly.\nKopie {kind} für Bo"])
    waiting = call("GET", "/templates?limit=200", 200, token=curator)["templates"]
    assert f"Kopie {kind} für {{text}}" in [each["pattern"] for each in waiting], kind


def wait_for_stuck(curator, junk):
    stuck = wait_for_progress(curator, lambda progress: progress["stuck"])["stuck"]
    assert stuck == [copy for copy in junk if copy in stuck]
    return stuck


def main():
    rng = random.Random(os.environ.get("SEED", "1"))
    with Server() as server:
        curator, tokens = log_in(), {name: join(name)[1] for name in ["ann", "bob", "mal"]}
        kinds = rng.sample(list(JUNK), len(JUNK))
        junk = []
        for kind in kinds:
            junk += fill_paper(rng, tokens, kind)
            for number in range(40):
                upload(tokens["ann"], "moths", f"{kind}: {number}".encode(), pages_of(15, 50, 80))

        confirm_line_presses(curator, 899)
        confirm_floating_presses(curator)
        wait_for_rechecks(curator, left=len(junk), seconds=120)
        for kind in kinds:
            expect_room(curator, tokens["bob"], kind)

        stuck = wait_for_stuck(curator, junk)
        confirm(curator, "Licensed to {text}")
        server.crash_and_restart()
        wait_for_rechecks(curator, left=len(junk), seconds=120)
        assert stuck[0] in wait_for_stuck(curator, junk)

        for copy in junk:
            call("DELETE", f"/copies/{copy['id']}", 204, token=curator)
        assert rechecks(curator)["stuck"] == []
        wait_for_rechecks(curator)


main()
