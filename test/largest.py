#!/usr/bin/env python3
"""Sends the largest uploads through the built server, with the most templates that it allows."""
import hashlib
import os

from client import (
    MAX_TEXT, Server, UnexpectedReply, call, confirm, download, log_in, pages_of, upload, versions,
    wait_for_rechecks,
)
from junk_texts import JUNK

MAX_UPLOAD = 64 << 20
STAMP = "Downloaded by {text} on {numeric}"


def largest_copies(token):
    """Learns a stamp from 200,000 lines, and returns the clean file."""
    clean = b"%PDF-" + os.urandom(MAX_UPLOAD - MAX_TEXT - 1000)
    upload(token, "large", b"stamped", pages_of(4000, 49, 18, "\nDownloaded by Ann on 3 May 2026"))
    stored = upload(token, "large", clean, pages_of(4000, 49, 18))
    assert stored["sha256"] == hashlib.sha256(clean).hexdigest()

    [run, proposal] = call("GET", "/templates", 200, token=token)["templates"]
    assert run["pattern"] == "{anywhere}{numeric} aaaaa Downloaded by {text} on {date}", run
    assert proposal["pattern"] == STAMP
    call("POST", f"/templates/{run['id']}/reject", 200, token=token)
    call("POST", f"/templates/{proposal['id']}/confirm", 200, token=token)
    assert [version["copies"] for version in versions("large")] == [2]
    assert download("large") == clean
    assert len(call("GET", f"/copies/{stored['id']}/text", 200, token=token)["pages"]) == 4000
    return clean


def awkward_texts(token):
    for number, pages in enumerate([
        ["a " * (MAX_TEXT // 2 - 2)],
        [f"Sent by {page:x}" for page in range(200_000)],
        JUNK["words"],
    ]):
        upload(token, "awkward", b"awkward %d" % number, pages)
    assert download("awkward") == b"awkward 0"


def largest_reports(token, clean):
    """Sends stored files again, with the most text that isn't in plain form."""
    stamp = "Down\u00adloaded by Ann on 3 May 2026"
    upload(token, "large", clean, ["We \ufb01nd 12 moths.\n" * 199_999 + stamp], status=409)

    # Each accent is out of the order that NFC wants.
    longest = stamp + "\u0301\u0323" * (MAX_TEXT // 4 - 20)
    upload(token, "other", b"real", [longest], status=409)
    return [stamp, longest[:400]]


def most_copies(token):
    """Fills a paper with 1,000 copies of 60 KB, of which only the last is clean."""
    for number in range(999):
        upload(token, "popular", b"copy %d" % number, pages_of(15, 50, 80, f"\nCopy no. {number}"))
    upload(token, "popular", b"clean", pages_of(15, 50, 80))
    upload(token, "popular", b"one too many", ["Moths"], status=409)


def crowd_paper(token):
    """Follows a real copy with as many texts of 200,000 lines as the server takes, up to 200."""
    upload(token, "crowded", b"real", ["Moths fly."])
    try:
        for number in range(200):
            upload(token, "crowded", b"junk %d" % number, ["a\n" * 199_999])
    except UnexpectedReply as refusal:
        assert refusal.status == 403, refusal


def confirm_presses(token, numbers):
    for number in numbers:
        confirm(token, "{text} of press %d" % number if number % 2 else "Press %d: {text}" % number)


def main():
    with Server() as server:
        token = log_in()
        clean = largest_copies(token)
        most_copies(token)
        crowd_paper(token)
        reported = largest_reports(token, clean)

        [proposal] = call("GET", "/templates", 200, token=token)["templates"]
        confirm_presses(token, range(300))
        assert download("crowded") == b"real"

        confirm_presses(token, range(300, 998))
        call("POST", f"/templates/{proposal['id']}/confirm", 200, token=token)

        # Every saved finding is out of date now.
        assert download("popular") == b"clean"
        awkward_texts(token)
        wait_for_rechecks(token)

        server.crash_and_restart()
        assert download("large") == clean
        assert versions("popular")[0]["stamped_copies"] == 999
        reports = call("GET", "/reports", 200, token=token)["reports"]
        assert [report["line"] for report in reports] == reported
        server.shut_down()


main()
