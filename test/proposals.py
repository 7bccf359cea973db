#!/usr/bin/env python3
"""Floods the built server with junk proposals, in 512 MB of memory."""
import random
import string
from concurrent.futures import ThreadPoolExecutor

from client import call, join, log_in, start, upload

STAMPED = [f"Moths {verb}.\nDownloaded by Ann Lee on 3 May 2026" for verb in ["fly", "rest"]]
LETTERS = bytes(string.ascii_lowercase.encode()[byte % 26] for byte in range(256))


def flood(number):
    """Has a new member send 500 files, whose lines each look like a stamp. Returns their id."""
    rng, (member, token) = random.Random(number), join(f"member{number}")

    def line():
        return b" ".join(rng.randbytes(12).translate(LETTERS) for _ in range(30)).decode() + " a@b"

    for file in range(500):
        page = "\n".join(["Shared line"] + [line() for _ in range(20)])
        upload(token, f"junk{number}", b"junk %d %d" % (number, file), [page])
    return member


def waiting(token):
    found, cursor = [], ""
    while cursor is not None:
        page = call("GET", f"/templates?limit=200&from={cursor}", 200, token=token)
        found += page["templates"]
        cursor = page["next"]
    return found


def main():
    server = start(STET_MEMORY="512M")
    try:
        curator = log_in()
        members = [flood(0)]
        with ThreadPoolExecutor(2) as pool:
            members += pool.map(flood, range(1, 15))
        assert len(waiting(curator)) == 50_000

        _, ann = join("ann")
        stored = upload(ann, "moths", b"moths", STAMPED)
        assert len(waiting(curator)) == 50_000
        assert f"copy {stored['id']} lost a proposal" in open("server.log").read()
    finally:
        server.kill()


main()
