#!/usr/bin/env python3
"""Floods the built server with junk proposals, in 512 MB of memory."""
import json
import random
import string
from concurrent.futures import ThreadPoolExecutor

from client import Server, UnexpectedReply, all_pages, call, join, log_in, upload

STAMPED = [f"Moths {verb}.\nDownloaded by Ann Lee on 3 May 2026" for verb in ["fly", "rest"]]
LETTERS = bytes(string.ascii_lowercase.encode()[byte % 26] for byte in range(256))


def flood(number):
    """Has a new member send 500 files, whose lines each look like a stamp. Returns their id."""
    rng, (member, token) = random.Random(number), join(f"member{number}")

    def line():
        return b" ".join(rng.randbytes(12).translate(LETTERS) for _ in range(30)).decode() + " a@b"

    for file in range(500):
        page = "\n".join(["Shared line"] + [line() for _ in range(20)])
        upload(token, f"junk{number}", b"junk %d %d" % (number, file), [page])
    return member


def waiting(token):
    return all_pages(token, "/templates", "templates")


def fill_memory(curator, word):
    """Writes long templates by hand, which have no limit, until the store is full."""
    for number in range(50_000):
        pattern = json.dumps({"pattern": f"{word} {number} " + "a{text}" * 140})
        try:
            written = call("POST", "/templates", 201, pattern, curator)
        except UnexpectedReply as refusal:
            assert refusal.status == 507, refusal
            return written["proposed_by"]
    assert False, "the memory never filled"


def remove(curator, member):
    call("DELETE", f"/templates?proposed_by={member}", 204, token=curator)


def main():
    with Server(STET_MEMORY="512M"):
        curator = log_in()
        members = [flood(0)]
        with ThreadPoolExecutor(2) as pool:
            members += pool.map(flood, range(1, 15))
        assert len(waiting(curator)) == 50_000

        ann_id, ann = join("ann")
        stored = upload(ann, "moths", b"moths", STAMPED)
        assert len(waiting(curator)) == 50_000
        assert f"copy {stored['id']} lost a proposal" in open("server.log").read()

        remove(curator, members[0])
        left = waiting(curator)
        assert len(left) < 50_000 and members[0] not in {each["proposed_by"] for each in left}
        upload(ann, "bats", b"bats", STAMPED)
        assert [each["proposed_by"] for each in waiting(curator)[len(left):]] == [ann_id]

        curator_id = fill_memory(curator, "Press")
        remove(curator, members[1])
        fill_memory(curator, "Journal")
        remove(curator, curator_id)
        assert not {each["proposed_by"] for each in waiting(curator)} & {members[1], curator_id}
        upload(ann, "ants", b"ants", STAMPED)


main()
