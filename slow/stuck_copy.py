#!/usr/bin/env python3
"""Confirms 900 templates under which one stored copy takes minutes to examine."""
import os
import sys
import time

sys.path.insert(0, os.path.join(os.path.dirname(__file__), "../test"))
from client import call, confirm, join, log_in, pages_of, start, upload

JUNK = "Downloaded by \ufb01" + "on" * 2_000_000 + "".join(f"from press {n}" for n in range(900))


def main():
    server = start()
    try:
        curator, (_, mal), (_, ann) = log_in(), join("mal"), join("ann")
        junk = upload(mal, "junk", b"junk", [JUNK])["id"]
        for number in range(200):
            upload(ann, "moths", b"moths %d" % number, pages_of(15, 50, 80))
        for number in range(900):
            confirm(curator, "Downloaded by {text} on {date} from press %d" % number)
        time.sleep(120)
        confirm(curator, "Licensed to {text}")

        # A fast enough machine gets through the junk too.
        deadline = time.monotonic() + 300
        while call("GET", "/rechecks", 200, token=curator) not in [
            {"copies_left": 0, "stuck": []},
            {"copies_left": 1, "stuck": [{"id": junk, "paper": "junk"}]},
        ]:
            assert time.monotonic() < deadline, "the rechecks didn't finish"
            time.sleep(1)

        call("DELETE", f"/copies/{junk}", 204, token=curator)
        assert call("GET", "/rechecks", 200, token=curator) == {"copies_left": 0, "stuck": []}
    finally:
        server.kill()


main()
