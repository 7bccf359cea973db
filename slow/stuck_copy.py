#!/usr/bin/env python3
"""Confirms 900 templates under which one stored copy takes minutes to examine."""
import os
import sys
import time

sys.path.insert(0, os.path.join(os.path.dirname(__file__), "../test"))
from client import Server, call, confirm, join, log_in, pages_of, rechecks, upload, wait_for_progress
from junk_texts import confirm_line_presses, false_endings


def main():
    with Server():
        curator, (_, mal), (_, ann) = log_in(), join("mal"), join("ann")
        junk = upload(mal, "junk", b"junk", false_endings(2_000_000))["id"]
        for number in range(200):
            upload(ann, "moths", b"moths %d" % number, pages_of(15, 50, 80))
        confirm_line_presses(curator, 900)
        time.sleep(120)
        confirm(curator, "Licensed to {text}")

        # A fast enough machine gets through the junk too.
        wait_for_progress(curator, lambda progress: progress in [
            {"copies_left": 0, "stuck": []},
            {"copies_left": 1, "stuck": [{"id": junk, "paper": "junk"}]},
        ])

        call("DELETE", f"/copies/{junk}", 204, token=curator)
        assert rechecks(curator) == {"copies_left": 0, "stuck": []}


main()
