#!/usr/bin/env python3
"""Sends an honest copy to a paper whose three other copies each take many seconds to examine."""
import os
import sys
import timeit
from concurrent.futures import ThreadPoolExecutor

sys.path.insert(0, os.path.join(os.path.dirname(__file__), "../test"))
from client import Server, call, join, log_in, upload, versions
from junk_texts import confirm_floating_presses, false_dates

JUNK = false_dates(1_390_000)


def send_honest(token, file):
    assert timeit.timeit(lambda: upload(token, "moths", file, ["Moths fly."]), number=1) < 10


def main():
    with Server() as server:
        curator, (_, mal), (_, ann) = log_in(), join("mal"), join("ann")
        confirm_floating_presses(curator)
        with ThreadPoolExecutor(3) as pool:
            list(pool.map(lambda file: upload(mal, "moths", file, JUNK), [b"a", b"b", b"c"]))

        send_honest(ann, b"honest")
        assert call("GET", f"/papers/moths/versions/{versions('moths')[1]['id']}/file", 200) == b"honest"

        server.crash_and_restart()
        send_honest(ann, b"honest too")


main()
