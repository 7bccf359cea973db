#!/usr/bin/env python3
"""Sends an honest copy to a paper whose three other copies each take many seconds to examine."""
import os
import sys
import timeit
from concurrent.futures import ThreadPoolExecutor

sys.path.insert(0, os.path.join(os.path.dirname(__file__), "../test"))
from client import call, confirm, join, log_in, start, upload, versions

JUNK = "\ufb01" + "11M" * 1_390_000 + "".join(f"press{number}" for number in range(100))


def send_honest(token, file):
    assert timeit.timeit(lambda: upload(token, "moths", file, ["Moths fly."]), number=1) < 10


def main():
    server = start()
    try:
        curator, (_, mal), (_, ann) = log_in(), join("mal"), join("ann")
        for number in range(100):
            confirm(curator, "{anywhere}{date} press %d {text}" % number)
        with ThreadPoolExecutor(3) as pool:
            list(pool.map(lambda file: upload(mal, "moths", file, [JUNK]), [b"a", b"b", b"c"]))

        send_honest(ann, b"honest")
        assert call("GET", f"/papers/moths/versions/{versions('moths')[1]['id']}/file", 200) == b"honest"

        server.kill()
        server.wait()
        server = start()
        send_honest(ann, b"honest too")
    finally:
        server.kill()


main()
