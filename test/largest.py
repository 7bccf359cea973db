#!/usr/bin/env python3
"""Sends the largest uploads through the built server, with the most templates that it allows."""
import hashlib
import http.client
import json
import os
import subprocess
import time

MAX_UPLOAD = 64 << 20
MAX_TEXT = 4 << 20
STAMP = "Downloaded by {text} on {numeric}"


class UnexpectedReply(Exception):
    @property
    def status(self):
        return self.args[0]


def start():
    settings = dict(os.environ, ADMIN_NAME="root", ADMIN_PASSWORD="a long secret")
    server = subprocess.Popen(
        [os.environ["PROGRAM"]], env=settings, stdout=subprocess.PIPE, stderr=open("server.log", "a")
    )
    assert server.stdout.readline(), "the server didn't start"
    return server


def call(method, path, status, body=b"", token=None, content_type="application/json"):
    headers = {"content-type": content_type}
    if token:
        headers["authorization"] = f"Bearer {token}"
    connection = http.client.HTTPConnection("127.0.0.1", int(os.environ["PORT"]), timeout=120)
    began = time.monotonic()
    connection.request(method, path, body, headers)
    response = connection.getresponse()
    reply = response.read()
    connection.close()
    seconds = time.monotonic() - began
    if seconds > 0.3:
        print(f"{seconds:.1f} s for {method} {path[:40]}")
    if response.status != status:
        raise UnexpectedReply(response.status, method, path, reply[:200])
    return json.loads(reply) if "json" in response.getheader("content-type", "") else reply


def upload(token, paper, file, pages, status=201):
    part = b"--edge\r\ncontent-disposition: form-data; name="
    body = b"".join([
        part, b'"file"; filename="a.pdf"\r\n\r\n', file, b"\r\n",
        part, b'"pages"\r\n\r\n', json.dumps(pages, ensure_ascii=False).encode(), b"\r\n--edge--\r\n",
    ])
    form = "multipart/form-data; boundary=edge"
    return call("POST", f"/papers/{paper}/copies", status, body, token, form)


def confirm(token, pattern):
    made = call("POST", "/templates", 201, json.dumps({"pattern": pattern}), token)
    call("POST", f"/templates/{made['id']}/confirm", 200, token=token)


def versions(paper):
    return call("GET", f"/papers/{paper}", 200)["versions"]


def download(paper):
    return call("GET", f"/papers/{paper}/versions/{versions(paper)[0]['id']}/file", 200)


def wait_for_rechecks(token):
    deadline = time.monotonic() + 300
    while call("GET", "/rechecks", 200, token=token)["copies_left"] > 0:
        assert time.monotonic() < deadline, "the rechecks didn't finish"
        time.sleep(0.1)


def pages_of(count, lines, width, foot=""):
    return [
        "\n".join(f"Moth {page} {line} ".ljust(width, "a") for line in range(lines)) + foot
        for page in range(count)
    ]


def largest_copies(token):
    """Learns a stamp from 200,000 lines, and returns the clean file."""
    clean = b"%PDF-" + os.urandom(MAX_UPLOAD - MAX_TEXT - 1000)
    upload(token, "large", b"stamped", pages_of(4000, 49, 18, "\nDownloaded by Ann on 3 May 2026"))
    stored = upload(token, "large", clean, pages_of(4000, 49, 18))
    assert stored["sha256"] == hashlib.sha256(clean).hexdigest()

    [proposal] = call("GET", "/templates", 200, token=token)["templates"]
    assert proposal["pattern"] == STAMP
    call("POST", f"/templates/{proposal['id']}/confirm", 200, token=token)
    assert [version["copies"] for version in versions("large")] == [2]
    assert download("large") == clean
    assert len(call("GET", f"/copies/{stored['id']}/text", 200, token=token)["pages"]) == 4000
    return clean


def awkward_texts(token):
    for number, pages in enumerate([
        ["a " * (MAX_TEXT // 2 - 2)],
        [f"Sent by {page:x}" for page in range(200_000)],
        [f"{page:x} " + "a 1 " * 95 for page in range(10_000)],
    ]):
        upload(token, "awkward", b"awkward %d" % number, pages)
    assert download("awkward") == b"awkward 0"


def largest_reports(token, clean):
    """Sends stored files again, with the most text that isn't in plain form."""
    stamp = "Down\u00adloaded by Ann on 3 May 2026"
    upload(token, "large", clean, ["We \ufb01nd 12 moths.\n" * 199_999 + stamp], status=409)

    # Each accent is out of the order that NFC wants.
    longest = stamp + "\u0301\u0323" * (MAX_TEXT // 4 - 20)
    upload(token, "other", b"real", [longest], status=409)
    return [stamp, longest[:400]]


def most_copies(token):
    """Fills a paper with 1,000 copies of 60 KB, of which only the last is clean."""
    for number in range(999):
        upload(token, "popular", b"copy %d" % number, pages_of(15, 50, 80, f"\nCopy no. {number}"))
    upload(token, "popular", b"clean", pages_of(15, 50, 80))
    upload(token, "popular", b"one too many", ["Moths"], status=409)


def crowd_paper(token):
    """Follows a real copy with as many texts of 200,000 lines as the server takes, up to 200."""
    upload(token, "crowded", b"real", ["Moths fly."])
    try:
        for number in range(200):
            upload(token, "crowded", b"junk %d" % number, ["a\n" * 199_999])
    except UnexpectedReply as refusal:
        assert refusal.status == 403, refusal


def confirm_presses(token, numbers):
    for number in numbers:
        confirm(token, "{text} of press %d" % number if number % 2 else "Press %d: {text}" % number)


def main():
    server = start()
    try:
        login = json.dumps({"name": "root", "password": "a long secret"})
        token = call("POST", "/login", 200, login)["token"]
        clean = largest_copies(token)
        most_copies(token)
        crowd_paper(token)
        reported = largest_reports(token, clean)

        [proposal] = call("GET", "/templates", 200, token=token)["templates"]
        confirm_presses(token, range(300))
        assert download("crowded") == b"real"

        confirm_presses(token, range(300, 998))
        call("POST", f"/templates/{proposal['id']}/confirm", 200, token=token)

        # Every saved finding is out of date now.
        assert download("popular") == b"clean"
        awkward_texts(token)
        wait_for_rechecks(token)

        server.kill()
        server.wait()
        server = start()
        assert download("large") == clean
        assert versions("popular")[0]["stamped_copies"] == 999
        reports = call("GET", "/reports", 200, token=token)["reports"]
        assert [report["line"] for report in reports] == reported
        server.terminate()
        assert server.wait(30) == 0
    finally:
        server.kill()


main()
