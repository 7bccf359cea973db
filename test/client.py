"""Starts the built server and calls it, for the scripts in this folder."""
import http.client
import json
import os
import subprocess
import time

MAX_TEXT = 4 << 20


class UnexpectedReply(Exception):
    @property
    def status(self):
        return self.args[0]


def start(**more_settings):
    settings = dict(os.environ, ADMIN_NAME="root", ADMIN_PASSWORD="a long secret", **more_settings)
    server = subprocess.Popen(
        [os.environ["PROGRAM"]], env=settings, stdout=subprocess.PIPE, stderr=open("server.log", "a")
    )
    assert server.stdout.readline(), "the server didn't start"
    return server


def log_in():
    login = json.dumps({"name": "root", "password": "a long secret"})
    return call("POST", "/login", 200, login)["token"]


def join(name):
    """Returns the new member's id and token."""
    member = call("POST", "/join", 200, json.dumps({"name": name, "password": "a long password"}))
    return member["id"], member["token"]


def call(method, path, status, body=b"", token=None, content_type="application/json"):
    headers = {"content-type": content_type}
    if token:
        headers["authorization"] = f"Bearer {token}"
    connection = http.client.HTTPConnection("127.0.0.1", int(os.environ["PORT"]), timeout=120)
    began = time.monotonic()
    connection.request(method, path, body, headers)
    response = connection.getresponse()
    reply = response.read()
    connection.close()
    seconds = time.monotonic() - began
    if seconds > 0.3:
        print(f"{seconds:.1f} s for {method} {path[:40]}")
    if response.status != status:
        raise UnexpectedReply(response.status, method, path, reply[:200])
    return json.loads(reply) if "json" in response.getheader("content-type", "") else reply


def upload(token, paper, file, pages, status=201):
    part = b"--edge\r\ncontent-disposition: form-data; name="
    body = b"".join([
        part, b'"file"; filename="a.pdf"\r\n\r\n', file, b"\r\n",
        part, b'"pages"\r\n\r\n', json.dumps(pages, ensure_ascii=False).encode(), b"\r\n--edge--\r\n",
    ])
    form = "multipart/form-data; boundary=edge"
    return call("POST", f"/papers/{paper}/copies", status, body, token, form)


def confirm(token, pattern):
    made = call("POST", "/templates", 201, json.dumps({"pattern": pattern}), token)
    call("POST", f"/templates/{made['id']}/confirm", 200, token=token)


def versions(paper):
    return call("GET", f"/papers/{paper}", 200)["versions"]


def download(paper):
    return call("GET", f"/papers/{paper}/versions/{versions(paper)[0]['id']}/file", 200)


def wait_for_rechecks(token, left=0, seconds=300):
    deadline = time.monotonic() + seconds
    while call("GET", "/rechecks", 200, token=token)["copies_left"] > left:
        assert time.monotonic() < deadline, "the rechecks didn't finish"
        time.sleep(0.1)


def pages_of(count, lines, width, foot=""):
    return [
        "\n".join(f"Moth {page} {line} ".ljust(width, "a") for line in range(lines)) + foot
        for page in range(count)
    ]
