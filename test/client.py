"""Starts the built server and calls it, for the scripts here and in slow/."""
import http.client
import json
import os
import subprocess
import time

MAX_TEXT = 4 << 20


class UnexpectedReply(Exception):
    @property
    def status(self):
        return self.args[0]


class Server:
    """Runs the server for as long as a `with` block lasts."""

    def __init__(self, **more_settings):
        self.settings = dict(
            os.environ, ADMIN_NAME="root", ADMIN_PASSWORD="a long secret", **more_settings
        )

    def __enter__(self):
        self.start()
        return self

    def __exit__(self, *_):
        self.kill()

    def start(self):
        with open("server.log", "a") as log:
            self.process = subprocess.Popen(
                [os.environ["PROGRAM"]], env=self.settings, stdout=subprocess.PIPE, stderr=log
            )
        assert self.process.stdout.readline(), "the server didn't start"

    def kill(self):
        self.process.kill()
        self.process.wait()

    def crash_and_restart(self):
        self.kill()
        self.start()

    def shut_down(self):
        self.process.terminate()
        assert self.process.wait(30) == 0


def log_in():
    login = json.dumps({"name": "root", "password": "a long secret"})
    return call("POST", "/login", 200, login)["token"]


def join(name):
    """Returns the new member's id and token."""
    member = call("POST", "/join", 200, json.dumps({"name": name, "password": "a long password"}))
    return member["id"], member["token"]


def call(method, path, status, body=b"", token=None, content_type="application/json"):
    headers = {"content-type": content_type}
    if token:
        headers["authorization"] = f"Bearer {token}"
    connection = http.client.HTTPConnection("127.0.0.1", int(os.environ["PORT"]), timeout=120)
    began = time.monotonic()
    connection.request(method, path, body, headers)
    response = connection.getresponse()
    reply = response.read()
    connection.close()
    seconds = time.monotonic() - began
    if seconds > 0.3:
        print(f"{seconds:.1f} s for {method} {path[:40]}")
    if response.status != status:
        raise UnexpectedReply(response.status, method, path, reply[:200])
    return json.loads(reply) if "json" in response.getheader("content-type", "") else reply


def upload(token, paper, file, pages, status=201):
    part = b"--edge\r\ncontent-disposition: form-data; name="
    body = b"".join([
        part, b'"file"; filename="a.pdf"\r\n\r\n', file, b"\r\n",
        part, b'"pages"\r\n\r\n', json.dumps(pages, ensure_ascii=False).encode(), b"\r\n--edge--\r\n",
    ])
    form = "multipart/form-data; boundary=edge"
    return call("POST", f"/papers/{paper}/copies", status, body, token, form)


def confirm(token, pattern):
    made = call("POST", "/templates", 201, json.dumps({"pattern": pattern}), token)
    call("POST", f"/templates/{made['id']}/confirm", 200, token=token)


def versions(paper):
    return call("GET", f"/papers/{paper}", 200)["versions"]


def download(paper):
    return call("GET", f"/papers/{paper}/versions/{versions(paper)[0]['id']}/file", 200)


def all_pages(token, path, name):
    """Returns every item of the list that each page has under this name."""
    found, cursor = [], ""
    while cursor is not None:
        page = call("GET", f"{path}?limit=200&from={cursor}", 200, token=token)
        found += page[name]
        cursor = page["next"]
    return found


def rechecks(token):
    return call("GET", "/rechecks", 200, token=token)


def wait_for_progress(token, is_enough, seconds=300):
    """Returns the first answer about the rechecks that `is_enough`."""
    deadline = time.monotonic() + seconds
    while not is_enough(progress := rechecks(token)):
        assert time.monotonic() < deadline, f"the rechecks only got as far as {progress}"
        time.sleep(0.1)
    return progress


def wait_for_rechecks(token, left=0, seconds=300):
    wait_for_progress(token, lambda progress: progress["copies_left"] <= left, seconds)


def pages_of(count, lines, width, foot=""):
    return [
        "\n".join(f"Moth {page} {line} ".ljust(width, "a") for line in range(lines)) + foot
        for page in range(count)
    ]
