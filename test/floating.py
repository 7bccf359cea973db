#!/usr/bin/env python3
"""Sends the longest texts through the built server, under 100 floating templates."""
import itertools
import random
import timeit

from client import MAX_TEXT, Server, call, confirm, download, log_in, upload, versions

STAMP = "Downloaded by Ann\nLee on 3 May 2026"
SHAPES = [
    "Downloaded by {text} on {date} from press %d",
    "{numeric} Licensed to {text} by press %d",
    "{date} press %d {text}",
    "the {text} of {numeric} and {text} press %d",
    "Con\ufb01dential copy %d for {text}",
]

# These begin many stamps, and finish none.
WORDS = "the of and moths we caught on by to in 12 2026 Mayfly Downloaded press, light traps.".split()


def prose(size, words=WORDS):
    """Returns lines of 12 words, which have about `size` bytes as JSON."""
    rng, lines = random.Random(size), []
    while size > 0:
        lines.append(" ".join(rng.choices(words, k=12)))
        size -= len(lines[-1].encode()) + 2
    return lines


def paged(lines, per_page, foot=""):
    return ["\n".join(lines[at:at + per_page]) + foot for at in range(0, len(lines), per_page)]


def stamped_and_clean(token, paper, lines, per_page):
    """Sends three stamped copies, so that the clean one is compared with them all."""
    for number in range(3):
        pages = paged(lines, per_page, f" {STAMP}".replace("Ann", f"Ann {number}"))
        stored = upload(token, paper, f"{paper} {number}".encode(), pages)
    upload(token, paper, paper.encode(), paged(lines, per_page))
    assert [(each["copies"], each["stamped_copies"]) for each in versions(paper)] == [(4, 3)]
    assert download(paper) == paper.encode()

    stamps = call("GET", f"/copies/{stored['id']}/text", 200, token=token)["stamps"]
    assert [stamp["line"] for stamp in stamps] == [STAMP.replace("Ann", "Ann 2")] * len(pages)


def awkward_texts(token):
    for number, (unit, is_stamped) in enumerate([
        ("Downloaded by on ", False),
        ("1", False),
        ("the of 1 and ", False),
        ("\u0301\u0323", False),
        ("Down\u00adloaded by on 3/5/2026", True),
        ("3/5/2026 press 2 ", True),
    ]):
        paper, pages = f"awkward{number}", ["a" + unit * (MAX_TEXT // len(unit.encode()) - 5)]
        stored = upload(token, paper, paper.encode(), pages)
        shown = call("GET", f"/copies/{stored['id']}/text", 200, token=token)
        assert bool(shown["stamps"]) == is_stamped
        if is_stamped:
            upload(token, "short", b"short", pages, status=409)
        else:
            assert download(paper) == paper.encode()
    assert len(call("GET", "/reports", 200, token=token)["reports"]) == 1


def far_apart(token):
    """Sends matches that are megabytes long, with a false ending at every other byte."""
    endings = "".join(f"on 3/5/2026 from press {number}." for number in range(0, 99, len(SHAPES)))
    page = "x" * (MAX_TEXT // 4 - 9) + "Downloaded by " + "on" * (MAX_TEXT // 3) + endings
    upload(token, "far", b"far", [page])
    assert download("far") == b"far"


def within_a_second(token):
    """Takes the best of three, so that a busy machine doesn't fail it."""
    pages, files = paged(prose(60_000), 50), (b"timed %d" % number for number in range(3))
    for action in [lambda: upload(token, "short", next(files), pages), lambda: download("short")]:
        assert min(timeit.repeat(action, number=1, repeat=3)) < 1


def main():
    with Server():
        token = log_in()
        confirm(token, "{anywhere}Downloaded by {text} on {date}")
        for number, shape in zip(range(99), itertools.cycle(SHAPES)):
            confirm(token, "{anywhere}" + shape % number)

        longest = MAX_TEXT * 98 // 100
        stamped_and_clean(token, "short", prose(60_000), 50)
        within_a_second(token)
        stamped_and_clean(token, "long", prose(longest), 50)
        unplain = prose(longest, WORDS + ["\ufb01nd", "cafe\u0301"])
        stamped_and_clean(token, "one-page", unplain, len(unplain))
        awkward_texts(token)
        far_apart(token)


main()
