#!/usr/bin/env python3
"""Marks copies in the largest papers through the built server, straight after a decision."""
from client import Server, all_pages, call, confirm, download, log_in, pages_of, upload, versions


def mark(token, copy):
    call("PUT", f"/copies/{copy['id']}/preferred", 204, token=token)


def marked(token, paper):
    copies = all_pages(token, f"/papers/{paper}/copies", "copies")
    return [copy["id"] for copy in copies if copy["is_preferred"]]


def fill(token, paper, count, pages, lines, width):
    """Sends copies that are each a marked version of their own, and then two clean ones."""
    for number in range(count - 2):
        stamped = pages_of(pages, lines, width, f"\nCopy no. {number}")
        mark(token, upload(token, paper, f"{paper} {number}".encode(), stamped))
    upload(token, paper, f"{paper} scan".encode(), pages_of(pages, lines, width))
    return upload(token, paper, f"{paper} best".encode(), pages_of(pages, lines, width))


def main():
    with Server() as server:
        token = log_in()
        stamp = call("POST", "/templates", 201, '{"pattern": "Copy no. {numeric}"}', token)
        best = {
            "popular": fill(token, "popular", 1000, 15, 50, 80),
            "long": fill(token, "long", 4, 4000, 49, 18),
        }
        assert len(marked(token, "popular")) == 998
        for number in range(999):
            confirm(token, ("{text} of press %d" if number % 2 else "Press %d: {text}") % number)

        # This joins each paper's versions, and outdates every saved finding.
        call("POST", f"/templates/{stamp['id']}/confirm", 200, token=token)
        for paper in ["long", "popular"]:
            mark(token, best[paper])

        server.crash_and_restart()
        for paper, copy in best.items():
            assert marked(token, paper) == [copy["id"]] and len(versions(paper)) == 1
            assert download(paper) == f"{paper} best".encode()
            call("DELETE", f"/copies/{copy['id']}/preferred", 204, token=token)
            assert download(paper) == f"{paper} scan".encode()


main()
