"""Texts that are costly to examine, and the templates that make them so."""
from client import MAX_TEXT, confirm

SIZE = MAX_TEXT - 20_000


def false_dates(count):
    return ["\ufb01" + "11M" * count + "".join(f"press{n}" for n in range(100))]


def confirm_floating_presses(curator):
    """Each of these searches all of `false_dates`."""
    for number in range(100):
        confirm(curator, "{anywhere}{date} press %d {text}" % number)


def false_endings(count):
    return ["Downloaded by \ufb01" + "on" * count + "".join(f"from press {n}" for n in range(900))]


def confirm_line_presses(curator, count):
    """Each of these tries every "on" in `false_endings`."""
    for number in range(count):
        confirm(curator, "Downloaded by {text} on {date} from press %d" % number)


# Each is costly in another way: to search, to match, to put in plain form or to look for clues in.
JUNK = {
    "dates": false_dates(SIZE // 3),
    "endings": false_endings(SIZE // 2),
    "lines": ["Downloadedby\ufb01on\n" * 199_000],
    "accents": ["a" + "\u0344\u0f73" * (SIZE // 5)],
    "matches": ["\ufb01" + "1/1/1111press11" * (SIZE // 15)],
    "words": [f"{page:x} " + "a 1 " * 95 for page in range(10_000)],
}
