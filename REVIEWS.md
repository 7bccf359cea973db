# Reviews

## 2027-01-08, at 439e93e

All of this was tried on the built server, on four cores. No stamped copy was served against the
rules, nothing that was acknowledged was lost, and nothing was wrong with marks.

- 1,500 random uploads, marks, removals, decisions and crashes, checked against a separate model.
- Marks, decisions, removals and downloads at once, one file from eight callers, crashes during
  uploads, a removal during a download, and a download that's resumed after a mark has moved.
- Strangers, a dismissed curator, repeats, reports, odd paper ids, and a file of nearly 64 MiB.
- Stamps in the style of four publishers and in two other languages, 700 proposals against their own
  examples, and 4,000 texts with accents, ligatures, Hangul and invisible characters at stamps' edges.
- Some 25 kinds of junk text of up to 4 MiB, under up to 1,000 templates.

### Bugs, worst first

**1. Three junk copies can shut a paper to every later upload.** It takes many templates.
- Input: confirm `{anywhere}{date} press N {text}` for N from 0 to 99. A new member sends three
  different files to one paper at the same time, each with this text, in Python:
  `["\ufb01" + "11M" * 1_000_000 + "".join(f"press{n}" for n in range(100))]`. Each is 201 after 18 s.
  Another member then sends that paper a new file with `["Moths fly."]`.
- Right: 201. README.md says that other people's copies, of any number and size, leave room for a
  contributor's first ten. Otherwise a stranger can keep a paper's clean copy out.
- Seen: 503 `unavailable` after 30 s, on all three tries, two of them after a restart with no rechecks
  left. Another paper took the text in 0.01 s, and so did this one once a curator removed the junk.
  Under 100 floating templates like test/floating.py's and 900 others, junk of 199,000 short lines
  made such an upload take 22 to 30 s, and three tries got the 503.

**2. A stranger's junk makes a paper's listing answer 500 after a decision.** One template is enough.
- Input: send a paper a copy with `["Moths fly."]`. A new member sends it ten different files, each
  with `["a" + "\u0344\u0f73" * 838_000]`. Confirm `{anywhere}Downloaded by {text} on {date}`, and
  at once `GET /papers/:paper`.
- Right: the listing. README.md says that answers are only slower during a recheck, and allows 429,
  503 or 504 for much more than 60 MB of text. This is 42 MB, and 500 isn't one of those.
- Seen: 500 twice, after 5 s each, and a listing 17 s after the decision. With the 32 such copies that
  one member may send, it was 500 on all seven tries in the first 52 s, and the curators' list of
  copies was 504. With three copies, or with 18 long ones of ordinary text, it was 200.

**3. Texts that differ in half of a surrogate pair become one version.** An extractor can leave such
a half where a mathematical letter was, and Python's `json.dumps` sends it on as an escape.
- Input: send one paper file A with the JSON `["Let \udefc = 1"]`, and file B with `["Let \udefd = 1"]`.
- Right: two versions, or 400 as for a text that isn't UTF-8. SPEC.md groups copies only when their
  text is identical, stamps and spacing aside.
- Seen: both are 201, there's one version with two copies, and no reader can get B. Curators see
  U+FFFD in the half's place. Sending A again with B's text is 200, and not 409 `other_text`.

### Gaps for the owner to decide
Each was seen. The first five are named in README.md or NOTES.md, but could hurt someone.

- **A revision can vanish behind a stamp, even with `{date}`.** Under
  `{anywhere}Downloaded by {text} on {date}`, all of the line `Downloaded by Bob on 3 May 2026 The
  trial was stopped for harm on 9 June 2025` is set aside, since it ends in a date too. The copy joins
  the version that lacks the sentence. README.md's advice to end with `{date}` doesn't prevent it.
- **A version's id can confirm a reader's name.** Under `{anywhere}Licensed to {text}.`, the text
  `Moths fly. Licensed to Prof. Ann Lee.` is listed to anyone under the SHA-256 of `Mothsfly.AnnLee.`.
  Whoever has the paper's text can try names against that.
- **A stamp that nearly matches is served, name and all.** That happened when it crossed pages, wrapped
  under a template that doesn't float, was hyphenated as `Down-` and `loaded`, or had its date as
  `3 Sept 2026`, `3 MAY 2026` or `May 3 2026`. It also happened to a stamp with both a soft hyphen
  inside it and an accent after it.
- **Marking a stamped copy undoes a good mark, with no warning.** With the clean B marked, marking the
  stamped C is 204, and readers go back to A. This is NOTES.md's first open question.
- **Junk slows a paper's downloads after every decision.** With bug 2's 32 copies, the clean file took
  21 s to come, and that was asked for 34 s after the decision.
- **A copy with no visible text passes for clean.** A text of just U+00AD, U+0000 or U+FFFD is 201,
  and has an original for readers. An empty text is refused to prevent that.
- **Sending a file again doesn't mend it.** With a stored file cut short on disk, its download is 503.
  Sending the same file is 200, and the download is still 503.
