# Reviews

## 2027-01-08, at 439e93e

All of this was tried on the built server, on four cores. No stamped copy was served against the
rules, nothing that was acknowledged was lost, and nothing was wrong with marks.

- 1,500 random uploads, marks, removals, decisions and crashes, checked against a separate model.
- Marks, decisions, removals and downloads at once, one file from eight callers, crashes during
  uploads, a removal during a download, and a download that's resumed after a mark has moved.
- Strangers, a dismissed curator, repeats, reports, odd paper ids, and a file of nearly 64 MiB.
- Stamps in the style of four publishers and in two other languages, 700 proposals against their own
  examples, and 4,000 texts with accents, ligatures, Hangul and invisible characters at stamps' edges.
- Some 25 kinds of junk text of up to 4 MiB, under up to 1,000 templates.

### Bugs, worst first

**1. Three junk copies can shut a paper to every later upload.** It takes many templates.
- Input: confirm `{anywhere}{date} press N {text}` for N from 0 to 99. A new member sends three
  different files to one paper at the same time, each with this text, in Python:
  `["\ufb01" + "11M" * 1_000_000 + "".join(f"press{n}" for n in range(100))]`. Each is 201 after 18 s.
  Another member then sends that paper a new file with `["Moths fly."]`.
- Right: 201. README.md says that other people's copies, of any number and size, leave room for a
  contributor's first ten. Otherwise a stranger can keep a paper's clean copy out.
- Seen: 503 `unavailable` after 30 s, on all three tries, two of them after a restart with no rechecks
  left. Another paper took the text in 0.01 s, and so did this one once a curator removed the junk.
  Under 100 floating templates like test/floating.py's and 900 others, junk of 199,000 short lines
  made such an upload take 22 to 30 s, and three tries got the 503.

**2. A stranger's junk makes a paper's listing answer 500 after a decision.** One template is enough.
- Input: send a paper a copy with `["Moths fly."]`. A new member sends it ten different files, each
  with `["a" + "\u0344\u0f73" * 838_000]`. Confirm `{anywhere}Downloaded by {text} on {date}`, and
  at once `GET /papers/:paper`.
- Right: the listing. README.md says that answers are only slower during a recheck, and allows 429,
  503 or 504 for much more than 60 MB of text. This is 42 MB, and 500 isn't one of those.
- Seen: 500 twice, after 5 s each, and a listing 17 s after the decision. With the 32 such copies that
  one member may send, it was 500 on all seven tries in the first 52 s, and the curators' list of
  copies was 504. With three copies, or with 18 long ones of ordinary text, it was 200.

**3. Texts that differ in half of a surrogate pair become one version.** An extractor can leave such
a half where a mathematical letter was, and Python's `json.dumps` sends it on as an escape.
- Input: send one paper file A with the JSON `["Let \udefc = 1"]`, and file B with `["Let \udefd = 1"]`.
- Right: two versions, or 400 as for a text that isn't UTF-8. SPEC.md groups copies only when their
  text is identical, stamps and spacing aside.
- Seen: both are 201, there's one version with two copies, and no reader can get B. Curators see
  U+FFFD in the half's place. Sending A again with B's text is 200, and not 409 `other_text`.

### Gaps for the owner to decide
Each was seen. The first five are named in README.md or NOTES.md, but could hurt someone.

- **A revision can vanish behind a stamp, even with `{date}`.** Under
  `{anywhere}Downloaded by {text} on {date}`, all of the line `Downloaded by Bob on 3 May 2026 The
  trial was stopped for harm on 9 June 2025` is set aside, since it ends in a date too. The copy joins
  the version that lacks the sentence. README.md's advice to end with `{date}` doesn't prevent it.
- **A version's id can confirm a reader's name.** Under `{anywhere}Licensed to {text}.`, the text
  `Moths fly. Licensed to Prof. Ann Lee.` is listed to anyone under the SHA-256 of `Mothsfly.AnnLee.`.
  Whoever has the paper's text can try names against that.
- **A stamp that nearly matches is served, name and all.** That happened when it crossed pages, wrapped
  under a template that doesn't float, was hyphenated as `Down-` and `loaded`, or had its date as
  `3 Sept 2026`, `3 MAY 2026` or `May 3 2026`. It also happened to a stamp with both a soft hyphen
  inside it and an accent after it.
- **Marking a stamped copy undoes a good mark, with no warning.** With the clean B marked, marking the
  stamped C is 204, and readers go back to A. This is NOTES.md's first open question.
- **Junk slows a paper's downloads after every decision.** With bug 2's 32 copies, the clean file took
  21 s to come, and that was asked for 34 s after the decision.
- **A copy with no visible text passes for clean.** A text of just U+00AD, U+0000 or U+FFFD is 201,
  and has an original for readers. An empty text is refused to prevent that.
- **Sending a file again doesn't mend it.** With a stored file cut short on disk, its download is 503.
  Sending the same file is 200, and the download is still 503.

## 2027-01-08, a second review, at 8c18694

The code is the same as above, so those findings stand. This looked elsewhere, again on the built
server and four cores. It found one bug. Nothing was wrong with these:

- Data from four earlier releases, opened after a crash and after a clean stop. Going back to one
  once a copy is marked is refused, and loses nothing.
- A second server on the same data, data behind a link, a journal that's cut short or missing, a
  stored file that's altered or swapped for a stamped one, and SIGTERM during uploads and rechecks.
- 26 paper ids, some of them awkward DOIs, 25 odd forms, a mark under an idempotency key, paging
  while rows go, attempts on the admin's role, and README.md's first paper.
- Proposals for 15 styles of stamp, and 13 kinds of junk aimed at the search for them.
- 32 uploads of 40 MB at once, 40 listings at once after a decision, and 64 downloads of junk at once
  from one address, which didn't slow readers at another.

### Bugs

**1. One junk copy stops the rechecks of every paper, and curators can't find it.** It takes hundreds
of templates, confirmed after the junk is stored. None of them has to float.
- Input: a new member sends the paper `junk` one file with this text, in Python:
  `["Downloaded by \ufb01" + "on" * 2_000_000 + "".join(f"from press {n}" for n in range(600))]`.
  It's 201 in 0.2 s. Another sends the paper `moths` 1,000 ordinary copies of 60 KB. Confirm
  `Downloaded by {text} on {date} from press N` for N from 0 to 599. Two minutes later, confirm
  `Licensed to {text}`.
- Right: the other copies are rechecked, and a curator can list the junk to remove it. README.md says
  that rechecks finish, and that answers are only slower meanwhile. This is within every limit.
- Seen: `GET /rechecks` stayed at 1,001 for all seven minutes that it was watched, through a restart.
  Every listing of `moths` took 2.5 to 5 s, where it had taken under 0.01 s. The log had eight failed
  tries, which name no copy or paper. The junk's own listing and the curators' list of its copies were
  504 after 30 s, even with `limit=1`, so they don't give the id that removing it needs. Once it was
  removed by the id on its sender's receipt, the rechecks finished in 91 s.

### Gaps for the owner to decide
Each was seen, and follows from a rule in README.md or NOTES.md.

- **Junk proposals can fill the server's memory, and can't be removed.** With `STET_MEMORY=512M`, 15
  new accounts made 144,080 proposals in 45 s, from texts of one shared line and 20 lines of 30 random
  words and `a@b`. Another member's upload was then 507, and still was after a curator removed all
  7,264 junk copies. A restart made room for only about 350 more. A rejected template is kept too. At
  that rate, one address's 600 accounts an hour would take about 14 GB.
- **A stamp with no wording of its own can't be held back.** That's a line such as `ann@x.org`,
  `Ann Lee ann@x.org` or `Ann Lee - 3 May 2026`. `{text}@{text}` and `{text} - {date}` get 400, since
  they have no letter. The service proposes nothing, or one template for each reader, so the next
  reader's copy is served with their name.
- **A stranger can keep a clean file from readers, and no report is made.** They send it first, with a
  confirmed stamp added to its text, or under another paper. The honest upload is then 409
  `other_text` or `other_paper`, and `GET /reports` is empty.
- **The first proposal can take in the journal's own footer.** Take pages that end in `Journal of
  Moths, volume 12`, and a copy with `Downloaded by Ann Lee on 3 May 2026` on a line below that. The
  first proposal floats, and has both lines, though the clean copy has the footer too. While it's
  confirmed the two copies are two versions, even if the right proposal is confirmed as well.
- **A floating stamp can begin late, as well as end early.** Under `{anywhere}For {text} on {date}`,
  the stamp in `Moths fly. For Ann Ford on 3 May 2026` begins at `Ford`. The copy is held back, but is
  a version of its own, whose id is the SHA-256 of `Mothsfly.ForAnn`.
