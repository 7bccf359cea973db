# Notes

## Open questions
None.

## Rules that must always hold
1. A reader is never given a copy that has a line matching a confirmed template, as written or in
   plain form, from the moment that the template is confirmed, and whenever the copy was stored.
   That holds even if the copy is marked as preferred, or is stuck. The same goes for a stretch of up
   to 500 code points on one page that matches a floating template, wherever its lines break. If it
   matches as written, nothing beside it makes a difference. If it only matches in plain form, it has
   to match with the whole page in that form, where an accent after it may change its last letter.
2. Two copies are one version only when their text is identical, apart from confirmed stamps and
   spacing. Text outside a stamp counts, even on the stamp's own line. A real revision is never
   hidden behind another.
3. A stored file is never edited. A download is, byte for byte, what a contributor sent.
4. If a version has a clean copy, readers can download one.
5. Only a curator decides what is a stamp. A proposal changes nothing for readers.
6. Only curators see the stamps that were found, floating or not, since those name people. No reply
   to anyone else depends on what a confirmed stamp says, unless they've sent that very file.
7. An upload that was acknowledged isn't lost, and sending it again doesn't store it twice.
8. A report changes no answer to anyone but a curator. Once saved, it stays as it is until a curator
   dismisses it or removes its copy.
9. Only a curator marks a copy as preferred, or unmarks it. Either survives a crash once it's
   acknowledged.
10. A mark never changes which copies are one version, or what readers get for any other version or
    paper.
11. Removing proposals never removes a confirmed or rejected template, or changes what readers get.
12. While the store isn't full, other people's copies, whatever their text, never keep a
    contributor's first ten out of a paper. Nor do they ever stop other copies from being rechecked.

## Other rules

### Decided by the owner
- A copy is served while its stamp is only proposed.
- All spacing is ignored, including line and page breaks, so "1 23" and "12 3" are the same text.
- The extracted text is trusted. The service never looks for text in a file.
- Sign-up is open, at 600 accounts an hour from one address, and every quota is for one account.
- Every download checks its text again, which takes seconds for the longest under 1,000 templates.
- A pattern needs a letter outside its variables. In one that doesn't float, an invisible letter
  counts, so U+3164 and `{text}` matches every line. One that floats needs five in plain form.
- A report that can't be saved is only logged, and its sender still gets the 409.
- A contributor may have caused 10,000 proposals that are still waiting. Past that, an upload is
  stored, its new proposals are dropped, and the log names the copy. The same goes for everyone once
  50,000 are waiting in all. Curators can still write templates by hand. Both limits count
  proposals, and not their size.
- Someone who sends a file's very bytes may learn that it's stored, and whether with their text.
- Marking a stamped copy gets 409 `stamped` and changes nothing, even if it has a mark already. A
  copy that becomes stamped after it's marked keeps its mark, and can be unmarked.
- When a decision joins marked copies, the marks stay, and readers get the last uploaded clean one.

### The rest
- A paper's id has 1 to 300 ASCII characters and no spaces, and its case is ignored. Copies of
  different papers are never grouped.
- The router finds some ids ambiguous, and answers 400. One with `.` or `..` between its slashes can't
  be used, and one that ends in `/copies` is only listed if it's asked for with `/COPIES`.
- An upload may have 64 MiB, of which `pages` may be 4 MiB and 200,000 lines. Past that it gets 413.
- An empty file is refused. So is a copy with no text, since it would pass for clean.
- `pages` with half of a surrogate pair gets 400, even if its file is stored already. A copy that
  an earlier release stored keeps U+FFFD in the half's place.
- A file belongs to one paper and has one text. Sending it with another of either gets 409.
- Once a paper has 1,000 copies, a contributor who has 10 or more of them gets 409.
- 1,000 templates may be confirmed, of which 100 may float. Past either it's 409.
- A contributor may store 50 GiB in 100,000 files and 10 GiB of text, of which 128 MiB may be for
  one paper. An upload past that is refused. In a quota, each line of text counts for 64 bytes more
  than its own, even if it's blank.
- An upload makes at most 20 proposals, from its repeated runs and from lines of up to 400 bytes. A
  rejected template isn't proposed again, and patterns that differ only in spacing are one template.
- A member's proposals are removed 500 at a time. If that request fails, some may be gone already,
  and sending it again removes the rest. A proposal goes even if others' uploads suggested it too.
- Templates written by hand count toward the 50,000 while they wait. A known template still gains
  sightings and examples past either limit.
- Spacing counts neither when pages' runs are compared nor in a run's 500 code points. Blank pages
  count among a copy's pages. The run that ends them is proposed before the one that begins them.
- A run's example has one space between its words. A date still ends a run if punctuation follows.
- A guess that's covered by a broader one isn't proposed, until that's rejected and another upload
  suggests it.
- Two lines are only merged into a pattern if they share a third of their words. If either copy has
  over 20 lines that the other lacks, only their repeated margins are compared.
- A pattern has up to 1,000 bytes. Spacing may come before its `{anywhere}`.
- **A stretch's edges.** A page is searched as written, and again with all of it in plain form. An
  edge falls between two characters of the form that's searched, and the stamp takes whole whatever
  those were made from. So one that reaches into a ligature takes all of it. An accent that's sent
  after a stamp's last letter remains as text, unless plain form composes the two. Then that's
  another letter, and the stamp is only found if it matches as written.
- A stamp that's a whole line, or is extended to a line's edge, has that line's outer spacing. If
  several templates find one stretch, `stamps` names the oldest.
- Spacing is Unicode's white space, U+200B and U+FEFF. When copies are compared, all else counts as
  text, even a soft hyphen or a ligature.
- Plain form spells U+FB05 as "st", and not with a long s. Each stretch of a template's wording is
  put in plain form by itself, so no accent is composed across a variable.
- Copies whose only text is stamps form one version, which has no original.
- Rejecting a template that's only proposed changes nothing that a recheck would find, so it isn't a
  decision after which a stuck copy is tried again.
- A version's id changes only when a decision changes which of its text is in stamps.
- A mark belongs to its copy, and follows it into another version. No decision on a template adds or
  removes one. Marking goes by the versions as they are at that moment, even before a recheck.
- A download that was asked for before a confirmation isn't cut off by it. It's named paper.pdf, or
  paper if it isn't a PDF, and never by its contributor's name for it.
- Removing a copy leaves the example lines that it gave to templates, and it can be uploaded again.
- An example's `upload` is the copy whose arrival led to it. The line may be from a copy that it was
  compared with.
- A report's line is as it was sent, spacing and all, and its 400 characters are code points.
- Reports count against no quota.
