# Notes

## Open questions
None.

## Rules that must always hold
1. A reader is never given a copy that has a line matching a confirmed template, as written or in
   plain form, from the moment that the template is confirmed, and whenever the copy was stored.
   That holds even if the copy is marked as preferred, or is stuck. The same goes for a stretch of up
   to 500 code points on one page that matches a floating template, wherever its lines break. If it
   matches as written, nothing beside it makes a difference. If it only matches in plain form, it has
   to match with the whole page in that form, where an accent after it may change its last letter.
2. Two copies are one version only when they're of one paper and their text is identical, apart from
   confirmed stamps and spacing. Text outside a stamp counts, even on the stamp's own line, so a
   revision there is never hidden behind another.
3. A stored file is never edited. A download is, byte for byte, what a contributor sent.
4. If a version has a clean copy, readers can download one.
5. Only a curator decides what is a stamp, or marks or unmarks a copy.
6. Only curators see the stamps that were found, since those name people. No reply to anyone else
   depends on what a confirmed stamp says, unless they've sent that very file.
7. An upload, a mark or an unmarking that was acknowledged isn't lost, even in a crash. Sending an
   upload again doesn't store it twice.
8. Adding or removing a proposal changes nothing for readers, and never removes a confirmed or
   rejected template.
9. A report changes no answer to anyone but a curator. Once saved, it stays as it is until a curator
   dismisses it or removes its copy.
10. A mark never changes which copies are one version, or what readers get for any other version or
    paper.
11. While the store isn't full, other people's copies, whatever their text, never keep a
    contributor's first ten out of a paper. Nor do they ever stop other copies from being rechecked.

## Other rules

### Uploads
- A paper's id can't be empty, and its case is ignored. The router finds some ids ambiguous, and
  answers 400. One with `.` or `..` between its slashes can't be used, and one that ends in `/copies`
  is only listed if it's asked for with `/COPIES`.
- An empty file gets 400, and so does a copy whose text is all spacing.
- `pages` with a leading byte-order mark or half of a surrogate pair gets 400, even if its file is
  stored already. A copy that an earlier release stored keeps U+FFFD in the half's place.
- In a quota, each line of text counts for 64 bytes more than its own, even if it's blank.
- A removed copy can be uploaded again.

### Versions and downloads
- Spacing is Unicode's white space, U+200B and U+FEFF, and includes line and page breaks. So "1 23"
  and "12 3" are the same text. All else counts, even a soft hyphen or a ligature.
- A version's id is the SHA-256 of its text without stamps and spacing, so only a decision changes it.
  Copies whose only text is stamps form one version, which has no original.
- A download that was asked for before a confirmation isn't cut off by it. It's named paper.pdf, or
  paper if it isn't a PDF, and never by its contributor's name for it.
- A recheck also begins at the first start of a release that matches lines in a new way.
- Only a decision that changes the confirmed templates gives a stuck copy another try, so rejecting a
  mere proposal doesn't.

### Matching
- A line matches as it's written, or with both it and the template's wording in *plain form*. That drops
  spacing, control characters and Unicode's default ignorable characters, spells out the ligatures
  U+FB00 to U+FB06 (U+FB05 as "st"), and then composes accents as NFC does, but never across a
  variable. It's only for matching: versions, templates and what curators see go by what was written.
- In `{date}`, a year has four digits, and a day or month has one or two, but two in `2026-05-03`. A
  month's name is English and capitalized, whole or its first three letters. Values aren't checked.
- An invisible letter counts as wording in a pattern that doesn't float, so U+3164 and `{text}` matches
  every line. A floating one's five are counted in plain form. Spacing may come before `{anywhere}`.
- A stretch is a match that has no shorter one inside it. Stamps are found in the text as it was sent,
  and never in what remains.
- A stretch's edge falls between two characters of the form that's searched, and the stamp takes whole
  whatever those were made from, such as a ligature. An accent that's sent after its last letter remains
  as text, unless plain form composes the two, as rule 1 says.
- A stamp that's a whole line, or reaches to a line's edge, has that line's outer spacing.
- A copy's `stamps` are in order, each with its `page`, its `line` as sent, line breaks included, and the
  oldest `template` that finds it. They leave out repeats, and any that's inside another.

### Templates and proposals
- Patterns that differ only in spacing are one template, and a rejected one isn't proposed again. One
  that was removed may be.
- `proposed_by` is the member who first caused or wrote a template. `decided_by` and `decided_at` are
  null at first, and then say who last changed its status and when.
- Runs are proposed first, and the one that ends the pages comes before the one that begins them. One
  isn't proposed if it's too long for a stretch, or is one whole line on each of its pages.
- Spacing doesn't count when pages' runs are compared, and blank pages count among a copy's pages. A
  date that ends a run becomes `{date}`, even if punctuation follows. A run's example has one space
  between its words.
- A guess that's covered by a broader one isn't proposed, until that's rejected and another upload
  suggests it.
- Two lines are only merged into a pattern if they share a third of their words. If either copy has
  over 20 lines that the other lacks, only their repeated margins are compared.
- An example's `upload` is the copy whose arrival led to it, though its line may be from a copy that was
  compared with that. Removing a copy leaves its examples.
- Past either limit on waiting proposals, curators can still write templates by hand, and a known one
  still gains sightings and examples. Those written by hand count toward the limits while they wait.
- Removing a member's proposals is 204 even if there are none, and takes those that others' uploads
  suggested too. They go 500 at a time, so if the request fails, send it again to remove the rest.

### Marks
- Marking and unmarking answer 204 even if there's nothing to do, and 404 for an unknown id. Marking
  goes by the templates and versions of that moment, even before a recheck. A stamped copy gets its 409
  even if it has a mark already, and can be unmarked.
- A mark belongs to its copy, and follows it into another version. No upload or decision adds, moves or
  removes one, and one that was replaced or removed doesn't come back.
- When a decision joins marked copies, readers get the last uploaded clean one, until the next marking.

### Reports
- A report's `line` is the refused text's first stamp as it was sent, spacing and all. There's none if
  the stored text is stamped too.
- A contributor has at most one report on a copy, and reports count against no quota.
- A report that can't be saved is only logged, and its sender still gets the 409.
