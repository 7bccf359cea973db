# Notes

## Open questions
- **What if a report can't be saved?** When the store is full or failing, the sender still gets the
  409, by rule 8, and the log says that a report "may have been lost". An error would prompt them to
  send it again, but would be another answer.
- **Should a copy be held back while its stamp is only proposed?** It isn't. Until a curator confirms
  the template, a stamped copy is a version of its own, and readers can download it. Holding it back
  would let any contributor take papers offline by causing a broad proposal.
- **Can the extracted text be trusted?** It is. The service never looks for text in a file, so it
  can't see a stamp that the text leaves out. A file that was first sent without its stamp line is
  still served after someone sends it with that line: they get 409, and curators a report. Holding
  it back then would let any contributor take any original offline.
- **May anyone sign up as a contributor?** They may, at 600 accounts an hour from one address, and
  every quota is for one account. So a few accounts can fill the disk, bury the real proposals, or
  give a paper so much text that its readers get 429, 503 or 504 from each decision until it's been
  rechecked. The alternative is for an admin to approve contributors.
- **Should every download check its text again?** It does, as a second guard for rule 1. With 1,000
  templates that takes 30 ms for an ordinary paper, but 1.5 s for the longest text, and 60 such
  downloads at once kept other readers waiting for 7 s. They need no account. The alternatives are a
  limit for each address, or trusting the saved findings, which are proved right.
- **How much is "spacing"?** All of it: spaces, line breaks and page breaks, since extractors
  disagree about each. So "1 23" and "12 3" count as the same text.
- **May a template have no wording?** It needs a letter outside its variables, so a stamp that's only
  a name or an e-mail address and a date needs a template for each reader or domain. Allowing
  `{text}@{text} {numeric}` would cover some, but could match an author's address too.
- **Is a stamp always a whole line?** It's taken to be. One that wraps needs a template for each of
  its lines, and one that an extractor joins to a page number or to the end of a line of the paper
  needs one that begins with `{text}`. Until then the copy is served. Matching across lines would
  catch those, but would also hold back clean papers. If the paper's words are joined to a stamp where
  its template has a variable, they're set aside too, so a revision that differs only there is hidden.
- **Should an upload be refused when its contributor has 10,000 proposals waiting?** It isn't, and
  its new proposals are dropped. A refusal would tell them whether a proposal with a reader's name in
  it exists already, which breaks rule 6. The price is that such a copy's stamp may go unproposed.
- **May a contributor learn that a stamped file is stored?** One who sends its very bytes does, from
  the 200 or 409, and also whether it's stored with the text that they sent. So someone who can rebuild
  a publisher's file for a guessed name and date can confirm the guess. Hiding that would mean giving
  up storing each file once, with one text.

## Rules that must always hold
1. A reader is never given a copy that has a line matching a confirmed template, as written or in
   plain form, from the moment that the template is confirmed, and whenever the copy was stored.
2. Two copies are one version only when their text is identical, apart from confirmed stamps and
   spacing. A real revision is never hidden behind another.
3. A stored file is never edited. A download is, byte for byte, what a contributor sent.
4. If a version has a clean copy, readers can download one.
5. Only a curator decides what is a stamp. A proposal changes nothing for readers.
6. Only curators see the stamp lines that were found, since those name people. No reply to anyone
   else depends on what a confirmed stamp says, unless they've sent that very file.
7. An upload that was acknowledged isn't lost, and sending it again doesn't store it twice.
8. A report changes no answer to anyone but a curator. Once saved, it stays as it is until a curator
   dismisses it or removes its copy.

## Other rules
- A paper's id has 1 to 300 ASCII characters and no spaces, and its case is ignored. Copies of
  different papers are never grouped.
- The router finds some ids ambiguous, and answers 400. One with `.` or `..` between its slashes can't
  be used, and one that ends in `/copies` is only listed if it's asked for with `/COPIES`.
- An upload may have 64 MiB, of which `pages` may be 4 MiB and 200,000 lines. Past that it gets 413.
- An empty file is refused. So is a copy with no text, since it would pass for clean.
- A file belongs to one paper and has one text. Sending it with another of either gets 409.
- Once a paper has 1,000 copies, a contributor who has 10 or more of them gets 409.
- 1,000 templates may be confirmed. Past that it's 409.
- A contributor may store 50 GiB in 100,000 files and 10 GiB of text, of which 128 MiB may be for
  one paper. An upload past that is refused. In a quota, each line of text counts for 64 bytes more
  than its own, even if it's blank.
- A contributor may have caused 10,000 proposals that are still waiting. Past that, an upload is
  stored but makes no new proposal, and the log names the copy.
- An upload makes at most 20 proposals, from lines of up to 400 bytes. A rejected template isn't
  proposed again, and patterns that differ only in spacing are one template.
- A guess that's covered by a broader one isn't proposed, until that's rejected and another upload
  suggests it.
- Two lines are only merged into a pattern if they share a third of their words. If either copy has
  over 20 lines that the other lacks, only their repeated margins are compared.
- A pattern has up to 1,000 bytes, and needs a letter outside its variables.
- Spacing is Unicode's white space, U+200B and U+FEFF. When copies are compared, all else counts as
  text, even a soft hyphen or a ligature.
- Plain form spells U+FB05 as "st", and not with a long s. Each stretch of a template's wording is
  put in plain form by itself, so no accent is composed across a variable.
- Copies whose only text is stamps form one version, which has no original.
- A version's id changes only when a decision changes which of its lines are stamps.
- A download that was asked for before a confirmation isn't cut off by it. It's named paper.pdf, or
  paper if it isn't a PDF, and never by its contributor's name for it.
- Removing a copy leaves the example lines that it gave to templates, and it can be uploaded again.
- An example's `upload` is the copy whose arrival led to it. The line may be from a copy that it was
  compared with.
- A report's line is as it was sent, spacing and all, and its 400 characters are code points.
- Reports count against no quota.
