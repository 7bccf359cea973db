# Notes

## Open questions
- **Should a copy be held back while its stamp is only proposed?** It isn't. Until a curator confirms
  the template, a stamped copy is a version of its own, and readers can download it. Holding it back
  would let any contributor take papers offline by causing a broad proposal.
- **Can the extracted text be trusted?** It is. The service never looks for text in a file, so it
  can't see a stamp that the text leaves out. Anyone may sign up as a contributor.
- **How much is "spacing"?** All of it: spaces, line breaks and page breaks, since extractors
  disagree about each. So "1 23" and "12 3" count as the same text.
- **Is a stamp always a whole line?** It's taken to be. One that wraps needs a template for each of
  its lines, and one that an extractor joins to the end of a line of the paper isn't recognized.
  If the paper's words are joined to a stamp where its template has a variable, they're set aside too.
- **Should an upload be refused when its contributor has 10,000 proposals waiting?** It isn't, and
  its new proposals are dropped. A refusal would tell them whether a proposal with a reader's name in
  it exists already, which breaks rule 6. The price is that such a copy's stamp may go unproposed.
- **May a contributor learn that a stamped file is stored?** One who sends its very bytes does, from
  the 200 or 409, and also whether it's stored with the text that they sent. So someone who can rebuild
  a publisher's file for a guessed name and date can confirm the guess. Hiding that would mean giving
  up storing each file once, with one text.

## Rules that must always hold
1. A reader is never given a copy that has a line matching a confirmed template, from the moment
   that the template is confirmed.
2. Two copies are one version only when their text is identical, apart from confirmed stamps and
   spacing. A real revision is never hidden behind another.
3. A stored file is never edited. A download is, byte for byte, what a contributor sent.
4. If a version has a clean copy, readers can download one.
5. Only a curator decides what is a stamp. A proposal changes nothing for readers.
6. Only curators see the stamp lines that were found, since those name people. No reply to anyone
   else depends on what a confirmed stamp says, unless they've sent that very file.
7. An upload that was acknowledged isn't lost, and sending it again doesn't store it twice.

## Other rules
- A paper's id has 1 to 300 ASCII characters and no spaces, and its case is ignored. Copies of
  different papers are never grouped.
- An upload may have 64 MiB, of which `pages` may be 4 MiB and 200,000 lines. Past that it gets 413.
- An empty file is refused. So is a copy with no text, since it would pass for clean.
- A file belongs to one paper and has one text. Sending it with another of either gets 409.
- Once a paper has 1,000 copies, a contributor who has 10 or more of them gets 409.
- 1,000 templates may be confirmed. Past that it's 409.
- A contributor may store 50 GiB in 100,000 files and 10 GiB of text, of which 128 MiB may be for
  one paper. An upload past that is refused. In a quota, each line of text counts for 64 bytes more
  than its own, even if it's blank.
- A contributor may have caused 10,000 proposals that are still waiting. Past that, an upload is
  stored but makes no new proposal, and the log names the copy.
- An upload makes at most 20 proposals, from lines of up to 400 bytes. A rejected template isn't
  proposed again, and patterns that differ only in spacing are one template.
- A pattern has up to 1,000 bytes, and needs a letter outside its variables.
- Spacing is Unicode's white space, U+200B and U+FEFF. Hyphens, ligatures and case all count as text.
- Copies whose only text is stamps form one version, which has no original.
- A version's id changes only when a decision changes which of its lines are stamps.
- A download that has begun isn't cut off by a confirmation. It's named paper.pdf, or paper if it
  isn't a PDF, and never by its contributor's name for it.
- Removing a copy leaves the example lines that it gave to templates, and it can be uploaded again.
- An example's `upload` is the copy whose arrival led to it. The line may be from a copy that it was
  compared with.
