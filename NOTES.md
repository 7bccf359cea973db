# Notes

## Open questions
- **Should a copy be held back while its stamp is only proposed?** It isn't. Until a curator confirms
  the template, a stamped copy is a version of its own, and readers can download it. Holding it back
  would let any contributor take papers offline by causing a broad proposal.
- **Can the extracted text be trusted?** It is. The service never looks for text in a file, so it
  can't see a stamp that the text leaves out. Anyone may sign up as a contributor.
- **How much is "spacing"?** All of it: spaces, line breaks and page breaks, since extractors
  disagree about each. So "1 23" and "12 3" count as the same text.
- **Is a stamp always a whole line?** It's taken to be. One that wraps needs a template for each of
  its lines, and one that an extractor joins to the end of a line of the paper isn't recognized.

## Rules that must always hold
1. A reader is never given a copy that has a line matching a confirmed template, from the moment
   that the template is confirmed.
2. Two copies are one version only when their text is identical, apart from confirmed stamps and
   spacing. A real revision is never hidden behind another.
3. A stored file is never edited. A download is, byte for byte, what a contributor sent.
4. If a version has a clean copy, readers can download one.
5. Only a curator decides what is a stamp. A proposal changes nothing for readers.
6. Only curators see the stamp lines that were found, since those name people.
7. An upload that was acknowledged isn't lost, and sending it again doesn't store it twice.
