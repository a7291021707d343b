# Notes

## Open questions about the spec
None.

## Rules that must always hold
1. If I was promised a book, I still have one afterward: an acceptable one, or else my own, and then the desk is told that I'm stranded.
2. A copy that I've collected stays mine.
3. No copy goes to two students, and a stranded student's copy goes to nobody else.
4. Any copy that I'm assigned is one that the desk owns, in an edition that my course accepts.
5. I don't wait while a reshuffle would have found me a book: with the stranded students and their copies left out, no arrangement that keeps rules 1 to 4 serves more students.
6. The desk is told of every reservation that moved, of everyone who's waiting and of everyone who's stranded, and of no others.
7. The same input always gives the same answer.
8. Nobody is stranded if some arrangement gives every holder an acceptable copy and leaves collected copies where they are.

## Other rules
- A request for a course that isn't listed is refused, since it's probably a typo. A course may accept an edition that the desk doesn't own, or list one twice.
- A reservation with no request is refused, since nothing says which editions that student can use. So a request stays on file for as long as its reservation does, even after the copy is collected.
- A second request or reservation for one student, a barcode that's listed twice, and a copy that's promised twice are refused. The command stops at the first bad row, and gives its file and line.
- Names are compared exactly, including their case. The command drops the spaces and invisible marks around a cell, such as a no-break space or a direction mark, and refuses a cell that has nothing else.
- Edition names in the copies or the courses look alike if they're equal once hyphens (-) and plain spaces (U+0020) are dropped and A to Z are lowered. Each such set gets one warning line on standard error, with its spellings in the order that they're found, copies first. They still count as different editions, and the report and the exit code don't change.
- Columns may come in any order. Extra columns and empty rows are ignored.
- A row below the header that holds all of its file's needed column names, in any cells, is refused, since it's the header of a second export.
- A quoted cell may have several lines. But a row is refused if two of its lines each have enough commas to be a whole row, since stray quotes, such as ditto marks, would otherwise hide the rows between them.
- All four files are required, with their headers, even if there are no reservations yet. Leaving that file out by mistake would give promised copies away.
- A student who has collected an unacceptable copy is stranded. Those with an uncollected one are taken in request order. Each gets an acceptable copy if some arrangement gives one to them and to those already replaced, while every other holder has an acceptable copy or their own, and collected copies stay put. Otherwise they're stranded. Newcomers play no part in this.
- Everyone else gets the answer that they'd get if the stranded students and their copies weren't on file.
- The report's last section, "Stranded", is printed only if someone is. Standard error then says how many, and the command exits with 1, or with 3 if its output was lost.
- If only some of a course's holders of an acceptable edition have to move, its latest requests do.
- An edition's free copies are handed out in the order that they're listed. The order of a course's editions only breaks ties, and isn't a preference.
- The report shows a control character in a name as U+FFFD.
