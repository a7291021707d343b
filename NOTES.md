# Notes

## Open questions about the spec
- **What if a reservation is for an edition that the course doesn't accept,** as when a course changes its list? If the copy is uncollected, the reservation moves to an acceptable one, ahead of every newcomer. If that can't be done, or the copy is collected, no allocation keeps all the rules. The whole run is then refused, naming the student, so that the desk decides. Should it carry on for everyone else instead?
- **What if a student has a reservation but no request?** Nothing then says which editions they can use, so it's refused. A student's request stays on file for as long as their reservation does, even after they collect.
- **What if an edition is spelled two ways,** such as `Calculus-8e` among the copies and `calculus-8e` among the courses, or an ISBN with and without its hyphens? They count as two editions, so students wait while the copies sit on the shelf, and nothing says so. It isn't refused, since a desk may own an edition that no course accepts, and a course may accept one that the desk doesn't own. Should the report list the editions that only one of the two files names?

## Rules that must always hold
1. If I was promised a book, I still have one afterward.
2. A copy that I've collected stays mine.
3. No copy goes to two students.
4. Any copy that I'm given is one that the desk owns, in an edition that my course accepts.
5. I don't wait while a reshuffle would have found me a book: no arrangement that keeps rules 1 to 4 serves more students.
6. The desk is told of every reservation that moved and of everyone who's waiting, and of no others.
7. The same input always gives the same answer.

## Other rules
- A request for a course that isn't listed is refused, since it's probably a typo. A course may accept an edition that the desk doesn't own, or list one twice.
- A second request or reservation for one student, a barcode that's listed twice, and a copy that's promised twice are refused. The command stops at the first bad row, and gives its file and line.
- Names are compared exactly, including their case. The command drops the spaces and invisible marks around a cell, such as a no-break space or a direction mark, and refuses a cell that has nothing else.
- Columns may come in any order. Extra columns and empty rows are ignored.
- A row below the header that holds all of its file's needed column names, in any cells, is refused, since it's the header of a second export.
- A quoted cell may have several lines. But a row is refused if two of its lines each have enough commas to be a whole row, since stray quotes, such as ditto marks, would otherwise hide the rows between them.
- All four files are required, with their headers, even if there are no reservations yet. Leaving that file out by mistake would give promised copies away.
- If several promises can't be kept, the refusal names the earliest request that has collected an unacceptable copy. If there's none, unacceptable reservations are replaced in request order, and it names the first that can't be.
- If only some of a course's holders of an edition have to move, its latest requests do.
- An edition's free copies are handed out in the order that they're listed. The order of a course's editions only breaks ties, and isn't a preference.
- The report shows a control character in a name as U+FFFD.
