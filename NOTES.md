# Notes

## Open questions about the spec
- Saved records have to load, but the reader refuses a row that looks like a header or like several rows, and a reservation's row can come out that way. It takes a cell with several lines and enough commas, or a copy whose barcode is "barcode". For now the save fails and names the student. Should the reader accept such rows instead? That would change answers without the new options.

## Rules that must always hold
1. If I was promised a book, and haven't canceled or returned it, I still have one afterward: an acceptable one, or else my own, and then the desk is told that I'm stranded.
2. A copy that I've collected stays mine until I bring it back.
3. No copy goes to two students, and a stranded student's copy goes to nobody else.
4. Any copy that I'm assigned is one that the desk owns, in an edition that my course accepts.
5. I don't wait while a reshuffle would have found me a book: with the stranded students and their copies left out, no arrangement that keeps rules 1 to 4 serves more students.
6. The desk is told of every reservation that moved, of everyone who's waiting and of everyone who's stranded, and of no others.
7. The same input always gives the same answer.
8. Nobody is stranded if some arrangement gives every holder an acceptable copy and leaves collected copies where they are.
9. An event changes only its own student's records, and everyone else keeps their order in the line. A refused event changes nothing.
10. Saved records always load. Run with no events, they give everyone the same copy as the run that saved them, with no moves, and the same students waiting and stranded.
11. No move is saved until the whole report has been printed. A save that fails or is killed never leaves four files that load under the folder's name.
12. The input files never change, and a save never replaces anything.

## Other rules
- A request for a course that isn't listed is refused, since it's probably a typo. A course may accept an edition that the desk doesn't own, or list one twice.
- A reservation with no request is refused, since nothing says which editions that student can use. So a request stays on file for as long as its reservation does, even after the copy is collected.
- A second request or reservation for one student, a barcode that's listed twice, and a copy that's promised twice are refused. The command stops at the first bad row, and gives its file and line.
- Names are compared exactly, including their case. The command drops the spaces and invisible marks around a cell, such as a no-break space or a direction mark, and refuses a needed cell that has nothing else.
- Edition names in the copies or the courses look alike if they're equal once hyphens (-) and plain spaces (U+0020) are dropped and A to Z are lowered. Each such set gets one warning line on standard error, with its spellings in the order that they're found, copies first. They still count as different editions, and the report and the exit code don't change.
- Columns may come in any order. Extra columns and empty rows play no part in the answer.
- A row below the header that holds all of its file's needed column names, in any cells, is refused, since it's the header of a second export.
- A quoted cell may have several lines. But a row is refused if two of its lines each have enough commas to be a whole row, since stray quotes, such as ditto marks, would otherwise hide the rows between them.
- All four files are required, with their headers, even if there are no reservations yet. Leaving that file out by mistake would give promised copies away.
- A student who has collected an unacceptable copy is stranded. Those with an uncollected one are taken in request order. Each gets an acceptable copy if some arrangement gives one to them and to those already replaced, while every other holder has an acceptable copy or their own, and collected copies stay put. Otherwise they're stranded. Newcomers play no part in this.
- Everyone else gets the answer that they'd get if the stranded students and their copies weren't on file.
- The report's last section, "Stranded", is printed only if someone is. Standard error then says how many, and the command exits with 1, or with 3 if its output was lost.
- If only some of a course's holders of an acceptable edition have to move, its latest requests do.
- An edition's free copies are handed out in the order that they're listed. The order of a course's editions only breaks ties, and isn't a preference.
- The report shows a control character in a name as U+FFFD.
- The events file needs all four of its columns, even if no event uses one. An event's name is compared exactly, including its case.
- A request event is also refused if its row in the requests file would look like a header or like several rows, with or without `--save`.
- An exchange doesn't end the reservation, so its row keeps its extra cells. A student who cancels or returns, and then asks again, gets new rows in both files.
- The copies and courses are saved byte for byte. The requests and reservations are written with LF line endings, with no empty rows and no padding around a needed cell. They keep a byte-order mark, which a spreadsheet needs to show accents.
- The folder that holds the `--save` folder has to exist, or the save fails. So does a save whose name is taken after the run has begun.
- A killed save may leave a hidden folder, `.partial-tree-of-NAME`, which the next save of that name removes.
- Giving `--events` or `--save` twice is refused, since one of the two would be ignored.
