# Notes

## Open questions about the spec
- Should the check for a joined row also cover a needed column in the middle cell? Under `student,event,barcode,course` with no line break, the row `,withdraw,C1,` still vanishes, since its blank first cell leaves `course` as it was. That follows the owner's rule, and README.md lists it as a limit.

## Rules that must always hold
1. If I was promised a book, and haven't canceled or returned it, I still have one afterward: an acceptable one, or else my own, and then the desk is told that I'm stranded.
2. A copy that I've collected stays mine until I bring it back.
3. No copy goes to two students, and a stranded student's copy goes to nobody else.
4. Any copy that I'm assigned is one that the desk owns, in an edition that my course accepts.
5. I don't wait while a reshuffle would have found me a book: with the stranded students and their copies left out, no arrangement that keeps rules 1 to 4 serves more students.
6. The desk is told of every reservation that moved, of everyone who's waiting and of everyone who's stranded, and of no others.
7. The same input always gives the same answer.
8. Nobody is stranded if some arrangement gives every holder an acceptable copy and leaves collected copies where they are.
9. An event changes only its own student's records, or for a withdrawal its own copy, and everyone else keeps their order in the line. A refused event changes nothing.
10. Saved records always load. Run with no events, they give everyone the same copy as the run that saved them, with no moves, and the same students waiting and stranded.
11. No move is saved until the whole report has been printed. A save that fails or is killed never leaves four files that load under the folder's name, unless they're its whole answer, and it was killed after putting them there or a failing disk kept it from safely taking them back.
12. A run never removes or changes its inputs, or a folder that another run saved, whatever the disk does, and a save never replaces anything. A run that can't tell whether a folder is its own leaves it, and says so. That outranks cleaning up.
13. Once a copy has been withdrawn, nobody is sent to collect it, that day or from the saved records.
14. A warning never changes the report, the exit code or the saved files.
15. Recording an allocation never gives me an unacceptable copy that I didn't already hold, and never refuses the allocation made for those same records.

## Other rules
- A request for a course that isn't listed is refused, since it's probably a typo. A course may accept an edition that the desk doesn't own, or list one twice.
- A reservation with no request is refused, since nothing says which editions that student can use. So a request stays on file for as long as its reservation does, even after the copy is collected.
- A second request or reservation for one student, a barcode that's listed twice, and a copy that's promised twice are refused. The command stops at the first bad row, and gives its file and line.
- Names are compared exactly, including their case. The command drops the spaces and invisible marks around a cell, such as a no-break space or a direction mark, and refuses a needed cell that has nothing else.
- Students look alike if they're equal once the invisible marks that count as padding are dropped throughout, and accents are then composed (NFC). So do barcodes. Case, spaces and hyphens still tell them apart. They're judged after the events, and each set's spellings are in the order of the requests or the stock.
- Edition names in the copies or the courses look alike if they're equal once hyphens (-) and plain spaces (U+0020) are dropped and A to Z are lowered. Each such set gets one warning line on standard error, with its spellings in the order that they're found, copies first. They still count as different editions. Withdrawn copies play no part in this.
- Columns may come in any order. Extra columns and empty rows play no part in the answer.
- A row below the header that holds all of its file's needed column names, in any cells, is refused, since it's the header of a second export.
- A header of the reservations or the events is checked for a joined row if it has an odd number of cells, and its needed columns all come before the middle one. The cells from there on are read as a row. The header is refused if that row's status or event, without padding, is an allowed value, or is in the middle cell and ends in one. That holds even in a file that an earlier version saved.
- A quoted cell may have several lines. But a row is refused if two of its lines each have enough commas to be a whole row, since stray quotes, such as ditto marks, would otherwise hide the rows between them. Any other row of several lines gets one warning, even an empty one. A lone CR in a cell doesn't begin a line.
- All four files are required, with their headers, even if there are no reservations yet. Leaving that file out by mistake would give promised copies away.
- A student who has collected an unacceptable copy is stranded. Those with an uncollected one are taken in request order. Each gets an acceptable copy if some arrangement gives one to them and to those already replaced, while every other holder has an acceptable copy or their own, and collected copies stay put. Otherwise they're stranded. Newcomers play no part in this.
- A student whose reserved copy is withdrawn has none of their own to keep, so they go ahead of the holders of unacceptable copies, even if that strands an earlier request.
- A withdrawal is refused if no reshuffle can replace its reserved copy, since a promise is kept, or if the copy is collected, since a collected copy never moves.
- Whether a withdrawn copy can be replaced is judged after all of the day's events, so a later return or cancellation can allow it, and a later collection or withdrawal can prevent it. Its students are taken in request order. The refusal gives the line that withdrew the copy of the first one who can't be served.
- Everyone who isn't stranded gets the answer that they'd get if the stranded students and their copies weren't on file.
- The report's last section, "Stranded", is printed only if someone is. Standard error then says how many, and the command exits with 1, or with 3 if its output was lost.
- If only some of a course's holders of an acceptable edition have to move, its latest requests do.
- An edition's free copies are handed out in the order that they're listed. The order of a course's editions only breaks ties, and isn't a preference.
- The report shows a control character in a name as U+FFFD.
- The events file needs all four of its columns, even if no event uses one. An event's name is compared exactly, including its case.
- A request event is also refused if its row in the requests file would look like a header or like several rows, with or without `--save`.
- An exchange doesn't end the reservation, so its row keeps its extra cells. A student who cancels or returns, and then asks again, gets new rows in both files.
- A reservation's saved row can come out looking like a header or like several rows. The save then fails and names the student, since the reader refuses such rows.
- After a withdrawal, the other copies are saved with their cells as they were read, with LF line endings and no empty rows. Nothing records the withdrawn barcode, so a copy that turns up can be listed again.
- The courses are saved byte for byte, and so are the copies if none was withdrawn. The requests and reservations are written with LF line endings, with no empty rows and no padding around a needed cell. They keep a byte-order mark, which a spreadsheet needs to show accents.
- The folder that holds the `--save` folder has to exist, or the save fails. So does a save whose name is taken after the run has begun.
- Giving `--events` or `--save` twice is refused, since one of the two would be ignored.
