# Notes

## Rules that must always hold
1. If I was promised a book, and haven't canceled or returned it, I still have one afterward: an acceptable one, or else my own, and then I'm stranded.
2. A copy that I've collected stays mine until I bring it back.
3. No copy goes to two students, and a stranded student's copy goes to nobody else.
4. Any copy that I'm assigned, or that recording an allocation newly reserves for me, is in stock and in an edition that my course accepts. So nobody is sent for a withdrawn copy, that day or from the saved records.
5. I don't wait while a reshuffle would have found me a book: with the stranded students and their copies left out, no arrangement that keeps rules 1 to 4 serves more students.
6. Nobody is stranded if some arrangement gives every holder an acceptable copy and leaves collected copies where they are.
7. The desk is told of every reservation that moved, of everyone who's waiting and of everyone who's stranded, and of no others. Nothing is saved until that whole report has been printed.
8. The same input always gives the same answer.
9. An event changes only its own student's records, or for a withdrawal its own copy, and everyone else keeps their order in the line. A refused event changes nothing.
10. An allocation can always be recorded in the records that it was made for, and saved records always load. Run with no events, they give everyone the same copy as the run that saved them, with no moves, and the same students waiting and stranded.
11. A save that fails or is killed never leaves four files that load under the folder's name, unless they're its whole answer, and it was killed after putting them there or a failing disk kept it from safely taking them back.
12. A run never removes or changes its inputs, or a folder that another run saved, whatever the disk does, and a save never replaces anything. A run that can't tell whether a folder is its own leaves it, and says so. That outranks cleaning up.
13. A warning never changes the report, the exit code or the saved files.

## Other rules
These are the ones that neither SPEC.md nor README.md gives.

### Reading the files
- All four files are required, with their headers, even if there are no reservations yet. Leaving that file out by mistake would give promised copies away.
- A course may accept an edition that the desk doesn't own.
- Names, statuses and events are compared exactly, including their case. The command drops the spaces and invisible marks around a cell, such as a no-break space or a direction mark, and refuses a needed cell that has nothing else. It skips empty rows.
- A row below the header that holds all of its file's needed column names, in any cells, is refused, since it's the header of a second export.
- A header of the reservations or the events is checked for a joined row if it has an odd number of cells, and its needed columns all come before the middle one. The cells from there on are read as a row. The header is refused if that row's status or event, without padding, is an allowed value, or is in the middle cell and ends in one.
- A row looks like several, and is refused, if two of its lines each have enough commas to be a whole row. Even an empty row of several lines gets a warning. A lone CR in a cell doesn't begin a line.

### Allocating
- Holders of uncollected, unacceptable copies are taken in request order. Each gets an acceptable copy if some arrangement gives one to them and to those already replaced, while every other holder has an acceptable copy or their own, and collected copies stay put.
- Holders of withdrawn copies are taken before them, also in request order, even if that strands an earlier request. A refusal gives the line that withdrew the copy of the first one who can't be served.
- If only some of a course's holders of an acceptable edition have to move, its latest requests do.
- An edition's free copies are handed out in the order that they're listed. The order of a course's editions only breaks ties, and isn't a preference.

### The report and the warnings
- The report shows a control character in a name as U+FFFD.
- If anyone is stranded, standard error says how many, unless the run exits with 3.
- Each warning is one line on standard error. Those about rows come first, as they're read, and then students, barcodes and editions. A refused run prints only its refusal.
- Students look alike if they're equal once the invisible marks that count as padding are dropped throughout, and accents are then composed (NFC). So do barcodes. Case, spaces and hyphens still tell them apart. Each set's spellings are in the order of the requests or the stock.
- Editions look alike if they're equal once hyphens (-) and plain spaces (U+0020) are dropped and A to Z are lowered. Each set's spellings are listed copies first, and then course by course.
- Each set of look-alikes gets one warning. They're judged after the events, so withdrawn copies play no part.

### Saving
- A row that would look like a header or like several rows is never written, since the reader refuses such rows. A request event that needs one is refused, with or without `--save`. If a reservation needs one, the save fails and names the student.
- The requests and the reservations are saved in request order.
- An exchange doesn't end the reservation, so its row keeps its extra cells. A student who cancels or returns, and then asks again, gets new rows in both files.
- The courses are saved byte for byte, and so are the copies if none was withdrawn. Any other file is written with LF line endings and no empty rows, and keeps its byte-order mark, which a spreadsheet needs to show accents. The copies' cells stay as they were read, while the requests and reservations lose the padding around a needed cell.
- Nothing records a withdrawn barcode, so a copy that turns up can be listed again.
- The folder that holds the `--save` folder has to exist, or the save fails. So does a save whose name is taken after the run has begun.
- Giving `--events` or `--save` twice is refused, since one of the two would be ignored.
