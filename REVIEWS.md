# Reviews

## 2027-01-06, at 71a312f, after the withdraw event

**No bug found.**

### What I tried
- 15,000 runs on 3,000 drawn desks of up to 50 students, with all six events and changing courses, each day reading the last one's saved files. A separate model agreed on each refusal and its line, who's served, waiting and stranded, the fewest moves, and every saved cell.
- 10,000 sets of files with quotes, commas, line breaks, padding and byte-order marks in their extra columns and headers. All but 26 kept their cells through a withdrawal and a save, and loaded again. Those 26 were refused, as in 3 below.
- 60 kills around a save, 30 races of four saves for one name, a write that fails partway, lost output, links, odd folder names and files cut short. A folder was always whole or absent.
- In the library: a second `Counter` after a withdrawal, adding a copy after a `NoReplacement`, and `records_after` with an allocation from before the withdrawal, which it refused.
- 16 desks of 50,000 students. Most took a second or less. The slowest took 6 s, with 25,000 courses that share two editions. 20,000 withdrawals of one edition took 0.4 s, or about 2.5 s if one was refused or one student was stranded.

### Gaps for the owner to decide
None of these breaks a written rule, but each could hurt someone.

1. **A loss can't be recorded when there's no spare copy.** Ann has C1 reserved, Bo has C2, and there are no others. `withdraw,,C1,` exits with 2, so nobody gets that day's report. Without that row, the records still send Ann for the lost copy. A `cancel` and a new `request` get it through, but put her behind everyone who's waiting. A collected copy meets the same refusal after an `exchange`. These are NOTES.md's open questions, and they'll come up whenever all of a book's copies are promised. Should Ann wait in her place instead?
2. **Two ditto marks and a missing comma lose an event, with no warning.** The desk owns C1 to C3, and Ann has asked for one. With these events she's assigned C3, and the exit code is 0:

       event,student,barcode,course,note
       withdraw,,C1,,wet
       withdraw,,C2,,"
       withdraw,,C3,"

   That's valid CSV, in which the last line is part of C2's note. NOTES.md's rule on stray quotes only catches lines with all of their commas. Should any cell of several lines get a warning?
3. **That same rule refuses some real notes.** Under `barcode,edition,note`, a quoted note with the two lines `Wet` and `pages 3, 4, 5 torn` stops the run with 2. The message gives the line.
4. **Names that look the same can count as two.** `José` typed with a combining accent and with a single letter got both copies, while Bo waited. `C1` listed again with U+200E in its middle was a second copy, and the report showed two students with `C1`. Both exited with 0, since names are compared exactly. Should they get a warning, as editions do?
5. **Saved files can be less private than the inputs.** Requests with mode 600 were saved with 644, under a umask of 022. They may hold emails.
6. **A name is saved as it's typed, even if it's a formula.** `request,=1+1,,M` saves `=1+1`, which a spreadsheet would run. That matters if students type their own names.

## 2027-01-06, at 54c36dd, a second review of the same code

**One bug found.** It loses saved records, though I only saw it with an injected disk error.

### The bug: a failed save can delete a folder that another run saved
After `stet build`, repeat a command while the disk fails to look up names for a moment:

    tmp/main demo/*.csv --save tmp/tue    # Exits with 0, and saves four files.
    strace -o /dev/null -e inject=newfstatat:error=EIO:when=1..3 \
      tmp/main demo/*.csv --save tmp/tue

- **The right answer:** the second run fails, and tmp/tue stays as it was. NOTES.md's rule 12 says "The input files never change, and a save never replaces anything."
- **What it did:** it said "tmp/tue couldn't be saved: the disk failed", and exited with 3. tmp/tue and its four files were gone, and nothing said so.
- **It can delete its own inputs.** With `tmp/tue/*.csv` for `demo/*.csv` in the second run, the four files that it had just read were gone.
- **With two runs at once, one error is enough.** I started one run with `--events /dev/stdin`, and left it waiting. Another saved the same desk under the same name, and exited with 0. I then gave the first just a header, and it got one EIO or ESTALE (as a network drive gives) when its save looked up that name. The other run's folder was gone. With no error, it stayed.

In each case, the failed run would have saved the same four files as the ones that it deleted.

### What else I tried
- Each of the 167 system calls that a run makes for its files, with three signals and six kinds of error, and then a second save if there was no folder. Each left a whole folder or none, but for 5 below, and each second save worked and cleaned up.
- 20,000 small desks against brute force, of which 2,745 had both a withdrawal and a stranded student. They agreed on who's served and stranded, the fewest moves, which holder moves, which copy goes out and the sets of look-alikes. A refused withdrawal's line was right despite blank rows, CRLF and cells of several lines.
- Closed and read-only output, slow pipes as input, odd arguments, and a dozen ways to spell a taken folder's name. Nothing was saved without a report, or over anything.
- Lone CRs, control characters, right-to-left names, 16,384 columns and a million empty rows.
- 29 desks of 50,000 students, with random, sliding and shared editions. They took 1.5 s or less, but for the last review's slow shape, which took 6 s again.

### More gaps for the owner to decide
1. **A row that's joined to the header vanishes, with no warning.** The reservations file is `student,barcode,status,note` with no line break, and a script appends `ann,C1,collected,x`. That's read as a header of seven columns, so Ann's collected copy goes to Bo, who asked earlier, and the exit code is 0. A withdrawal was lost in the same way. It takes an empty file whose last column is an extra one.
2. **An old events file can end someone else's loan.** Ann's copy comes back by `return,,C1,`, and Bo collects it the next day. Running the first file again drops Bo's records, and sends Cy for the copy that Bo has at home. Should README.md tell the desk to name the student in a return?
3. **`records_after` accepts some stale allocations.** Bo is allocated a calculus copy, and then cancels and asks for biology. Given the new desk and the old allocation, it reserves the calculus copy for him, and the next `allocate` strands him. The command never does this.
4. **A course that drops its last edition stops the whole desk.** Its students' requests are refused with "there's no course named M", even if that day's events return their copies. That follows NOTES.md, but they'd only be stranded if the course had any other edition.
5. **A failed save can leave three files.** If the last sync fails, and so does each later one, the folder stays without copies.csv, and a second try is refused until it's removed. It doesn't load, and the message warns of it, but README.md says "whole or not at all".
6. **A move keeps extra cells that describe the old copy.** Under `student,barcode,status,edition,shelf`, Ann's saved row has her new barcode beside the withdrawn copy's edition and shelf. The tickets ask for that.
7. **`| head -1` saves moves that nobody saw,** and the command exits with 0, if the report fits in the pipe.
8. **A name loses a joiner at its end.** Some Malayalam names end in U+200D, which changes their last letter. It's dropped as padding, in the report and in the saved requests.
9. **Look-alikes are listed course by course.** The rows `A,x`, `B,calc-8e` and `A,Calc 8e` warn of `Calc 8e` first. If NOTES.md's "the order that they're found" means the file's order, that's wrong, though harmless.
