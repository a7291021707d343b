# Reviews

## 2027-01-06, at 71a312f, after the withdraw event

**No bug found.**

### What I tried
- 15,000 runs on 3,000 drawn desks of up to 50 students, with all six events and changing courses, each day reading the last one's saved files. A separate model agreed on each refusal and its line, who's served, waiting and stranded, the fewest moves, and every saved cell.
- 10,000 sets of files with quotes, commas, line breaks, padding and byte-order marks in their extra columns and headers. All but 26 kept their cells through a withdrawal and a save, and loaded again. Those 26 were refused, as in 3 below.
- 60 kills around a save, 30 races of four saves for one name, a write that fails partway, lost output, links, odd folder names and files cut short. A folder was always whole or absent.
- In the library: a second `Counter` after a withdrawal, adding a copy after a `NoReplacement`, and `records_after` with an allocation from before the withdrawal, which it refused.
- 16 desks of 50,000 students. Most took a second or less. The slowest took 6 s, with 25,000 courses that share two editions. 20,000 withdrawals of one edition took 0.4 s, or about 2.5 s if one was refused or one student was stranded.

### Gaps for the owner to decide
None of these breaks a written rule, but each could hurt someone.

1. **A loss can't be recorded when there's no spare copy.** Ann has C1 reserved, Bo has C2, and there are no others. `withdraw,,C1,` exits with 2, so nobody gets that day's report. Without that row, the records still send Ann for the lost copy. A `cancel` and a new `request` get it through, but put her behind everyone who's waiting. A collected copy meets the same refusal after an `exchange`. These are NOTES.md's open questions, and they'll come up whenever all of a book's copies are promised. Should Ann wait in her place instead?
2. **Two ditto marks and a missing comma lose an event, with no warning.** The desk owns C1 to C3, and Ann has asked for one. With these events she's assigned C3, and the exit code is 0:

       event,student,barcode,course,note
       withdraw,,C1,,wet
       withdraw,,C2,,"
       withdraw,,C3,"

   That's valid CSV, in which the last line is part of C2's note. NOTES.md's rule on stray quotes only catches lines with all of their commas. Should any cell of several lines get a warning?
3. **That same rule refuses some real notes.** Under `barcode,edition,note`, a quoted note with the two lines `Wet` and `pages 3, 4, 5 torn` stops the run with 2. The message gives the line.
4. **Names that look the same can count as two.** `José` typed with a combining accent and with a single letter got both copies, while Bo waited. `C1` listed again with U+200E in its middle was a second copy, and the report showed two students with `C1`. Both exited with 0, since names are compared exactly. Should they get a warning, as editions do?
5. **Saved files can be less private than the inputs.** Requests with mode 600 were saved with 644, under a umask of 022. They may hold emails.
6. **A name is saved as it's typed, even if it's a formula.** `request,=1+1,,M` saves `=1+1`, which a spreadsheet would run. That matters if students type their own names.
