# Edition aware copy allocator

This program is for a campus desk that lends textbooks. The desk owns copies in several editions, and each course accepts only some of them. The program works out who gets which copy. If a newcomer needs a copy that's reserved for someone more flexible, it moves that reservation to another acceptable copy, by a chain of moves if it has to.

Everyone who was promised a book still has one afterward, and a collected copy never moves. Within those rules, the program serves as many students as possible. Among the ways to do that, it serves the earliest requests, and then moves the fewest reservations. You can run it as a command, or call it as a Stet library.

## Running it

From the project's folder, build the command and run it on the sample files:

```sh
stet build
tmp/main demo/copies.csv demo/courses.csv demo/requests.csv demo/reservations.csv
```

Eve can only use the 7th edition, so Ann moves to the 8th and Bo to the 9th:

```text
Assignments: 5
  ann  C102  calculus-8e  moved
  bo   C103  calculus-9e  moved
  cy   B201  biology-3e   collected
  di   B202  biology-3e   kept
  eve  C101  calculus-7e  new

Moves: 2
  ann  C101  ->  C102
  bo   C102  ->  C103

Waiting: 1
  fay  BIO100
```

Each section is in request order. Apply the moves all together, since one may depend on another.

The four files are UTF-8 CSV, each with a header row. The columns may come in any order, and you may add your own. The command never changes these files.

| File | Columns | A row for each |
|-|-|-|
| copies | `barcode`, `edition` | copy that the desk owns |
| courses | `course`, `edition` | edition that a course accepts |
| requests | `student`, `course` | student, earliest first, including those who have a reservation |
| reservations | `student`, `barcode`, `status` | promised copy, whose status is `reserved` or `collected` |

An edition's name has to tell books apart too, so use an ISBN or a name like `calculus-8e`, and spell it the same way in both files.

### Stranded students

If a course drops an edition, the students who have reserved it get acceptable copies where that's possible, ahead of newcomers. The rest of them are *stranded*, as is anyone who has collected it. They keep their own copy until the desk settles it with them, and everyone else is served as if they and their copies weren't on file. The report then lists them in one more section, and in no other:

    Stranded: 1
      gil  C100  calculus-6e  collected

### Exit codes

| Code | Meaning |
|-|-|
| 0 | The run succeeded, though students may be waiting. |
| 1 | The run succeeded, but someone is stranded. |
| 2 | The input was refused, and nothing was reported or saved. For a bad row, the message gives the first one's file and line. |
| 3 | The output was lost or the save failed. Don't act on the report until a run has saved it. |

## From one day to the next

`--events FILE` applies what happened at the counter, in order, before anything is allocated. `--save FOLDER` creates a new folder with tomorrow's four files. They work alone or together. This runs Monday and then Tuesday:

```sh
rm -rf tmp/tue tmp/wed  # A save never replaces a folder.
tmp/main demo/copies.csv demo/courses.csv demo/requests.csv demo/reservations.csv --save tmp/tue

cat > tmp/tuesday.csv <<END
event,student,barcode,course
collect,ann,C102,
return,,B201,
cancel,eve,,
request,gil,,MATH110
END
tmp/main tmp/tue/copies.csv tmp/tue/courses.csv tmp/tue/requests.csv tmp/tue/reservations.csv \
  --events tmp/tuesday.csv --save tmp/wed
```

Monday's report is the one above. On Tuesday, Fay gets the copy that Cy returned, and Gil the one that Eve gave up:

```text
Assignments: 5
  ann  C102  calculus-8e  collected
  bo   C103  calculus-9e  kept
  di   B202  biology-3e   kept
  fay  B201  biology-3e   new
  gil  C101  calculus-7e  new

Moves: 0

Waiting: 0
```

The events file needs all four of those columns. An event ignores the cells that it doesn't use.

| Event | Needs | What happens | It's refused |
|-|-|-|-|
| `request` | student, course | They join the back of the line. | if they already have a request, or the course isn't listed |
| `collect` | student, barcode | They take home the copy that's reserved for them on file, even an unacceptable one. | for any other copy, or if it's already collected or withdrawn |
| `return` | barcode | The copy is free, and its student's request and reservation end. They may ask again. | if the copy isn't collected, or the row names a student who doesn't hold it |
| `exchange` | barcode | The copy is reserved for its student again, who keeps their place. It's replaced if it's unacceptable and the usual rules allow. | as a return is |
| `cancel` | student | Their request ends, with any uncollected reservation. | if they have no request, or have collected a copy |
| `withdraw` | barcode | A damaged or lost copy leaves the stock. If it was reserved, its student keeps their place, and the report shows an ordinary move to another copy. | if the desk doesn't own the copy or has already withdrawn it, if it's collected, or if it's reserved and no reshuffle can replace it |

A withdrawn copy is replaced ahead of newcomers and of those who hold a dropped edition. Whether it can be is judged after all of the events, so a later `return` or `cancel` can make room. To withdraw a collected copy, record a `return` first, or an `exchange` if its student still wants a book.

The folder is saved after the whole report has been printed, even if someone is stranded. It has the courses, the copies and requests that the events left, and a reservation for each assigned or stranded student. Each file keeps its columns, and a student's row keeps its extra cells for as long as that request or reservation lasts. A refused event, or a `--save` name that's already taken, ends the run with 2.

## The library

The package is in allocator/. Add it to your project with `stet add PATH/TO/allocator campus/allocator`.

```stet
import campus/allocator { Counter, Desk }

fn main() {
  var desk = Desk.new()
  desk.add_copy("C1", "calculus-8e")
  desk.add_copy("C2", "calculus-9e")
  desk.accept_edition("MATH110", "calculus-8e")
  desk.accept_edition("MATH120", "calculus-8e")
  desk.accept_edition("MATH120", "calculus-9e")
  desk.add_request("ann", "MATH120")
  desk.add_request("bo", "MATH110")
  desk.add_reservation("ann", "C1", :reserved)

  allocation = allocator.allocate(desk)
  for student, barcode in allocation.assignments { Console.print("{student} gets {barcode}") }
  for student, move in allocation.moves { Console.print("{student} gives up {move.from}") }
  for student in allocation.waiting { Console.print("{student} waits") }
  for student in allocation.stranded { Console.print("{student} is stranded") }

  // The next day.
  var counter = Counter.new(allocator.records_after(desk, allocation))
  counter.collect("bo", "C1")
  counter.cancel("ann")
  counter.request("cy", "MATH120")
  for student, barcode in allocator.allocate(counter.desk()).assignments {
    Console.print("{student} has {barcode}")
  }
}
```

- The `add_` methods fail with a `BadRecord` for a duplicate or an unknown name.
- `allocate` only fails, with a `NoReplacement`, if a reserved copy was withdrawn and no reshuffle can replace it. Apply more events and try again, or start again from the earlier `Desk` without that withdrawal.
- `records_after` returns the records as they stand after an allocation. If that was made for other records, it fails with a `BadRecord` rather than reserve a copy that's gone, promised twice or unacceptable. It skips a student who has since left the line or collected a copy.
- A `Counter` has the six events, as `request`, `collect`, `return_copy`, `exchange`, `cancel` and `withdraw`. A refused request fails with a `BadRecord`, and the others with a `BadEvent`. A withdrawn copy's reservation stays until an allocation moves it. `desk()` copies the records, so call it once, after a day's events.

## What is proved

The proofs cover the library. The command is only proved to save after its printing has succeeded, and to write files in no other way.

A *holder* is a student who has a reservation, collected or not. An *arrangement* is any way to give out the copies, with at most one student for each.

**Every allocation keeps these rules,** leaving aside the stranded students and their copies.
- Everyone who was promised a book has one, and a collected copy stays with its student.
- Each assigned copy is in stock, is in an edition that the student's course accepts, and goes to only one student.
- No other arrangement that keeps those rules serves more students. A waiting student could only be served by leaving out someone who was promised a book or asked earlier.
- The moves are exactly the reservations whose copy changed, and those waiting are exactly the students who asked and got none. Every list is in request order, with nobody on it twice.

**Nobody is stranded needlessly.**
- Each holder is either assigned an acceptable copy or stranded, never both. A stranded student's copy is in stock, is unacceptable to their course, and is assigned to nobody.
- Someone is stranded just when the holders can't all have acceptable copies without moving a collected one.
- Giving a stranded student an acceptable copy would move a collected copy, leave a holder with neither an acceptable copy nor their own, or strand a served holder who asked earlier.

**`allocate` always ends.**
- It fails just when the stock can't give every holder an acceptable copy or their own without moving a collected one, which takes a withdrawal.
- It never panics, unless it runs out of memory or its search needs over 2^32 nodes. It also audits each answer as it runs, and that audit is proved to pass.

**The records stay right,** in every call that returns or is refused.
- A `Desk` stores each record as it's given, in order, and accepting an edition again changes nothing. It refuses just the records that repeat a barcode or a student, name a course, a copy or a request that isn't on file, or promise a copy twice.
- A `Counter` applies and refuses each event as the table above says, but leaves the replacing of copies to `allocate`. An event changes only its own student's records, or for a withdrawal the stock, and everyone else keeps their order in the line.
- A refused record or event changes nothing.
- `records_after` always accepts what `allocate` returned for the same records, and changes only the assigned students' reservations. Allocated again, those records have the same students served, waiting and stranded.
- Whatever allocation `records_after` is given, it leaves no reservation for a withdrawn copy, and gives nobody an unacceptable copy that they didn't already hold.

## What is only tested

- An allocation moves the fewest reservations. This is compared with brute force on small desks, and with a slow model on larger ones.
- Which of a course's holders moves, and which of an edition's copies goes out, are checked on random desks.
- The same input gives the same answer. Everyone gets the very same copy when the records are allocated again, or when the stranded students and their copies are taken off file.
- `records_after` and the methods of `Desk` and `Counter` end without a panic, and each refusal gives the right reason.
- The command reads the files and the events correctly, and its report, warnings, exit codes and saved files are right.
- Saved files load again. Each request and reservation is also checked as it's written.
- A failed or killed save leaves no partial folder, except as described below, and a run leaves its inputs and other runs' folders alone. These are simulated with kills, power cuts, disk errors and two runs at once.

## Limits

### At the desk

- Name the student in a `return`, or running an old events file again can end the next borrower's loan.
- A reserved copy can't be withdrawn, even if it's lost, until it can be replaced or its student cancels.
- A course must keep one edition listed while it has requests, or they're refused.

### In the files

End the header with a line break, or a row that's appended will be joined to it. The reservations and the events are refused if the header's second half reads as a row with an allowed status or event. If a real header is refused for that, rename the extra column that looks like the value. A joined row still vanishes unnoticed:

- in the copies, the courses or the requests;
- if its status or event is misspelled, or it has too many or too few cells;
- if its first cell is blank, and the header's last column is a needed one.

Two stray quotes, such as ditto marks, make one cell of the rows between them. So a row is refused if its lines look like whole rows, even if it's a real note, and any other row of several lines gets a warning.

Names that look alike still count as different. The command warns of students or barcodes that differ only in invisible marks or in how an accent is typed, and spells out the difference, as in `Jose<U+0301>`. It also warns of editions that differ only in hyphens, spaces or the case of A to Z. Other misspellings go unnoticed.

### In a save

- Saved files take their permissions from the umask, so they may be less private than the inputs.
- A name that's a formula, such as `=1+1`, is saved as it's typed, and a spreadsheet may run it.
- A move keeps a reservation's extra cells, even those that describe the old copy.
- A report that's piped to `head` may still be saved, though nobody saw all of it.

On a working disk, the folder appears whole or not at all. If the disk fails, the run exits with 3, and may leave something behind:

- If it "can't tell whether what's there is its own", the folder may hold another run's records, so look before you remove it.
- If "what's there may have to be removed", the folder is its own and may be incomplete. Remove it before you try again.
- It may leave a hidden folder, `.partial-tree-of-NAME`, as a killed save can too. The next save of that name removes it, or fails if one of its own inputs is in there.

### Speed

Speed is measured, and not proved. A desk of 50,000 students usually takes a second or less, even with events and a save, and a million take about a minute and 750 MB. Some desks are slower: 400,000 students who all had to change editions took 47 seconds, and 50,000 in one course that accepts 50,000 editions took over a minute.
