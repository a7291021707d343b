# Edition aware copy allocator

A library, with a small command, that matches students to textbook copies in editions that their courses accept. If a newcomer needs a copy that's reserved for someone more flexible, it moves that reservation, by a chain of moves if it has to.

It serves as many students as possible. Among the ways to do that, it serves the earliest requests, and then moves the fewest reservations.

## The command

    stet build
    tmp/main demo/copies.csv demo/courses.csv demo/requests.csv demo/reservations.csv

Eve can only use the 7th edition, so Ann moves to the 8th and Bo to the 9th:

    Assignments: 5
      ann  C102  calculus-8e  moved
      bo   C103  calculus-9e  moved
      cy   B201  biology-3e   collected
      di   B202  biology-3e   kept
      eve  C101  calculus-7e  new

    Moves: 2
      ann  C101  ->  C102
      bo   C102  ->  C103

    Waiting: 1
      fay  BIO100

Each section is in request order. Apply the moves all together, since one may depend on another. The command never changes its input files, so use `--save` to record the assignments for the next run.

The four files are UTF-8 CSV, each with a header row:

| File | Columns | A row for each |
|-|-|-|
| copies | `barcode`, `edition` | copy that the desk owns |
| courses | `course`, `edition` | edition that a course accepts |
| requests | `student`, `course` | student, earliest first, including those who have a reservation |
| reservations | `student`, `barcode`, `status` | promised copy, whose status is `reserved` or `collected` |

End the header with a line break, or a row that's appended will join it. The reservations and the events are refused if the header's second half reads as a row with an allowed status or event. If a real header is refused for that, as `student,barcode,status,email,note,collected,due` is, rename the extra column that looks like the value. The check has limits, and a joined row still vanishes unnoticed:

- in the copies, the courses or the requests, which have no such column;
- if its status or event is misspelled, or it has too many or too few cells;
- if its first cell is blank, and the header's last column is a needed one.

A quoted cell may have several lines, but two stray quotes, such as ditto marks, make such a cell of the rows between them. A row is refused if its lines look like whole rows. Any other row or header of several lines gets a warning, here or in the events:

    allocate: warning: copies.csv:2: a quote continues this row to line 3

An edition's name has to tell books apart too, so use an ISBN or a name like `calculus-8e`. Spell it exactly the same way in both files, or its copies go unused. The command warns of names that differ only in hyphens, spaces or the case of A to Z. Other misspellings go unnoticed.

It also warns of students, and of barcodes, that differ only in invisible marks or in how an accent is typed. They still count as different, so the warning shows each character outside ASCII as a code point. Letters of different alphabets that look the same go unnoticed.

    allocate: warning: these look alike, but count as different students: "Jose<U+0301>", "Jos<U+00E9>"

Each warning is one line on standard error. Those about rows come first, as they're read, and then students, barcodes and editions. A warning never changes the report, the exit code or the saved files, and a refused run prints only its refusal.

If a course drops an edition, the students who hold it are given acceptable copies where that's possible, in request order and ahead of newcomers. Anyone else who holds it is *stranded*, as is anyone who has collected it. They keep their own copy, for the desk to settle with them, and everyone else is served as if they and their copies weren't on file. The report then has one more section, and they're in no other:

    Stranded: 1
      gil  C100  calculus-6e  collected

It exits with 0 even if students are waiting, with 1 if anyone is stranded, with 2 for bad input, and with 3 if its output was lost or its save failed.

## From one day to the next

`--events FILE` applies what happened at the counter, in order, before anything is allocated. `--save FOLDER` creates a folder with tomorrow's four files. They work alone or together. After `stet build`, this runs Monday and then Tuesday:

```sh
rm -rf tmp/tue tmp/wed  # A save never replaces a folder.
tmp/main demo/copies.csv demo/courses.csv demo/requests.csv demo/reservations.csv --save tmp/tue

cat > tmp/tuesday.csv <<END
event,student,barcode,course
collect,ann,C102,
return,,B201,
cancel,eve,,
request,gil,,MATH110
END
tmp/main tmp/tue/copies.csv tmp/tue/courses.csv tmp/tue/requests.csv tmp/tue/reservations.csv \
  --events tmp/tuesday.csv --save tmp/wed
```

Monday's report is the one above. On Tuesday, Fay gets the copy that Cy returned, and Gil the one that Eve gave up:

```text
Assignments: 5
  ann  C102  calculus-8e  collected
  bo   C103  calculus-9e  kept
  di   B202  biology-3e   kept
  fay  B201  biology-3e   new
  gil  C101  calculus-7e  new

Moves: 0

Waiting: 0
```

The events file has all four of those columns. An event ignores the cells that it doesn't use.

| Event | Needs | What happens | It's refused |
|-|-|-|-|
| `request` | student, course | They join the back of the line. | as a row of the requests would be |
| `collect` | student, barcode | They take home the copy that's reserved for them on file, even an unacceptable one. | for any other copy, or if it's already collected or withdrawn |
| `return` | barcode | The copy is free, and its student's request and reservation end. They may ask again. | if the copy isn't collected, or the row names a student who doesn't hold it |
| `exchange` | barcode | The copy is reserved for its student again, who keeps their place. It's replaced if it's unacceptable and the usual rules allow. | as a return is |
| `cancel` | student | Their request ends, with any uncollected reservation. | if they have no request, or have collected a copy |
| `withdraw` | barcode | A damaged or lost copy leaves the stock. If it was reserved, its student keeps their place, and the report shows an ordinary move to another copy. | if the desk doesn't own the copy or has already withdrawn it, if it's collected, or if it's reserved and no reshuffle can replace it |

A withdrawal never costs a student the book that they were promised. Their copy is replaced ahead of newcomers and of those who hold a dropped edition. Whether it can be is judged after all of the events, so a later `return` or `cancel` can make room. To withdraw a collected copy, record a `return` first, or an `exchange` if its student still wants a book.

A refused event is bad input, and nothing is reported or saved. So is a `--save` name that anything already has.

The saved copies leave out the withdrawn ones' rows, and the courses stay as they were. The saved requests are those left after the events, in order. The saved reservations are the assignments and the stranded students' copies, in request order. Each file keeps its columns, and a student's row keeps its extra cells for as long as that request or reservation lasts. The folder is saved after the whole report has been printed, even if someone is stranded, and on a working disk it appears whole or not at all. After an exit with 3, don't act on the report until a run has saved it.

A run never removes or changes its inputs, or a folder that another run saved. If the disk fails during a save, the run exits with 3, and takes back only a folder that it knows it put there. So a failing disk can leave:

- A whole folder, if the run "can't tell whether what's there is its own". It may hold another run's records, so look before you remove it.
- The run's own folder, with all, some or none of its files, if "what's there may have to be removed". Remove it before you try again.
- A hidden folder, `.partial-tree-of-NAME`, as a killed save can too. The next save of that name removes it, or fails if one of its own inputs is in there.

## The library

The package is in allocator/. Add it to your project with `stet add PATH/TO/allocator campus/allocator`.

```stet
import campus/allocator { Counter, Desk }

fn main() {
  var desk = Desk.new()
  desk.add_copy("C1", "calculus-8e")
  desk.add_copy("C2", "calculus-9e")
  desk.accept_edition("MATH110", "calculus-8e")
  desk.accept_edition("MATH120", "calculus-8e")
  desk.accept_edition("MATH120", "calculus-9e")
  desk.add_request("ann", "MATH120")
  desk.add_request("bo", "MATH110")
  desk.add_reservation("ann", "C1", :reserved)

  allocation = allocator.allocate(desk)
  for student, barcode in allocation.assignments { Console.print("{student} gets {barcode}") }
  for student, move in allocation.moves { Console.print("{student} gives up {move.from}") }
  for student in allocation.waiting { Console.print("{student} waits") }
  for student in allocation.stranded { Console.print("{student} is stranded") }

  // The next day.
  var counter = Counter.new(allocator.records_after(desk, allocation))
  counter.collect("bo", "C1")
  counter.cancel("ann")
  counter.request("cy", "MATH120")
  for student, barcode in allocator.allocate(counter.desk()).assignments {
    Console.print("{student} has {barcode}")
  }
}
```

The `add_` methods fail with a `BadRecord` for a duplicate or an unknown name. `allocate` doesn't fail when students are stranded, so look at `stranded`: they still hold their copies, but aren't in `assignments`.

`records_after` returns the records as they stand after an allocation. If that was made for other records, it fails with a `BadRecord` rather than reserve a copy that's gone, that's promised twice or that the student's course doesn't accept. It skips the assignment of a student who has since left the line or collected a copy.

A `Counter` has the six events, as `request`, `collect`, `return_copy`, `exchange`, `cancel` and `withdraw`. A refused request fails with a `BadRecord`, and any other refused event with a `BadEvent`. `desk()` copies the records, so call it after a day's events and not after each one.

After `withdraw`, a reservation for that copy stays in the records until an allocation moves it, though the copy is gone from `copies`. If no reshuffle can replace it, `allocate` fails with a `NoReplacement`, which has the student and the barcode. That's its only failure. Apply more events and try again, or start a new `Counter` from the earlier `Desk` and leave that withdrawal out.

## How sure it is

The proofs cover the library, from the calls that fill a `Desk` to the answer that `allocate` returns and the records after it. The command is proved to save only after its printing has succeeded, and to write files in no other way. That it reads the files correctly, and prints and saves the library's answer faithfully, is only tested.

A *holder* is a student who has a reservation, collected or not. An *arrangement* is any way to give out the copies, with at most one student for each.

**Proved of a `Desk`.**
- It starts empty. Each copy, edition, request and reservation is stored as given, after the earlier ones, which stay as they were. Accepting an edition again changes nothing.
- A record is refused only if it repeats a barcode or a student, names something unknown, or promises a copy that's already promised. Such a record is always refused, and changes nothing.

**Proved of a `Counter`.**
- It starts with the desk's records, and `desk()` returns them as the events have left them. The requests are in the line's order, though the reservations may be in any. Just the withdrawn copies are left out, and the others keep their order.
- Each event does what the table above says, and is refused in just the cases there. For a request, those are a second request and an unknown course. Replacing a withdrawn or exchanged copy, or finding that it can't be, is left to `allocate`.
- A withdrawal changes only the stock, and no event brings that copy back. Any other event changes only its own student's records, and everyone else keeps their order in the line. A refused event changes nothing.

**Proved of withdrawn copies.**
- Nobody is assigned one or stranded with one, and the records after an allocation have no reservation for one.
- `allocate` succeeds if the copies still in stock can give every holder an acceptable copy or their own, without moving a collected one. Otherwise it fails. So it never fails if every promised copy is in stock.

**Proved of every allocation,** leaving aside the stranded students and their copies.
- Everyone who was promised a book has one, and a collected copy stays with its student.
- Each copy that's assigned is the desk's, is in an edition that the student's course accepts, and goes to only one student.
- No other arrangement that keeps those rules serves more students.
- A waiting student could only be served by leaving out someone who now has a book, and who was promised one or asked earlier.
- The moves are exactly the reservations whose copy changed, and those waiting are exactly the students who asked and got none.
- The assignments, the moves and those waiting are each in request order, with nobody listed twice.

**Proved of who is stranded,** whenever `allocate` succeeds.
- Each holder is either assigned an acceptable copy or listed as stranded, never both. The list is in request order, with nobody on it twice.
- A stranded student holds a copy that their course doesn't accept, and that copy is assigned to nobody.
- Any arrangement that gave a stranded student an acceptable copy would move a collected copy, leave some holder with neither an acceptable copy nor their own, or strand a holder who asked earlier and is now served.
- If every holder can have an acceptable copy without moving a collected one, nobody is stranded. Otherwise someone is.

**Proved of the records after an allocation.**
- `records_after` never refuses what `allocate` returned for the same records.
- Whatever allocation it's given, nobody gets an unacceptable copy that they didn't already hold. It fails if an assignment that it would record is unacceptable.
- The copies, courses and requests are as they were. Each assigned student has their assigned copy, as reserved unless they've collected it, and a stranded student's reservation is as it was. Nobody else has one, and they're in request order.
- Allocated again, those records have the same students served, waiting and stranded.

**Proved of the search.** `allocate` always ends, with an allocation or that one failure. It never panics, unless its search needs over 2^32 nodes. It uses one for each course and each edition, though that count isn't proved. Running out of memory isn't covered, and nor is how long it takes. It still audits each answer as it runs, and that audit is proved to pass.

**Only tested.**
- That it moves the fewest reservations. This is compared with brute force on small desks, and with a slow model on larger ones.
- Which of a course's holders moves, and which of an edition's copies goes out. These are checked on randomly drawn desks.
- That the others get the very same copies as they would if the stranded students and their copies had never been on file.
- That the same input gives the same answer.
- That the records after an allocation, allocated again, give everyone the very same copy, with no moves.
- That `records_after` and the methods of `Desk` and `Counter` always end, and never panic. Their rules above are proved of every call that returns or is refused.
- Which `BadRecord` or `BadEvent` a refusal gets, which student and copy a `NoReplacement` names, and the wording of every message.
- The rest of the command: reading the files and the events, the warnings, the report, the exit codes and what's written in the saved files. That includes leaving out a withdrawn copy's row, and saving the copies unchanged if none was withdrawn.
- That saved files load. Each row is also checked as it's written, and the save fails if one would look like a header or like several rows.
- That a save which fails, or is killed before it has finished, leaves no four files in its folder, apart from what a failing disk can leave. This is simulated with kills, power cuts and disk errors.
- That a run leaves its inputs and other runs' folders alone. This is simulated with a disk error at each call, and with another run saving at each step.
- Speed. 50,000 students take about a second or less, if each course accepts a few editions. A million, in courses that overlap at random, take about a minute and 750 MB. The time also grows with the editions that a course accepts: 50,000 students in one course took 3 seconds with 2,000 editions, and over a minute with 50,000.
- Speed when students are stranded. 50,000 students, of whom about 10,000 hold unacceptable copies after 500 courses changed their lists, take about half a second, and up to 3 seconds if no copy is free. The time grows with those holders times the promised copies: 400,000 students who all had to exchange editions took 47 seconds.
- Speed with events. 50,000 students and 50,000 events, with a save, take about a quarter of a second. An event takes constant time, so the slow cases are the two above.
- Speed with warnings. 50,000 students and 100,000 warnings take under a second.
- Speed with withdrawals. 50,000 students and 20,000 withdrawals, with a save, take under a second. If anyone is stranded, the holders of withdrawn copies add to that slow case: 400,000 students and 170,000 withdrawals then took 36 seconds, and otherwise 3.
