# Edition aware copy allocator

A library, with a small command, that matches students to textbook copies in editions that their courses accept. If a newcomer needs a copy that's reserved for someone more flexible, it moves that reservation, by a chain of moves if it has to.

It serves as many students as possible. Among the ways to do that, it serves the earliest requests, and then moves the fewest reservations.

## The command

    stet build
    tmp/main demo/copies.csv demo/courses.csv demo/requests.csv demo/reservations.csv

Eve can only use the 7th edition, so Ann moves to the 8th and Bo to the 9th:

    Assignments: 5
      ann  C102  calculus-8e  moved
      bo   C103  calculus-9e  moved
      cy   B201  biology-3e   collected
      di   B202  biology-3e   kept
      eve  C101  calculus-7e  new

    Moves: 2
      ann  C101  ->  C102
      bo   C102  ->  C103

    Waiting: 1
      fay  BIO100

Each section is in request order. Apply the moves all together, since one may depend on another. The command changes no files, so record the assignments as reservations before the next run.

The four files are UTF-8 CSV, each with a header row:

| File | Columns | A row for each |
|-|-|-|
| copies | `barcode`, `edition` | copy that the desk owns |
| courses | `course`, `edition` | edition that a course accepts |
| requests | `student`, `course` | student, earliest first, including those who have a reservation |
| reservations | `student`, `barcode`, `status` | promised copy, whose status is `reserved` or `collected` |

An edition's name has to tell books apart too, so use an ISBN or a name like `calculus-8e`. Spell it exactly the same way in both files, or its copies go unused. The command warns on standard error of names that differ only in hyphens, spaces or the case of A to Z. Other misspellings go unnoticed.

If a course drops an edition, the students who hold it are given acceptable copies where that's possible, in request order and ahead of newcomers. Anyone else who holds it is *stranded*, as is anyone who has collected it. They keep their own copy, for the desk to settle with them, and everyone else is served as if they and their copies weren't on file. The report then has one more section, and they're in no other:

    Stranded: 1
      gil  C100  calculus-6e  collected

It exits with 0 even if students are waiting, with 1 if anyone is stranded, with 2 for bad input, and with 3 if its output was lost.

## The library

The package is in allocator/. Add it to your project with `stet add PATH/TO/allocator campus/allocator`.

```stet
import campus/allocator { Desk }

fn main() {
  var desk = Desk.new()
  desk.add_copy("C1", "calculus-8e")
  desk.add_copy("C2", "calculus-9e")
  desk.accept_edition("MATH110", "calculus-8e")
  desk.accept_edition("MATH120", "calculus-8e")
  desk.accept_edition("MATH120", "calculus-9e")
  desk.add_request("ann", "MATH120")
  desk.add_request("bo", "MATH110")
  desk.add_reservation("ann", "C1", :reserved)

  allocation = allocator.allocate(desk)
  for student, barcode in allocation.assignments { Console.print("{student} gets {barcode}") }
  for student, move in allocation.moves { Console.print("{student} gives up {move.from}") }
  for student in allocation.waiting { Console.print("{student} waits") }
  for student in allocation.stranded { Console.print("{student} is stranded") }
}
```

The `add_` methods fail with a `BadRecord` for a duplicate or an unknown name. `allocate` doesn't fail, so look at `stranded`: those students still hold their copies, but aren't in `assignments`.

## How sure it is

The proofs cover the library, from the calls that fill a `Desk` to the answer that `allocate` returns. They don't cover the command.

**Proved of a `Desk`.**
- It starts empty. Each copy, edition, request and reservation is stored as given, after the earlier ones, which stay as they were. Accepting an edition again changes nothing.
- A record is refused only if it repeats a barcode or a student, names something unknown, or promises a copy that's already promised. Such a record is always refused, and changes nothing.

**Proved of every allocation,** on the records without the stranded students and their copies. All other records stay as they were, in their order.
- Everyone who was promised a book has one, and a collected copy stays with its student.
- Each copy that's assigned is the desk's, is in an edition that the student's course accepts, and goes to only one student.
- No other arrangement that keeps those rules serves more students.
- A waiting student could only be served by leaving out someone who now has a book, and who was promised one or asked earlier.
- The moves are exactly the reservations whose copy changed, and those waiting are exactly the students who asked and got none.
- The assignments, the moves and those waiting are each in request order, with nobody listed twice.

**Proved of who is stranded.**
- Each holder is either assigned an acceptable copy or listed as stranded, never both. The list is in request order, with nobody on it twice.
- A stranded student holds a copy that their course doesn't accept, and that copy is assigned to nobody.
- No arrangement gives a stranded student an acceptable copy, while the earlier holders who aren't stranded have one too, every other holder has one or their own, and collected copies stay put.
- Nobody is stranded exactly when some arrangement gives every holder an acceptable copy and leaves collected copies where they are.

**Proved of the search.** `allocate` always ends with an allocation. It never panics, unless its search needs over 2^32 nodes. It uses one for each course and each edition, though that count isn't proved. Running out of memory isn't covered, and nor is how long it takes. It still audits each answer as it runs, and that audit is proved to pass.

**Only tested.**
- That it moves the fewest reservations. This is compared with brute force on small desks, and with a slow model on larger ones.
- Which of a course's holders moves, and which of an edition's copies goes out. These are checked on randomly drawn desks.
- That the others get the very same copies as they would if the stranded students and their copies had never been on file.
- That the same input gives the same answer.
- Which `BadRecord` a refused record gets, and the wording of every message.
- All of the command: reading the files, the warnings, printing the report and the exit codes.
- Speed. 50,000 students take about a second or less, if each course accepts a few editions. A million, in courses that overlap at random, take about a minute and 750 MB. The time also grows with the editions that a course accepts: 50,000 students in one course took 3 seconds with 2,000 editions, and over a minute with 50,000.
- Speed when students are stranded. 50,000 students, of whom about 10,000 hold unacceptable copies after 500 courses changed their lists, take about half a second, and up to 3 seconds if no copy is free. The time grows with those holders times the promised copies: 400,000 students who all had to exchange editions took 47 seconds.
