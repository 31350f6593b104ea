# Seam Order Picker
A full-screen tool for choosing the order in which a welding robot lays a part's seams. Type a few
letters of a seam's name and press Enter to append it. The tool runs each seam in the direction that
keeps its crater off a corner, flags a seam with a corner at each end for a run-off tab, and shows
the torch's travel between seams and in total. An order can be saved, reopened and changed anywhere.

    stet build
    tmp/main examples/bracket.seams > order.txt

Type `wf`, Enter, `wb`, Enter, `lug`, Enter and then Ctrl-D, and order.txt has each seam's points in
the order that the torch passes them:

    1. web-front: as drawn, 200.000 mm long
      20 60 0
      220 60 0
    travel 10.000 mm by (0, 10, 0)
    2. web-back: reversed, 200.000 mm long
      220 70 0
      20 70 0
    travel 144.309 mm by (80, -5, 120)
    3. lug: as drawn, 40.000 mm long, needs a run-off tab
      100 65 120
      140 65 120
    Total travel 154.309 mm

Each coordinate is a plain decimal, rounded to the nearest 0.000001 mm, with no exponent or trailing
zeros, and never `-0`. Lengths, gaps and corners are worked out from the points as drawn.

## The drawing
    # A comment takes a whole line.
    seam web-front
      20 60 0 corner
      220 60 0

`seam NAME` begins a seam, and its points follow, one on each line, as `X Y Z` in millimeters, with
`corner` after any that's a corner. A flat drawing can leave out every Z. A drawing with a mistake
is refused, with the number of the line. A line ends with LF, CR LF or a CR by itself.

A seam that has to be welded in one direction has a line with just the word `oneway`:

    seam riser
      oneway
      100 5 0
      100 5 200

It runs as drawn wherever it is in the order, and is never turned round to save travel. The line is
in lower case, and can come anywhere among the seam's lines, once or more. The screen says
`as drawn, one-way`, and the printed order just `as drawn`.

**Corners come first.** If a one-way seam's last point is a corner and its first isn't, it's still
reversed to keep its crater off the corner, and the screen says `reversed, one-way`. The order on
the screen has `against its one-way direction` under it, its printed line ends with those words, and
standard error has a line that names it. The exit code is still 0. With a corner at each end, it
runs as drawn and needs a run-off tab.

All the rest of a `seam` line is the name, so `weld #3` and `top corner` are names, and that line
can't have a comment or a point on it.

Two names have to differ by more than case and spacing. I, ı, İ and i count as one letter wherever
names are compared or matched, so two names can't differ only in those letters. A name is always
shown, printed and saved as it's drawn.

A corner belongs to the part, whichever seam marks it. A seam's end counts as a corner when it's
less than 1.000 mm from any mark in the drawing, with the distance rounded to 0.001 mm. The mark can
be at a seam's end or in its middle, and that seam needn't be in the order. Corners aren't guessed
from angles, and no point is moved.

## Saving and revising an order
    tmp/main examples/bracket.seams --order bracket.order > order.txt

This starts with the order in bracket.order, or an empty one if that's missing. Pick the three seams
above and press Ctrl-S, and the file has a name on each line:

    web-front
    web-back
    lug

The screen says `unsaved` while the sequence differs from the one last opened or saved. Ctrl-D saves
too, and then prints. If that save fails, it still prints, says why, and exits with 1. Ctrl-C and
signals leave the file as it was last saved. A save replaces all of the file or none of it.

If the file's contents aren't those last opened or saved, or it was missing and has since appeared,
a save fails, leaves it alone and says that the file has changed. After Ctrl-S, another Ctrl-S
replaces the file if it's the very next key. A deleted file is written again. A change that's made
in the instant of saving may go unseen, and be lost.

To replace seam 2, run the same command again. Press Left, and `> next seam goes here` appears after
web-back. Press Backspace to remove web-back, type `boss`, and press Enter and Ctrl-D. The later
seams keep their sequence, and their numbers, directions and travel are worked out again.

The file has only names, so directions, tabs and travel always come from today's drawing, and any
new seams are on offer. You can edit it by hand, as UTF-8 with the same line endings as a drawing.
Each name is in full, apart from case and spacing. Blank lines are skipped, and there are no
comments. If a name is unknown or repeated, the screen doesn't open, and every bad line is listed:

    seam-order: bracket.order: line 2: the drawing has no seam named rib 7

## Keys
| Key | What it does |
|-|-|
| letters | Rank the seams that aren't in the order yet |
| Enter | Insert the highlighted seam, which is the best match unless you've moved |
| Up, Down | Highlight another match |
| Backspace | Delete a letter, or with none typed, remove the seam before the insertion point |
| Left, Right | Move in the letters, or with none typed, move the insertion point by one seam |
| Home, End | The same, to the start or the end |
| Esc | Clear the letters |
| Page Up, Page Down | Scroll the order |
| Ctrl-S | Save the order to the `--order` file |
| Ctrl-D | Finish: save the order if there's a file, and print it |
| Ctrl-C | Leave without saving or printing it |

If you type the full name of a seam that's already in the order, apart from case and spacing,
nothing is on offer, and the screen gives that seam's number. Enter does nothing and the letters
stay, so you can type on from `rib 1` to `rib 10`.

## Which match comes first
A name matches if it has the letters of each typed word in order, apart from case and accents. The
matches are ranked like this:

1. The name that's typed in full, and then any that differ from it only in accents.
2. Names in which each typed word begins the word in the same place, apart from case and accents.
   Here a space, hyphen or underscore ends a word. So `rib 1 r` puts `rib 1 right` ahead of
   `rib 1 left`, and lights its `rib`, `1` and `r`. Of two such names, going from the left, the
   first to have a typed word whole where the other doesn't comes ahead. So `rib 1` puts
   `rib 1 bottom` ahead of `rib 10 top`.
3. The rest.

Beyond this rule the ranking is a guess, so read the `Next:` line before you press Enter.

## What's proved
**The drawing**
- If a drawing is accepted, its seams are those of the text, in the same order. Each has the name on
  its `seam` line, and just the points and corner marks on the lines below that. It's one-way
  exactly when one of those lines is `oneway`.
- No two of its seams have the same name.

**The order**
- No seam is in the order twice, and every seam in it is one of the drawing's.
- The seams on offer are those that the search finds and that aren't in the order. But if you type
  the full name of one that's in the order, nothing is on offer.
- The number of seams left is the number that aren't in the order.
- If you type a seam's full name and don't move the selection, Enter never inserts another seam.
- Enter puts the selected match at the insertion point, if there's any match. Backspace with nothing
  typed removes the seam before that point, if there's one. Both leave the earlier seams as they
  were and the later ones in sequence, and no other key changes the order.
- Two orders of one drawing that have the same seams in the same sequence are the same in every way,
  however they were built, changed or opened. So they print the same.

**The order file**
- Its text is accepted exactly when each line is blank, or names a seam that no earlier line does.
  The order then has just those seams, in that sequence.
- An order is saved as its names as drawn, each followed by LF. With the same drawing, that text
  reopens as the same seams in the same sequence.
- No file is written except by a save, which uses the library's all-or-nothing writes.
- Unless it's told to replace a change, or takes the file for a device such as /dev/null, a save
  only replaces the contents that it remembers, or a missing file. It then remembers what it wrote.
  Ctrl-D never tells it to replace a change, and Ctrl-S does only while the screen offers that.
- Ctrl-S saves if there's an order file, and no other key saves while the screen is open.
- An order counts as unsaved exactly when its sequence of names differs from the one last opened or
  saved. A save that fails doesn't count.

**Directions**
- An end counts as a corner exactly when its rounded distance from some mark of the drawing, on any
  seam, is less than 1.000 mm.
- A seam's path is its points as drawn or exactly reversed, and is the same length either way.
- The arc never stops on a corner while the seam's other end isn't one.
- A seam is flagged for a run-off tab exactly when both its ends are corners, and any seam that
  stops on a corner is flagged.
- A one-way seam is reversed exactly when its last point is a corner and its first isn't. So it's
  never turned round to save travel, however the order was built, changed or opened.
- If the corners leave a choice, any other seam starts at the end that's nearer to the stop of the
  seam before it. On a tie, and for the first seam, it runs as drawn.

**Distances**
- A distance is the straight line between two points, worked out in floats and rounded to 0.001 mm.
  A move of 0.001 mm or more along any axis never counts as 0.
- A gap's offset is the next seam's start minus the last one's stop.
- The travel total is the sum of the distances from each seam's stop to the next seam's start.

**The printed order**
- It has each seam of the order once, in turn, with the gap before it, and ends with the total.
- It says `reversed` exactly when the points below are the drawn ones backwards, and asks for a
  run-off tab exactly when the first and last of them are both corners.
- It says `against its one-way direction` exactly when a one-way seam's points are backwards.
- Ctrl-D is the only key that asks to finish. If the program finishes with exit code 0, all of the
  order was printed, and it was saved if there's a file. The print came with as many warnings as
  there are reversed one-way seams, and one more if the order leaves seams out. What they say, and
  which seams they name, is only tested.

These are about what the program does when it doesn't crash or hang, and they take Stet's libraries
as given.

## What's only tested
- **That Ctrl-C and signals neither save nor print the order.**
- **Which drawings are accepted,** and the line number of a mistake.
- **Where a line ends.** The rules above rely on this for a file with any CR in it. Drawings and
  order files with a random ending on each line are checked to mean the same as with LF.
- **That names count as the same apart from case and spacing,** in a drawing, in an order file and
  when they're typed. The rules above rely on this for any name that isn't written exactly as drawn.
  Every letter is tried in each of its cases, and I, ı, İ and i in random names.
- **An order file's bad lines,** with their numbers and messages, which lines count as blank, and
  when a byte order mark is skipped.
- **That a save is all or nothing.** It's tried with simulated kills, power cuts and failing disks,
  and with two programs saving at once.
- **When a save is refused as changed:** that the contents remembered at first are those that were
  opened, what counts as a device, that an unchanged or deleted file is saved, and that the offer to
  replace the file lasts for just the next key. Random sessions, in which someone else changes the
  file, are compared with a plain model.
- **Which names match, their ranking and their lit letters,** beyond a full name coming first. These
  are compared with a plain model on random names, which takes ties and the rest from the matching
  library's scores. Every letter is tried in each of its cases, and so is every kind of space.
- **The screen,** including that the highlighted row is the selected match, what it says of one-way
  seams, and how typing, the arrows, Home, End and Esc work. It's compared with a plain model after
  every key of random sessions, on drawings of six seams. Other random sessions check that the
  insertion point is in view. Paging, `unsaved` and the messages at Ctrl-S have fixed examples.
- **How a printed point or gap is written,** such as its digits and the order of X, Y and Z. Random
  points of every size are checked to be plain decimals, and the nearest to the drawn ones.
- **How the parts are joined:** that the files you name are the ones read and saved, that keys reach
  the program, that the order on the screen is the one that's saved and printed, and the exit codes
  for failures, Ctrl-C and signals.
- **Size and speed.** The built program is run on drawings of 100,000 seams with a mark on each. It
  has to open one in under a second of processor time, and answer Enter in under a tenth. An order
  of 5,000 marked seams has to open in under a second, and change at its start in under 0.05 s.

## What's checked as it runs
A coordinate's range is checked as it's read, and a seam has to have two different points. The
limits in package.stet let the program read only the drawing and the `--order` file, and write only
the latter.

## The code
| File in src/ | What it has |
|-|-|
| geometry.stet | Points, gaps and lengths |
| seam.stet, drawing.stet | A seam as it's drawn, and reading the file |
| line_endings.stet | The three ways that a line can end |
| corners.stet | The part's corners, and how near to one is too near |
| sketch.stet | What a drawing's lines mean, for the proof about reading it |
| weld.stet, order.stet | A seam's direction, and the order with its travel |
| name_list.stet, order_file.stet | An order as a list of names, and saving it |
| search.stet, picker.stet | Ranking names, and the state of the interface |
| view.stet, report.stet, wording.stet | The screen and its keys, and the printed order |
| main.stet | The command line and the terminal |
