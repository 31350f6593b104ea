# Seam Order Picker
This is a full-screen terminal program for choosing the order in which a welding robot lays a part's
seams. You give it a drawing, which is a text file of named seams, and pick the seams one at a time
by typing a few letters of each name. It chooses each seam's direction, adds up the torch's travel
between seams, and prints the finished order. An order can also be saved and changed later.

A *crater* is the hollow that's left where the arc stops. It's a weak spot, so the program keeps it
off the part's corners. If a seam has a corner at each end, the program says that it needs a
*run-off tab*, which is a scrap of metal that lets the arc stop beyond the part.

## Making an order
Run these in a terminal, from this folder:

    stet build
    tmp/main examples/bracket.seams > order.txt

Type `wf`, Enter, `wb`, Enter, `lug`, Enter and then Ctrl-D. That picks only half of the bracket's
seams, so there's a warning on standard error:

    seam-order: the order leaves out 3 of 6 seams

The file order.txt now has each seam's points in the order that the torch passes them:

    1. web-front: as drawn, 200.000 mm long
      20 60 0
      220 60 0
    travel 10.000 mm by (0, 10, 0)
    2. web-back: reversed, 200.000 mm long
      220 70 0
      20 70 0
    travel 144.309 mm by (80, -5, 120)
    3. lug: as drawn, 40.000 mm long, needs a run-off tab
      100 65 120
      140 65 120
    Total travel 154.309 mm

A `travel` line gives the straight move from one seam's stop to the next one's start. Each
coordinate is a plain decimal, rounded to the nearest 0.000001 mm, with no exponent or trailing
zeros, and never `-0`. Lengths, gaps and corners are worked out from the points as drawn.

Each leg between two points is rounded to 0.001 mm before it's added, so the errors of many tiny
legs can add up: a ring of 62.832 mm that's drawn with 3,600 legs is printed as 61.200 mm long.

| Exit code | What it means |
|-|-|
| 0 | The order was printed, and saved if there's an order file. There may have been warnings. |
| 1 | The drawing, the order file, the terminal or the output couldn't be used. |
| 2 | The command line was wrong. |
| 130 | You left with Ctrl-C. |

## The drawing
    # A comment takes a whole line.
    seam web-front
      20 60 0 corner
      220 60 0

`seam NAME` begins a seam, and its points follow, one on each line, as `X Y Z` in millimeters, with
`corner` after any that's a corner. A flat drawing can leave out every Z. A drawing with a mistake
is refused, with the number of the line. A line ends with LF, CR LF or a CR by itself.

All the rest of a `seam` line is the name, so `weld #3` and `top corner` are names, and that line
can't have a comment or a point on it.

Two names have to differ by more than case and spacing. I, ı, İ and i count as one letter wherever
names are compared or matched, so two names can't differ only in those letters. A name is always
shown, printed and saved as it's drawn.

A seam that has to be welded in one direction has a line with just the word `oneway`. The line is in
lower case, and can come anywhere among the seam's lines, once or more.

    seam riser
      oneway
      100 5 0
      100 5 200

## Which way a seam runs
The first of these that applies decides:

1. If just one of the seam's ends is a corner, the arc starts there.
2. A one-way seam runs as drawn, so it's never turned round to save travel.
3. Any other seam starts at the end that's nearer to where the seam before it stops. On a tie, and
   for the first seam, it runs as drawn.

A corner belongs to the part, whichever seam marks it. A seam's end counts as a corner when it's
less than 1.000 mm from any mark in the drawing, with the distance rounded to 0.001 mm. The mark can
be at a seam's end or in its middle, and that seam needn't be in the order. Corners aren't guessed
from angles, and no point is moved.

For a one-way seam, the screen says `as drawn, one-way`, and the printed order just `as drawn`. But
corners come first, so if its last point is a corner and its first isn't, the screen says
`reversed, one-way`. The order on the screen then has `against its one-way direction` under it, its
printed line ends with those words, and standard error has a line that names it.

## Saving and revising an order
    tmp/main examples/bracket.seams --order bracket.order > order.txt

This starts with the order in bracket.order, or an empty one if that's missing. Pick the three seams
above and press Ctrl-S, and the file has a name on each line:

    web-front
    web-back
    lug

The screen says `unsaved` while the sequence differs from the one last opened or saved. Ctrl-D saves
too, and then prints. If that save fails, it still prints, says why, and exits with 1. Ctrl-C and
signals leave the file as it was last saved. A save replaces all of the file or none of it.

Don't print into the order file, as in `--order job > job`: the shell empties the saved order before
it's opened, and even with `>>` the printed order is lost, though the exit code is 0.

If the file's contents aren't those last opened or saved, or it was missing and has since appeared,
a save fails, leaves it alone and says that the file has changed. After Ctrl-S, another Ctrl-S
replaces the file if it's the very next key. A deleted file is written again. A change that's made
in the instant of saving may go unseen, and be lost. A device such as /dev/null isn't compared.

To replace seam 2, leave and run the same command again. Press Left, and `> next seam goes here`
appears after web-back. Press Backspace to remove web-back, type `boss`, and press Enter and Ctrl-D.
The later seams keep their sequence, and their numbers, directions and travel are worked out again.

The file has only names, so directions, tabs and travel always come from today's drawing, and any
new seams are on offer. You can edit it by hand, as UTF-8 with the same line endings as a drawing.
Each name is in full, apart from case and spacing. Blank lines are skipped, and there are no
comments. A save ends each line with LF. If a name is unknown or repeated, the screen doesn't open,
and every bad line is listed:

    seam-order: bracket.order: line 2: the drawing has no seam named rib 7

## Keys
| Key | What it does |
|-|-|
| letters | Rank the seams that aren't in the order yet |
| Enter | Insert the highlighted seam, which is the best match unless you've moved |
| Up, Down | Highlight another match |
| Backspace | Delete a letter, or with none typed, remove the seam before the insertion point |
| Left, Right | Move in the letters, or with none typed, move the insertion point by one seam |
| Home, End | The same, to the start or the end |
| Esc | Clear the letters |
| Page Up, Page Down | Scroll the order |
| Ctrl-S | Save the order to the `--order` file |
| Ctrl-D | Finish: save the order if there's a file, and print it |
| Ctrl-C | Leave without saving or printing it |

If you type the full name of a seam that's already in the order, apart from case and spacing,
nothing is on offer, and the screen gives that seam's number. Enter does nothing and the letters
stay, so you can type on from `rib 1` to `rib 10`.

## Which match comes first
A name matches if it has the letters of each typed word in order, apart from case and accents. The
matches are ranked like this:

1. The name that's typed in full, and then any that differ from it only in accents.
2. Names in which each typed word begins the word in the same place, apart from case and accents.
   Here a space, hyphen or underscore ends a word. So `rib 1 r` puts `rib 1 right` ahead of
   `rib 1 left`, and lights its `rib`, `1` and `r`. Of two such names, going from the left, the
   first to have a typed word whole where the other doesn't comes ahead. So `rib 1` puts
   `rib 1 bottom` ahead of `rib 10 top`.
3. The rest.

Beyond this rule the ranking is a guess, so read the `Next:` line before you press Enter.

## What's proved
These hold whenever the program doesn't crash or hang, and they take Stet's libraries as given.

- **The drawing.** If it's accepted, each seam has just the name, points, marks and `oneway` of its
  own lines, and no two seams have the same name.
- **The order.** It has only the drawing's seams, and none twice. Only Enter and Backspace change
  it, by one seam at the insertion point. The same seams in the same sequence always make the same
  order, however it was built or opened.
- **Picking.** A seam that's in the order is never on offer. Enter inserts the selected match, and
  if you type a seam's full name and don't move the selection, it never inserts another seam.
- **Directions.** Every seam follows the three rules for which way it runs, and is the same length
  either way. A crater is only on a corner if both ends are corners, and exactly those seams are
  flagged for a run-off tab.
- **Travel.** The total is the sum of the straight lines from each seam's stop to the next one's
  start, each worked out in floats and rounded to 0.001 mm.
- **The printed order.** It has each seam of the order once, in turn, and then the total. It says
  `reversed` exactly when a seam's points are backwards, and has a warning exactly when that seam is
  also one-way. If Ctrl-D gives exit code 0, all of it was printed, and the order was saved if
  there's a file.
- **The order file.** Its text is accepted exactly when each line is blank or names a seam that no
  earlier line does. With the same drawing, a saved order reopens as the same seams in the same
  sequence.
- **Saving.** No file is written except by a save. Unless it's told to replace a change, or takes
  the file for a device, a save only replaces the bytes last opened or saved, or a missing file.
  Ctrl-D never tells it to, and Ctrl-S does only after a save was refused because of a change.

## What's only tested
- **Reading files** is tested for which drawings are accepted, the messages and line numbers of
  mistakes, blank lines, byte order marks and where a line ends. The proofs rely on the last of
  these for any file that has a CR.
- **Names** are tested to count as the same apart from case and spacing. The proofs rely on this for
  any name that isn't written exactly as drawn.
- **Matching, ranking and the lit letters,** beyond a full name coming first, are compared with a
  plain model on random names. The model takes ties and the rest from the matching library's scores.
- **The screen and the other keys,** including that the highlighted row is the selected match, are
  compared with a plain model in random sessions of six seams. Paging, `unsaved` and the messages at
  Ctrl-S have fixed examples.
- **A save is all or nothing** through simulated kills, power cuts and failing disks, and with two
  programs saving at once. Tests also cover what counts as a device, that an unchanged or deleted
  file is saved, and that the offer to replace a changed one lasts for just the next key.
- **The output** is tested for how a point or a gap is written, and for what the warnings on
  standard error say and which seams they name.
- **The whole program** is tested to read and save the files that you name, to save and print the
  order that's on the screen, to do neither after Ctrl-C or a signal, and to give the exit codes.
- **Speed** is tested on the built program. With 100,000 seams and a mark on each, it has to open in
  under a second of processor time, and answer Enter in under a tenth. An order of 5,000 marked
  seams has to open in under a second, and change at its start in under 0.05 s.

To check all of this, run `stet prove --thorough` and `stet test --thorough --scripts`.

## What's checked as it runs
A coordinate's range is checked as it's read, and a seam has to have two different points. The
limits in package.stet let the program read only the drawing and the `--order` file, and write only
the latter.

## The code
| File in src/ | What it has |
|-|-|
| geometry.stet | Points, gaps and lengths |
| seam.stet, drawing.stet | A seam as it's drawn, and reading the file |
| names.stet | When two names count as the same, and the other rules for names |
| line_endings.stet | The three ways that a line can end |
| corners.stet | The part's corners, and how near to one is too near |
| sketch.stet | What a drawing's lines mean, for the proof about reading it |
| weld.stet, order.stet | A seam's direction, and the order with its travel |
| name_list.stet, order_file.stet | An order as a list of names, and opening and saving its file |
| search.stet, picker.stet | Ranking names, and the state of the interface |
| view.stet, report.stet, wording.stet | The screen and its keys, and the printed order |
| main.stet | The command line and the terminal |
| fixtures.tests, keys.tests | The seams and the keys that the tests share |
| screen.tests, machine.tests | Running the view, or the whole program, in a test |
| model.tests, spelling.tests | The plain models, which share no code with what they check |

The scripts in test/ run the built program on a real terminal.
