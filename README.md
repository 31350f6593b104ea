# Seam Order Picker
A full-screen tool for choosing the order in which a welding robot lays a part's seams. Type a few
letters of a seam's name and press Enter to append it. The tool runs each seam in the direction that
keeps its crater off a corner, flags a seam with a corner at each end for a run-off tab, and shows
the torch's travel between seams and in total.

    stet build
    tmp/main examples/bracket.seams > order.txt

Type `wf`, Enter, `wb`, Enter, `lug`, Enter and then Ctrl-D, and order.txt has each seam's points in
the order that the torch passes them:

    1. web-front: as drawn, 200.000 mm long
      20 60 0
      220 60 0
    travel 10.000 mm by (0, 10, 0)
    2. web-back: reversed, 200.000 mm long
      220 70 0
      20 70 0
    travel 144.309 mm by (80, -5, 120)
    3. lug: as drawn, 40.000 mm long, needs a run-off tab
      100 65 120
      140 65 120
    Total travel 154.309 mm

## The drawing
    # A comment takes a whole line.
    seam web-front
      20 60 0 corner
      220 60 0

`seam NAME` begins a seam, and each line after it is a point, as `X Y Z` in millimeters, with
`corner` after it if it's a corner. A flat drawing can leave out every Z. A drawing with a mistake
is refused, with the number of the line.

## Keys
| Key | What it does |
|-|-|
| letters | Rank the seams that aren't in the order yet |
| Enter | Append the highlighted seam, which is the best match unless you've moved |
| Up, Down | Highlight another match |
| Backspace | Delete a typed letter, or with none typed, remove the last seam in the order |
| Esc | Clear the letters |
| Page Up, Page Down | Scroll the order |
| Ctrl-D | Finish, and print the order |
| Ctrl-C | Leave without printing it |

## What's proved
- No seam's name is in the order twice, and the order accepts any seam that isn't in it yet.
- Appending a seam, or removing the last one, leaves the seams before it as they were.
- A seam's path is its points as drawn or exactly reversed, and is the same length either way.
- The arc never stops on one of the seam's marked corners while its other end isn't one.
- A seam is flagged for a run-off tab exactly when both its ends are corners, and any seam that
  stops on one of its corners is flagged.
- The travel total is the sum of the distances from each seam's stop to the next seam's start.

## What's only tested
The proofs take the distance between two points as given, so its value is only tested. So are
reading the drawing, ranking and lighting the matches, the keys, and the text that's shown and
printed. Whole sessions are compared with a plain model, and the built program is run on a drawing
of 100,000 seams. A coordinate's range is checked as it's read.

## The code
| File in src/ | What it has |
|-|-|
| geometry.stet | Points, gaps and lengths |
| seam.stet, drawing.stet | A seam as it's drawn, and reading the file |
| weld.stet, order.stet | A seam's direction, and the order with its travel |
| search.stet, picker.stet | Ranking names, and the state of the interface |
| view.stet, report.stet, wording.stet | The screen and its keys, and the printed order |
| main.stet | The command line and the terminal |
