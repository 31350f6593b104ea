# Seam Order Picker
A full-screen tool for choosing the order in which a welding robot lays a part's seams.

    stet build
    tmp/main examples/bracket.seams > order.txt

## The drawing
    # A comment takes a whole line.
    seam web-front
      20 60 0 corner
      220 60 0

`seam NAME` begins a seam, and each line after it is a point, as `X Y Z` in millimeters, with
`corner` after it if it's a corner. A flat drawing can leave out every Z. A drawing with a mistake
is refused, with the number of the line.

## Keys
| Key | What it does |
|-|-|
| letters | Rank the seams that aren't in the order yet |
| Enter | Append the highlighted seam, which is the best match unless you've moved |
| Up, Down | Highlight another match |
| Backspace | Delete a typed letter, or with none typed, remove the last seam in the order |
| Esc | Clear the letters |
| Page Up, Page Down | Scroll the order |
| Ctrl-D | Finish, and print the order |
| Ctrl-C | Leave without printing it |
