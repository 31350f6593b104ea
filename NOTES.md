# Notes

## Open questions
None.

## Rules that must always hold
1. No seam is welded twice.
2. A seam is run backwards only by reversing its points, so its length is unchanged.
3. No crater lands less than 1 mm from any marked corner of the drawing, unless the seam's other end
   is that near to one too. The distance is rounded to 0.001 mm first, so 0.9996 mm counts as 1.
4. A seam is flagged for a run-off tab exactly when both its ends are that near, so no crater lands
   on a corner without warning.
5. The travel total equals the sum of the gaps between each seam's stop and the next seam's start.
6. Adding or removing a seam leaves the seams before it as they were, and the rest in sequence.
7. A seam has just the points and corner marks of its lines in the drawing.
8. A seam that's in the order is never on offer, and Enter inserts the one that's highlighted.
9. The printed order calls a seam reversed exactly when it lists its points backwards.
10. Typing a seam's full name, in any case, and then just Enter never inserts a different seam.
11. Every printed point is within 0.000001 mm of the drawn one on each axis.
12. However an order was built, changed, saved or reopened, it prints exactly as if its seams had
    been picked in that sequence from an empty order.
13. A saved order reopens with the same seams in the same sequence.
14. A save replaces all of the order file or none of it, even if it fails or the program is killed.
15. The drawing is never changed, and without `--order` no file is written.
16. A one-way seam is never turned round to save travel, however the order was built, changed or
    reopened. It runs as drawn unless that would break rule 3.
17. A `oneway` line applies only to its own seam, and changes none of its points or its length.
18. A one-way seam is never printed backwards without a warning.
19. A save never replaces contents other than those last opened or saved, unless it's a Ctrl-S
    straight after one that was refused for that. README.md gives the limit.
20. A drawing means the same whichever of LF, CR LF and CR each of its lines ends with.

## Other rules
- A drawing is UTF-8 text with at least one seam, and a seam has at least two different points.
- The spaces around `oneway` are those that can go around a point's numbers, such as tabs. A
  no-break space there is a mistake, and so is a comment after it.
- Names can't have control characters. Any run of spaces in one counts as one space, even of
  no-break spaces, but `rib 1` and `rib1` are different names. So are two that differ by an
  invisible character, such as a zero-width space.
- I, ı, İ and i are one letter under other accents too, and however they're encoded.
- A coordinate is between -1,000,000 and 1,000,000 mm, so that no distance overflows.
- Two points are the same place if the distance between them rounds to 0.000 mm.
- Backspace has no undo, and if it's held, it runs on from the letters into the order.
- Each leg of a seam, and each gap, is a straight line that's rounded to 0.001 mm before it's added
  up. So the figures on the screen add up exactly.
- Matching ignores case and accents, so `SS` finds `ß`. Any kind of space separates words that can
  match in any order. A name counts as typed in full even with extra spaces. With nothing typed, the
  seams are in the drawing's order.
- In the ranking, a dash counts as a hyphen, and a run of spaces, hyphens and underscores is one gap
  between words. A typed hyphen or underscore still has to be in the name for it to match, but it
  isn't lit in a name that the typed words begin.
- Moving the insertion point keeps the highlighted match.
- In an order file, a line of any kind of spaces is blank. A byte order mark at its start is
  skipped, unless the first line is a seam's name with the mark.
- A repeated name is reported as it's drawn, and an unknown one as it's written, on every line.
- Only Ctrl-S and Ctrl-D save, and they do even if nothing is `unsaved`. Ctrl-C and signals don't
  ask first.
- The order file has changed if any of its bytes has, even if it names the same seams, or the ones
  being saved. A save that failed after it had replaced the file counts as such a change.
- The second Ctrl-S replaces the file even if it has changed again since the first.
- A save waits while another run is saving the same file. It doesn't rewrite an unchanged file that
  already has just the bytes being saved, so that keeps its modification time.
- The warnings about reversed one-way seams come before the order is printed, even if that fails.
- An order that leaves seams out is still printed, with a warning on standard error, and exit code 0.
- The exit code is 1 if the drawing, the order file, the terminal or the output can't be used, 2
  for a wrong command line, and 130 after Ctrl-C.
