# Notes

## Rules that must always hold
1. No seam is welded twice, and one that's in the order is never on offer.
2. Enter inserts the seam that's highlighted. Typing a seam's full name, in any case, and then just
   Enter never inserts a different one.
3. A seam has just the points, corner marks and `oneway` of its own lines in the drawing, whichever
   of LF, CR LF and CR each line ends with.
4. A seam is run backwards only by reversing its points, so its length is unchanged.
5. No crater lands less than 1 mm from any marked corner of the drawing, unless the seam's other end
   is that near to one too. Then, and only then, the seam is flagged for a run-off tab. The distance
   is rounded to 0.001 mm first, so 0.9996 mm counts as 1.
6. A one-way seam runs as drawn unless that would break rule 5, and is never printed backwards
   without a warning.
7. The travel total equals the sum of the gaps between each seam's stop and the next seam's start.
8. Adding or removing a seam leaves the seams before it as they were, and the rest in sequence.
9. A saved order reopens with the same seams in the same sequence. However an order was built,
   changed or reopened, it prints exactly as if it had been picked in sequence from an empty one.
10. The printed order calls a seam reversed exactly when it lists its points backwards, and every
    printed point is within 0.000001 mm of the drawn one on each axis.
11. A save replaces all of the order file or none of it, even if it fails or the program is killed.
12. A save never replaces contents other than those last opened or saved, unless it's a Ctrl-S
    straight after one that was refused for that. README.md gives the limit.
13. The drawing is never changed, and without `--order` no file is written.

## Other rules
**The drawing**
- It's UTF-8 text with at least one seam. A seam has at least two different points, and two are the
  same if the distance between them rounds to 0.000 mm.
- A coordinate is between -1,000,000 and 1,000,000 mm, so that no distance overflows.
- The spaces around `oneway` are those that can go around a point's numbers, such as tabs. A
  no-break space there is a mistake, and so is a comment after it.
- Each gap is rounded to 0.001 mm before it's added up, so the figures on the screen add up exactly.

**Names and matching**
- Names can't have control characters. Any run of spaces in one counts as one space, even of
  no-break spaces, but `rib 1` and `rib1` are different names. So are two that differ by an
  invisible character, such as a zero-width space.
- I, ı, İ and i are one letter under other accents too, and however they're encoded. `SS` finds `ß`.
- Any kind of space separates typed words, which can match in any order. A name counts as typed in
  full even with extra spaces. With nothing typed, the seams are in the drawing's order.
- In the ranking, a dash counts as a hyphen, and a run of spaces, hyphens and underscores is one gap
  between words. A typed hyphen or underscore still has to be in the name for it to match, but it
  isn't lit in a name that the typed words begin.

**Keys**
- Backspace has no undo, and if it's held, it runs on from the letters into the order.
- Moving the insertion point keeps the highlighted match.

**The order file and the printed order**
- In an order file, a line of any kind of spaces is blank. A byte order mark at its start is
  skipped, unless the first line is a seam's name with the mark.
- A repeated name is reported as it's drawn, and an unknown one as it's written, on every line.
- Only Ctrl-S and Ctrl-D save, and they do even if nothing is `unsaved`. Ctrl-C and signals don't
  ask first. A save waits while another run is saving the same file.
- The order file has changed if any of its bytes has, even if it names the same seams, or the ones
  being saved. A save that failed after it had replaced the file counts as such a change.
- The second Ctrl-S replaces the file even if it has changed again since the first.
- The warnings about reversed one-way seams come before the order is printed, even if that fails.
