# Reviews

## 2027-01-07, of efa7505
One small bug, with Turkish names. No wrong direction, tab or total was found, and no panic.

### What was tried
All of it was on the built program, in a terminal.
- 1,200 random sessions that open, change and save an order, against a separate model of the printed
  order and the saved file. They had one-way seams, ties, ends about 1 mm from a mark, coordinates
  at the limit, names in many scripts, and terminals from tiny to 250 by 70. All agreed.
- Drawings with a byte order mark, CR LF, lone CRs, other encodings, `nan`, misplaced `oneway` lines,
  and seams named `oneway`, `seam`, `corner` and `#3`.
- Order files that are linked, replaced or deleted while open, repeated, a pipe, a folder, the
  drawing itself or a printed order. Also a missing folder, a full output and signals.
- Pastes, the mouse, Tab, editing keys, keys after Ctrl-D and Ctrl-C, paging, and whether the
  insertion point stays in view among long names.
- 100,000 seams, and a seam of a million points.

### Bugs
**1. A used Turkish name, typed again in its other case, inserts a different seam.** The drawing is:

    seam DİKİŞ 1
      0 0
      100 0
    seam DİKİŞ 10
      0 10
      100 10

Type `dikiş 1` and Enter, twice, and press Ctrl-D.
- Right: the order has just `DİKİŞ 1`. README.md says that nothing is on offer when a used seam's
  full name is typed, apart from case and spacing, and `dikiş` is the lower case of `DİKİŞ`. See
  also rule 10 in NOTES.md.
- Seen: the first Enter inserts `DİKİŞ 1`, and the second `DİKİŞ 10`. Both are printed, with no
  warning. `IŞIK 1` and `IŞIK 10` do the same with `ışık 1`.
- Also, an order file with the line `dikiş 1` is refused, as naming no seam, and a drawing that has
  both `dikiş 1` and `DİKİŞ 1` is accepted.

### For the owner to decide
These aren't counted as bugs, but each was seen, and could hurt. The likeliest to do so are first.

1. **A one-way seam can be printed backwards with no warning.** This is the open question in
   NOTES.md, and the seam needn't have a mark of its own. Take the ticket's `riser`, and a seam `top`
   that's `0 5 200`, `100 5 200 corner`. The riser is welded downward. The screen says
   `reversed, one-way`, in the same style as any direction, but the printed order says just
   `reversed`, standard error is empty, and the exit code is 0. Any upward seam that starts on a
   straight run and ends at a marked corner does this.
2. **A save overwrites newer work, even if nothing was changed.** Open an order file that has `a`,
   replace it from elsewhere with `c`, `b`, `a`, and press Ctrl-D. The file is `a` again, and
   nothing says so. NOTES.md has this rule.
3. **A `oneway` can be lost without a word.** `seam b oneway` is a seam named `b oneway`, and is
   turned round to save travel. So is a seam whose `oneway` follows a comment that ends in a lone
   CR. Both follow the written rules.
4. **Printing into the order file loses the printed order.** With `--order job > job`, or `>> job`,
   Ctrl-D exits with 0, and `job` has only the names. With `>`, the shell has also emptied the saved
   order before it's opened.
5. **A drawing that's cut short can be accepted.** If its last line, `100 20`, is cut to `100 2`,
   that's the point that's printed. Nothing says that the line has no end.
6. **A used name that's typed nearly in full offers another seam.** With `côté 1` and `côté 10`,
   `cote 1` and Enter, twice, inserts both. So does `rib1` with `rib 1` and `rib 10`.
7. **Opening an order slows with many marks.** With every seam in the order, 5,000 seams took 0.3 s
   with 4 marks each, and 2 s with 20. With 4 marks each, 20,000 seams took 5 s, and 100,000 took
   2 minutes. The ticket on saving asked for under a second with 5,000 marked seams.
8. **End doesn't scroll back after paging** if the insertion point is already at the end, and nor
   does Home at the start. A Backspace then removes a seam that isn't in view.

The owner has already settled a held Backspace, Ctrl-C not asking, invisible characters in names,
and 0.9996 mm counting as 1, so those aren't listed.

## 2027-01-07, a second review, of c1f8486
One bug, in which match comes first. No save was torn, and there was no panic. The code is the same
as in the review above, so its bug and its cases still stand.

### What was tried
All of it was on the built program, in a terminal, where the first review didn't look.
- 160 saves, by Ctrl-S and Ctrl-D, with a disk error, a kill or a signal at one of their system
  calls, and 60 rounds of two programs saving one file until they were stopped. The file was always
  all of an old order or all of a new one. Also a disk that takes 7 s to sync.
- Ranking when a name is typed only in part, names with `!`, `^`, `$` and `|`, and Greek, Korean,
  Japanese and invisible characters.
- Keys typed before the screen opens, other terminals' codes for keys, Ctrl-Z and `fg`, resizing, a
  closed terminal, and `NO_COLOR`.
- Closed or piped standard streams, a reader that stalls or leaves, and order files that are hard
  linked or have a name of 255 bytes.
- Slips in editing a drawing, finely drawn curves, 100,000 accented names, 100,000 bad lines in an
  order file, a paste of 5,000 lines, and 5,000 seams picked by name.

### Bugs
**1. Typing the start of one seam's name inserts another.** The drawing is:

    seam rib 1 left
      0 0
      100 0
    seam rib 1 right
      0 10
      100 10

Type `rib 1 r`, and press Enter and Ctrl-D.
- Right: the order has `rib 1 right`. SPEC.md says that Enter appends the best match. What's typed
  is exactly how that name begins, and `rib 1 left` doesn't even have a second `r`.
- Seen: `rib 1 left` is first, and is inserted and printed. `rib 1 ri` does the same, whichever seam
  is drawn first. The last typed letter isn't lit in `right`, and only `rib 1 rig` finds it. The
  `Next:` line does name the wrong seam, so someone who reads it can catch this.
- Also, `bracket b` inserts `bracket top` ahead of `bracket bottom`, and `frame f` inserts
  `frame back` ahead of `frame front`. With `rib 1 pass 2` and `rib 2 pass 2`, `rib 2 p 2` inserts
  `rib 1 pass 2`.

### For the owner to decide
These aren't counted as bugs, but each was seen, and could hurt. The likeliest to do so are first.

1. **A seam with another number can come first.** With `rib 1 bottom` and `rib 10 top`, `rib 1` and
   Enter inserts `rib 10 top`, and so does `rib 1` with a space after it. With `rib 1 pass 2` and
   `rib 2 pass 1`, `rib 2 p 1` inserts `rib 1 pass 2`. NOTES.md lets words match in any order, and
   promises first place only to a full name.
2. **Two slips in a drawing are accepted without a word.** If just the line `seam b` is commented
   out, b's points join the seam above, and the arc runs across the gap: a 100 mm seam was printed
   as 311.803 mm. And a `oneway` that's written just above `seam b`, like a heading, goes to the
   seam before it, so b can still be turned round. Both follow the written rules.
3. **A seam that's drawn twice under two names is welded twice.** `a` and `a copy`, with the same
   points, are printed there and back, with no warning.
4. **A finely drawn seam's length can be 3% out.** A ring of radius 10 mm, with a point every tenth
   of a degree, is printed as 61.200 mm long, and is really 62.832. One of radius 5 mm is printed as
   32.400, and is really 31.416. NOTES.md has the rule that each leg is rounded.
5. **An Enter that's typed before the screen opens is dropped, but the letters are kept.** With
   `rib 1`, `rib 2` and `rib 12`, type `1`, Enter, `2`, Enter while it starts. Nothing is inserted,
   and the next Enter inserts `rib 12`. Letters can be lost after Esc too, if they reach the program
   together with it, as on a slow link: `web`, Esc, `lug`, Enter then inserted nothing.
6. **A save that's said to have failed may have replaced the file.** Open an order that has `a`,
   pick b, and press Ctrl-S while the disk fails at the save's last sync. The screen says
   `Can't save:`, but the file is `a`, `b`. After a Backspace the screen has just a, and doesn't say
   `unsaved`, so Ctrl-C leaves a file that differs from it.
7. **A save parts an order file from its hard links.** The other name keeps the old order.
