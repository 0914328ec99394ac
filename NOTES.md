# Notes

## Open questions
There are none.

## Rules that must always hold
1. My readings stay exactly as I typed them until I change them myself, whatever is set.
2. A station that I've fixed never moves, and every other station goes where least squares puts it.
3. A shot is blamed only if correcting it would really help its loops close, and accepting the
   correction leaves the gap that was promised. So it is with a shared tape, once all its lines are
   corrected.
4. If several corrections fit equally well, I'm told so, and shown them all.
5. A shared tape's own loops never get it blamed, or make it seem likelier, however much its shots
   disagree. This is about those loops alone. Any other loop is judged by the shots that it's listed by,
   even if one of them is a wrong backsight.
6. A passage that isn't tied in is shown as unconnected, and one that is tied in never is.
7. After `q`, Ctrl-C, SIGTERM or closing the terminal, every line that I entered is in my file for next
   time, or it's been rescued and I've been told where it is. Saving never overwrites someone else's work.
8. Adding or removing a splay changes nothing in the survey.
9. The way between two stations counts once in the length, however often it's shot.
10. A cave with settings has the same stations, loops, totals and map as if I'd typed the values used,
    in metres. A setting inside one trip never changes the values used in another.
11. A rename changes nothing in the notebook's text but that station's name. If the new name is unused,
    every position, loop, suspect and total is as it was, but for the name. One `u` takes back the whole
    rename, and one `r` makes it again.
12. No key pressed with Alt changes my notebook or closes my prompt.

## Other rules

### Lines and names
- `fix`, `trip` and `set` are read in any capitals. A file that has a station with one of those names
  doesn't open until that's renamed.
- Station names are case-sensitive, and have no spaces or `#`. A no-break or ideographic space is part
  of a name.
- A number may have up to six decimal places. One with more is refused, and not rounded.
- A `set` line that isn't one of the five settings, or is out of range, is refused with what's allowed.
- A splay's readings are checked as any shot's are. A shot from `-` to `-` is refused, as is a fix of `-`.

### Keys
- `a`, `i`, `n`, `s`, `f`, `x` and Delete work only among the readings. `s` adds its setting at the end
  of the notebook. Delete does what `x` does, and `=` what `+` does.
- On any line but a shot or a fix, the caver is at no station. Tab then goes on from the last shot, and
  `f` types no name.
- `R` renames the station that its prompt names, even if another line is chosen while it's open. The
  caver keeps their line and the way they face, unless they've left the station. Tab types nothing there.
- A join of two fixed stations is refused even if the fixes agree. A name that only a splay has is in use.
- Undoing or redoing a rename goes to the first line that changes.
- Two Escs that arrive together are Alt-Esc, and do nothing. Nor does a key that arrives with them,
  unless it's Backspace. Ctrl-C doesn't quit if it comes with Alt.
- A paste of more than one line is refused.

### Files
- A file with a line that can't be read isn't opened, and the message gives the line's number.
  The last line needs no line break, so a file that was cut short may open with no warning.
- A file is created or rewritten only once something changes. It then has LF line endings.
- If a save fails, or finds that something else has changed the file, the top line says NOT SAVED, and
  the save is tried again every three seconds. The file isn't otherwise watched. One that already holds
  just what's being saved doesn't count as changed.
- The file is checked at exit even if every edit was undone. If it holds just the notebook, byte for
  byte, it's left as it is, though it's synced if a failed save may have touched it. If it's gone, it's
  written again.
- The notebook is rescued if something else has so much as added lines to the file, or if it can't be
  saved, as with a named pipe or anything else that isn't an ordinary file. If no rescue file can be
  written, the notebook is printed, and the message says so. The exit code is 1, but after a signal the
  program still ends by that signal.
- Only SIGKILL, or a SIGINT that follows another signal, cuts short a slow edit or the check at exit.

### The survey and its loops
- With no fix, the first station of the first shot that isn't a splay anchors the cave. Once there's a
  fix, only fixes tie a passage in.
- An unconnected piece is adjusted by itself, drawn dashed below the cave, and given no coordinates.
  It counts toward the cave's length, but not its depth.
- The loop that a shot lists is the way round with the fewest shots among those above it. If that isn't
  bad and the tightest way is, the tightest is listed instead. A way round that's just past the limit
  may go unlisted.
- A suspected blunder takes part in the adjustment until the caver corrects it.

### Blame
- Slips are looked for in the typed reading. A shot with `-` for its compass is taken to be plumb, so
  only its tape or its sign can be blamed.
- A whole shot backward is offered only if some readings exactly reverse the shot once corrected. A
  slope of 90 or -90 would be a plumb, so it's offered only to reverse a vertical shot, which may be
  one whose slope is corrected to vertical.
- A misread reading is replaced by the one that fits best once corrected, to 0.1° or a hundredth of the
  shot's units. Where the best value is out of reach, as is a tape of less than nothing, that may be a
  plumb or ±89.9 for a slope, and 0.00 or 0.01 for a tape.
- A shot that just misses the rule for blame isn't named, even beside others that meet it.
- Corrections fit equally well if they take as many loops from bad to fair or good, and their
  chi-squares on the loop are within 8 of the best. Definite slips, such as a backward compass, are
  listed before misreadings.
- Where more than six loops interlock, a suspect is tried on up to 32 of its ways round, in a search that
  gives up after 2,000 steps. So its correction may make a looser one bad. An unlisted way round that's
  bad already may get worse. A shot and its backsight count as a loop.
- If a bad loop and another close well when what they share is left out, no shot is blamed for the
  bad one whose correction would spoil that way round, however large the cave is.
- A wrong station name, fix or setting shows as a bad loop that nothing explains, unless a reading
  happens to fit.
- A shared tape covers every shot that has it, in any trip, and is corrected in all of them or in one
  alone. It's named for its first shot even in a loop that has only another. All are marked as suspects.
- `c` types the suspect's tape into each of its lines, even if the caver changed it in an earlier one.
  A line that's refused stays in the prompt, and the rest follow once it's accepted.

### The screen
- `Used` is shown among the loops too, and for a splay. It's rounded to 0.1° and 1 cm, but is shown for
  any difference in the compass, slope or tape, however small. 360° is no different from 0°.
- The left pane is 39 columns wide up to 80. Beyond that, the readings and the loops each get the width
  that their own longest names need, whether or not those are in sight.
- Where names need more room to keep their last four characters, they take it from the spaces in their
  row, and then from its end.
- Suspects that don't all fit on the screen are shown a page at a time, with the page's place below.
- A section is a projection onto an upright plane, and isn't unrolled along the passage.
