# Notes

## Open questions
- Should a longer loop that's listed by way of a wrong backsight be judged by the good shot instead?
  Here it isn't, and a shorter shared tape shrinks the angle's error too, so it can fit clearly best.
  With `B A 262 0 12` before `A B 90 0 12`, and then `B C 0 0 10`, `C D 270 0 2`, `D A 180 0 10`, only the
  shared tape is blamed for D-A. C-D's ties with it once the compass is corrected, or if A-B comes first.

## Rules that must always hold
1. My readings stay exactly as I typed them, until I change them myself.
2. A station that I've fixed never moves.
3. Every other station goes where least squares puts it.
4. A shot is blamed only if correcting it would really help its loops close.
5. If several corrections fit equally well, I'm told so, and shown them all.
6. A passage that isn't tied in is shown as unconnected, and one that is tied in never is.
7. What I've entered is still there next time, and saving never wipes out someone else's work.
8. Once I've quit, what I entered is in my file, or I've been told where it is, and nobody else's work
   is overwritten.
9. Adding or removing a splay changes nothing in the survey.
10. The way between two stations counts once in the length, however often it's shot.
11. A cave with settings has the same stations, loops, totals and map as if I'd typed the values used,
    in metres.
12. No setting changes a reading as I typed it.
13. A setting inside one trip never changes the values used in another.
14. A suspect's gap is the one that accepting it really leaves.
15. A rename changes nothing in the notebook's text but that station's name.
16. Renaming to an unused name leaves every position, loop, suspect and total as it was, but for the name.
17. One `u` takes back the whole rename, and one `r` makes it again.
18. No key pressed with Alt changes my notebook or closes my prompt.
19. After `q`, Ctrl-C, SIGTERM or closing the terminal, every line that I entered is saved or rescued.
20. A shared tape is blamed only if correcting all its lines would really help, and leaves the gap that
    it promised.
21. A shot and its backsight that disagree with each other never get their shared tape blamed for that,
    or make it seem likelier.

## Other rules
- A `set` line that isn't one of the five settings, or is out of range, is refused with what's allowed.
- `s` adds a setting at the end of the notebook, and like `a` works only among the readings.
- `Used` is at the foot of the left pane, among the loops too. It's rounded to 0.1° and 1 cm, but is
  shown for any difference in the compass, slope or tape, however small. 360° is no different from 0°.
  A splay shows it too.
- Slips are looked for in the typed reading. A suspect's readings, and what `c` types, are uncorrected
  and in the shot's units.
- A whole shot backward is offered only if some readings exactly reverse the shot once corrected. A
  slope of 90 or -90 would be a plumb, so it's offered only to reverse a vertical shot, which may be
  one whose slope is corrected to vertical.
- A misread reading is replaced by the one that fits best once corrected, to 0.1° or a hundredth of the
  shot's units. Where a correction puts the best value out of reach, that may be a plumb or ±89.9 for
  a slope, and 0.00 or 0.01 for a tape.
- With no fix, the first station of the first shot that isn't a splay anchors the cave. Once there's a
  fix, only fixes tie a passage in.
- `fix`, `trip` and `set` are read in any capitals, and a line that begins with one is never a shot.
- Station names are case-sensitive, have no spaces or `#`, and can't be `fix`, `trip` or `set` in any
  capitals. An older file that has a station called `set` doesn't open until that's renamed.
  A no-break or ideographic space is part of a name.
- A splay's readings are checked as any shot's are. A shot from `-` to `-` is refused, as is a fix of `-`.
- On a splay's or a setting's line, as on a comment's, the caver is at no station. Tab then goes on from
  the last shot.
- `R` renames the station that its prompt names, even if another line is chosen while it's open. The
  caver keeps their line and the way they face, unless they've left the station. Tab types nothing there.
- A join is refused if both stations are fixed, even if the fixes agree. A name that only a splay has
  is in use.
- Undoing or redoing a rename goes to the first line that changes.
- A number may have up to six decimal places. One with more is refused, and not rounded.
- Two Escs that arrive together are Alt-Esc, and do nothing. Nor does a key that arrives with them,
  unless it's Backspace. Ctrl-C doesn't quit if it comes with Alt.
- A paste of more than one line is refused.
- A file with a line that can't be read isn't opened, and the message gives the line's number.
  The last line needs no line break.
- A file is created or rewritten only once something changes. It then has LF line endings.
- If a save finds that something else has changed the file, it isn't overwritten, and the top line says
  NOT SAVED. Any save that fails is tried again every three seconds. The file isn't otherwise watched.
- If the notebook has been edited, even if that was undone, the file is checked at exit, by `q`, Ctrl-C
  or a signal. If it holds just the notebook, byte for byte, it's left as it is, though it's synced if a
  failed save may have touched it. If it's gone, it's written again.
- If something else has changed the file by then, even just by adding lines, or it can't be saved, the
  notebook is rescued. It goes to `unsaved-N.cave` in the working folder, or failing that is printed.
  A message says which, and the exit code is 1. After a signal, the program still ends by that signal.
- A survey that isn't an ordinary file, such as a named pipe, can't be saved, so edits to it are rescued.
- A line that's typed blind, while the screen is frozen, isn't entered until the program has read it.
- A signal doesn't cut short a slow edit or the check at exit. Only SIGKILL does, or a SIGINT that
  follows another signal.
- A file that already holds just what's being saved doesn't count as changed by something else.
- An accepted correction keeps the old readings in the line's comment.
- A suspected blunder still takes part in the adjustment until the caver corrects it.
- Each shot that closes a loop lists one loop: the way round with the fewest shots among those above it.
  If that isn't bad and the tightest way is, the tightest is listed instead. A way round that's just
  past the limit may go unlisted.
- A shot that just misses the rule for blame isn't named, even beside others that meet it.
- Corrections fit equally well if they take as many loops from bad to fair or good, not counting a shared
  tape's own, and their chi-squares on the loop are within 8 of the best. Definite slips, such as a
  backward compass, are listed before misreadings.
- Where more than six loops interlock, a suspect is tried on only the tightest of its ways round, up to
  32 of them, in a search that gives up after 2,000 steps. So its correction may make a looser one bad.
  An unlisted way round that's bad already may get worse. A shot and its backsight count as a loop.
- If a bad loop and another close well when what they share is left out, no shot is blamed for the
  bad one whose correction would spoil that way round, however large the cave is.
- A shot with `-` for its compass is taken to be plumb, so only its tape or its sign can be blamed.
- A misread tape may be corrected to 0.00, if the one that fits best would be shorter still.
- A shared tape covers every shot that has it, in any trip, and is corrected in all of them or in one
  alone. It's named for its first shot even in a loop that has only another. All are marked as suspects.
- `c` types the suspect's tape into each of its lines, even if the caver changed it in an earlier one.
  A line that's refused stays in the prompt, and the rest follow once it's accepted.
- The left pane is 39 columns wide up to 80. Beyond that, the readings and the loops each get the width
  that their own longest names need, whether or not those are in sight.
- Where names need more room to keep their last four characters, they take it from the spaces in their
  row, and then from its end.
- Suspects that don't all fit on the screen are shown a page at a time, with the page's place below.
- Only readings are blamed. A wrong station name, fix or setting isn't looked for, and shows as a bad
  loop that nothing explains, unless a reading happens to fit.
- An unconnected piece is adjusted by itself, drawn dashed below the cave, and given no coordinates.
  It counts toward the cave's length, but not its depth.
- A section is a projection onto an upright plane, and isn't unrolled along the passage.
