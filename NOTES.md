# Notes

## Open questions
- The spec doesn't say what "tied in" means before any station is fixed. Here the notebook's first
  station then stands in as the entrance. Once there's a fix, only fixes tie a passage in.
- The spec names no units. Here they're metres and degrees, and no magnetic declination is applied.

## Rules that must always hold
1. My readings stay exactly as I typed them, until I change them myself.
2. A station that I've fixed never moves.
3. Every other station goes where least squares puts it.
4. A shot is blamed only if correcting it would really help its loops close.
5. If several corrections fit equally well, I'm told so, and shown them all.
6. A passage that isn't tied in is shown as unconnected, and one that is tied in never is.
7. What I've entered is still there next time, and saving never wipes out someone else's work.
