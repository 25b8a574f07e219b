# Notes

## Open questions about the spec
- **Which end does the wave start from?** The spec orders the seats, but not the wave. It starts at
  the benches (the lowest values). Something that's only true of high values would die at once, so
  `--from high` starts it at the armchairs.
- **How exact is "the value at which the wave died"?** A share belongs to a section, so the flag
  gives the first value that the wave meets in the first section below half. Even sections would
  put that up to a section away from a clean break, so the aisle before that section is moved to
  where those standing have their greatest lead. That makes the drop between those two sections look
  as sharp as it can. No aisle is added, so a dip that leaves its section at half doesn't count.
- **Is a row with no seating value a "missing answer"?** It has no place in the order, so it's a
  coat on a seat outside the stadium, and is counted apart.

## Rules that must always hold
1. Every row is counted once: standing, seated or as a coat, however large the file is.
2. A missing answer is never taken for a "no", and a cell that can't be read is never guessed at.
3. The wave dies in the first section where fewer than half stand, and nowhere else. If there's no
   such section, it goes all the way around.
4. The crowd sits in order, and equal values share a section, so shuffling the file can't move the
   flag.
5. The same share is the same height everywhere in the bowl.
6. The person who is named really stands beyond the flop, and nobody there is lonelier.
7. Nothing that's in my file can break the picture, and the picture never replaces my file.
