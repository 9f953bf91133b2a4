# Notes

## Open questions
- Should a museum outlast the program? SPEC.md doesn't ask for that, so nothing is saved and no file is touched. The same lines always build the same museum.
- What is "oldest" to a vacuum that can't sense age? Here it means found first.
- Can a player take a thing back? SPEC.md only has the collection grow, so no.

## Rules that must always hold
1. Everything that I drop is in exactly one gallery, and no gallery is empty.
2. A find keeps its catalog number, and no other find gets it, however the galleries change.
3. When a label says only, oldest, largest or the like, that's true of the collection right now.
4. The vacuum goes by size, shine, texture and location alone. What I call a thing changes nothing about where it goes.
5. The reason that it gives for a placement is the real one: no other gallery's centerpiece resembles the find more.
6. I can predict it. It reorganizes exactly when its stated rules say so, and never by chance.
