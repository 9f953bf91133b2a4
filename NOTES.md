# Notes

## Open questions
- Should a museum outlast the program? SPEC.md doesn't ask for that, so nothing is saved and no file is touched. The same lines always build the same museum.
- Can a player take a thing back? SPEC.md only has the collection grow, so no.
- With a "hat" and a "cat in the hat", which does `label the hat` mean? Here it's the hat, since the article is ignored and a whole name beats the end of one. With no plain "hat" it's the cat, even if there is a later "red hat". `label Boo!` does the same with "Boo" and "Big Boo!".
- May a place be the noun after a list of adjectives? Here it may, so `big, soft sofa` names a "big soft sofa", and not a "big" that's under the sofa. A comma or "under the" before the place gives the other reading.

## Rules that must always hold
1. Everything that I drop is in exactly one gallery, and no gallery is empty.
2. A find keeps its catalog number, and no other find gets it, however the galleries change.
3. When a label says only, oldest, largest or the like, that's true of the collection right now.
4. The vacuum goes by size, shine, texture and location alone. Once a thing is described, its name changes nothing about where it goes.
5. The reason that it gives for a placement is the real one: no other gallery's centerpiece resembles the find more.
6. I can predict it. It reorganizes exactly when its stated rules say so, and never by chance.
7. When the curator says that I've won or lost a bet on `new`, the catalog bears it out.
8. A name that I give before a colon and a full description is kept, and I can look it up by that name.

## Other rules
- The vacuum's rules are the ones that `method` prints, in src/hints.stet.
- A merger's new centerpiece is called the missing link only if a piece of the closed gallery joins it. Otherwise the curator announces a closing and a new centerpiece.
- A closed gallery's number is never used again. A gallery's title and theory come from its centerpiece, and needn't fit every piece.
- A tie for largest, shiniest and so on gives the word to nobody, and a lone piece isn't the largest of one.
- An attribution is doubtful if another gallery fits just as well, or the find is 3 or more points from its centerpiece.
- A tour stops at no more than two rarities in a gallery. New and lost records are announced from the sixth find on.
- Full stops, question marks and exclamation marks are ignored at the end of a command or an answer, and stay elsewhere. A line of nothing else is blank, unless it starts with `?`, which asks for help.
- `label` and `why` look for a whole name or a number, and only then for the end of a name. Each time they try what was typed first, and then without its leading article, its end marks, or both. Of several finds, they take the latest. A name that is a number needs double quotes.
- A thing is familiar if its name ends in one that `things` lists, with or without an s, or in its plural, such as "pennies" or "dice". A plural is one find, named as typed. Adjectives in the name override its usual traits, and details after the name override both.
- A name ends at a colon, a comma or words such as "in the", and loses any double quotes. But if it ends at a colon that a location follows, "in the" is part of it, as in `cat in the hat: large, dull, soft, sofa`.
- Commas count as spaces between the adjectives that begin a name, if the vacuum can sense them and a noun follows the last one directly, as in `big, shiny penny` or `big, shiny and soft sofa`. But if all that follows the first comma is a full description, the name ends there, as in `giant, huge dull soft sofa`.
- Other words for a place, such as "from the" and "onto the", end a name only if the vacuum knows the place. So "letter from the bank" is all name.
- Before a place that the vacuum knows, "my" counts as "the". But where it's part of a name it stays as typed, even at the start, as in "my desk lamp".
- Without a colon, adjectives after the last noun are details and not part of the name, as in `kazoo big shiny`.
- A half-described thing has no number yet. It's forgotten on `cancel`, or when something else is dropped.
- A bet is settled by the next find, which in a spill is the first. A later bet replaces an open one.
- `bet new` is won just when, once the drop is over, the find is alone in a gallery that the drop opened, as the first find is. If it's lost after "A NEW GALLERY!", the verdict says why.
- `bet split` is won if the drop causes a split at any step, or leaves an earlier find in a gallery that it opened. `bet merge` is won by a merger at any step. A bet on a gallery goes by where the find ends up.
