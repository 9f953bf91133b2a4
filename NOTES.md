# Notes

## Rules that must always hold
1. Everything that I drop is in exactly one gallery, unless `undo` takes it back, and no gallery is empty.
2. A find keeps its catalog number, and no other find gets it, however the galleries change.
3. When a label says only, oldest, largest or the like, that's true of the collection right now.
4. The vacuum goes by size, shine, texture and location alone. Once a thing is described, its name changes nothing about where it goes.
5. The reason that it gives for a placement is the real one: no other gallery's centerpiece resembles the find more.
6. I can predict it. It reorganizes exactly when the rules that `method` prints say so, and never by chance.
7. When the curator says that I've won or lost a bet on `new`, the catalog bears it out.
8. A name that I give before a colon and a full description is kept, within the limits in README.md. Whatever name a drop accepts, I can look it up by the same words or by the catalog's spelling, though a bare number is a catalog number.
9. An adjective on a place that the vacuum knows, after a word such as "under" or "on", never changes a find's size, shine or texture.
10. `undo` never changes the score. Right after a drop or spill is taken back, `catalog`, `galleries`, `tour`, `label`, `why` and `doubts` say word for word what they said just before it.
11. Leaving and reopening changes nothing. Every later reply about the collection or a bet is word for word what it would have been had I stayed.
12. What the curator has announced in a named museum is never lost, and when `save` says that a museum is saved, its file holds the museum on show.
13. No museum is ever overwritten by another, even one that something else has put in the file of the museum on show.
14. The program writes nothing outside the working folder, and changes no file that isn't its own.

## Other rules

### What the curator says
- A gallery's title and theory come from its centerpiece, and needn't fit every piece.
- A merger's new centerpiece is called the missing link only if a piece of the closed gallery joins it. Otherwise the curator announces a closing and a new centerpiece.
- An attribution is doubtful if another gallery fits just as well, or the find is 3 or more points from its centerpiece.
- A lone piece isn't the largest of one. A tour stops at no more than two rarities in a gallery. New and lost records are announced from the sixth find on.

### Reading a line
- Full stops, question marks and exclamation marks are ignored at the end of a command or an answer, and stay elsewhere. A line of nothing else is blank, unless it starts with `?`, which asks for help.
- A familiar thing may have an s, or be in its plural, such as "pennies" or "dice". A plural is one find, named as typed. Adjectives in the name override its usual traits, and details after the name override both.
- A name ends at a colon, a comma or words such as "in the". Other words for a place, such as "from the" and "onto the", end it only if the vacuum knows the place, so "letter from the bank" is all name. Before a known place, "my" counts as "the", but in a name it stays as typed, as in "my desk lamp".
- Without a colon, adjectives after the last noun are details, as in `kazoo big shiny`. One that comes straight after an owner is part of the name, as in `cat's fluffy bed`. An owner is "my", "your", "his", "her", "our", "their" or a word that ends in 's or ’s.
- A name's opening adjectives may have commas if the vacuum can sense them and a noun follows the last one directly, as in `my big, shiny and soft sofa`. But if all that follows the first comma is a full description, the name ends there, as in `giant, huge dull soft sofa`.
- For rule 9, "floor" and "room" are known places, and "next to" and "above" are words such as "under". A `drop`, `sniff` or answer with such an adjective is refused, and the reply names the first one. Before a colon and a full description, the words are just part of the name.
- A word such as "under" doesn't lead past a colon or another such word. Nor does it lead past another noun, if a full description follows that noun or a comma comes just before the place. So `ship in a bottle big shiny smooth sofa` and `ship in a bottle, big, sofa` are large ships, but `ship in a bottle big sofa` is refused, as `penny under my old big sofa` is.
- A half-described thing has no number yet. It's forgotten on `cancel` or `undo`, when something else is dropped, or when a museum is opened. Any other command leaves its question open, as does a line that's refused or can't be kept.
- `label` and `why` look for a whole name or a number, and only then for the end of a name. Each time they try what was typed first, and then without its leading article, its end marks, or both. Of several finds, they take the latest. A name that is a number needs double quotes or an article, and `the 2` is #2 only if no find is named "2".

### Bets and `undo`
- A bet is settled by the next find, which in a spill is the first. A later bet replaces an open one, but a bet can't be withdrawn.
- A bet on a gallery goes by where the find ends up. A split or a merger at any step of the drop wins a bet on it. If `bet new` is lost after "A NEW GALLERY!", the verdict says why.
- The chance to `undo` passes only to a later drop or spill that adds a find, and `undo` doesn't bring back a question. A museum from before there was `undo` opens with nothing to take back.
- If `undo` is refused for several reasons, it gives the first of these: more words after it, nothing to take back or taken back already, a settled bet, an open bet.

### Keeping a museum
- A name is taken if anything in the folder is called NAME.museum, even a damaged file, a folder or a link. Links are never followed. `open` alone lists just the plain files whose names `save` could have given, including any that are damaged or in use.
- The argument `-x` is a museum if the folder has one of that name. Otherwise it's an option, so `--help` works, and an unknown one has exit status 2.
- The welcome back gives the name, the numbers of pieces and galleries, the score and any open bet. It takes the place of the first welcome.
- A `save` or `open` that's refused or fails names the museum and says why. At the start that goes to standard error, with exit status 1.
- A file counts as damaged if it's cut short or its contents break a rule above. So does one with more settled bets than finds, a bet on a gallery that isn't open, gallery numbers far beyond what its drops could use, or an `undo` that would lead to such a museum.
- A file counts as changed by something else even if that puts back what it held earlier. One that arrives during a change is swapped back at once, and the change is refused. It's lost only if a kill or a disk error comes in that instant, or if the disk can't swap files and it arrives just before the rename.
- A file that's gone is made again at the next change. `save` with the name in use is the same as `save` alone, and writes only if the file is gone or has kept a refused change. No change is kept while the file is read-only.
- Finds count as being in no file if their museum has no name, or its file is gone, changed or unreadable. A bet alone doesn't stop `open`.
- A museum is in use until its copy of the program ends or moves to another name. Its empty .NAME.museum.lock stays in the folder. A kill can also leave .NAME.museum.draft, which the next change removes.
