# Notes

## Open questions
- Does rule 16 cover a place that the vacuum doesn't know? Here it doesn't, since it can't tell a place from the rest of a name. `penny on a sticky rug` is a name, and makes the thing sticky. So does `key to the sticky desk`, since "to" and "of" don't say where a thing is.

## Rules that must always hold
1. Everything that I drop is in exactly one gallery, unless `undo` takes it back, and no gallery is empty.
2. A find keeps its catalog number, and no other find gets it, however the galleries change.
3. When a label says only, oldest, largest or the like, that's true of the collection right now.
4. The vacuum goes by size, shine, texture and location alone. Once a thing is described, its name changes nothing about where it goes.
5. The reason that it gives for a placement is the real one: no other gallery's centerpiece resembles the find more.
6. I can predict it. It reorganizes exactly when its stated rules say so, and never by chance.
7. When the curator says that I've won or lost a bet on `new`, the catalog bears it out.
8. A name that I give before a colon and a full description is kept, within the limits in README.md. Whatever name a drop accepts, I can look it up by the same words or by the catalog's spelling, though a bare number is a catalog number.
9. Leaving and reopening changes nothing. Every later reply about the collection or a bet is word for word what it would have been had I stayed.
10. What the curator has announced in a named museum is never lost, and no museum is ever overwritten by another.
11. The program writes nothing outside the working folder, and changes no file that isn't its own.
12. Right after a drop or spill is taken back, `catalog`, `galleries`, `tour`, `label`, `why` and `doubts` say word for word what they said just before it.
13. `undo` never changes the score.
14. The program never writes over a museum that something else has put in its file.
15. When `save` says that a museum is saved, its file holds the museum on show.
16. An adjective on a place, as in "under the big sofa", never changes a find's size, shine or texture.

## Other rules
- The vacuum's rules are the ones that `method` prints, in src/hints.stet.
- A merger's new centerpiece is called the missing link only if a piece of the closed gallery joins it. Otherwise the curator announces a closing and a new centerpiece.
- A closed gallery's number is never given to another, though `undo` can bring the gallery back. A gallery's title and theory come from its centerpiece, and needn't fit every piece.
- A tie for largest, shiniest and so on gives the word to nobody, and a lone piece isn't the largest of one.
- An attribution is doubtful if another gallery fits just as well, or the find is 3 or more points from its centerpiece.
- A tour stops at no more than two rarities in a gallery. New and lost records are announced from the sixth find on.
- Full stops, question marks and exclamation marks are ignored at the end of a command or an answer, and stay elsewhere. A line of nothing else is blank, unless it starts with `?`, which asks for help.
- `label` and `why` look for a whole name or a number, and only then for the end of a name. Each time they try what was typed first, and then without its leading article, its end marks, or both. As in a drop, double quotes are left out of a name and commas count as spaces. Of several finds, they take the latest. A bare number is a catalog number, so a name that is a number needs double quotes or an article. `the 2` is #2 only if no find is named "2".
- A thing is familiar if its name ends in one that `things` lists, with or without an s, or in its plural, such as "pennies" or "dice". A plural is one find, named as typed. Adjectives in the name override its usual traits, and details after the name override both.
- A name ends at a colon, a comma or words such as "in the", and loses any double quotes. But if it ends at a colon that a location follows, "in the" is part of it, as in `cat in the hat: large, dull, soft, sofa`.
- Commas count as spaces between the adjectives that begin a name, if the vacuum can sense them and a noun follows the last one directly, as in `big, shiny penny` or `big, shiny and soft sofa`. An owner may come before them, as in `my big, fluffy bed`. But if all that follows the first comma is a full description, the name ends there, as in `giant, huge dull soft sofa`.
- Other words for a place, such as "from the" and "onto the", end a name only if the vacuum knows the place. So "letter from the bank" is all name.
- Before a place that the vacuum knows, "my" counts as "the". But where it's part of a name it stays as typed, even at the start, as in "my desk lamp".
- A `drop`, `sniff` or answer is refused if an adjective that the vacuum senses stands between a word such as "under", "on" or "next to" and the known place, "floor" or "room" that it leads to. The reply names the first such adjective. Nothing falls, and any bet or question stays open. Before a colon and a full description, such words are just part of the name.
- Such a word doesn't lead past a colon or another such word. Nor does it lead past another noun, if a full description follows that noun or a comma comes just before the place. So `ship in a bottle big shiny smooth sofa` and `ship in a bottle, big, sofa` are large ships, but `ship in a bottle big sofa` is refused, as `penny under my old big sofa` is.
- Without a colon, adjectives after the last noun are details and not part of the name, as in `kazoo big shiny`. But an adjective straight after "my", "your", "his", "her", "our", "their" or a word that ends in 's or ’s doesn't end the name, as in `cat's fluffy bed`.
- A half-described thing has no number yet. It's forgotten on `cancel` or `undo`, when something else is dropped, or when a museum is opened. `save`, a refused drop, answer or `open`, `undo` with more words after it and a change that can't be kept all leave its question open.
- A bet is settled by the next find, which in a spill is the first. A later bet replaces an open one, but a bet can't be withdrawn.
- `bet new` is won just when, once the drop is over, the find is alone in a gallery that the drop opened, as the first find is. If it's lost after "A NEW GALLERY!", the verdict says why.
- `bet split` is won if the drop causes a split at any step, or leaves an earlier find in a gallery that it opened. `bet merge` is won by a merger at any step. A bet on a gallery goes by where the find ends up.
- The chance to `undo` passes only to a later drop or spill that adds a find. One that's refused or canceled leaves it, and `undo` doesn't bring back a question.
- If `undo` is refused for several reasons, it gives the first of these: more words, nothing to take back or taken back already, a settled bet, an open bet.
- A museum from before there was `undo` opens with nothing to take back.
- The argument `-x` is a museum if the folder has one of that name. Otherwise it's an option, so `--help` works, and an unknown one has exit status 2.
- If something else changes a museum's file during play, each change is refused until the player saves under another name or opens the file again. That includes putting back what the file held earlier. A file that was removed is made again at the next change.
- A file that arrives during a change is swapped back at once, and the change is refused. It's lost only if a kill or a disk error comes in that instant, or if the disk can't swap files and it arrives just before the rename.
- A museum's name is taken if anything in the folder is called NAME.museum, even a damaged file, a folder or a link. Links are never followed.
- `save` alone, or with the name in use, looks at the file. It writes it again only if it's gone or has kept a refused change. If that fails, or something else has changed the file, it says that the museum isn't saved, and why, and changes nothing. Opening the name in use reads its file again, whatever is on show.
- `open` of another name is refused while the present museum has finds, and has no name or a file that's gone, changed or unreadable. A bet alone doesn't stop it, and nothing stops `quit`.
- The welcome back gives the name, the numbers of pieces and galleries, the score and any open bet. It takes the place of the first welcome.
- `open` alone lists the plain files whose names `save` could have given, including any that are damaged or in use.
- A file that's missing, unreadable, cut short or damaged, or whose contents break a rule above, isn't opened and isn't changed. Nor is one with more settled bets than finds, a bet on a gallery that isn't open, gallery numbers far beyond what its drops could use, or an `undo` that would lead to such a museum.
- A refused or failed `save` or `open` names the museum, says why, and leaves the present museum and its name alone. At the start it goes to standard error, with exit status 1.
- A museum is in use until its copy of the program ends or moves to another name. The lock is on an empty file, .NAME.museum.lock, which stays in the folder. A museum can't be opened where that file is missing and can't be made.
- A change is written to .NAME.museum.draft first. A kill can leave that file, and the next change removes it. No change is kept while the museum's file is read-only.
- If the disk fails as a change is put in place, and can't take it back either, the curator says that it couldn't be kept. The file may still have it until the next change or `save`.
