# Museum Under the Sofa

Drop household things on the floor, and a robot vacuum curates them. It senses only size, shine, texture and location. It groups things by resemblance, splits and merges its galleries as they pile up, and has a theory about everything. Your job is to predict it, and to plant the thing that ruins the theory.

    stet build
    tmp/main

Type `spill purse`, and the vacuum decides that coins are moons that have set. Then:

    > drop earring
    Ow. #6 "earring": tiny, sparkling, spiky, under the sofa.
      SPLIT! I have circled the room three times, and the exceptions are now a
        pattern. I open Gallery 2, Gleaming Cogs of the Undersofa, around #3
        "dime".
      I move #3 "dime" and #5 "quarter" from Gallery 1 to Gallery 2. I once took
        such things for moons that have set. My battery was low. They are parts of
        the machine that turns the room.
      ...

| Type | To |
|-|-|
| `drop sock`, `drop a sticky penny in the kitchen` | drop a familiar thing. `things` lists them, and `sniff sock` shows how one would read |
| `drop kazoo`, `drop kazoo: medium, glossy, smooth, hallway` | drop anything else. The vacuum asks for whatever you leave out |
| `spill toolbox` | drop a whole box of things |
| `undo` | take back the latest drop, or all of the latest spill |
| `tour`, `tour 2`, `galleries`, `catalog` | see the museum |
| `label 3`, `label the sock`, `why dime?` | read a label, or see the sums behind a placement |
| `method`, `doubts` | learn the vacuum's rules, and which theories are about to topple |
| `bet 2`, `bet new`, `bet split`, `bet merge` | predict what the next drop will do, and keep score |
| `save attic`, `open attic` | keep the museum, or come back to it |
| `help`, `quit` | list the commands, or leave. A museum with no name is lost |

- `undo` goes back one step only, and not while a bet is open or past a drop that settled one. In answer to a question, it's the same as `cancel`.
- The catalog and gallery numbers that `undo` removes aren't given out again. Take back #6, and the next find is #7.
- "Oldest" means found first.
- A merger needn't join the two galleries, since each piece goes to its nearest centerpiece. Any closing wins `bet merge`.
- If a name has two adjectives for one sense, the last counts, so a "tiny huge sock" is huge.
- A place takes no adjective, so `drop earring under the big sofa` is refused. For a big earring, type `drop big earring under the sofa`.
- The vacuum doesn't guess at what you mean. A name such as "jack in the box" needs a colon and a description with a place: `drop jack in the box: large, glossy, smooth, bedroom`.

## Keeping a museum
`save attic` keeps the museum as attic.museum in the working folder. From then on each drop, spill, bet and `undo` is kept before it's announced, so you can leave in any way you like. If a change can't be kept, the curator says so, and it doesn't happen. To come back, type `open attic`, or start with `tmp/main attic`.

- A name is 1 to 40 letters from a to z, digits and hyphens. Capitals count as lower case. A name that's taken is refused.
- To try a plot on a copy, `save` under a second name. Play goes on there, and the first stays as it stood.
- The chance to `undo` is kept too, so it's still there on your next visit.
- `save` alone says which name is in use, and writes the file again if it's gone. `open` alone lists the folder's museums.
- If something else changes the file during play, it's left alone, and changes are refused. `save` under another name to keep what's on show, or `open` the same name to take what's in the file.
- While your finds are in no file, `open` of another name is refused. `quit` isn't.
- One running copy of the program can use a museum at a time. The hidden .lock file beside it is for that, and needn't be copied or backed up, unless you'll open the copy in a read-only folder.
- A damaged file isn't opened or changed.

## Limits
- A name's ending makes it familiar, so an onion ring is a ring. Describe it after a colon to say otherwise.
- A name loses its leading article, so "A to Z atlas" becomes "to Z atlas". It can't hold a colon, or a comma except between its opening adjectives. The catalog leaves out those commas and any double quotes, but `label` and `why` take the name either way.
- An adjective on a place is refused only if the vacuum knows the place, and it comes after a word such as "under" or "on". So `penny on a sticky rug` and `key to the sticky desk` are both names of sticky things.
- A museum in a read-only folder opens only if its hidden .lock file is there too.
- A disk that fails twice in one change may keep a change that the curator refused, until the next change or `save`.

## What's proved
Each rule is proved of the code that does that job. That the line you type reaches that code, and that the reply reports its answer, is only tested.

Finds and galleries:
- Every find is in exactly one gallery, and no gallery is empty.
- A drop adds one catalog entry and changes no other, whatever it does to the galleries.
- A new find or gallery gets a number that has never been used, even after a closing or an `undo`. That the other galleries keep their own numbers through a reorganization is only tested.
- A find's gallery is the one whose centerpiece differs from it least, counting only the four senses, with the points that `method` gives. `why` picks that gallery first, and then the next nearest in order.
- After a drop, each reorganization is the allowed one that removes the most mess, with ties broken as `method` says. The reorganizing always ends, and ends just when no change would remove any mess. So neither names nor chance have a say. src/rules.stet has these rules as the proof states them.
- A reorganization lists just the earlier finds that change galleries, each with the right old and new gallery.
- A piece earns the word only, oldest, newest, largest, smallest, shiniest or dullest in a group just when that's true of it, with no tie. No word that it has earned is missed.

Bets and `undo`:
- A bet on `new` scores for you just when the drop leaves its find alone in a gallery that wasn't open before, and otherwise for the curator. A bet on `split` scores for you whenever the drop leaves an earlier find in a gallery that wasn't open before.
- `undo` brings back just the finds, galleries and centerpieces that there were before the latest drop or spill, and never changes the score or a bet. A line that leaves the finds and galleries alone doesn't use up the chance.
- `undo` changes nothing if no drop or spill is left to take back, if the latest one settled a bet, or if a bet is open. During a question, it only forgets the half-described thing.

Keeping a museum. These rules are about its record, which holds the finds, galleries, used-up numbers, score, bet and chance to undo. That the whole game goes into the record, and comes back out of it on opening, is only tested. So is the file that holds it.
- A record that's written and read back is either exactly the same, or refused as one that no game could lead to. That a real game's record is never refused is only tested.
- Every opening checks that the museum keeps the rules above about galleries and catalog numbers, and has no reorganization overdue.
- In a named museum, a move that changes the record is announced only after writing the new record has reported success. If the write fails, the game is as it was, with any open question.
- `save` doesn't change the game. A `save` or `open` that fails leaves the game and its name as they were. `open NAME` is always refused while there are finds and no name.
- `open` leaves a museum with finds for another only after a look at its file has reported that it holds the record on show. That the look is right, and that `save` says "saved" only when the file holds it, is only tested.

## What's only tested
The proofs begin once a thing has been described, and stop before anything is put into words. They don't rule out a crash.
- What's printed is read back on drawn collections, against the galleries and a slow model in src/model.tests:
  - labels and tours, including which group a piece is compared with, "Every piece here is ..." and doubtful attributions
  - the sums and the verdict of `why`
  - a drop's records and corrections
  - its splits, mergers and moves, from which a listener has to be able to keep a true map, and whether a "missing link" joins anything
  - the hints that `doubts` gives about the next split and merger, the directory and the catalog
- The slow model also checks which number each gallery has after a reorganization. Another test shows that no piece is more typical of a gallery than its centerpiece.
- The verdicts on bets are read back against the printed catalog and the drop's announcements. That covers the other ways to win or lose `split`, bets on a merger or a gallery, and the reason for losing `new`.
- After `undo` on drawn collections, `catalog`, `galleries`, `tour`, `label`, `why` and `doubts` are compared word for word with what they said before, and later drops with the slow model. The finds that it names, its reasons for refusing, and that a museum from before `undo` still opens are tested too.
- Reading commands and descriptions is tested, including marks at the end, articles, owners such as "my", commas and plurals, refusing an adjective on a place, finding a thing by the name that it was given, and that a name never overrides a full description. So are the numbers and the order of preference that `method` prints, wrapping and the rest of the curator's wording.
- All that happens on the disk is only tested: locks, copies that race, files that are removed or replaced between lines or during a write, links, damaged and forged files, and kills, power cuts and disk errors during a write. So is that drawn games get the same replies when they're reopened before every line, and that 3,000 finds open within a second. package.stet confines the program to the working folder.
