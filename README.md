# Museum Under the Sofa

This is a game for the terminal. You drop household things on the floor, and a robot vacuum puts them in its museum. It senses only size, shine, texture and location. It groups things by resemblance, splits and merges its galleries as they pile up, and has a theory about everything. Your job is to predict it, and to plant the thing that ruins the theory.

## A first game
Run `stet build`, which writes the program to tmp/main. Then start it, and type the lines that follow `>`.

    $ tmp/main
    MUSEUM UNDER THE SOFA
    Whirr. Welcome, and mind your head. I am the curator. I also do the floors.
    Drop anything you like, and I will work out what it is. You might `spill
    purse`, take the `tour`, and then on no account `drop earring`. `help` lists
    the rest.
    To keep your museum, `save` it under a name, as in `save attic`. Next time,
    `open attic`.

    > spill purse
    Clink. #1 "penny": small, glossy, smooth, under the sofa.
      It is the centerpiece of Gallery 1, Glimmering Moons of the Undersofa. Such
        things must be moons that have set.
    Clink. #2 "nickel": small, shiny, smooth, under the sofa.
      It joins Gallery 1, Glimmering Moons of the Undersofa, 1 point from #1
        "penny".
    Rrrattle. #3 "dime": tiny, shiny, ridged, under the sofa.
      On reflection, #2 "nickel" makes a better centerpiece than #1 "penny".
        Gallery 1 becomes Gleaming Moons of the Undersofa.
      It joins Gallery 1, Gleaming Moons of the Undersofa, 3 points from #2
        "nickel". I write that in pencil.
    Clink. #4 "token": small, shiny, smooth, in the hallway.
      It joins Gallery 1, Gleaming Moons of the Undersofa, 1 point from #2
        "nickel".
    Rrrattle. #5 "quarter": small, shiny, ridged, under the sofa.
      It joins Gallery 1, Gleaming Moons of the Undersofa, 2 points from #2
        "nickel".

    > bet split
    You say that the next drop will cause a split. I am not so predictable.

    > drop earring
    Ow. #6 "earring": tiny, sparkling, spiky, under the sofa.
      SPLIT! I have circled the room three times, and the exceptions are now a
        pattern. I open Gallery 2, Gleaming Cogs of the Undersofa, around #3
        "dime".
      I move #3 "dime" and #5 "quarter" from Gallery 1 to Gallery 2. I once took
        such things for moons that have set. My battery was low. They are parts of
        the machine that turns the room.
      It joins Gallery 2, Gleaming Cogs of the Undersofa, 3 points from #3
        "dime". I write that in pencil.
      It is the shiniest piece and the only spiky piece in the museum.
      Correction: #3 "dime" is no longer the smallest piece in the museum.
      You bet that it would cause a split. It did. You have been reading my
        manual. You 1, curator 0.

    > quit
    The museum is closing. Returning to dock.

## How to play
Each thing that you drop becomes a *find*, with a catalog number. Each gallery is built around one find, its *centerpiece*, and a new find goes to the gallery whose centerpiece it most resembles. The vacuum then reorganizes if that would make the museum tidier. `method` gives its exact rules.

| Type | To |
|-|-|
| `drop sock`, `drop a sticky penny in the kitchen` | drop a familiar thing. `things` lists them, and `sniff sock` shows how one would read |
| `drop kazoo`, `drop kazoo: medium, glossy, smooth, hallway` | drop anything else. The vacuum asks for whatever you leave out |
| `spill toolbox` | drop a whole box of things |
| `undo` | take back the latest drop, or all of the latest spill |
| `tour`, `tour 2`, `galleries`, `catalog` | see the museum |
| `label 3`, `label the sock`, `why dime?` | read a label, or see the sums behind a placement |
| `method`, `doubts` | learn the vacuum's rules, and which theories are about to topple |
| `bet 2`, `bet new`, `bet split`, `bet merge` | predict what the next drop will do, and keep score |
| `save attic`, `open attic` | keep the museum, or come back to it |
| `help`, `quit` | list the commands, or leave. A museum with no name is lost |

Some rules are worth knowing before you plot.
- `bet new` wins if the drop leaves its find alone in a gallery that it opened. `bet split` wins if the drop splits a gallery, or leaves an earlier find in a gallery that it opened.
- A merger needn't join the two galleries, since each piece goes to its nearest centerpiece. Any closing wins `bet merge`.
- `undo` goes back one step only, and not while a bet is open or past a drop that settled one. In answer to a question, it's the same as `cancel`.
- No catalog or gallery number is given out twice. If you take back #6, the next find is #7.
- On a label, "oldest" means found first.
- If a name has two adjectives for one sense, the last counts, so a "tiny huge sock" is huge.
- A place takes no adjective, so `drop earring under the big sofa` is refused. For a big earring, type `drop big earring under the sofa`.
- The vacuum doesn't guess at what you mean. A name such as "jack in the box" needs a colon and a description with a place: `drop jack in the box: large, glossy, smooth, bedroom`.

## Keeping a museum
`save attic` keeps the museum as attic.museum in the working folder. From then on each drop, spill, bet and `undo` is kept before it's announced, so you can leave in any way you like. If a change can't be kept, the curator says so, and it doesn't happen. To come back, type `open attic`, or start with `tmp/main attic`.

- A name is 1 to 40 letters from a to z, digits and hyphens. Capitals count as lower case. A name that's taken is refused.
- To try a plot on a copy, `save` under a second name. Play goes on there, and the first stays as it stood.
- The chance to `undo` is kept too, so it's still there on your next visit.
- `save` alone says which name is in use, and writes the file again if it's gone. `open` alone lists the folder's museums.
- If something else changes the file during play, it's left alone, and changes are refused. `save` under another name to keep what's on show, or `open` the same name to take what's in the file.
- While your finds are in no file, `open` of another name is refused. `quit` isn't.
- One running copy of the program can use a museum at a time. The hidden .lock file beside it is for that, and needn't be copied or backed up, unless you'll open the copy in a read-only folder.
- A damaged file isn't opened or changed.

## Limits
- A name's ending makes it familiar, so an onion ring is a ring. Describe it after a colon to say otherwise.
- A name loses its leading article, so "A to Z atlas" becomes "to Z atlas". It can't hold a colon, or a comma except between its opening adjectives. The catalog leaves out those commas and any double quotes, but `label` and `why` take the name either way.
- An adjective on a place is refused only if the vacuum knows the place, and it comes after a word such as "under" or "on". So `penny on a sticky rug` and `key to the sticky desk` are both names of sticky things.
- A museum in a read-only folder opens only if its hidden .lock file is there too.
- A disk that fails twice in one change may keep a change that the curator refused, until the next change or `save`.

## What's proved
`stet prove` shows that the code for each of these jobs keeps its rule, whatever it's given.
- Every find is in exactly one gallery, and no gallery is empty. It's the gallery whose centerpiece differs from the find least, and `why` picks that one first.
- A drop adds one catalog entry and changes no other. A new find or gallery gets a number that has never been used.
- Each reorganization is the one that the rules in src/rules.stet call for, and lists just the earlier finds that it moves. Reorganizing ends, and only when no change would make the museum tidier.
- A piece earns a word such as only, oldest or largest just when that's true of it, with no tie.
- `bet new` scores for you just when the find ends up alone in a new gallery. `bet split` does whenever an earlier find ends up in a new one.
- `undo` brings back the finds and galleries from before the latest drop or spill, unless a rule above forbids it. It never changes the score or a bet.
- The bytes that are made for a museum's file read back as the same museum, or else are refused. The rules about galleries and catalog numbers are checked at every opening.
- In a named museum, a change is announced only after the write reports success. If the write fails, the game is as it was.
- `save` never changes the game, and a `save` or `open` that fails changes neither the game nor its name. `open` leaves finds for another museum only after a check reports that their file holds them.

## What's only tested
`stet test --scripts` tries the rest, on examples and on randomly generated games. Nothing proves that the program can't crash.
- Reading what you type is only tested, and so is all that the curator says. The tests compare its labels, tours, announcements and hints with the galleries, and with a slow, simple model of the rules in src/model.tests.
- The other outcomes of bets are only tested, as is the rule that galleries keep their numbers through a reorganization.
- It's only tested that a real museum is never refused, and that it plays on after reopening as if you had stayed.
- All that happens on the disk is only tested, including whether a write or a check reports the truth. The tests use locks, racing copies, damaged and replaced files, kills, power cuts and disk errors. They also open 3,000 finds within a second.
