# Museum Under the Sofa

Drop household things on the floor, and a robot vacuum curates them. It senses only size, shine, texture and location. It groups things by resemblance, splits and merges its galleries as they pile up, and has a theory about everything. Your job is to predict it, and to plant the thing that ruins the theory.

    stet build
    tmp/main

Type `spill purse`, and the vacuum decides that coins are moons that have set. Then:

    > drop earring
    Ow. #6 "earring": tiny, sparkling, spiky, under the sofa.
      SPLIT! I have circled the room three times, and the exceptions are now a
        pattern. I open Gallery 2, Gleaming Cogs of the Undersofa, around #3
        "dime".
      I move #3 "dime" and #5 "quarter" from Gallery 1 to Gallery 2. I once took
        such things for moons that have set. My battery was low. They are parts of
        the machine that turns the room.
      ...

| Type | To |
|-|-|
| `drop sock`, `drop a sticky penny in the kitchen` | drop a familiar thing. `things` lists them, and `sniff sock` shows how one would read |
| `drop kazoo`, `drop kazoo: medium, glossy, smooth, hallway` | drop anything else. The vacuum asks for whatever you leave out |
| `spill toolbox` | drop a whole box of things |
| `tour`, `tour 2`, `galleries`, `catalog` | see the museum |
| `label 3`, `why dime` | read a label, or see the sums behind a placement |
| `method`, `doubts` | learn the vacuum's rules, and which theories are about to topple |
| `bet 2`, `bet new`, `bet split`, `bet merge` | predict what the next drop will do, and keep score |
| `help`, `quit` | list the commands, or leave. Nothing is saved |

## What's proved
- Every find is in exactly one gallery, and no gallery is empty.
- A drop adds one catalog entry, with a number of its own, and changes no other entry, whatever it does to the galleries.
- A find's gallery is the one whose centerpiece differs from it least, counting only the four senses, with the points that `method` gives.
- A piece is picked as the only, oldest, newest, largest, smallest, shiniest or dullest of a group just when it is, with no tie.

## What's only tested or checked at run time
- That a label compares the right group and prints the right words is tested, by reading printed labels and tours back against the collection after every drop.
- That the vacuum makes the best reorganization on offer, and stops when none helps, is tested against a slow model. Tests also show that names play no part in it, and that no piece is more typical of a gallery than its centerpiece.
- Reading commands, bets, hints and the rest of the curator's wording, including `why`, are tested.
- Each reorganization is checked as it's made: it may not close the last gallery, or give two galleries centerpieces that the vacuum can't tell apart.
