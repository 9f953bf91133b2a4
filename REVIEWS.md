# Reviews
The four bugs below have been fixed, and the owner has settled the questions. NOTES.md and README.md say what holds today.

## 2027-01-08, at aea9745
Two bugs, and neither is in `undo` or the sorting.

### Bugs
1. **A museum's file that's put back during play is overwritten without warning, and its finds are lost.** A player looks at a backup, and then puts the latest file back. Lines with `$` are typed in a second shell, while the program keeps running.

       > save attic
       > drop penny
       $ cp attic.museum backup
       > spill toolbox
       $ mv attic.museum latest; cp backup attic.museum
       > open attic
       $ mv latest attic.museum
       > drop sock

   - Right: the drop is refused with "Something else has changed its file", and attic.museum keeps its 8 finds. NOTES.md says that each change is refused once something else has changed the file, and its rule 10 says that no museum is ever overwritten by another.
   - Seen: the curator announces #2 "sock". attic.museum now has just the penny and the sock, and the seven tools are in no file. `bet new` in place of the last drop loses them too.

2. **A find with double quotes or commas inside its name can't be looked up by the name that was given.** Type `drop 12" ruler: large, glossy, smooth, desk`, and then `label 12" ruler` or `why 12" ruler`.
   - Right: the ruler's label or reasons. Rule 8 in NOTES.md says of a name before a colon and a full description that "I can look it up by that name".
   - Seen: `My catalog has no "12" ruler".` The same goes for `"Jaws" poster`, `my "lucky" penny` and `big, shiny penny`. Its number works, and so does the name as the catalog prints it.

### For the owner to decide
NOTES.md or README.md names each of these, and each could hurt a player.
- **Should `save` say "saved" when the file is gone?** After `save attic` and `spill purse`, remove attic.museum. `save attic` answers `This museum is saved as "attic", and I keep every change there.` It writes nothing, so `quit` loses all five finds. The answer is the same if another museum has been copied over the file, and `open` of another name then gives up the only copy without warning.
- **Should the curator say "it never happened" when it may have?** With the last sync and the swap back both made to fail, `drop sock` got that reply, and the next visit had the sock.
- **Should a bet be withdrawable?** After a mistaken drop, `bet 1` blocks `undo`, and `cancel` doesn't lift it. Only another drop ends the bet, so the slip stays for good. The ticket does ask for the refusal.
- **Does rule 8 cover a name with any comma?** `drop 1,000 piece puzzle: small, dull, soft, sofa` is refused with `I have no sensor for "000"`, and `red, white and blue flag` likewise.

### Tried, with nothing wrong
- 400 random games of drops, bets, `undo` and kills, against a separate model written from `method`. Placements, numbers, scores and the words on labels all agreed. After each of 1,819 undos, `catalog`, `galleries`, `tour`, `label`, `why` and `doubts` said word for word what they had before.
- The ticket's cases 7 and 8, and museums saved by the build from before `undo`.
- 60,000 lines of odd text, saved and reopened, about 100 descriptions by hand, odd arguments, a terminal, and the program piped into itself.
- A file cut at every length, and 2,429 altered files with good checksums. Links, pipes and folders in place of the museum, its lock or its draft. A removed lock, and a removed working folder.
- 150 kills during writes, a failure at each sync, and four copies racing for one name.
- 5,800 finds take 5 s to drop, and 0.1 s to reopen, tour and undo.

Not tried: read-only files and folders, since the review ran as a user who can write to anything.

## 2027-01-08, a second look, at 9b49496
Two more bugs, both in reading a description. The code hasn't changed since the review above, so its two are still open.

### Bugs
1. **A word that describes the place is given to the thing, without warning, and changes where it goes.** Type `spill purse`, `bet split` and `drop earring under the big sofa`.
   - Right: the earring is tiny, as it is with `under the sofa`, so Gallery 1 splits and the bet is won. Or else the line is refused. It's the sofa that's big, and README.md says that the vacuum doesn't guess at what you mean.
   - Seen: `#6 "earring": large, sparkling, spiky`, which is called the largest piece in the museum. Nothing splits, and the bet is lost. Since the drop settled a bet, `undo` can't take it back.
   - Likewise, `drop marble under the dusty bed` is dull, and `drop earring on the sticky kitchen floor` is sticky.
   - It even overrides what the player has said. Type `drop kazoo`, and answer `tiny`, `shiny`, `smooth` and `under the big fluffy sofa`. The catalog has a large, fuzzy kazoo.

2. **With an adjective just before a place's word, a name can be cut off in mid-phrase.** Type `drop penny under my big bed`.
   - Right: a "penny" in the bedroom, as with `drop penny under my bed`, or else a refusal. NOTES.md says that a name ends at words such as "in the", and that "my" counts as "the" before a known place.
   - Seen: the curator asks for the shine and texture of "penny under my", and catalogs it under that name. `label penny` then finds nothing.
   - `drop my little bed` is cataloged as "my", and `drop cat's fluffy bed` as "cat's", though `drop big fluffy bed` keeps its whole name. NOTES.md takes only the adjectives after the last noun out of a name.

### For the owner to decide
- **Should a museum open from a read-only backup?** README.md says that the lock file needn't be backed up. But without it, a museum in a read-only folder gets `I cannot open "attic". Permission is denied.` With it, the museum opens. NOTES.md names this gap.
- **Should a name's last word alone make a thing familiar?** `drop penny next to the sock` is filed as large, dull and soft, and `drop onion ring` as sparkling and in the bathroom, with no question asked. `medium-sized penny` is small, and `not very shiny penny` is shiny. All of that follows NOTES.md.
- **Does rule 8 cover a leading "A", or a colon?** Even before a colon and a full description, `A to Z atlas` becomes "to Z atlas", and `A`, `"A"` and `10:30 ticket` are refused.
- **Should a refused drop end an open question?** After `drop kazoo`, `drop whistle: tiny, shiny, smooth, garage` is refused for "garage", and nothing says that the kazoo is still waiting. A player who then types `tiny, shiny, smooth, hallway` drops the kazoo.

### Tried, with nothing wrong
- 600 random games, of 12,884 drops, against sums worked out apart from the program: every hint in `doubts` and whether it's the strongest, announced moves, corrections, doubtful attributions, and the tour's rarities and typical pieces.
- 150 random runs of three live copies that share three names, with `save`, `open`, drops, bets, `undo`, kills and removed files, against a model of who holds what.
- Read-only and unreadable museums, locks and folders, which the last review couldn't try. The program ran without root's right to ignore file modes. A refused `undo` works once writing does.
- A museum's mode and owner, which are kept, a hard link to it, a folder renamed during play, and file and folder names that aren't UTF-8.
- Closed and non-blocking input, and closed and full output. Lines of up to 3 MB, and about 80 more descriptions by hand.
- All 840 kinds of thing take 2 s to drop, and five of each 11 s. Reopening the latter for a tour, `doubts`, `undo` and a spill takes 6 s. 3,000 rounds of a split and `undo` still reopen.
