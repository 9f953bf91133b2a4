# Reviews

## 2027-01-08, at aea9745
Two bugs, and neither is in `undo` or the sorting.

### Bugs
1. **A museum's file that's put back during play is overwritten without warning, and its finds are lost.** A player looks at a backup, and then puts the latest file back. Lines with `$` are typed in a second shell, while the program keeps running.

       > save attic
       > drop penny
       $ cp attic.museum backup
       > spill toolbox
       $ mv attic.museum latest; cp backup attic.museum
       > open attic
       $ mv latest attic.museum
       > drop sock

   - Right: the drop is refused with "Something else has changed its file", and attic.museum keeps its 8 finds. NOTES.md says that each change is refused once something else has changed the file, and its rule 10 says that no museum is ever overwritten by another.
   - Seen: the curator announces #2 "sock". attic.museum now has just the penny and the sock, and the seven tools are in no file. `bet new` in place of the last drop loses them too.

2. **A find with double quotes or commas inside its name can't be looked up by the name that was given.** Type `drop 12" ruler: large, glossy, smooth, desk`, and then `label 12" ruler` or `why 12" ruler`.
   - Right: the ruler's label or reasons. Rule 8 in NOTES.md says of a name before a colon and a full description that "I can look it up by that name".
   - Seen: `My catalog has no "12" ruler".` The same goes for `"Jaws" poster`, `my "lucky" penny` and `big, shiny penny`. Its number works, and so does the name as the catalog prints it.

### For the owner to decide
NOTES.md or README.md names each of these, and each could hurt a player.
- **Should `save` say "saved" when the file is gone?** After `save attic` and `spill purse`, remove attic.museum. `save attic` answers `This museum is saved as "attic", and I keep every change there.` It writes nothing, so `quit` loses all five finds. The answer is the same if another museum has been copied over the file, and `open` of another name then gives up the only copy without warning.
- **Should the curator say "it never happened" when it may have?** With the last sync and the swap back both made to fail, `drop sock` got that reply, and the next visit had the sock.
- **Should a bet be withdrawable?** After a mistaken drop, `bet 1` blocks `undo`, and `cancel` doesn't lift it. Only another drop ends the bet, so the slip stays for good. The ticket does ask for the refusal.
- **Does rule 8 cover a name with any comma?** `drop 1,000 piece puzzle: small, dull, soft, sofa` is refused with `I have no sensor for "000"`, and `red, white and blue flag` likewise.

### Tried, with nothing wrong
- 400 random games of drops, bets, `undo` and kills, against a separate model written from `method`. Placements, numbers, scores and the words on labels all agreed. After each of 1,819 undos, `catalog`, `galleries`, `tour`, `label`, `why` and `doubts` said word for word what they had before.
- The ticket's cases 7 and 8, and museums saved by the build from before `undo`.
- 60,000 lines of odd text, saved and reopened, about 100 descriptions by hand, odd arguments, a terminal, and the program piped into itself.
- A file cut at every length, and 2,429 altered files with good checksums. Links, pipes and folders in place of the museum, its lock or its draft. A removed lock, and a removed working folder.
- 150 kills during writes, a failure at each sync, and four copies racing for one name.
- 5,800 finds take 5 s to drop, and 0.1 s to reopen, tour and undo.

Not tried: read-only files and folders, since the review ran as a user who can write to anything.
