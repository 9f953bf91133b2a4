// A game, and the file that it's kept in once the player has named it.
import system { FsError }
import ./commands { Command, Line }
import ./game { Game }
import ./prose { listed }
import ./snapshot { Snapshot }
import ./vault { Refusal, Vault, max_name_size }

const nameless = "This museum has no name, so it is not kept. `save NAME` gives it one."

pub type Visit { game: Game, vault: Vault? = none }

pub fn Visit.new() -> Visit { Visit { game: Game.new() } }

pub fn Visit.is_over(self) -> Bool { @game.is_over }

pub fn Visit.respond(edit self, typed: Str) -> List<Text> {
  // In a named museum, every line but `save` and `open` is kept as it's played.
  claim if old @vault is not none and not commands.parse(typed).needs_files() {
    play_and_keep(line: commands.parse(typed)) returned _
  }

  line = commands.parse(typed)
  match line {
    :command(Command { verb: :save, argument, .. }) => [
      @save(argument) catch why { refusal("save as", argument, why) },
    ]
    :command(Command { verb: :open, argument: "", .. }) => [directory()]
    :command(Command { verb: :open, argument, .. }) => @open(argument) catch why {
      [refusal("open", argument, why)]
    }
    else => if edit @vault is some(kept) {
      play_and_keep(edit @game, edit kept, line)
    } else {
      @game.respond(line)
    }
  }
}

fn play_and_keep(edit play: Game, edit kept: Vault, line: Line) -> List<Text> {
  proved require not line.needs_files()

  // The reply waits until any change has been kept. If that fails, the line has had no effect.
  claim play.snapshot() == (old play).snapshot()
    or last Vault.keep(_, written) returned _ and written == play.snapshot()
  claim if Vault.keep failed { play == old play }

  before = copy play
  reply = play.respond(line)
  latest = play.snapshot()
  if latest == before.snapshot() { return reply }

  kept.keep(latest) catch why {
    play = before
    return ["That could not be kept in \"{kept.name}\", so it never happened. {reason(why)}"]
  }

  reply
}

fn Visit.save(edit self, typed: Str) -> Text {
  claim @game == old @game
  claim @vault?.name == old @vault?.name or (succeeds and vault.create returned _)

  name = if typed.is_empty() { @vault?.name else return nameless } else { vault.parse_name(typed) }
  shown = @game.snapshot()
  if edit @vault is some(current) and current.name == name {
    make_sure_of(edit current, shown) catch why {
      return "This museum, \"{name}\", is not saved. {reason(why)}"
    }
  } else {
    @vault = vault.create(name, shown)
  }

  "This museum is saved as \"{name}\", and I keep every change there."
}

fn make_sure_of(edit kept: Vault, shown: Snapshot) {
  if not kept.holds(shown) { kept.keep(shown) }
}

pub fn Visit.open(edit self, typed: Str) -> List<Text> {
  claim if fails { @game == old @game and @vault?.name == old @vault?.name }

  // Finds that are in no file are never given up for another museum.
  claim if old @vault is none and (old @game).has_finds() { fails }
  claim if (old @game).has_finds() and @vault?.name != old @vault?.name {
    last Vault.holds(_, shown) returned true and shown == (old @game).snapshot()
  }

  name = vault.parse_name(typed)
  if edit @vault is some(current) and current.name == name {
    @game = Game.resume(current.reopen())
  } else {
    @check_finds_are_kept()
    (opened, kept) = vault.open(name)
    @vault = opened
    @game = Game.resume(kept)
  }

  @game.welcome_back(name)
}

fn Visit.check_finds_are_kept(self) {
  if not @game.has_finds() { return }
  kept = @vault else fail Refusal.unsaved_finds

  // Whatever is wrong with the file, `save` will mend it or say why it can't.
  is_held = kept.holds(@game.snapshot()) catch _ { false }
  if not is_held { fail Refusal.stranded_finds }
}

fn directory() -> Text {
  names = vault.names() catch why { return "I cannot list the museums. {reason(why)}" }
  if names.is_empty() { return "There are no museums in this folder." }
  "You could open {listed(names.map(name => "\"{name}\""), "or")}."
}

pub fn refusal(action: Str, typed: Str, why: Refusal) -> Text {
  "I cannot {action} \"{typed.lower_ascii()}\". {reason(why)}"
}

fn reason(why: Refusal) -> Text {
  match why {
    :bad_name => "A name is 1 to {max_name_size} letters from a to z, digits and hyphens."
    :unsaved_finds => "The finds here would be lost. `save NAME` them first."
    :stranded_finds =>
      "The finds here would be lost, as their file is gone or changed. `save` them first."
    :taken => "That name is taken."
    :missing => "There is no such museum in this folder."
    :damaged => "Its file is damaged, or is not a museum. I have left it as it is."
    :in_use => "It is in use by another running copy of me."
    :changed => "Something else has changed its file. You could `save` under another name."
    :disk(trouble) => disk_trouble(trouble)
  }
}

table disk_trouble(trouble: FsError) -> Str {
  :full                   => "The disk is full."
  :too_large              => "The file would be larger than is allowed."
  :denied                 => "Permission is denied."
  :read_only              => "The disk is read-only."
  :link                   => "There is a link in the way, and I do not follow links."
  :is_folder or :not_file => "There is something in the way that is not a plain file."
  else                    => "The disk reports an error."
}
