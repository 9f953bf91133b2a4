// A game, and the file that it's kept in once the player has named it.
import system { FsError }
import ./commands { Command, Line }
import ./game { Game }
import ./prose { listed }
import ./vault { Refusal, Vault, max_name_size }

const nameless = "This museum has no name, so it is not kept. `save NAME` gives it one."

pub type Visit { game: Game, vault: Vault? = none }

// How `save` and `open` fail. The message is the curator's whole reply.
pub data Failure { message: Text }

// Why the finds on show can't be left for another museum.
table Risk       | warning: Str {
  unsaved_finds  | "The finds here would be lost. `save NAME` them first."
  stranded_finds | "The finds here would be lost, as their file is gone or changed. `save` them first."
}

pub fn Visit.new() -> Visit { Visit { game: Game.new() } }

pub fn Visit.is_over(self) -> Bool { @game.is_over }

pub fn Visit.respond(edit self, typed: Str) -> List<Text> {
  // In a named museum, every line but `save` and `open` is kept as it's played.
  claim if old @vault is not none and not commands.parse(typed).needs_files() {
    play_and_keep(line: commands.parse(typed)) returned _
  }

  line = commands.parse(typed)
  match line {
    :command(Command { verb: :save, argument, .. }) => [@save(argument) catch e { e.message }]
    :command(Command { verb: :open, argument: "", .. }) => [directory()]
    :command(Command { verb: :open, argument, .. }) => @open(argument) catch e { [e.message] }
    else => if edit @vault is some(current) {
      play_and_keep(edit @game, edit current, line)
    } else {
      @game.respond(line)
    }
  }
}

fn play_and_keep(edit play: Game, edit current: Vault, line: Line) -> List<Text> {
  proved require not line.needs_files()

  // The reply waits until any change has been kept. If that fails, the line has had no effect.
  claim play.snapshot() == (old play).snapshot()
    or last Vault.keep(_, written) returned _ and written == play.snapshot()
  claim if Vault.keep failed { play == old play }

  before = copy play
  reply = play.respond(line)
  latest = play.snapshot()
  if latest == before.snapshot() { return reply }

  current.keep(latest) catch why {
    play = before
    return ["That could not be kept in \"{current.name}\", so it never happened. {reason(why)}"]
  }

  reply
}

fn Visit.save(edit self, typed: Str) -> Text {
  claim @game == old @game
  claim @vault?.name == old @vault?.name or (succeeds and vault.create returned _)

  name = if typed.is_empty() { @vault?.name else return nameless } else { typed.lower_ascii() }
  shown = @game.snapshot()
  if edit @vault is some(current) and current.name == name {
    current.ensure_holds(shown) catch why {
      fail Failure { message: "This museum, \"{name}\", is not saved. {reason(why)}" }
    }
  } else {
    @vault = vault.create(vault.parse_name(name), shown) catch why {
      fail cannot("save as", name, reason(why))
    }
  }

  "This museum is saved as \"{name}\", and I keep every change there."
}

pub fn Visit.open(edit self, typed: Str) -> List<Text> {
  claim if fails { @game == old @game and @vault?.name == old @vault?.name }

  // Finds that are in no file are never given up for another museum.
  claim if old @vault is none and (old @game).has_finds() { fails }
  claim if (old @game).has_finds() and @vault?.name != old @vault?.name {
    last Vault.holds(_, shown) returned true and shown == (old @game).snapshot()
  }

  {
    name = vault.parse_name(typed)
    if edit @vault is some(current) and current.name == name {
      @game = Game.resume(current.reopen())
    } else {
      if @risk_of_leaving() is some(risk) { fail cannot("open", name, risk.warning) }
      (opened, saved) = vault.open(name)
      @vault = opened
      @game = Game.resume(saved)
    }

    @game.welcome_back(name)
  } catch Refusal(why) {
    fail cannot("open", typed, reason(why))
  }
}

fn Visit.risk_of_leaving(self) -> Risk? {
  if not @game.has_finds() { return none }
  current = @vault else return :unsaved_finds

  // Whatever is wrong with the file, `save` will mend it or say why it can't.
  is_held = current.holds(@game.snapshot()) catch _ { false }
  if is_held { none } else { :stranded_finds }
}

fn directory() -> Text {
  names = vault.names() catch why { return "I cannot list the museums. {reason(why)}" }
  if names.is_empty() { return "There are no museums in this folder." }
  "You could open {listed(names.map(name => "\"{name}\""), "or")}."
}

fn cannot(action: Str, name: Str, why: Str) -> Failure {
  Failure { message: "I cannot {action} \"{name.lower_ascii()}\". {why}" }
}

fn reason(why: Refusal) -> Text {
  match why {
    :bad_name => "A name is 1 to {max_name_size} letters from a to z, digits and hyphens."
    :taken => "That name is taken."
    :missing => "There is no such museum in this folder."
    :damaged => "Its file is damaged, or is not a museum. I have left it as it is."
    :in_use => "It is in use by another running copy of me."
    :changed => "Something else has changed its file. You could `save` under another name."
    :disk(trouble) => disk_trouble(trouble)
  }
}

table disk_trouble(trouble: FsError) -> Str {
  :full                   => "The disk is full."
  :too_large              => "The file would be larger than is allowed."
  :denied                 => "Permission is denied."
  :read_only              => "The disk is read-only."
  :link                   => "There is a link in the way, and I do not follow links."
  :is_folder or :not_file => "There is something in the way that is not a plain file."
  else                    => "The disk reports an error."
}
