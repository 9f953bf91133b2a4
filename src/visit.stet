// A game, and the file that it's kept in once the player has named it.
import system { FsError }
import ./game { Game }
import ./vault { Refusal, Vault, max_name_size }

pub type Visit { game: Game, vault: Vault? = none }

pub fn Visit.new() -> Visit { Visit { game: Game.new() } }

pub fn Visit.is_over(self) -> Bool { @game.is_over }

pub fn Visit.respond(edit self, line: Str) -> List<Text> {
  reply = if edit @vault is some(kept) {
    play_and_keep(edit @game, edit kept, line)
  } else {
    @game.respond(line)
  }

  match @game.take_errand() else return reply {
    :save(typed) => [@save(typed) catch why { refusal("save as", typed, why) }]
  }
}

fn play_and_keep(edit play: Game, edit kept: Vault, line: Str) -> List<Text> {
  before = copy play
  reply = play.respond(line)
  latest = play.snapshot()
  if latest == before.snapshot() { return reply }

  kept.keep(latest) catch why {
    play = before
    return ["That could not be kept in \"{kept.name}\", so it never happened. {reason(why)}"]
  }

  reply
}

fn Visit.save(edit self, typed: Str) -> Text {
  if not typed.is_empty() {
    name = vault.parse_name(typed)
    if @vault?.name != name { @vault = vault.create(name, @game.snapshot()) }
  }

  kept = @vault else return "This museum has no name, so it is not kept. `save NAME` gives it one."
  "This museum is saved as \"{kept.name}\", and I keep every change there."
}

fn refusal(action: Str, typed: Str, why: Refusal) -> Text {
  "I cannot {action} \"{typed.lower_ascii()}\". {reason(why)}"
}

fn reason(why: Refusal) -> Text {
  match why {
    :bad_name => "A name is 1 to {max_name_size} letters from a to z, digits and hyphens."
    :taken => "That name is taken."
    :missing => "There is no such museum in this folder."
    :damaged => "Its file is damaged, or is not a museum. I have left it as it is."
    :in_use => "It is in use by another running copy of me."
    :changed => "Something else has changed its file. You could `save` under another name."
    :disk(trouble) => disk_trouble(trouble)
  }
}

table disk_trouble(trouble: FsError) -> Str {
  :full                   => "The disk is full."
  :too_large              => "The file would be larger than is allowed."
  :denied                 => "Permission is denied."
  :read_only              => "The disk is read-only."
  :link                   => "There is a link in the way, and I do not follow links."
  :is_folder or :not_file => "There is something in the way that is not a plain file."
  else                    => "The disk reports an error."
}
