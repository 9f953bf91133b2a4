// A slow model of the rules, written from `method` and NOTES.md. It shares no code with the
// program, and has to stay that way.
import ./catalog { Find }
import ./senses { Traits }

pub data Room { number: Int, center: Traits }
pub type Kind = closing | merging | recentering | opening
pub data Option { kind: Kind, rooms: List<Room> }

pub fn difference(a: Traits, b: Traits) -> Int {
  var points = (Int(a.size) - Int(b.size)).abs() + (Int(a.shine) - Int(b.shine)).abs()
  if a.texture != b.texture { points += 2 }
  if a.location != b.location { points += 1 }
  points
}

pub fn home(rooms: [Room], thing: Traits) -> Room {
  var best = rooms[0]
  for room in rooms {
    if difference(room.center, thing) < difference(best.center, thing) { best = room }
  }

  best
}

pub fn mess(rooms: [Room], things: [Traits]) -> Int {
  4 * rooms.size + things.sum(thing => difference(home(rooms, thing).center, thing))
}

// Completes "It ...", for a doubtful attribution.
pub fn doubt(rooms: [Room], thing: Traits) -> Text? {
  own = home(rooms, thing)
  points = difference(own.center, thing)
  if rooms.first_where(room => room != own and difference(room.center, thing) == points)
      is some(rival) {
    return "would fit Gallery {rival.number} just as well."
  }

  if points >= 3 { "is a full {points} points from its centerpiece." } else { none }
}

pub data Model { things: List<Traits> = [], rooms: List<Room> = [], opened: Int = 0 }

// Every reorganization that's allowed, with the vacuum's favorites first.
pub fn Model.options(self) -> List<Option> {
  var closings = List<Option>(), mergers = List<Option>()
  var recenterings = List<Option>(), openings = List<Option>()
  for closed in @rooms.filter(_ => @rooms.size > 1) {
    closings.push(Option { kind: :closing, rooms: @rooms.filter(room => room != closed) })
  }

  for center in @things.filter(thing => @rooms.all(room => room.center != thing)) {
    own = home(@rooms, center)
    recentered = @rooms.map(room => if room == own { Room { ..room, center } } else { room })
    for closed in @rooms.filter(room => room != own) {
      mergers.push(Option { kind: :merging, rooms: recentered.filter(room => room != closed) })
    }

    recenterings.push(Option { kind: :recentering, rooms: recentered })
    openings.push(Option { kind: :opening, rooms: @rooms + [Room { number: @opened + 1, center }] })
  }

  closings + mergers + recenterings + openings
}

fn Model.choice(self) -> Option? {
  var best: Option? = none, least = mess(@rooms, @things)
  for option in @options() {
    left = mess(option.rooms, @things)
    if left < least {
      best = option
      least = left
    }
  }

  best
}

// Returns the reorganizations that the drop causes.
pub fn Model.drop(edit self, thing: Traits) -> List<Option> {
  @things.push(thing)
  if @rooms.is_empty() {
    @rooms.push(Room { number: 1, center: thing })
    @opened = 1
  }

  var made = List<Option>()
  while @choice() is some(option) {
    if option.kind == :opening { @opened += 1 }
    @rooms = option.rooms
    made.push(option)
  }

  made
}

// Every phrase, such as "the only dull piece", that a visitor who looked would grant this find.
pub fn honors(find: Find, scope: [Find]) -> List<Text> {
  mine = find.traits
  others = scope.filter(other => other != find)
  theirs = others.map(other => other.traits)
  if others.is_empty() { return [] }

  judged = [
    ("the oldest piece", others.all(other => other.number > find.number)),
    ("the newest piece", others.all(other => other.number < find.number)),
    ("the largest piece", theirs.all(other => Int(other.size) < Int(mine.size))),
    ("the smallest piece", theirs.all(other => Int(other.size) > Int(mine.size))),
    ("the shiniest piece", theirs.all(other => Int(other.shine) < Int(mine.shine))),
    ("the dullest piece", theirs.all(other => Int(other.shine) > Int(mine.shine))),
    ("the only {mine.size.name} piece", theirs.all(other => other.size != mine.size)),
    ("the only {mine.shine.name} piece", theirs.all(other => other.shine != mine.shine)),
    ("the only {mine.texture.name} piece", theirs.all(other => other.texture != mine.texture)),
    ("the only {mine.location.name} find", theirs.all(other => other.location != mine.location)),
  ]
  judged.filter(((_, is_true)) => is_true).map(((phrase, _)) => "{phrase}")
}

// Lists some of a find's honors, without the "only" that a superlative already implies.
pub fn recited(held: [Text], find: Find, conjunction: Str = "and") -> Text {
  var said = copy held
  if held.has("the largest piece") or held.has("the smallest piece") {
    said.retain(phrase => phrase != "the only {find.traits.size.name} piece")
  }

  if held.has("the shiniest piece") or held.has("the dullest piece") {
    said.retain(phrase => phrase != "the only {find.traits.shine.name} piece")
  }

  last = said.pop() else panic("there is an honor")
  if said.is_empty() { last } else { "{said.join(", ")} {conjunction} {last}" }
}
