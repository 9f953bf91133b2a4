import ./samples { clutter, museum_of, smooth }

fn layout(museum: Museum) -> List<List<Int>> {
  List.filled_by(museum.plan.galleries.size, at => museum.exhibits(at).map(find => find.number))
}

test "a lone thing gets a gallery at 5 points of difference, and not at 4" {
  expect layout(museum_of([smooth(:tiny, :dull), smooth(:huge, :dull)])) == [[1, 2]]
  expect layout(museum_of([smooth(:tiny, :dull), smooth(:huge, :glossy)])) == [[1], [2]]
}

test "a gallery splits when its oddities add up" {
  var museum = museum_of([smooth(:tiny, :dull), smooth(:tiny, :dull), smooth(:large, :dull)])
  expect layout(museum) == [[1, 2, 3]]
  _ = museum.acquire("thing", smooth(:large, :dull))
  expect layout(museum) == [[1, 2], [3, 4]]
}

test "a missing link merges two galleries" {
  var museum = museum_of([smooth(:tiny, :dull), smooth(:huge, :glossy)])
  link = museum.acquire("link", smooth(:medium, :dull)).find
  expect layout(museum) == [[1, 2, 3]]
  expect museum.plan.galleries[0].centerpiece == link
}

test "identical things never need a second gallery" (traits: Traits) {
  expect museum_of(List.filled(20, traits)).plan.galleries.size == 1
}

// A slow model of the rules as the player is told them. It shares no code with the program.
fn model_difference(a: Traits, b: Traits) -> Int {
  var points = (Int(a.size) - Int(b.size)).abs() + (Int(a.shine) - Int(b.shine)).abs()
  if a.texture != b.texture { points += 2 }
  if a.location != b.location { points += 1 }
  points
}

fn model_home(centers: [Traits], thing: Traits) -> Size {
  var home: Size = 0
  for at, center in centers {
    if model_difference(center, thing) < model_difference(centers[home], thing) { home = at }
  }

  home
}

fn model_mess(centers: [Traits], things: [Traits]) -> Int {
  4 * centers.size
    + things.sum(thing => model_difference(centers[model_home(centers, thing)], thing))
}

// The least mess that's at most one revision away.
fn model_least_mess(centers: [Traits], things: [Traits]) -> Int {
  var options: List<List<Traits>> = [copy centers]
  if centers.size > 1 {
    for closed in centers { options.push(centers.filter(center => center != closed)) }
  }

  for thing in things.filter(thing => not centers.has(thing)) {
    others = centers.filter(center => center != centers[model_home(centers, thing)])
    options.push(centers + [thing])
    options.push(others + [thing])
    for closed in others {
      options.push(others.filter(center => center != closed) + [thing])
    }
  }

  options.map(option => model_mess(option, things)).min() else panic("one option is to do nothing")
}

fn centers_of(plan: Plan) -> List<Traits> {
  plan.galleries.map(gallery => gallery.centerpiece.traits)
}

fn expect_model_agrees(things: [Traits]) {
  var museum = Museum.new()
  for at, traits in things {
    so_far = things[..at + 1]
    var centers = if at == 0 { copy so_far } else { centers_of(museum.plan) }
    for step in museum.acquire("thing", traits).steps {
      expect centers_of(step.before) == centers
      mess = model_mess(centers_of(step.after), so_far)
      expect mess == model_least_mess(centers, so_far)
      expect step.proposal.saving == model_mess(centers, so_far) - mess
      expect step.proposal.saving > 0
      centers = centers_of(step.after)
    }

    expect centers_of(museum.plan) == centers
    expect model_mess(centers, so_far) == model_least_mess(centers, so_far)
    for thing in so_far { expect museum.plan.home(thing) == model_home(centers, thing) }
  }
}

// The model tries every revision from scratch, which is too slow for hundreds of things.
type Handful = List<Traits> where it.size <= 30

test "each revision is the best one, and none is left undone" (things: Handful) {
  expect_model_agrees(things)
}

test "that holds in a cluttered house too" (seed: u32) { expect_model_agrees(clutter(seed, 25)) }

test "no piece is more typical of a gallery than its centerpiece" (seed: u32) {
  museum = museum_of(clutter(seed, 40))
  for at, gallery in museum.plan.galleries {
    pieces = museum.exhibits(at).map(find => find.traits)
    spread = pieces.sum(piece => model_difference(gallery.centerpiece.traits, piece))
    for rival in pieces {
      expect spread <= pieces.sum(piece => model_difference(rival, piece))
    }
  }
}

test "names have no say in the galleries" (seed: u32, names: [Text; 5]) {
  things = clutter(seed, 30)
  var named = Museum.new()
  for at, traits in things { _ = named.acquire(names[at % 5], traits) }
  expect layout(named) == layout(museum_of(things))
}
