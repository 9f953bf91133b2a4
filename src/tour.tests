import ./samples { clutter, museum_of, smooth }

test "a tour names the typical piece, the rarities and the doubts" {
  museum = museum_of([smooth(:tiny, :dull), smooth(:tiny, :dull), smooth(:large, :dull)])
  expect of_gallery(museum, 0)[2..] == [
    `  On show: #1 "thing", #2 "thing" and #3 "thing".`,
    `  The typical piece is #1 "thing": tiny, dull, smooth, under the sofa. `
      + "Every piece here is dull, smooth and found under the sofa.",
    `  A rarity: #3 "thing" is the newest piece and the largest piece in the museum.`,
    `  A doubtful attribution: #3 "thing" is a full 3 points from its centerpiece.`,
  ]
}

test "a tour shows every find once" (seed: u32) {
  shown = of_museum(museum_of(clutter(seed, 30))).filter(line => line.starts_with("  On show:"))
  for number in 1..=30 { expect shown.join("").count("#{number} ") == 1 }
}

// Judges a printed phrase, such as "the only dull piece", as a visitor would: by looking.
fn is_true(phrase: Str, find: Find, scope: [Find]) -> Bool {
  others = scope.filter(other => other.number != find.number)
  mine = find.traits
  match phrase.words().list() {
    ["the", "oldest", "piece"] => others.all(other => other.number > find.number)
    ["the", "newest", "piece"] => others.all(other => other.number < find.number)
    ["the", "largest", "piece"] => others.all(other => Int(other.traits.size) < Int(mine.size))
    ["the", "smallest", "piece"] => others.all(other => Int(other.traits.size) > Int(mine.size))
    ["the", "shiniest", "piece"] => others.all(other => Int(other.traits.shine) < Int(mine.shine))
    ["the", "dullest", "piece"] => others.all(other => Int(other.traits.shine) > Int(mine.shine))
    ["the", "only", word, _] =>
      scope.filter(piece => piece.traits.describe().contains(word)) == [find]
    else => false
  }
}

fn expect_true_boast(words: Str, find: Find, museum: Museum) {
  for part in words.trim_suffix(".").split_text("; also ") {
    (phrases, some(where_shown)) = part.cut_text(" in ") else panic("a boast has a scope")
    scope = match where_shown {
      "the museum" => copy museum.finds()
      "its gallery" => museum.exhibits(museum.plan.home(find.traits))
      else => panic("unknown scope")
    }

    for phrase in phrases.replace(" and ", ",").split(',') { expect is_true(phrase, find, scope) }
  }
}

test "every boast that's printed is true after every drop" (seed: u32) {
  var museum = Museum.new()
  for traits in clutter(seed, 15) {
    _ = museum.acquire("thing", traits)
    spoken = of_museum(museum)
    for find in museum.finds() {
      for line in labels.label(museum, find) {
        if line.strip_prefix("  It is ") is some(words) { expect_true_boast(words, find, museum) }
      }

      for line in spoken {
        if line.cut_text("{find.tag()} is the ") is (_, some(words)) {
          expect_true_boast("the {words}", find, museum)
        }
      }
    }
  }
}
