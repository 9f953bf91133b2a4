import ./samples { museum_of, smooth }
import ./senses { Traits }

fn phrases_of_first(things: [Traits]) -> List<Text> {
  museum = museum_of(things)
  held_by(museum.finds()[0], museum.finds()).map(distinction => distinction.phrase())
}

test "a find earns the words that set it apart" {
  expect phrases_of_first([smooth(:large, :dull), smooth(:tiny, :dull)])
    == ["the oldest piece", "the largest piece", "the only large piece"]
  expect phrases_of_first([
    Traits { ..smooth(:tiny, :dull), location: :desk },
    smooth(:tiny, :dull),
  ]) == ["the oldest piece", "the only desk find"]
}

test "a tie leaves nobody the largest" {
  things = [smooth(:large, :dull), smooth(:tiny, :dull), smooth(:large, :dull)]
  expect phrases_of_first(things) == ["the oldest piece"]
}

test "a lone find earns no distinction" (distinction: Distinction, find: Find) {
  expect distinction.holder([]) is none
  expect distinction.holder([find]) is none
}

test "the list of all distinctions leaves none out" (distinction: Distinction) {
  expect all.has(distinction)
}
