import ./tests/fixtures { seen, the_ten, uploads }
import ./tests/tallies { tally_of }
import ./video { Video }

const blank = Video { id: 1, creator: 1, category: 1 }

const typical = Video { ..blank, age_hours: 10, showings: 64, plays: 16, finishes: 8, dislikes: 1 }

fn averages_of(videos: [Video]) -> Averages { Averages.of(tally_of(videos), tally_of(videos)) }

test "a rate pools the counts, so a video weighs as much as its evidence" {
  small = Video { ..blank, age_hours: 21, showings: 16, plays: 16, finishes: 0, dislikes: 3 }
  expect averages_of([typical, small]) == Averages {
    play_rate: full_rate * 2 / 5,
    completion_rate: full_rate / 4,
    dislike_rate: full_rate / 8,
    age_hours: 15,
  }
}

test "a missing count doesn't count as zero" {
  partial = each(
    blank,
    Video { ..blank, showings: 900, finishes: 7, dislikes: 7 },
    Video { ..blank, plays: 900 },
  )
  expect averages_of([typical, partial]) == averages_of([typical])
}

test "more plays than showings is a rate of 100%" {
  expect averages_of([Video { ..blank, showings: 1, plays: 900 }]).play_rate == full_rate
}

test "a category with no evidence takes the catalog's averages" {
  expect Averages.of(tally_of([blank]), tally_of([blank, typical])) == averages_of([typical])
}

test "with no evidence anywhere, the averages are zero" {
  expect averages_of([blank])
    == Averages { play_rate: 0, completion_rate: 0, dislike_rate: 0, age_hours: 0 }
}

fn rates(category: [Video], catalog: [Video]) -> (Int, Int, Int) {
  found = Averages.of(tally_of(category), tally_of(catalog))
  (found.play_rate, found.completion_rate, found.dislike_rate)
}

test "a category's missing trials are made up at the catalog's rates" {
  category = uploads(seen(1, 1, 1, 0))
  catalog = category + the_ten
  expect rates(catalog, catalog) == (3277, 20_303, 399)
  expect rates(category, catalog) == (3306, 20_315, 398)
}

test "a category can have enough trials for one rate and not the others" {
  category = uploads(seen(2000, 100, 90, 0))
  expect rates(category, category + the_ten) == (1638, 21_416, 351)
}
