// Categories with few trials, whose averages lean on the whole catalog's.

import shelf { Catalog, Video, Weights }
import ./fixtures { seen, the_ten, three, unseen, uploads }
import ./shelves { fill, listed, plan, prepare }

// The category comes first, and the ten videos after it are all in another.
fn with_the_ten(category: [Video]) -> Catalog { Catalog.new(category + the_ten) }

fn scores(category: [Video], weights: Weights = Weights {}) -> List<i32> {
  copy with_the_ten(category).scores(weights)[..category.size]
}

test "one finished play doesn't give a new category the shelf" {
  category = uploads(seen(1, 1, 1, 0))
  expect listed(fill(category + the_ten, three)) == "1, 53, 2"
  expect scores(category) == [12_335, 12_044, 12_044]
}

test "one dislike doesn't cost a new category its trial slots" {
  category = uploads(Video { ..seen(1, 1, 0, 1), age_hours: 10 })
  expect plan(prepare(category + the_ten, three, 1)) == (6, 8, 18)
  expect scores(category) == [12_160, 13_396, 13_396]
}

test "a category that was never shown scores by the catalog's rates" {
  expect scores(uploads(Video { ..seen(0, 0, 0, 0), age_hours: 10 })) == [13_476, 13_476, 13_476]
}

test "a category's own rates count for more with each trial" {
  expect scores(uploads(seen(500, 500, 500, 0))) == [25_987, 20_135, 20_135]
  expect scores(uploads(seen(999, 999, 999, 0))) == [26_558, 27_328, 27_328]
}

test "a category's own rates count in full at 1,000 trials" {
  expect scores(uploads(seen(1000, 1000, 1000, 0))) == [26_560, 27_342, 27_342]
}

test "each rate is judged by its own trials" {
  expect scores(uploads(seen(2000, 100, 90, 0))) == [14_743, 12_274, 12_274]
  expect scores(uploads(seen(2000, 100, 90, 1))) == [14_319, 12_202, 12_202]
}

test "the prior doesn't change how many trials a category needs" {
  expect scores(uploads(seen(2000, 100, 90, 0)), Weights { prior_trials: 5000 })
    == [12_216, 12_274, 12_274]
}

test "a new category changes no score in one that has enough trials" {
  category = uploads(
    each(
      seen(1, 1, 1, 0),
      Video { ..seen(1, 1, 0, 1), age_hours: 10 },
      Video { ..seen(0, 0, 0, 0), age_hours: 10 },
      seen(500, 500, 500, 0),
      seen(999, 999, 999, 0),
      seen(1000, 1000, 1000, 0),
      seen(2000, 100, 90, 0),
      seen(2000, 100, 90, 1),
    )
  )

  expect with_the_ten(category).scores()[category.size..] == Catalog.new(the_ten).scores()
}

test "the whole catalog's averages count in full, however thin they are" {
  expect Catalog.new(uploads(seen(1, 1, 1, 0))).scores() == [27_332, 27_342, 27_342]
}

test "one video sets its category's average age" {
  category = [Video { ..seen(1, 1, 1, 0), age_hours: 720 }, Video { ..unseen, age_hours: none }]
  expect scores(category) == [7143, 6976]
}

test "the second dislike penalty uses the same average as the first" {
  unplayed = Video { ..unseen, showings: 50, dislikes: 10 }
  catalog = with_the_ten([unplayed, seen(1, 1, 0, 1)])

  // The catalog's rate is 407, so the category's is (32,768 + 407 * 999) / 1,000 = 439, or 803
  // points.
  expect catalog.explain(0).dislike_penalty == 6401  // (60,000 * 10 + 803 * 50) / 100
}
