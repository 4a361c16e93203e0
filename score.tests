const blank = Video { id: 1, creator: 1, category: 1 }

const typical = Averages {
  play_rate: full_rate / 4,
  completion_rate: full_rate / 2,
  dislike_rate: full_rate / 32,
  age_hours: 720,
}

fn explain(video: Video) -> Breakdown { Breakdown.of(video, typical, Weights {}) }

test "a score that was worked out by hand" {
  breakdown = explain(Video {
    ..blank,
    age_hours: 240,
    showings: 750,
    plays: 150,
    finishes: 120,
    dislikes: 3,
  })

  expect breakdown == Breakdown {
    play_points: 2031,          // (10,000 * 150 + 2,500 * 50) / 800
    completion_points: 14_500,  // (20,000 * 120 + 10,000 * 50) / 200
    uncertainty_bonus: 250,     // 1,000 * sqrt(50 / 800)
    age_penalty: 4132,          // 16,531 * 240 / 960
    dislike_penalty: 1368,      // (60,000 * 3 + 1,875 * 50) / 200
  }

  expect breakdown.total() == 11_281
}

test "a video with no numbers is typical of its category, and gets the whole bonus" {
  expect explain(blank) == Breakdown {
    play_points: 2500,
    completion_points: 10_000,
    uncertainty_bonus: 1000,
    age_penalty: 6250,
    dislike_penalty: 1875,
  }
}

test "one finish out of one play is worth less than 900 out of 1,000" {
  lucky = explain(Video { ..blank, plays: 1, finishes: 1 })
  proven = explain(Video { ..blank, plays: 1000, finishes: 900 })
  expect lucky.total() < proven.total()
}

test "missing showings don't earn a popular video the bonus" {
  popular = each(Video { ..blank, plays: 499_950 }, Video { ..blank, finishes: 499_950 })
  expect explain(popular).uncertainty_bonus == 10
}
