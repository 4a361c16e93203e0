// The videos and rules that the worked cases share. samples.tests has the random ones.

import shelf { Rules, Video }

const hit = Video {
  id: 1,
  creator: 1,
  category: 1,
  age_hours: 100,
  showings: 10_000,
  plays: 1000,
  finishes: 900,
  dislikes: 0,
}

const untried = Video { ..hit, showings: 0, plays: 0, finishes: 0 }
const tried = Video { ..untried, showings: 500, plays: 50 }

// Four old videos and six young ones, all in category 1.
pub const the_ten: List<Video> = [
  hit,
  Video { ..hit, id: 2, creator: 2, finishes: 800 },
  Video { ..hit, id: 3, creator: 3, finishes: 700 },
  Video { ..hit, id: 4, creator: 4, finishes: 100 },
  Video { ..untried, id: 11, creator: 1, age_hours: 30 },
  Video { ..untried, id: 51, creator: 5, age_hours: 20 },
  Video { ..untried, id: 52, creator: 5, age_hours: 10 },
  Video { ..tried, id: 53, creator: 5, age_hours: 5, finishes: 40 },
  Video { ..untried, id: 71, creator: 7, age_hours: 15 },
  Video { ..tried, id: 81, creator: 8, age_hours: 1, dislikes: 50 },
]

pub const three = Rules { size: 3, per_creator: 1, newcomer_slots: 0 }

// An upload in a category that none of the ten has.
pub const unseen = Video {
  id: 91,
  creator: 91,
  category: 2,
  age_hours: 100,
  showings: 0,
  plays: 0,
  finishes: 0,
  dislikes: 0,
}

// Another upload in that category, with these counts.
pub fn seen(showings: u32, plays: u32, finishes: u32, dislikes: u32) -> Video {
  Video { ..unseen, id: 9, creator: 9, showings, plays, finishes, dislikes }
}

// The video, and two more of its age that were never shown.
pub fn uploads(first: Video) -> List<Video> {
  second = Video { ..unseen, age_hours: first.age_hours }
  [first, second, Video { ..second, id: 92, creator: 92 }]
}
