// Fills a shelf of five from a small catalog, and shows why each video scored as it did.

import shelf { Catalog, CategoryId, CreatorId, Pick, Rules, Video, VideoId }

type Creator = ana | ben | cleo | dev
type Category = cooking | music

table Clip | creator: Creator | category: Category | age_hours: u32? | showings: u32? | plays: u32?
    | finishes: u32? | dislikes: u32? {
  noodles     | :ana  | :cooking | 30    | 90_000  | 18_000  | 14_000 | 40
  dumplings   | :ana  | :cooking | 100   | 70_000  | 12_000  | 9_000  | 30
  flatbread   | :ana  | :cooking | 120   | 50_000  | 8_000   | 5_800  | 20
  bootleg     | :ben  | :music   | 10    | 40_000  | 16_000  | 15_000 | 10
  cello       | :ben  | :music   | 200   | none    | 30_000  | 21_000 | none
  clickbait   | :cleo | :cooking | 20    | 80_000  | 40_000  | 2_000  | 3_000
  old_hit     | :cleo | :music   | 9_000 | 900_000 | 200_000 | 90_000 | 900
  first_soup  | :dev  | :cooking | 2     | 12      | 3       | 3      | 0
  drum_lesson | :dev  | :music   | 300   | 20_000  | 3_000   | 1_700  | 15
}

fn Clip.video(self) -> Video {
  Video {
    id: VideoId(Int(self)),
    creator: CreatorId(Int(@creator)),
    category: CategoryId(Int(@category)),
    age_hours: @age_hours,
    showings: @showings,
    plays: @plays,
    finishes: @finishes,
    dislikes: @dislikes,
  }
}

fn main() {
  catalog = Catalog.new(Clip.all.map(clip => clip.video()))
  blocked = Set.of([Clip.bootleg.video().id])
  rules = Rules { size: 5, per_creator: 2, newcomer_slots: 1 }

  for pick in catalog.fill(rules, blocked) { print_pick(pick) }
}

fn print_pick(pick: Pick) {
  clip = Clip.all[Int(pick.video.id)]
  score = pick.score
  Console.print(
    "{clip.name} by {clip.creator.name}{if pick.is_newcomer { " (newcomer)" } else { "" }}"
  )
  Console.print(
    "  {score.total()} = {score.play_points} plays + {score.completion_points} completion"
      + " + {score.uncertainty_bonus} uncertainty"
      + " - {score.age_penalty} age - {score.dislike_penalty} dislikes"
  )
}
