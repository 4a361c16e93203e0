// Scores videos by freshness, completion and uncertainty, and fills a shelf with the best of them.

pub module

must not panic

import ./catalog
import ./rotation
import ./rules
import ./score
import ./video

pub type Video = video.Video
pub type VideoId = video.VideoId
pub type CreatorId = video.CreatorId
pub type CategoryId = video.CategoryId

pub type Catalog = catalog.Catalog
pub type DuplicateId = catalog.DuplicateId

pub type Weights = score.Weights
pub type Breakdown = score.Breakdown

pub type Rules = rules.Rules
pub type Pick = rules.Pick

pub type Rotation = rotation.Rotation
