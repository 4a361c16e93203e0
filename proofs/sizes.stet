// No list in a running Stet program is longer than this, but a list in a proof has no limit. So a
// lemma that uses a position in one as a `Size` requires this, which any real list meets.
pub const max_list_size = 1 << 48
