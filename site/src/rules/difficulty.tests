import ./samples { written }

expect hardest_clip(written("3x30 531x1 441x9")) == 1
expect hardest_clip(written("3x4 60x2")) == 0
expect hardest_clip(written("60x2")) is none

// The means are 9 and 9.007.
expect hardest_clip(written("3x300 42_3x298")) == 1

// Of two that are as hard, it's the first.
expect hardest_clip(written("3x2 441x1 441x2")) == 1
