// Which puzzle is meant, and what it and its files are called.
import random
import ./commentary { Commentary, commentate }
import ./maker { Level, Made }
import ./timing { Timing }

// A puzzle as it's told with one timing. A printed page gives all of this in the puzzle's name.
pub data Edition { level: Level, seed: u64, timing: Timing }

pub fn Edition.make(self) -> (Made, Commentary) {
  var rng = random.new(@seed)
  made = maker.make(edit rng, @level)
  told = commentate(edit rng, made.puzzle, @timing)
  (made, told)
}

pub fn Edition.name(self) -> Text {
  "Puzzle {@seed} ({@level.name}{@timing_note(", every ", " minutes")})"
}

// This has the timing too, so that one timing's pages don't replace another's.
pub fn Edition.file_name(self, page: Str) -> Text {
  "race-{@level.name}-{@seed}{@timing_note("-every-", "")}-{page}.svg"
}

// Returns a leg's minutes between these words, or nothing if they're the usual 10.
fn Edition.timing_note(self, before: Str, after: Str) -> Text {
  if @timing == :every_10 { "" } else { "{before}{@timing.leg_minutes}{after}" }
}
