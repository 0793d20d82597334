// Counts of black and color pages.
import json { Json }

pub type Count = Int where it >= 0
pub type Kind = black | color
pub data Pages is Json { black: Count, color: Count }

pub const no_pages = Pages { black: 0, color: 0 }

pub fn Pages.of_kind(self, kind: Kind) -> Count {
  match kind {
    :black => @black
    :color => @color
  }
}
