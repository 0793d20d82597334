// Counts of black and color pages.
import json { Json }
import ./refusal { Refusal }

pub type Count = Int where it >= 0
pub type Kind = black | color
pub data Pages is Json { black: Count, color: Count }

pub const no_pages = Pages { black: 0, color: 0 }

pub fn Pages.of_kind(self, kind: Kind) -> Count {
  match kind {
    :black => @black
    :color => @color
  }
}

internal fn Pages.plus(self, more: Pages) -> Pages {
  black = @black.checked_add(more.black) else fail Refusal.too_large
  color = @color.checked_add(more.color) else fail Refusal.too_large
  Pages { black, color }
}

pub fn add_up(counts: [Pages]) -> Pages {
  claim if succeeds {
    result.black == total(counts, :black) and result.color == total(counts, :color)
  }

  var sum = no_pages
  for pages in counts { sum = sum.plus(pages) }
  sum
}

pub spec fn total(counts: [Pages], kind: Kind) -> Int { counts.sum(pages => pages.of_kind(kind)) }
