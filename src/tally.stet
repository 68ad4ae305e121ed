// Sums of estimates over part of a scene. They're whole numbers, so their order doesn't matter.

// The first four count pixels, and those that are neither seen `land` nor `unseen` are open water.
// The others are in micrometers, summed over pixels.
pub data Tally {
  pixels: Int = 0,
  land: Int = 0,
  unseen: Int = 0,
  crop: Int = 0,
  used: Int = 0,
  needed: Int = 0,
  short: Int = 0,
}

// These name a tally's fields, so that one claim can be about all of them.
pub spec type Measure = pixels | land | unseen | crop | used | needed | short

pub spec fn Tally.of(self, measure: Measure) -> Int {
  match measure {
    :pixels => @pixels
    :land => @land
    :unseen => @unseen
    :crop => @crop
    :used => @used
    :needed => @needed
    :short => @short
  }
}

pub fn Tally.plus(self, other: Tally) -> Tally {
  claim every measure: Measure { result.of(measure) == @of(measure) + other.of(measure) }

  Tally {
    pixels: @pixels + other.pixels,
    land: @land + other.land,
    unseen: @unseen + other.unseen,
    crop: @crop + other.crop,
    used: @used + other.used,
    needed: @needed + other.needed,
    short: @short + other.short,
  }
}

pub fn Tally.minus(self, other: Tally) -> Tally {
  claim every measure: Measure { result.of(measure) == @of(measure) - other.of(measure) }

  Tally {
    pixels: @pixels - other.pixels,
    land: @land - other.land,
    unseen: @unseen - other.unseen,
    crop: @crop - other.crop,
    used: @used - other.used,
    needed: @needed - other.needed,
    short: @short - other.short,
  }
}

// The shortfall as a share of the need, or none if nothing is needed.
pub fn Tally.shortfall(self) -> F64? {
  if @needed > 0 { F64(@short) / F64(@needed) } else { none }
}
