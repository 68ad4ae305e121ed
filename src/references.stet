// Chooses a very wet and a very dry reference, which set the scale for all the pixels, or refuses
// the scene. Both come from the scene's candidates, unless the user gives the wet one as the land
// of a watered area.
import ./candidates { Candidates }
import ./pool { Pool }
import ./watered { Area }

// In kelvins. With less between the references, a sensor's noise would swamp the estimates.
pub const min_contrast: F32 = 5.0

// With fewer candidates than this of either kind, a few odd pixels could set the scale.
pub const min_candidates = 20

// `given` is the watered area, if the user named one.
pub type References { pub readonly wet: Pool, pub readonly dry: Pool, pub readonly given: Area? }
  claim @wet.count > 0 and @dry.count > 0
  claim @dry.mean().temperature - @wet.mean().temperature >= 5.0
  claim if @given is some(area) { identical(@wet, area.land) and area.is_fit() }

pub type Refusal = too_few_wet(Int) | too_few_dry(Int) | low_contrast(F32)

Refusal is Shown {
  fn text(self) -> Text {
    match self {
      :too_few_wet(count) =>
        "it has {count} clear pixels of lush crop, and a wet reference needs {min_candidates}"
      :too_few_dry(count) =>
        "it has {count} clear pixels of bare ground, and a dry reference needs {min_candidates}"
      :low_contrast(contrast) => {
        // It's rounded down, so that it never seems to be enough.
        shown = (100.0 * F64(contrast)).floor() / 100.0
        "it has too little contrast: dry minus wet is {shown.to_fixed(2)} K, "
          + "and must be at least {min_contrast}"
      }
    }
  }
}

// The watered area's land, or else the scene's own choice.
fn wet_of(found: Candidates, given: Area?) -> Pool? { given?.land else found.wet_reference() }

// False if the extremes that were searched for left out a reference that has to be chosen.
pub fn can_choose(found: Candidates, given: Area?) -> Bool {
  claim if found.is_complete() { result }

  lacks_wet = given is none and found.wet_count < min_candidates
  lacks_wet
    or found.dry_count < min_candidates
    or (wet_of(found, given) is not none and found.dry_reference() is not none)
}

// `given` is the watered area, if the user named one.
pub fn choose(found: Candidates, given: Area?) -> References {
  proved require can_choose(found, given)
  proved require if given is some(area) {
    identical(area.land.air_temperature, found.air_temperature)
  }

  claim never panics

  // It refuses only for too few candidates, a given reference that won't do or too little contrast.
  spec has_wet = if given is some(area) { area.is_fit() } else { found.wet_count >= 20 }
  claim succeeds
    == (has_wet
      and found.dry_count >= 20
      and (given?.land else found.wet_reference()) is some(cool)
      and found.dry_reference() is some(hot)
      and hot.mean().temperature - cool.mean().temperature >= 5.0)

  claim if succeeds {
    identical(result.wet.air_temperature, found.air_temperature)
      and identical(result.dry.air_temperature, found.air_temperature)
  }

  // A given reference is never replaced, and has no say in the dry one.
  claim if succeeds {
    identical(result.given, given)
      and (if given is some(area) { identical(result.wet, area.land) })
      and found.dry_reference() is some(hot)
      and identical(result.dry, hot)
  }

  if given is some(area) {
    area.check()
  } else if found.wet_count < min_candidates {
    fail Refusal.too_few_wet(found.wet_count)
  }

  if found.dry_count < min_candidates { fail Refusal.too_few_dry(found.dry_count) }

  wet = wet_of(found, given) else panic("the search took in the wet reference")
  dry = found.dry_reference() else panic("the search took in the dry reference")
  contrast = dry.mean().temperature - wet.mean().temperature
  if contrast >= min_contrast {
    References { wet, dry, given }
  } else {
    fail Refusal.low_contrast(contrast)
  }
}
