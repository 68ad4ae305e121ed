// These let references.tests see what's private here.

pub fn extremes_of(wet_below: F32, dry_from: F32) -> Extremes { Extremes { wet_below, dry_from } }

pub fn count_in_bins(found: Candidates) -> Int { found.bins.sum(bin => bin.count) }
