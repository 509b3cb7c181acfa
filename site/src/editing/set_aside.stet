// The courtyards that are kept besides the one on show, latest first. The sample needs no keeping.
import ../planning/courtyard { Courtyard }
import ../planning/sample

const most_set_aside = 5

// A new courtyard, a file or the sample takes the place of `leaving`, and may push the oldest out.
pub fn after_replacing(kept: [Courtyard], leaving: Courtyard) -> List<Courtyard> {
  var aside = with_latest(kept, leaving)
  aside.truncate(most_set_aside)
  aside
}

// `back` changes places with `leaving`.
pub fn after_bringing_back(
  kept: [Courtyard],
  leaving: Courtyard,
  back: Courtyard,
) -> List<Courtyard> {
  // None is lost.
  claim every yard in kept { yard == back or result.has(yard) }
  claim leaving == sample.ministry() or result.has(leaving)

  // No copy of `back` stays, to go out of date and crowd the others.
  claim every yard in result { yard == leaving or (yard != back and kept.has(yard)) }

  with_latest(kept.filter(other => other != back), leaving)
}

fn with_latest(kept: [Courtyard], leaving: Courtyard) -> List<Courtyard> {
  if leaving == sample.ministry() { return kept }
  [leaving] + kept.filter(other => other != leaving)
}
