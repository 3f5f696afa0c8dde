// Signs that a run which succeeded has misread its input.
import ./survey { Survey }
import ./utm { Zone }

pub table Warning | message: Str {
  only_estimates  | "no residents were given, so all are estimates"
  like_degrees    | "most outlines have no area. Are they in degrees instead of metres?"
}

pub fn about(survey: Survey, zone: Zone?) -> List<Warning> {
  var warnings = List<Warning>()

  // Counts under a misspelled name aren't read.
  if survey.has_only_estimates() { warnings.push(:only_estimates) }

  // Degrees that are read as metres shrink most roofs to nothing.
  shrunk = survey.left_out.count(building => building.fault is :no_area)
  if zone is none and shrunk > survey.counted.buildings { warnings.push(:like_degrees) }
  warnings
}
