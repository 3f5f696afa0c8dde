// Decides whether a building is counted or listed.
import ./faults { Fault, Sweep }
import ./outline { Outline }

// `max_width` is how far its corners may span, from west to east and from south to north.
pub fn inspect(outline: Outline, max_width: Size) -> Fault? {
  claim (result == :too_large) == outline.spans_over(max_width)
  claim if result is none { outline.twice_area > 0 }
  claim if faults.is_tangled(outline) { result is some(:crosses_itself | :too_large) }
  claim if faults.is_ordinary(outline) { result is none | some(:too_large) }

  if outline.is_wider_than(max_width) { return :too_large }
  var sweep = Sweep()
  sweep.find_fault(outline)
}
