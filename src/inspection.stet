// Decides whether a building is counted or listed.
import ./bending { bend }
import ./faults { Fault }
import ./outline { Outline }
import ./sweep { find_fault }

pub type Verdict =
  | sound          // It's counted as it stands.
  | bent(Outline)  // It's counted with this roof.
  | faulty(Fault)

// `max_width` is how far its corners may span, from west to east and from south to north.
pub fn inspect(outline: Outline, max_width: Size) -> Verdict {
  spec is_too_large = outline.spans_over(max_width)
  claim (result is :faulty(:too_large)) == is_too_large
  claim if sweep.is_tangled(outline) { result is :faulty(:crosses_itself | :too_large) }
  claim if sweep.is_ordinary(outline) and not is_too_large { result is :sound }

  // Only rings that clash are bent, and only to a roof with no fault. The first reason stands.
  claim is_too_large or match result {
    :sound => find_fault(outline) is none
    :bent(roof) => find_fault(outline) == :rings_clash and find_fault(roof) is none
    :faulty(fault) => find_fault(outline) == fault
  }

  if outline.is_wider_than(max_width) { return :faulty(:too_large) }
  fault = find_fault(outline) else return :sound
  if fault is :rings_clash and bend(outline) is some(roof) and find_fault(roof) is none {
    return :bent(roof)
  }

  :faulty(fault)
}
