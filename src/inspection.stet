// Decides whether a building is counted or listed.
import ./bending { bend }
import ./faults { Fault, Sweep }
import ./outline { Outline }

pub type Verdict =
  | sound          // It's counted as it stands.
  | bent(Outline)  // It's counted with this roof.
  | faulty(Fault)

// `max_width` is how far its corners may span, from west to east and from south to north.
pub fn inspect(outline: Outline, max_width: Size) -> Verdict {
  spec is_too_large = outline.spans_over(max_width)
  claim (result is :faulty(:too_large)) == is_too_large
  claim if faults.is_tangled(outline) { result is :faulty(:crosses_itself | :too_large) }
  claim if faults.is_ordinary(outline) and not is_too_large { result is :sound }

  // Only rings that clash are bent, and only to a roof with no fault. The first reason stands.
  claim is_too_large or match result {
    :sound => fault_in(outline) is none
    :bent(roof) => fault_in(outline) == :rings_clash and fault_in(roof) is none
    :faulty(fault) => fault_in(outline) == fault
  }

  if outline.is_wider_than(max_width) { return :faulty(:too_large) }
  fault = fault_in(outline) else return :sound
  if fault is :rings_clash and bend(outline) is some(roof) and fault_in(roof) is none {
    return :bent(roof)
  }

  :faulty(fault)
}

fn fault_in(outline: Outline) -> Fault? {
  var sweep = Sweep()
  sweep.find_fault(outline)
}
