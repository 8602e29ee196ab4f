// The four ways to ask for a list of absences.

import /crystal { Crystal }
import /engine/absence { Absence }

pub type Request = by_indices([Int; 3]) | by_resolution(F64)

pub fn Request.answer(self, crystal: Crystal, is_merged: Bool) -> List<Absence> {
  match self {
    :by_indices([h, k, l]) if is_merged => crystal.merged_absences([h, k, l])
    :by_resolution(spacing) if is_merged => crystal.merged_absences_to_resolution(spacing)
    :by_indices([h, k, l]) => crystal.absences([h, k, l])
    :by_resolution(spacing) => crystal.absences_to_resolution(spacing)
  }
}
