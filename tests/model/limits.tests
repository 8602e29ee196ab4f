// Asks for each list with its limits just under, at and far over what it needs.

import random
import /engine/cell { Cell }
import /engine/options { Options }
import ./geometry { map3 }
import ./request { Request }
import ./subgroup { Subgroup }

fn search_size(request: Request, cell: Cell) -> Int {
  [h, k, l] = match request {
    :by_indices(indices) => indices
    :by_resolution(spacing) => map3(
      [cell.a, cell.b, cell.c],
      edge => (edge / spacing).floor().to_int() else panic("it fits"),
    )
  }

  (2 * h + 1) * (2 * k + 1) * (2 * l + 1)
}

// Returns the limits that are just too low for a job, just high enough, and as high as can be.
fn limits_around(needed: Int) -> List<Int> {
  [needed - 1, needed, Int.max_value()].filter(limit => limit >= 1)
}

test "a list is whole if it's within both limits, or else refused for the first that it's over" (
  subgroup: Subgroup,
  is_reduced: Bool,
  seed: u32,
) {
  var rng = random.new(seed)
  request = each(
    Request.by_indices([rng.below(4), rng.below(4), rng.below(4)]),
    Request.by_resolution(3.0 + 6.0 * rng.float()),
  )

  is_merged = each(false, true)
  usual = if is_reduced { subgroup.crystal([]).reduced() } else { subgroup.crystal([]) }
  (size, whole) = (search_size(request, usual.cell()), request.answer(usual, is_merged))
  for max_reflections in limits_around(size) {
    for max_absences in limits_around(whole.size) {
      crystal = subgroup.crystal([], Options { max_reflections, max_absences })
      limited = if is_reduced { crystal.reduced() } else { crystal }
      if size > max_reflections {
        expect request.answer(limited, is_merged) fails :too_many_reflections(count, limit)
          and (count, limit) == (size, max_reflections)
      } else if whole.size > max_absences {
        expect request.answer(limited, is_merged) fails :too_many_absences(limit)
          and limit == max_absences
      } else {
        expect request.answer(limited, is_merged) == whole
      }
    }
  }
}
