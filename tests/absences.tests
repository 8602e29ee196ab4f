import /engine/samples { Sample, cell_of }
import ./crystals { grown }

fn is_even(n: Int) -> Bool { n % 2 == 0 }

// Whether a rule holds for every cyclic order of h, k and l, as it does in a cubic group.
fn in_any_order(h: Int, k: Int, l: Int, rule: fn(Int, Int, Int) -> Bool) -> Bool {
  rule(h, k, l) and rule(k, l, h) and rule(l, h, k)
}

// The general reflection conditions, as International Tables prints them.
fn is_allowed(sample: Sample, h: Int, k: Int, l: Int) -> Bool {
  is_face_centered = is_even(h + k) and is_even(h + l)
  is_body_centered = is_even(h + k + l)
  i = -h - k
  match sample {
    :p1 | :p_1 => true
    :p21_c => (k != 0 or is_even(l)) and (h != 0 or l != 0 or is_even(k))
    :c2_m => is_even(h + k)
    :p212121 => in_any_order(h, k, l, (p, q, r) => p != 0 or q != 0 or is_even(r))
    :pnma => (h != 0 or is_even(k + l)) and (l != 0 or is_even(h))
    :fdd2 => is_face_centered and (h != 0 or (k + l) % 4 == 0) and (k != 0 or (h + l) % 4 == 0)
    :p42_mnm => (h != 0 or is_even(k + l)) and (k != 0 or is_even(h + l))
    :i41_amd =>
      is_body_centered and (l != 0 or is_even(h)) and (h.abs() != k.abs() or (2 * h + l) % 4 == 0)
    :r_3c => (-h + k + l) % 3 == 0 and (h * k * i != 0 or is_even(l))
    :p61 => h != 0 or k != 0 or l % 6 == 0
    :p63_mmc => (h != k and h != i and k != i) or is_even(l)
    :pa_3 => in_any_order(h, k, l, (p, q, _) => p != 0 or is_even(q))
    :fm_3m => is_face_centered
    :fd_3m => is_face_centered and in_any_order(h, k, l, (p, q, r) => p != 0 or (q + r) % 4 == 0)
    :ia_3d => is_body_centered
      and in_any_order(
        h,
        k,
        l,
        (p, q, r) => (p != 0 or is_even(q)) and (p.abs() != q.abs() or (2 * p + r) % 4 == 0),
      )
  }
}

test "the absences are those that the tables give" {
  sample = each(Sample.all)
  var expected = List<[Int; 3]>()
  for h in -4..=4 {
    for k in -5..=5 {
      for l in -6..=6 {
        if not is_allowed(sample, h, k, l) { expected.push([h, k, l]) }
      }
    }
  }

  absences = grown(sample.cell(), sample.generators).absences([4, 5, 6])
  expect absences.map(absence => [
    absence.reflection[0],
    absence.reflection[1],
    absence.reflection[2],
  ]) == expected
}

fn explained(sample: Sample, reflection: [Int; 3]) -> Text {
  absence = grown(sample.cell(), sample.generators).absence(reflection) else return "allowed"
  "{absence.cause.name} {absence.operation}"
}

test explained {
  :p21_c, [0, 1, 0]   => "screw_axis -x, y+1/2, -z+1/2"
  :p21_c, [2, 0, -1]  => "glide_plane x, -y+1/2, z+1/2"
  :p21_c, [0, 0, 0]   => "allowed"
  :p42_mnm, [0, 0, 1] => "screw_axis -y+1/2, x+1/2, z+1/2"
  :c2_m, [0, 1, 0]    => "centering x+1/2, y+1/2, z"

  // Diamond's 222 is weak because of where its atoms are, and not because of its symmetry.
  :fd_3m, [2, 2, 2]   => "allowed"
}

test "a centered mirror isn't blamed as a glide plane" {
  crystal = grown(cell_of(5.0, 6.0, 7.0), "x+1/2,-y+1/2,z; x+1/2,y+1/2,z")
  expect crystal.absences([3, 3, 3]).all(absence => absence.cause == :centering)
}

test "an absence is explained in words" {
  absence =
    grown(Sample.p61.cell(), Sample.p61.generators).absence([0, 0, 2]) else panic("it's absent")
  expect "{absence}"
    == "(0 0 2) is absent: the screw axis (x-y, x, z+1/6) puts each atom's copy 1/3 of a wave out of phase, so their waves cancel"
}

test "a list by resolution has what the monoclinic formula for spacing gives" {
  cell = Sample.c2_m.cell()
  crystal = grown(cell, Sample.c2_m.generators)
  (sine, cosine) = (cell.beta.to_radians().sin(), cell.beta.to_radians().cos())
  expected = crystal.absences([12, 12, 12]).filter(absence => {
    [h, k, l] = absence.reflection
    (x, y, z) = (F64(h) / cell.a, F64(k) / cell.b, F64(l) / cell.c)
    (x * x + z * z - 2.0 * x * z * cosine) / (sine * sine) + y * y <= 1.0 / (1.3 * 1.3)
  })

  expect expected.size > 500
  expect crystal.absences_to_resolution(1.3) == expected
}

test "a reflection that's exactly at the resolution is listed" {
  crystal = grown(cell_of(5.0, 3.3, 7.0), "-x,y+1/2,-z")
  expect crystal.absences_to_resolution(1.1).map(absence => absence.reflection[1]) == [-3, -1, 1, 3]
}

test "a resolution that makes no sense is refused" {
  crystal = grown(Sample.p1.cell(), "")
  expect crystal.absences_to_resolution(each(0.0, -1.0, 1e-300, F64.nan())) fails :bad_resolution(_)
}
