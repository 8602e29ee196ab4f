// Lists of absences that are too large to ask for. The Rust tests have the cases that take long.

import /crystal { Crystal }
import /engine/options { Options }
import /engine/samples { Sample, cell_of }
import ./crystals { grown, monoclinic }

fn rock_salt(options: Options = Options {}) -> Crystal {
  grown(cell_of(5.64, 5.64, 5.64), Sample.fm_3m.generators, options)
}

fn small_crystal(options: Options = Options {}) -> Crystal { monoclinic("-x,y+1/2,-z", options) }

fn limited_to(max_reflections: Int, max_absences: Int) -> Options {
  Options { max_reflections, max_absences }
}

test "a slipped decimal point doesn't start a search that would take minutes" {
  protein = grown(cell_of(150.0, 150.0, 300.0, gamma: 120.0), "x-y,x,z+1/6; y,x,-z+1/3")
  expect protein.absences_to_resolution(0.15) fails :too_many_reflections(
    16_020_008_001,
    200_000_000,
  )
}

test "a slipped decimal point doesn't start a list that would fill the memory" {
  expect rock_salt().absences_to_resolution(0.01) fails :too_many_reflections(
    1_439_069_689,
    200_000_000,
  )
}

test "the largest indices are refused for the size of their search" {
  expect rock_salt().absences([100_000, 100_000, 100_000]) fails :too_many_reflections(
    8_000_120_000_600_001,
    200_000_000,
  )
}

test "a bad resolution is refused as that, whatever the limits are" {
  options = each(Options {}, limited_to(1, 1), limited_to(Int.max_value(), Int.max_value()))
  expect rock_salt(options)
    .absences_to_resolution(each(1e-9, 0.0, -F64.infinity())) fails :bad_resolution(_)

  // Only l would be over 100,000.
  expect small_crystal(options).absences_to_resolution(7e-5) fails :bad_resolution(_)
}

test "a list by resolution is answered at its limits, and refused just over them" {
  expect rock_salt(limited_to(3375, 1080)).absences_to_resolution(0.8).size == 1080
  expect rock_salt(limited_to(3375, 1079)).absences_to_resolution(0.8) fails :too_many_absences(
    1079
  )
  expect rock_salt(limited_to(3374, each(1080, 1079)))
    .absences_to_resolution(0.8) fails :too_many_reflections(3375, 3374)
}

test "a list by indices is answered at its limits, and so is its reduced crystal's" {
  is_reduced = each(false, true)
  [at_limits, short_of_search, short_of_list] = [(125, 2), (124, 2), (125, 1)].map(
    ((search, list)) => {
      crystal = small_crystal(limited_to(search, list))
      if is_reduced { crystal.reduced() } else { crystal }
    }
  ) else panic("there are three")

  expect at_limits.absences([2, 2, 2]).map(absence => absence.reflection) == [[0, -1, 0], [0, 1, 0]]
  expect short_of_search.absences([2, 2, 2]) fails :too_many_reflections(125, 124)
  expect short_of_list.absences([2, 2, 2]) fails :too_many_absences(1)
}

test "a reduced crystal counts its search in its own indices" {
  // Its edges are 3.99 Å, so each index goes up to 4 and not 7.
  expect rock_salt(limited_to(729, 1)).reduced().absences_to_resolution(0.8).is_empty()
  expect rock_salt(limited_to(728, 1))
    .reduced()
    .absences_to_resolution(0.8) fails :too_many_reflections(729, 728)
}

test "an index that's exactly at the resolution counts in the search" {
  // In floats, 3.3 / 1.1 is just under 3.
  crystal = grown(cell_of(1.0, 3.3, 1.0), "-x,y+1/2,-z", limited_to(6, 9))
  expect crystal.absences_to_resolution(1.1) fails :too_many_reflections(7, 6)
}

test "a long list is refused without searching the rest" {
  crystal = rock_salt(limited_to(Int.max_value(), 1000))
  expect crystal.absences([100_000, 100_000, 100_000]) fails :too_many_absences(1000)
}

test "the lowest limits allow an empty list, and a question about any one reflection" {
  crystal = small_crystal(limited_to(1, 1))
  expect crystal.absences([0, 0, 0]).is_empty()
  expect crystal.absence([0, 99_999, 0]) is not none
}

fn refusal_to_list(crystal: Crystal, min_spacing: F64) -> Text {
  _ = crystal.absences_to_resolution(min_spacing) catch refusal { return "{refusal}" }
  "answered"
}

test "each refusal gives its numbers, and says what to change" {
  expect refusal_to_list(rock_salt(), 0.01)
    == "the search has 1,439,069,689 reflections, and the limit is 200,000,000; ask for less, with a coarser resolution or smaller indices, or raise max_reflections"
  expect refusal_to_list(rock_salt(limited_to(3375, 1079)), 0.8)
    == "the list has more than the limit of 1,079 absences; ask for less, with a coarser resolution or smaller indices, or raise max_absences"
}

test "the lowest limits allow a resolution that no reflection reaches, and no other" {
  crystal = rock_salt(limited_to(1, 1))
  too_coarse = each(5.65, F64.infinity())
  expect crystal.absences_to_resolution(too_coarse).is_empty()
  expect crystal.merged_absences_to_resolution(too_coarse).is_empty()
  expect crystal.absences_to_resolution(5.64) fails :too_many_reflections(27, 1)
  expect crystal.merged_absences_to_resolution(5.64) fails :too_many_reflections(27, 1)

  words = "the resolution is 0 Å, and has to be positive and keep h, k and l within 100000"
  expect crystal.absences_to_resolution(0.0) fails refusal and "{refusal}" == words
  expect crystal.merged_absences_to_resolution(0.0) fails refusal and "{refusal}" == words
}
