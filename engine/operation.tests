const half = steps_per_edge / 2
const quarter = steps_per_edge / 4

// -y, x, z+1/4
const screw = Operation { rotation: [[0, -1, 0], [1, 0, 0], [0, 0, 1]], shift: [0, 0, quarter] }

// -x+1/2, y, z
const mirror = Operation { rotation: [[-1, 0, 0], [0, 1, 0], [0, 0, 1]], shift: [half, 0, 0] }

test "an image is brought back into the cell" {
  expect screw.apply([1, 2, 3 * quarter]) == [steps_per_edge - 2, 1, 0]
}

test "a product does its first operation first" (position: [i32; 3]) {
  point = wrapped([position[0], position[1], position[2]])
  both = screw.after(mirror) else panic("the coefficients are small")
  expect both.apply(point) == screw.apply(mirror.apply(point))
  expect both != mirror.after(screw)
}

test "a product whose coefficients are too large is none" {
  shear = Operation { rotation: [[1, matrix.max_entry, 0], [0, 1, 0], [0, 0, 1]], shift: [0, 0, 0] }
  expect shear.after(identity) == shear
  expect shear.after(shear) is none
}
