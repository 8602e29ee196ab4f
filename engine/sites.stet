// Copies an atom to each equivalent place, and gives those places as coordinates.

import ./group { Group }
import ./matrix
import ./operation { Operation, Point, steps_per_edge }

// One copy of a point, and the first operation that puts it there.
pub data Image { point: Point, operation: Operation }

pub fn images_of(point: Point, operations: [Operation]) -> List<Image> {
  claim has_no_repeats(result)
  claim if operations.size > 0 { result.size > 0 and result[0].operation == operations[0] }
  claim every image in result {
    operations.has(image.operation) and image.operation.takes(point, image.point)
  }

  claim every op in operations { has_image(result, op, point) }

  var images = List<Image>(), seen = Set<Point>()
  for op in operations {
    invariant every place: Point {
      seen.has(place) == any each in images { each.point == place }
    }

    image = op.apply(point)
    if seen.has(image) { continue }
    seen.add(image)
    images.push(Image { point: image, operation: op })
  }

  images
}

spec fn has_no_repeats(images: [Image]) -> Bool {
  every j in 0..images.size {
    every i in 0..j { images[i].point != images[j].point }
  }
}

spec fn has_image(images: [Image], op: Operation, point: Point) -> Bool {
  any image in images { op.takes(point, image.point) }
}

// The filled cell has the group's symmetry: no operation takes any copy to an empty place.
pub proof fn copies_are_symmetric(point: Point, symmetry: Group, image: Image, op: Operation) {
  require images_of(point, symmetry.operations).has(image), symmetry.operations.has(op)

  claim has_image(images_of(point, symmetry.operations), op, image.point)

  both = symmetry.operations.first_where(each => each.is_product(image.operation, op)) else return
  found = images_of(point, symmetry.operations).first_where(each => both.takes(point, each.point))
    else return
  operation.product_takes(image.operation, op, both, point, image.point, op.apply(image.point))
  operation.image_is_unique(both, point, found.point, op.apply(image.point))
}

pub fn position_of(point: Point) -> [F64; 3] {
  claim is_at(result, point)

  matrix.map(point, steps => F64(steps) / F64(steps_per_edge))
}

// Whether these coordinates are in the cell, and within a thousandth of a step of the point.
pub spec fn is_at(position: [F64; 3], point: Point) -> Bool {
  opaque

  is_steps(position[0], point[0])
    and is_steps(position[1], point[1])
    and is_steps(position[2], point[2])
}

spec fn is_steps(coordinate: F64, steps: Int) -> Bool {
  0 <= steps < steps_per_edge
    and 0.0 <= coordinate < 1.0
    and (coordinate * F64(steps_per_edge) - F64(steps)).abs() <= 0.001
}

// Turning points into floats never makes two of them the same.
pub proof fn positions_differ(a: [F64; 3], b: [F64; 3], at_a: Point, at_b: Point) {
  require is_at(a, at_a), is_at(b, at_b), at_a != at_b

  claim a != b

  axis = if at_a[0] != at_b[0] { 0 } else if at_a[1] != at_b[1] { 1 } else { 2 }
  if at_a[axis] < at_b[axis] {
    coordinates_rise(a[axis], b[axis], at_a[axis], at_b[axis])
  } else {
    coordinates_rise(b[axis], a[axis], at_b[axis], at_a[axis])
  }
}

proof fn coordinates_rise(x: F64, y: F64, at_x: Int, at_y: Int) {
  require is_steps(x, at_x), is_steps(y, at_y), at_x < at_y

  claim x < y
}
