// Finds every place where a fact applies in a printed figure, by trying all of its angles and
// points. It shares no code with the survey, so it sees the relations that the survey misses.
import ./paper { Corner, Paper, Spot, heading, opposite, sweep }

// These facts tie these angles together, so that any one of the angles follows from the rest.
pub data Link { facts: List<Text>, corners: List<Corner> }

// As an equation, the link says that these multiples of its angles have a fixed sum.
pub fn Link.multiples(self) -> List<Int> {
  ones = List.filled(@corners.size - 1, 1)
  match @facts.join(" ") {
    "vertical" | "alternate" | "corresponding" | "isosceles" | "adjacent" => ones + [-1]
    "exterior" => [-1, 1, 1]
    "isosceles triangle" => [1, 2]
    else => ones + [1]
  }
}

// `squares` has the corners of each shape that the question calls a square.
pub fn links_in(figure: Paper, squares: [List<Spot>]) -> List<Link> {
  var links = List<Link>()
  for square in squares {
    for corner in corners_of(square) { links.push(Link { facts: ["square"], corners: [corner] }) }
  }

  for point in figure.points() { links += fan_links(point, figure.arms(point)) }

  corners = all_corners(figure)
  for i, one in corners {
    for other in corners[..i] {
      if pair_fact(one, other, figure) is some(fact) {
        links.push(Link { facts: [fact], corners: [one, other] })
      }
    }
  }

  for triangle in polygons(3, figure) { links += triangle_links(triangle, figure) }
  for quadrilateral in polygons(4, figure) {
    links.push(Link { facts: ["quadrilateral"], corners: corners_of(quadrilateral) })
  }

  links.filter(link => link.corners.all(corner => is_drawn(corner, figure)))
}

fn is_drawn(corner: Corner, figure: Paper) -> Bool {
  arms = figure.arms(corner.vertex)
  corner.arms.all(arm => arms.has(arm))
}

// Returns every angle that's drawn, apart from the straight and reflex ones.
fn all_corners(figure: Paper) -> List<Corner> {
  var corners = List<Corner>()
  for vertex in figure.points() {
    arms = figure.arms(vertex)
    for i, arm in arms {
      for lower in arms[..i] { corners.push(Corner { vertex, arms: [lower, arm] }) }
    }
  }

  corners.filter(corner => corner.degrees() < 180)
}

// Some angles that lie side by side, and the degrees that they cover together.
data Fan { corners: List<Corner>, degrees: Int }

// Opens a fan from each arm, an angle at a time, in every way that it can.
fn fan_links(vertex: Spot, arms: [Int]) -> List<Link> {
  var links = List<Link>()
  for first in arms {
    var fans: List<Fan> = [Fan { corners: [], degrees: 0 }]
    while fans.pop() is some(fan) {
      last = (first + fan.degrees) % 360
      if fan.degrees == 180 { links.push(Link { facts: ["line"], corners: fan.corners }) }
      if fan.degrees == 360 {
        links.push(Link { facts: ["point"], corners: fan.corners })
      } else if fan.corners.size > 1 {
        links.push(Link {
          facts: ["adjacent"],
          corners: fan.corners + [sweep(vertex, first, last)],
        })
      }

      for next in arms {
        degrees = (next - last).floor_mod(360)
        if degrees > 0 and fan.degrees + degrees <= 360 {
          corner = sweep(vertex, last, next)
          fans.push(Fan { corners: fan.corners + [corner], degrees: fan.degrees + degrees })
        }
      }
    }
  }

  links
}

fn pair_fact(one: Corner, other: Corner, figure: Paper) -> Text? {
  if one.vertex == other.vertex {
    return if one.arms.all(arm => other.arms.has(opposite(arm))) { "vertical" } else { none }
  }

  // Each angle needs one arm on the transversal, and the other on a line with the same arrows.
  if not figure.joins(one.vertex, other.vertex) { return none }
  onward = heading(one.vertex, other.vertex)
  [along] = one.arms.filter(arm => arm % 180 != onward % 180) else return none
  [other_along] = other.arms.filter(arm => arm % 180 != onward % 180) else return none
  arrows = figure.arrows_along(one.vertex, along)
  if arrows == 0 or arrows != figure.arrows_along(other.vertex, other_along) { return none }

  between_parallels = Int(one.arms.has(onward)) + Int(other.arms.has(opposite(onward)))
  parallel_fact(between_parallels, along == other_along)
}

table parallel_fact(between_parallels: Int, is_same_side: Bool) -> Str? {
  2 | false => "alternate"
  2 | true  => "cointerior"
  1 | true  => "corresponding"
  _ | _     => none
}

// Returns each polygon, once for every corner that it could start from and each way around. The
// angles that are measured in a crossed one have the wrong sum.
fn polygons(size: Size, figure: Paper) -> List<List<Spot>> {
  points = figure.points()
  var paths: List<List<Spot>> = points.map(point => [point])
  for last in 0..size - 1 {
    paths = paths.flat_map(path => {
      points
        .filter(next => not path.has(next) and figure.joins(path[last], next))
        .map(next => path + [next])
    })
  }

  paths.filter(path => {
    if not figure.joins(path[size - 1], path[0]) { return false }
    sizes = corners_of(path).map(corner => corner.degrees())
    sizes.all(degrees => degrees % 180 != 0) and sizes.sum() == 180 * (size - 2)
  })
}

// The inside of a polygon is the side whose angles add up to less.
fn corners_of(polygon: [Spot]) -> List<Corner> {
  around = polygon + polygon
  var left = List<Corner>(), right = List<Corner>()
  for i in 1..=polygon.size {
    (back, ahead) = (heading(around[i], around[i - 1]), heading(around[i], around[i + 1]))
    left.push(sweep(around[i], back, ahead))
    right.push(sweep(around[i], ahead, back))
  }

  if left.sum(corner => corner.degrees()) < 180 * polygon.size { left } else { right }
}

fn triangle_links(triangle: [Spot], figure: Paper) -> List<Link> {
  [left, top, right] = triangle else panic("a triangle has three corners")
  [apex, at_right, at_left] = corners_of(triangle) else panic("a triangle has three corners")
  outside = Corner { vertex: top, arms: [heading(top, left), heading(right, top)].sorted() }
  var links: List<Link> = [
    Link { facts: ["triangle"], corners: [apex, at_left, at_right] },
    Link { facts: ["exterior"], corners: [outside, at_left, at_right] },
  ]

  ticks = figure.ticks_between(top, left)
  if ticks > 0 and ticks == figure.ticks_between(top, right) {
    links.push(Link { facts: ["isosceles"], corners: [at_left, at_right] })
    links.push(Link { facts: ["isosceles", "triangle"], corners: [apex, at_left] })
    if ticks == figure.ticks_between(left, right) {
      links.push(Link { facts: ["equilateral"], corners: [apex] })
    }
  }

  links
}
