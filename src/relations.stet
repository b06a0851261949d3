// How the angles of a figure relate: sums, each with the reason that it holds.
import ./angles { Angle, Point }
import ./facts { Fact, Syllabus }
import ./figures { Side }

pub type Reason =
  | on_line([Point; 3])
  | around(Point)
  | vertical
  | adjacent
  | triangle([Point; 3])
  | exterior([Point; 3])
  | base_angles(Side, Side)
  | isosceles_sum(Side, Side)  // The apex and twice a base angle make 180°.
  | equilateral([Point; 3])
  | square([Point; 4])
  | quadrilateral([Point; 4])
  | alternate(Side, Side)
  | corresponding(Side, Side)
  | cointerior(Side, Side)

pub fn Reason.facts(self) -> List<Fact> {
  match self {
    :on_line(_) => [:line]
    :around(_) => [:point]
    :vertical => [:vertical]
    :adjacent => [:adjacent]
    :triangle(_) => [:triangle]
    :exterior(_) => [:exterior]
    :base_angles(_, _) => [:isosceles]
    :isosceles_sum(_, _) => [:isosceles, :triangle]
    :equilateral(_) => [:equilateral]
    :square(_) => [:square]
    :quadrilateral(_) => [:quadrilateral]
    :alternate(_, _) => [:alternate]
    :corresponding(_, _) => [:corresponding]
    :cointerior(_, _) => [:cointerior]
  }
}

pub fn Reason.is_permitted(self, syllabus: Syllabus) -> Bool {
  @facts().all(fact => syllabus.covers(fact))
}

pub type Total = degrees(Int) | angle(Angle)

// The parts add up to the total. Two equal angles are one part and its total.
pub data Relation { reason: Reason, parts: List<Angle>, total: Total }

pub fn Relation.angles(self) -> List<Angle> {
  match @total {
    :degrees(_) => @parts
    :angle(whole) => @parts + [whole]
  }
}
