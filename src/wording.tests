import ./facts { Syllabus }
import ./samples

expect question(samples.house()) == "ABCD is a square. Find x."
expect question(samples.flag()) == "ABD is a straight line. Find x."

expect description(["DEF", "ABC", "AGH"], "straight line")
  == "ABC, AGH and DEF are straight lines. "

expect polygon_name([4, 2, 1, 5]) == "BCEF"
expect comparison((6, 1), "=", (6, 0)) == "AH = BH"

test "the key gives the working and a reason for each step" {
  solver = samples.flag_solver(Syllabus { facts: [:line, :triangle, :isosceles, :cointerior] })
  chains = solver.chains([samples.apex], 3)
  expect explain(chains[0], samples.marked_flag()).plain_text(7) == """
    Puzzle 7: x = 70°
    Given ∠ACB = 40°.
     1. ∠ABC = (180° − 40°) ÷ 2 = 70°
        Base angles of an isosceles triangle are equal (AC = BC). Angles in a triangle add up to 180°.
     2. ∠CBD = 180° − 70° = 110°
        Angles on a straight line add up to 180° (ABD).
     3. x = ∠BCE = 180° − 110° = 70°
        Co-interior angles on parallel lines add up to 180° (AD ∥ CE).

    """
}
