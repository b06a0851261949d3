// The angle facts that a key may cite, and the ones that a class has covered.

// Keys print these statements, and a sheet's code is worked out from its keys' steps (codes.stet).
// So rewording one changes the code of every printed sheet that cites it.
pub table Fact  | statement: Str {
  line          | "Angles on a straight line add up to 180°"
  point         | "Angles around a point add up to 360°"
  vertical      | "Vertically opposite angles are equal"
  adjacent      | "Adjacent angles add up to the angle that they form"
  triangle      | "Angles in a triangle add up to 180°"
  exterior      | "An exterior angle of a triangle is the sum of the two opposite interior angles"
  isosceles     | "Base angles of an isosceles triangle are equal"
  equilateral   | "Each angle of an equilateral triangle is 60°"
  square        | "Each angle of a square is 90°"
  quadrilateral | "Angles in a quadrilateral add up to 360°"
  alternate     | "Alternate angles on parallel lines are equal"
  corresponding | "Corresponding angles on parallel lines are equal"
  cointerior    | "Co-interior angles on parallel lines add up to 180°"
}

pub data Syllabus { facts: List<Fact> }

pub fn Syllabus.everything() -> Syllabus { Syllabus { facts: copy Fact.all[..] } }

pub fn Syllabus.covers(self, fact: Fact) -> Bool { @facts.has(fact) }

pub fn Syllabus.without(self, fact: Fact) -> Syllabus {
  claim every other: Fact { result.covers(other) == (@covers(other) and other != fact) }

  Syllabus { facts: @facts.filter(other => other != fact) }
}

pub Syllabus is Shown {
  fn text(self) -> Text {
    if Fact.all.all(fact => @covers(fact)) { return "all" }
    @facts.map(fact => fact.name).join(",")
  }
}

pub fn Syllabus.read(text: Str) -> Syllabus {
  if text == "all" { return Syllabus.everything() }
  named = read_list(text)
  Syllabus { facts: Fact.all.filter(fact => named.has(fact)) }
}

pub data UnknownFact { name: Text }

// Reads names with commas between them, and keeps their order and any repeats.
pub fn read_list(text: Str) -> List<Fact> {
  var named = List<Fact>()
  for name in text.split(',') {
    named.push(Fact.from_name(name.trim()) else fail UnknownFact { name: name.trim() })
  }

  named
}

// Returns a line for each fact, with the name that selects it.
pub fn listing() -> Text {
  Fact.all.map(fact => "{fact.name.pad_end(15)}{fact.statement}.\n").join("")
}

expect Syllabus.read("triangle, line,line") == Syllabus { facts: [:line, :triangle] }
expect Syllabus.read("line, circle,oval") fails UnknownFact { name: "circle" }
expect Syllabus.read("") fails UnknownFact { name: "" }

test "a syllabus reads back as it's printed" (first: Fact, others: List<Fact>) {
  syllabus = Syllabus { facts: Fact.all.filter(fact => fact == first or others.has(fact)) }
  expect Syllabus.read("{syllabus}") == syllabus
}
