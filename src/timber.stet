// Kinds of wood, and the rectangular sections that are cut from them.
//
// The whole program works in newtons and millimeters, so stresses are in MPa and moments in N·mm.
// Other units are converted where they're read or printed.

pub data Wood {
  name: Text,
  elasticity: F64,  // Young's modulus, along the grain.
  rigidity: F64,    // The shear modulus.
  bending: F64,     // This and the next two are strengths.
  crushing: F64,    // It's used for tension too, in which wood is stronger.
  shear: F64,
  density: F64,  // In kg/mm³.
}

pub type Millimeters = Int where it >= 1

pub data Section { width: Millimeters, depth: Millimeters }

pub Section is Shown {
  fn text(self) -> Text { "{@width}x{@depth}" }
}

pub type Side = width | depth

pub fn Side.other(self) -> Side {
  if self is :width { :depth } else { :width }
}

pub fn Section.size_of(self, side: Side) -> Millimeters {
  if side is :width { @width } else { @depth }
}

pub fn Section.fits_in(self, other: Section) -> Bool {
  @width <= other.width and @depth <= other.depth
}

// Whether it uses less wood.
pub fn Section.is_smaller_than(self, other: Section) -> Bool {
  claim if @fits_in(other) { result == (self != other) }
  claim if other.fits_in(self) { not result }

  i128(@width) * i128(@depth) < i128(other.width) * i128(other.depth)
}

// Returns `sections` with a new one for each member in the group.
pub fn with_section(sections: [Section], group: [Size], section: Section) -> List<Section> {
  List.filled_by(sections.size, i => if group.has(i) { section } else { sections[i] })
}

pub fn Section.area(self) -> F64 { F64(@width) * F64(@depth) }

// The second moments of area, for bending that moves the beam along its depth or its width.
pub fn Section.deep_inertia(self) -> F64 { @area() * F64(@depth) * F64(@depth) / 12.0 }
pub fn Section.wide_inertia(self) -> F64 { @area() * F64(@width) * F64(@width) / 12.0 }

// The bending moments that cause a stress of 1 MPa.
pub fn Section.deep_modulus(self) -> F64 { @area() * F64(@depth) / 6.0 }
pub fn Section.wide_modulus(self) -> F64 { @area() * F64(@width) / 6.0 }

fn Section.short_side(self) -> F64 { F64(min(@width, @depth)) }
fn Section.aspect(self) -> F64 { @short_side() / F64(max(@width, @depth)) }

// This and the next are Roark's approximations for a twisted rectangle.
pub fn Section.torsion_constant(self) -> F64 {
  aspect = @aspect()
  shape = 1.0 / 3.0 - 0.21 * aspect * (1.0 - aspect.powi(4) / 12.0)
  shape * @area() * @short_side() * @short_side()
}

// The torque that causes a shear stress of 1 MPa.
pub fn Section.torsion_modulus(self) -> F64 { @area() * @short_side() / (3.0 + 1.8 * @aspect()) }

test "a section's properties match the handbook's" {
  rail = Section { width: 20, depth: 60 }
  expect rail.deep_inertia() == 360_000.0 and rail.wide_inertia() == 40_000.0
  expect rail.deep_modulus() == 12_000.0 and rail.wide_modulus() == 4_000.0
  expect (rail.torsion_constant() / (60.0 * 8_000.0)).is_near(0.263, 0.001)
  expect (rail.torsion_modulus() / (60.0 * 400.0)).is_near(0.267, 0.012)

  square = Section { width: 10, depth: 10 }
  expect square.torsion_constant().is_near(1406.0, 3.0)
  expect square.torsion_modulus().is_near(208.0, 0.5)
}
