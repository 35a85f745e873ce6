// Chairs for the tests of several modules.
import ./design { Design }
import ./reader

pub const dining: Str = embed "../examples/dining.chair"

// `air` is ash with almost no weight, which keeps the sums that are done by hand short.
pub const materials = """
  wood ash elasticity=12000 rigidity=900 bending=100 crushing=50 shear=13 density=670
  wood air elasticity=12000 rigidity=900 bending=100 crushing=50 shear=13 density=1e-9
  safety 2
  joint glue size=20x40 moment=200 twist=50 pull=4000 shear=5000
  pin bolt size=20x40 twist=50 pull=4000 shear=5000

  """

// A weightless stool, 400 mm square and 500 mm high. Its feet are a to d, below the corners A to D.
pub const stool = materials + """
  node a 0 0 0
  node b 400 0 0
  node c 400 400 0
  node d 0 400 0
  node A 0 0 500
  node B 400 0 500
  node C 400 400 500
  node D 0 400 500
  member leg-a air 30x30 a A
  member leg-b air 30x30 b B
  member leg-c air 30x30 c C
  member leg-d air 30x30 d D
  member front air 20x40 A:glue B:glue
  member right air 20x40 B:glue C:glue
  member back air 20x40 C:glue D:glue
  member left air 20x40 D:glue A:glue

  """

// Reads the stool with one case. A semicolon in `loads` starts a new line.
pub fn stool_with(loads: Str) -> Design {
  reader.read_design("{stool}case test\n{loads.replace(";", "\n")}")
}
