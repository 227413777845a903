// The tables that the tests in more than one file give to the command.

pub const columns = "name,proportion,order,birefringence"

pub const albite_rock = """
  {columns},twins
  Garnet,25,1,0,none
  Albite,75,2,0.009,striped
  """

pub const two_black_minerals = """
  {columns}
  Garnet,20,1,0
  Magnetite,15,1,0
  Quartz,65,2,0.009
  """

// Its grains are so large that a striped one may show just two bands.
pub const coarse_rock = """
  {columns},twins,shape,grain_mm
  Orthoclase,40,1,0.007,simple,blocky,1.5
  Quartz,35,2,0.009,none,irregular,1.5
  Microcline,25,3,0.007,striped,blocky,1.5
  """

pub const olivine_rock = """
  {columns},color
  Garnet,15,1,0,#f0c8c0
  Magnetite,10,1,0,#000000
  Olivine,25,2,0.036,
  Quartz,50,3,0.009,
  Calcite,0,3,0.172,
  """
