// Works out how one plane wave is reflected by a stack of transparent films, by the method of
// characteristic matrices (Born and Wolf, Principles of Optics, section 1.6).

import math { tau }

// Whether the electric field is across the plane of incidence (s) or in it (p).
pub type Plane = s | p

// Fractions of the incoming power.
pub data Split { reflectance: F64, transmittance: F64 }

pub data Film { index: F64, thickness_nm: F64 }

// A wave on its way from the incident medium to the substrate.
pub type Wave {
  plane: Plane,
  wavenumber: F64,  // In a vacuum, in radians per nanometer.
  incident_index: F64,
  incident_normal: F64,  // The index times the cosine of the angle of incidence.
  substrate_index: F64,
}

pub fn Wave.new(
  plane: Plane,
  wavelength_nm: F64,
  angle_deg: F64,
  incident_index: F64,
  substrate_index: F64,
) -> Wave {
  incident_normal = incident_index * angle_deg.to_radians().cos()
  Wave { plane, wavenumber: tau / wavelength_nm, incident_index, incident_normal, substrate_index }
}

// Returns (n cos θ)² in a medium, by Snell's law. It's negative beyond the critical angle. The
// usual form, with a sine, would lose its digits at grazing incidence.
fn Wave.normal_squared(self, index: F64) -> F64 {
  (index - @incident_index) * (index + @incident_index) + @incident_normal * @incident_normal
}

// A medium's admittance is n cos θ divided by this. For p, the matrices follow the magnetic field
// and not the electric one, so that nothing is divided by a cosine that's 0 at the critical angle.
fn Wave.weight(self, index: F64) -> F64 {
  match @plane {
    :s => 1.0
    :p => index * index
  }
}

fn Wave.matrix(self, film: Film) -> Matrix {
  squared = @normal_squared(film.index)
  normal = squared.abs().sqrt()
  weight = @weight(film.index)
  depth = @wavenumber * film.thickness_nm
  phase = depth * normal

  if squared > 0.0 {
    (sin, cos) = (phase.sin(), phase.cos())
    Matrix { a: cos, b: sin * weight / normal, c: sin * normal / weight, d: cos, scale: 1.0 }
  } else if squared < 0.0 {
    // The wave only tunnels through. The entries are divided by cosh, which may overflow.
    tanh = phase.tanh()
    scale = 1.0 / phase.cosh()
    Matrix { a: 1.0, b: tanh * weight / normal, c: -tanh * normal / weight, d: 1.0, scale }
  } else {
    // Both of those tend to this at the critical angle.
    Matrix { ..identity, b: depth * weight }
  }
}

fn Wave.split_by(self, stack: Matrix) -> Split {
  // From the critical angle on, the substrate takes no power, and the films absorb none.
  squared = @normal_squared(@substrate_index)
  if squared <= 0.0 { return Split { reflectance: 1.0, transmittance: 0.0 } }

  entry = @incident_normal / @weight(@incident_index)
  exit = squared.sqrt() / @weight(@substrate_index)

  // The reflected wave is the difference between the two fields along the front surface.
  re = entry * stack.a - stack.d * exit
  im = entry * stack.b * exit - stack.c
  reflected = re * re + im * im
  transmitted = 4.0 * entry * exit * stack.scale * stack.scale

  // Nothing is absorbed, so this equals the textbook's sum of the two fields. But near a sharp
  // resonance that one rounds differently from `reflected`, and can put the reflectance over 1.
  incoming = reflected + transmitted
  Split { reflectance: reflected / incoming, transmittance: transmitted / incoming }
}

// The plain version of a passage, which keeps nothing and knows nothing of changes. The films are
// multiplied from each end as far as the seam, whose position only affects the rounding.
pub spec fn Wave.split_through(self, films: [Film], seam: Int) -> Split {
  opaque

  require 0 <= seam <= films.size

  @split_by(@from_front(films[..seam]).times(@from_back(films[seam..])))
}

spec fn Wave.from_front(self, films: [Film]) -> Matrix {
  last = films.last() else return identity
  @from_front(films[..films.size - 1]).times(@matrix(last))
}

spec fn Wave.from_back(self, films: [Film]) -> Matrix {
  first = films.first() else return identity
  @matrix(first).times(@from_back(films[1..]))
}

// New thicknesses for a run of neighboring films. An empty one changes nothing.
pub data Change { first: Size = 0, thicknesses_nm: List<F64> = [] }

pub fn Change.end(self) -> Int { @first + @thicknesses_nm.size }

pub spec fn Change.thickness_at(self, at: Int, before_nm: F64) -> F64 {
  if @first <= at < @first + @thicknesses_nm.size {
    @thicknesses_nm[at - @first]
  } else {
    before_nm
  }
}

pub spec fn Change.applied_to(self, films: [Film]) -> [Film] {
  range_list(0, films.size)
    .map(at => Film { ..films[at], thickness_nm: @thickness_at(at, films[at].thickness_nm) })
}

// Returns the shortest run that has all the differences.
pub fn Change.between(before: [F64], after: [F64]) -> Change {
  require before.size == after.size
  claim result.end() <= before.size
  claim identical(result.thicknesses_nm[..], after[result.first..result.end()])
  claim every at in 0..after.size { result.first <= at < result.end() or before[at] == after[at] }
  claim result.end() == 0 or before[result.end() - 1] != after[result.end() - 1]

  // The end moves first, so that every empty change starts at 0, and rounds the same way.
  var first = 0, end = after.size
  while first < end and before[end - 1] == after[end - 1] { end -= 1 }
  while first < end and before[first] == after[first] { first += 1 }
  Change { first, thicknesses_nm: after[first..end] }
}

// A wave's way through a stack. It keeps the product of the matrices on each side of every
// interface, so that trying a change costs only as much as the films in it.
pub type Passage {
  pub readonly wave: Wave,
  pub readonly films: List<Film>,
  in_front: List<Matrix>,
  behind: List<Matrix>,
} where in_front.size == films.size + 1 and behind.size == films.size + 1
  claim every at, product in @in_front { identical(product, @wave.from_front(@films[..at])) }
  claim every at, product in @behind { identical(product, @wave.from_back(@films[at..])) }

// The films are in the order that the wave meets them.
pub fn Passage.new(wave: Wave, films: [Film]) -> Passage {
  claim identical(result.wave, wave) and identical(result.films[..], films)

  matrices = films.map(film => wave.matrix(film))
  var in_front = List.filled(films.size + 1, identity), behind = in_front
  for at, matrix in matrices { in_front[at + 1] = in_front[at].times(matrix) }
  for at, matrix in reverse matrices { behind[at] = matrix.times(behind[at + 1]) }
  Passage { wave, films, in_front, behind }
}

pub fn Passage.split(self, change: Change) -> Split {
  proved require change.end() <= @films.size
  claim identical(result, @wave.split_through(change.applied_to(@films), change.end()))

  spec changed = change.applied_to(@films)
  prove identical(changed[..change.first], @films[..change.first])
  prove identical(changed[change.end()..], @films[change.end()..])

  var stack = @in_front[change.first]
  for at, thickness_nm in change.thicknesses_nm {
    invariant identical(stack, @wave.from_front(changed[..change.first + at]))

    stack = stack.times(@wave.matrix(Film { ..@films[change.first + at], thickness_nm }))
  }

  @wave.split_by(stack.times(@behind[change.end()]))
}

// The complex matrix [[a, ib], [ic, d]] / scale. Without absorption, every product has this form.
type Matrix { a: F64, b: F64, c: F64, d: F64, scale: F64 }

const identity = Matrix { a: 1.0, b: 0.0, c: 0.0, d: 1.0, scale: 1.0 }

fn Matrix.times(self, other: Matrix) -> Matrix {
  product = Matrix {
    a: @a * other.a - @b * other.c,
    b: @a * other.b + @b * other.d,
    c: @c * other.a + @d * other.c,
    d: @d * other.d - @c * other.b,
    scale: @scale * other.scale,
  }

  product.rescaled()
}

// A mirror's entries grow exponentially with its layers, and would overflow without this.
fn Matrix.rescaled(self) -> Matrix {
  size = @a.abs() + @b.abs() + @c.abs() + @d.abs()
  if 1e-50 <= size <= 1e50 { return self }
  Matrix { a: @a / size, b: @b / size, c: @c / size, d: @d / size, scale: @scale / size }
}
