const glass = 1.5

fn Wave.split(self, films: [Film]) -> Split { Passage(self, films).split(Change {}) }

fn quarter_wave(index: F64) -> Film { Film { index, thickness_nm: 550.0 / 4.0 / index } }

fn mirror(pairs: Size) -> List<Film> {
  List.filled_by(2 * pairs, i => quarter_wave(if i % 2 == 0 { 2.3 } else { 1.38 }))
}

fn from_air(plane: Plane, angle_deg: F64) -> Wave { Wave(plane, 550.0, angle_deg, 1.0, glass) }

test "bare glass reflects 4%" {
  split = from_air(each(Plane.all), 0.0).split([])
  expect split.reflectance.is_near(0.04, 1e-15)
  expect split.transmittance.is_near(0.96, 1e-15)
}

test "at Brewster's angle only s is reflected" {
  brewster = glass.atan().to_degrees()
  expect from_air(:p, brewster).split([]).reflectance < 1e-30
  expect from_air(:s, brewster).split([]).reflectance.is_near(25.0 / 169.0, 1e-15)
}

test "a quarter wave of the ideal index reflects nothing" {
  expect from_air(each(Plane.all), 0.0).split([quarter_wave(glass.sqrt())]).reflectance < 1e-30
}

test "a half wave changes nothing" {
  films = [quarter_wave(2.3), quarter_wave(2.3)]
  expect from_air(each(Plane.all), 0.0).split(films).reflectance.is_near(0.04, 1e-15)
}

test "a mirror leaks what the textbook says, however little that is" {
  pairs = each(1, 5, 40, 300)
  admittance = glass * (2.3 / 1.38).powi(2 * pairs)
  expected = 4.0 * admittance / (1.0 + admittance).powi(2)
  expect (from_air(:s, 0.0).split(mirror(pairs)).transmittance / expected).is_near(1.0, 1e-11)
}

test "a mirror of 10,000 layers doesn't overflow" {
  split = from_air(each(Plane.all), 0.0).split(mirror(5000))
  expect split.reflectance.is_near(1.0, 1e-14)
  expect split.transmittance == 0.0
}

test "beyond the critical angle everything is reflected" {
  split = Wave(each(Plane.all), 550.0, 60.0, glass, 1.0).split(mirror(2))
  expect split == Split { reflectance: 1.0, transmittance: 0.0 }
}

test "light tunnels through a thin gap between two prisms, and not a thick one" {
  wave = Wave(:s, 550.0, 60.0, glass, glass)
  (normal, decay) = (0.75, (glass * glass * 0.75 - 1.0).sqrt())
  barrier = (normal / decay + decay / normal) / 2.0 * (tau * 100.0 / 550.0 * decay).sinh()

  thin = wave.split([Film { index: 1.0, thickness_nm: 100.0 }])
  expect thin.transmittance.is_near(1.0 / (1.0 + barrier * barrier), 1e-14)

  thick = wave.split([Film { index: 1.0, thickness_nm: 1e6 }])
  expect thick == Split { reflectance: 1.0, transmittance: 0.0 }
}

test "a film at exactly its critical angle is like one beside it" {
  // These make (n cos θ)² exactly 0 in the film.
  index = each(1.0, 2.0)
  wave = Wave {
    ..from_air(each(Plane.all), 0.0),
    incident_index: 1.25 * index,
    incident_normal: 0.75 * index,
    substrate_index: glass * index,
  }

  expect wave.normal_squared(index) == 0.0

  exact = wave.split([Film { index, thickness_nm: 200.0 }])
  beside = wave.split([Film { index: index + each(-1e-12, 1e-12), thickness_nm: 200.0 }])
  expect exact.reflectance.is_near(beside.reflectance, 1e-10)
}

fn index_from(step: u8) -> F64 { 1.0 + F64(step) / 100.0 }

test "light adds up" (plane: Plane, angle: u8, incident: u8, substrate: u8, steps: [(u8, u16)]) {
  films = steps.map(((index, size)) => Film { index: index_from(index), thickness_nm: F64(size) })
  angle_deg = F64(angle) * 89.99 / 255.0
  wave = Wave(plane, 550.0, angle_deg, index_from(incident), index_from(substrate))
  split = wave.split(films)
  expect (split.reflectance + split.transmittance).is_near(1.0, 1e-15)
  expect 0.0 <= split.reflectance <= 1.0 and 0.0 <= split.transmittance <= 1.0

  // `split_by` relies on no film gaining or losing power, which means a determinant of 1.
  for film in films {
    m = wave.matrix(film)
    expect (m.a * m.d + m.b * m.c).is_near(m.scale * m.scale, 1e-14)
  }
}

fn Wave.plain_split(self, films: [Film]) -> Split {
  var stack = identity
  for film in films { stack = stack.times(@matrix(film)) }
  @split_by(stack)
}

test "trying a change is like starting again" (plane: Plane, angle: u8, steps: [(u8, u8, u8?)]) {
  wave = Wave(plane, 550.0, F64(angle) / 3.0, 1.3, glass)
  before = steps.map(step => Film { index: index_from(step.0), thickness_nm: F64(step.1) })
  after =
    steps.map(step => Film { index: index_from(step.0), thickness_nm: F64(step.2 else step.1) })

  change =
    Change.between(before.map(film => film.thickness_nm), after.map(film => film.thickness_nm))
  (fast, plain) = (Passage(wave, before).split(change), wave.plain_split(after))
  expect fast.reflectance.is_near(plain.reflectance, 1e-11)
  expect fast.transmittance.is_near(plain.transmittance, 1e-11)
}

test "a change is as short as it can be" {
  expect Change.between([1.0, 2.0], [1.0, 2.0]) == Change {}
  expect Change.between([1.0, 2.0, 3.0, 4.0, 5.0], [1.0, 9.0, 3.0, 9.0, 5.0])
    == Change { first: 1, thicknesses_nm: [9.0, 3.0, 9.0] }
}
