// Calculates how a stack of thin, transparent coatings reflects light, and which thickness error
// uses up most of the margin that a customer's limits allow.

import ./src/design { Design }
import ./src/light { Light, Ray }
import ./src/problem { Problem }

// The fractions of one ray's power that are reflected, and that enter the substrate.
pub data Point { ray: Ray, reflectance: F64, transmittance: F64 }

// Returns a point for each wavelength at the first angle, then for each at the second, and so on.
export fn spectrum(design: Design, light: Light) -> List<Point> fails Problem {
  design.validate()
  light.rays().map(ray => {
    split = ray.split(design)
    Point { ray, reflectance: split.reflectance, transmittance: split.transmittance }
  })
}

// Says what's wrong in words, for a person to read.
export fn describe(problem: Problem) -> Text { problem.text() }
