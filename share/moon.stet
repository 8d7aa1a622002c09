// The Moon's phase, since a bright Moon washes out galaxies and nebulae.

// How much of the Moon's disk is lit, to about one percent. This is the short method in chapter 48
// of Jean Meeus's Astronomical Algorithms.
pub fn percent_lit(at: Moment) -> Int {
  centuries = (F64(at.ms()) - noon_2000_ms) / century_ms
  elongation = 297.8501921 + 445_267.1114034 * centuries
  sun_anomaly = 357.5291092 + 35_999.0502909 * centuries
  moon_anomaly = 134.9633964 + 477_198.8675055 * centuries

  phase_angle = 180.0
    - elongation
    - 6.289 * sine(moon_anomaly)
    + 2.1 * sine(sun_anomaly)
    - 1.274 * sine(2.0 * elongation - moon_anomaly)
    - 0.658 * sine(2.0 * elongation)
    - 0.214 * sine(2.0 * moon_anomaly)
    - 0.11 * sine(elongation)
  (50.0 * (1.0 + (phase_angle * degree).cos())).round().to_int_clamped(0, 100)
}

const noon_2000_ms = 946_728_000_000.0
const century_ms = 36_525.0 * 86_400_000.0
const degree = 3.141592653589793 / 180.0

fn sine(degrees: F64) -> F64 { (degrees * degree).sin() }
