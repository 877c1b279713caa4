// How far a run goes, and how accurately. README.md says what each of these means.

pub data Settings {
  until: F64 = 60.0,
  tolerance: F64 = 1e-9,
  max_step: F64 = 0.1,
  resolution: F64 = 1e-5,
  step_limit: Int = 1_000_000,
}
