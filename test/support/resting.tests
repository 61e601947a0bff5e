import vectors { vec3 }

// It's level, at Z0.
const shelf = Triangle { a: vec3(-4.0, -4.0, 0.0), b: vec3(4.0, -4.0, 0.0), c: vec3(0.0, 4.0, 0.0) }

fn fault_at(x: F64, z: F64, tolerance: Tolerance) -> Fault? {
  fault([shelf], diameter: 2.0, floor: -5.0, tip: vec3(x, 0.0, z), tolerance)
}

test fault_at {
  0.0, 0.0009, :in_gcode           => none
  0.0, -0.0009, :in_gcode          => none
  0.0, 0.0011, :in_gcode           => :hovers
  0.0, -0.0011, :in_gcode          => :gouges
  9.0, -5.0, :in_gcode             => none
  9.0, -4.999_999_999_9, :in_gcode => :hovers
  9.0, -5.000_000_000_1, :in_gcode => :below_floor
  0.0, 0.000_009, :unrounded       => none
  0.0, 0.000_011, :unrounded       => :hovers
  0.0, -0.000_011, :unrounded      => :gouges
  9.0, -4.999_999_998, :unrounded  => :hovers
  9.0, -5.000_000_002, :unrounded  => :below_floor
}
