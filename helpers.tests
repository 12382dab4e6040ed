import vectors { Vec3 }

pub fn is_near(a: Vec3<F64>, b: Vec3<F64>, tolerance: F64 = 1e-9) -> Bool {
  (a - b).length() <= tolerance
}
