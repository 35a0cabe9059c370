// A place or an offset in the plane, in centimeters, with y pointing up.
pub data Point { x: F64 = 0.0, y: F64 = 0.0 }
pub Point is vector

pub fn Point.length(self) -> F64 { (@x * @x + @y * @y).sqrt() }

// The angle between an offset and the horizontal, in whole degrees. It's negative for one that
// falls.
pub fn Point.slope(self) -> Int {
  @y.atan2(@x.abs()).to_degrees().round().to_int_clamped(-90, 90)
}

// A rotation about the origin. It's counterclockwise when `sine` is positive.
pub data Turn { cosine: F64 = 1.0, sine: F64 = 0.0 }

pub fn Turn.by_degrees(degrees: F64) -> Turn {
  Turn { cosine: degrees.to_radians().cos(), sine: degrees.to_radians().sin() }
}

pub fn Turn.degrees(self) -> F64 { @sine.atan2(@cosine).to_degrees() }

pub fn Turn.apply(self, point: Point) -> Point {
  Point { x: point.x * @cosine - point.y * @sine, y: point.x * @sine + point.y * @cosine }
}

// The turn that swings a point below the origin until it hangs straight down.
pub fn Turn.to_plumb(point: Point) -> Turn {
  require point.x.abs() <= 1000.0, -1000.0 <= point.y <= -50.0

  claim result.apply(point).x.abs() <= 1e-11
  claim result.apply(point).y < 0.0
  claim (result.cosine * result.cosine + result.sine * result.sine - 1.0).abs() <= 1e-12

  Turn { cosine: -point.y / point.length(), sine: -point.x / point.length() }
}
