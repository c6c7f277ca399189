// Tools, and the solids that stand for their parts.
import ./units { Length }

// The whole angle at a cone's point, in degrees.
pub type PointAngle = Int where 1 <= it <= 179
pub type Tip = flat | ball | cone(PointAngle)

// A cutter that sticks out of its holder by `length`.
pub data Tool { tip: Tip, diameter: Length, length: Length, holder_diameter: Length }
  where diameter < holder_diameter

// A cone's slope is how far it rises for each unit of radius.
pub type Profile = flat | ball | cone(slope: F64)

// A solid around the tool's axis. It begins `lift` above the tool's tip, and goes up without end.
pub data Solid { profile: Profile, radius: F64, lift: F64 }

// Returns the cutter with a layer of thickness `skin` taken off its sides, so that it doesn't count
// as cutting what it only touches.
pub fn Tool.cutter(self, skin: F64) -> Solid {
  radius = F64(@diameter) / 2.0 - skin
  match @tip {
    :flat => Solid { profile: :flat, radius, lift: 0.0 }
    :ball => Solid { profile: :ball, radius, lift: skin }
    :cone(angle) => {
      slope = 1.0 / (F64(angle) / 2.0).to_radians().tan()
      Solid { profile: :cone(slope), radius, lift: skin * slope }
    }
  }
}

pub fn Tool.holder(self, skin: F64) -> Solid {
  Solid { profile: :flat, radius: F64(@holder_diameter) / 2.0 - skin, lift: F64(@length) }
}

// How far up the cutter its tip reaches its full diameter.
pub fn Tool.tip_height(self) -> F64 {
  cutter = @cutter(0.0)
  cutter.underside(cutter.radius * cutter.radius)
}

// How far above the tool's tip the underside is, at a distance from the axis of at most `radius`.
pub fn Solid.underside(self, distance_squared: F64) -> F64 {
  match @profile {
    :flat => @lift
    // Rounding can put a point of the rim just outside it.
    :ball => @lift + @radius - max(@radius * @radius - distance_squared, 0.0).sqrt()
    :cone(slope) => @lift + slope * distance_squared.sqrt()
  }
}

// The solid's radius at a height above its own lowest point.
pub fn Solid.radius_at(self, height: F64) -> F64 {
  if height <= 0.0 { return 0.0 }
  match @profile {
    :flat => @radius
    :ball => if height < @radius { (height * (2.0 * @radius - height)).sqrt() } else { @radius }
    :cone(slope) => min(height / slope, @radius)
  }
}

test "a tip's underside rises toward its rim" {
  tool = Tool { tip: :flat, diameter: 10, length: 30, holder_diameter: 20 }
  expect tool.cutter(0.0).underside(9.0) == 0.0
  expect Tool { ..tool, tip: :ball }.cutter(0.0).underside(9.0) == 1.0
  expect Tool { ..tool, tip: :cone(90) }.cutter(0.0).underside(9.0).is_near(3.0, 1e-9)
}
