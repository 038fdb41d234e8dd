// What every shader needs to know about the frame, and the shapes and metals that they share.
import math { tau }
import shading {
  Camera2d, Rgb, Rgba, Vec2, Vec3, abs, direction, fract, rgb, round, saturate, smoothstep, sqrt,
  vec2, vec3,
}

pub const brass = rgb(0.78, 0.5, 0.15)
pub const copper = rgb(0.66, 0.24, 0.1)
pub const ivory = rgb(0.85, 0.76, 0.56)
pub const soot = rgb(0.014, 0.009, 0.005)
pub const alarm = rgb(1, 0.04, 0.02)

// Light falls from the top left.
pub const toward_light = vec2(-0.6, -0.8)

// `pixel` is the width of one in the map's units, and `night` runs from 0.0 to 1.0.
pub data Stage { camera: Camera2d, pixel: F32, time: F32, night: F32 }

// How much of a pixel a shape covers, given how far outside the shape the pixel is.
pub fn Stage.cover(self, outside: F32) -> F32 { saturate(0.5 - outside / @pixel) }

// The same for a line, which grows fainter once it's thinner than a pixel.
pub fn Stage.line(self, off_center: F32, half_width: F32) -> F32 {
  @cover(abs(off_center) - half_width) - @cover(abs(off_center) + half_width)
}

// The color of polished metal whose surface leans this way. A flat one has no tilt.
pub fn Stage.polish(self, metal: Rgb, tilt: Vec2) -> Rgb {
  normal = Vec3.of(tilt, sqrt(saturate(1 - tilt.length_squared())))
  facing = saturate(normal.dot(vec3(-0.4, -0.53, 0.75)))
  lit = metal * (0.1 + facing.powi(2) * 0.95) + rgb(0.7, 0.62, 0.45) * facing.powi(24)
  lit * (1 - @night * 0.45)
}

// A round wire of metal, bent into a circle about the origin.
pub fn Stage.bezel(self, metal: Rgb, at: Vec2, radius: F32, half_width: F32) -> Rgba {
  off_center = at.length() - radius
  @polish(metal, at.normalize_or_zero() * (off_center / half_width).clamp(-1, 1) * 0.9).opaque()
    * @line(off_center, half_width)
}

// Layers are premultiplied, so that a shader can stack several before it returns them.
pub fn over(top: Rgba, below: Rgba) -> Rgba { top + below * (1 - top.a) }

pub fn shadow(outside: F32) -> Rgba { soot.opaque() * (0.8 * smoothstep(0.22, -0.08, outside)) }

// The distance to the nearest multiple of `spacing`.
pub fn to_nearest(x: F32, spacing: F32) -> F32 { abs(fract(x / spacing + 0.5) - 0.5) * spacing }

pub fn angle_of(v: Vec2) -> F32 { v.y.atan2(v.x + 1e-9) }

// Folds the plane into one of `count` equal sectors, so that a shape on the x axis is repeated.
pub fn around(at: Vec2, count: F32) -> Vec2 {
  at.rotate(direction(-round(angle_of(at) * count / tau) * tau / count))
}

// How far a place is outside a rectangle about the origin, whose corners have this radius.
pub fn outside_box(at: Vec2, half_size: Vec2, radius: F32) -> F32 {
  beyond = at.abs() - half_size + radius
  beyond.max(Vec2.zero()).length() + min(max(beyond.x, beyond.y), 0) - radius
}
