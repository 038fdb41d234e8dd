// Day and night, and the light that the tubes throw up through the streets.
import gpu
import graphics { RenderPass }
import math { tau }
import shading { Quad, Rgb, Rgba, Vec2, cos, rgb, saturate, sin, smoothstep, white }
import ../rules/day
import ./capsules { Shell }
import ./stage { Stage, alarm }
import ./tubes { Tube }

const gaslight = rgb(1, 0.5, 0.14)
const moonlight = rgb(0.13, 0.13, 0.3)
const sunset = rgb(0.72, 0.5, 0.42)

// It's darkest from about ten at night to three in the morning.
pub fn night(now: Int) -> F32 {
  smoothstep(0.05, 0.75, cos((F32(day.minutes(now) % (24 * 60)) - 30) / (24 * 60) * tau))
}

pub data Glow { at: Vec2, radius: F32, color: Rgb }

// The wide glows that light the plate.
pub fn under_streets(stage: Stage, tubes: [Tube], shells: [Shell]) -> List<Glow> {
  var glows = tubes.map(tube => Glow {
    at: tube.bend.center,
    radius: 2.2,
    color: tube.paint * (0.035 + tube.wind.abs() * 0.13),
  })

  for shell in shells {
    if shell.is_moving {
      glows.push(Glow { at: shell.at, radius: 3.6, color: shell.paint.mix(white, 0.15) * 0.62 })
    }

    if shell.is_overdue {
      glows.push(Glow {
        at: shell.at,
        radius: 1.3,
        color: alarm * (0.4 + 0.2 * sin(stage.time * 6)),
      })
    }
  }

  glows
}

// The small glows that are drawn over the tubes.
pub fn halos(shells: [Shell]) -> List<Glow> {
  shells.filter(shell => shell.is_moving).map(shell => Glow {
    at: shell.at,
    radius: 0.95,
    color: shell.paint * (0.55 * shell.light_at(shell.at)),
  })
}

pub fn draw(edit pass: RenderPass, glows: [Glow]) {
  pass.draw_quads(
    gpu.Buffer.of(glows),
    :add,
    glow => Quad.square(glow.at, glow.radius),
    (pixel, glow) => glow.color.with_alpha(
      saturate(1 - (pixel.position_2d() - glow.at).length() / glow.radius).powi(3)
    ),
  )
}

// The color of the plate under the sky, the street lamps, and the `glow` from below.
pub fn on_plate(stage: Stage, engraved: Rgba, glow: Rgb) -> Rgb {
  sky = white.mix(sunset, saturate(stage.night * 2)).mix(moonlight, saturate(stage.night * 2 - 1))
  lamps = gaslight * (smoothstep(0.4, 0.9, stage.night) * engraved.a.powi(2) * 0.5)
  engraved.rgb() * (sky + glow * 1.3) + glow * min(engraved.a * 2.4, 0.9) + lamps
}

expect night(5 * day.ticks_per_hour) == 0 and night(17 * day.ticks_per_hour) == 1
