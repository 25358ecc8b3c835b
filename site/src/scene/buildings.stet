// The homes, the windmills and the sluice. Each is painted around its foot, so up is negative.
import math { tau }
import shading { Rgb, Vec2, direction, fract, mix, saturate, sin, srgb, vec2 }
import ./ink { Ink }
import ./shapes { box, disc, stripes, stroke }
import ./sky { Sky }

const wall_colors: [Rgb; 4] = [srgb(0xf6ecd6), srgb(0xb85c42), srgb(0x3f7f68), srgb(0xf0d08c)]
const roof_tiles = srgb(0xd9613a)
const slate = srgb(0x4d5a6b)
const trim = srgb(0xfdfaf0)
const timber = srgb(0x4a3526)
const thatch = srgb(0x8f7448)
const brick = srgb(0xa8583f)
const stone = srgb(0xb9b4a6)
const glass = srgb(0x2d4358)
const water = srgb(0x3aa3c4)
const alarm = srgb(0xff5d52)
const amber = srgb(0xffc247)
const lamplight = srgb(0xffb347)
const go_green = srgb(0x5cf08e)

// A gabled house. `flood` is how far the water has risen, and `danger` raises a sign over it.
pub fn house(edit ink: Ink, at: Vec2, seed: F32, flood: F32, danger: F32, sky: Sky) {
  eaves = -0.34 - fract(seed * 7) * 0.16
  gable = eaves - 0.34 + at.x.abs() * 1.05
  roof = if fract(seed * 13) < 0.3 { slate } else { roof_tiles }
  ink.shadow(at, 0.5)
  ink.outline(
    roof * (if at.x < 0 { 1 } else { 0.55 }) * (0.92 + fract(at.x * 14) * 0.16),
    max(at.x.abs() - 0.37, (at.y - gable + 0.16).abs() - 0.2),
  )

  front = max(max(at.x.abs() - 0.31, at.y), gable + 0.02 - at.y)
  ink.outline(wall_colors[(seed * 4).to_int_clamped(0, 3)], front)
  ink.paint(trim, max(at.x.abs() - 0.37, (at.y - gable - 0.03).abs() - 0.028))
  ink.paint(timber, box(at, vec2(0.13, -0.11), vec2(0.06, 0.11)))
  windows = min(
    box(at, vec2(-0.12, -0.17), vec2(0.07, 0.06)),
    box(at, vec2(0, eaves - 0.06), vec2(0.055, 0.06)),
  )
  ink.paint(trim, windows - 0.022)
  ink.paint(glass, windows)
  lamps(edit ink, at, windows, sky)

  waterline = -saturate(flood * 0.3 - 0.2) * 0.3 + sin(at.x * 22 + sky.time * 3) * 0.012
  ink.paint(water, max(front - 0.03, waterline - at.y), saturate(flood * 4 - 3) * 0.9)
  if danger > 0 {
    warning(edit ink, at - vec2(0, eaves - 0.62 + sin(sky.time * 4 + seed * 9) * 0.03))
  }
}

fn lamps(edit ink: Ink, at: Vec2, windows: F32, sky: Sky) {
  if sky.night > 0.4 { ink.shine(lamplight * 1.5, windows) }
  ink.halo(lamplight * (sky.night * 0.3), (at + vec2(0, 0.15)) * vec2(1, 1.5), 0.62)
}

fn warning(edit ink: Ink, at: Vec2) {
  ink.shine(trim, disc(at, Vec2.zero(), 0.19))
  ink.shine(alarm, disc(at, Vec2.zero(), 0.155))
  ink.shine(
    trim,
    min(stroke(at, vec2(0, -0.08), vec2(0, 0.01), 0.028), disc(at, vec2(0, 0.085), 0.03)),
  )
}

// A windmill's tower narrows from its foot to its cap. Each of these shapes is negative inside.
fn tower_half_width(at: Vec2) -> F32 { mix(0.32, 0.17, -at.y) }

fn tower(at: Vec2) -> F32 {
  max(at.x.abs() - tower_half_width(at), (at.y + 0.5).abs() - 0.5)
}

fn cap(at: Vec2) -> F32 { max(disc(at, vec2(0, -0.98), 0.22), at.y + 0.94) }

pub fn is_on_tower(at: Vec2) -> Bool { min(tower(at), cap(at)) <= 0 }

// A windmill, whose sails have turned through `turn`. A sign shows while it has to wait.
pub fn windmill(edit ink: Ink, at: Vec2, turn: F32, waiting: F32, sky: Sky) {
  ink.shadow(at, 0.55)
  half_width = tower_half_width(at)
  side: F32 = if at.x > half_width * 0.35 {
    0.55
  } else if at.x < -half_width * 0.4 {
    1.15
  } else {
    0.9
  }

  ink.outline((if at.y > -0.2 { brick } else { thatch }) * side, tower(at))
  ink.paint(trim, box(at, vec2(0, -0.12), vec2(0.075, 0.12)))
  ink.paint(timber, box(at, vec2(0, -0.1), vec2(0.05, 0.1)))
  lamps(edit ink, at, box(at, vec2(0, -0.1), vec2(0.05, 0.1)), sky)
  ink.outline(slate * side, cap(at))
  sails(edit ink, (at - vec2(0, -1.02)).rotate(direction(turn)))

  if waiting > 0.5 {
    sign = at - vec2(0, -0.38)
    ink.shine(timber, disc(sign, Vec2.zero(), 0.25))
    ink.shine(amber, disc(sign, Vec2.zero(), 0.22))
    ink.shine(timber * 0.5, box(vec2(sign.x.abs(), sign.y), vec2(0.065, 0), vec2(0.035, 0.11)))
  }
}

// The four sails are alike, so each point is turned onto the one that points east.
fn sails(edit ink: Ink, at: Vec2) {
  upright = if at.x.abs() > at.y.abs() { at } else { vec2(at.y, -at.x) }
  on_sail = if upright.x > 0 { upright } else { -upright }
  cloth = box(on_sail, vec2(0.52, 0.095), vec2(0.32, 0.095))
  ink.outline(trim, cloth)
  ink.paint(timber, max(cloth, stripes(on_sail.x, 0.13, 0.008)), 0.5)
  ink.paint(timber, stroke(on_sail, Vec2.zero(), vec2(0.86, 0), 0.022))
  ink.outline(alarm, disc(at, Vec2.zero(), 0.055))
}

// The screw that a windmill turns, which leans against the wall and carries the water up it.
pub fn screw(edit ink: Ink, at: Vec2, turn: F32) {
  trough = box(at, vec2(0, -0.52), vec2(0.15, 0.5)) - 0.04
  ink.outline(timber * 1.8, trough)
  ink.paint(glass * 0.6, trough + 0.05)
  thread = stripes(at.y + at.x * 0.5 + turn / tau * 0.8, 0.2, 0.035)
  ink.paint(stone * (0.85 - at.x * 3), max(trough + 0.06, thread))
}

// The cut through the sea dike, with two gates that swing out as `open` goes from 0.0 to 1.0.
pub fn sluice(edit ink: Ink, at: Vec2, open: F32, time: F32) {
  side = vec2(at.x.abs(), at.y)
  rush = sin(at.y * 9 + time * 9 + sin(at.x * 23) * 2) * open * 0.12
  ink.paint(
    glass.mix(water, max(open, saturate(-at.y * 8 - 6))) * (0.85 + rush),
    box(at, vec2(0, -0.6), vec2(0.6, 0.8)),
  )
  ink.outline(
    stone * (0.85 + fract(at.y * 4) * 0.15),
    box(side, vec2(0.68, -0.72), vec2(0.11, 0.76)),
  )

  hinge = vec2(0.57, -0.7)
  ink.outline(trim, stroke(side, hinge, hinge + direction(mix(3.4, 4.6, open)) * 0.57, 0.055))
  ink.outline(brick, box(side, vec2(1.02, -0.62), vec2(0.22, 0.26)))
  ink.outline(slate, max(side.y + 0.86, (side.x - 1.02).abs() * 1.2 - side.y - 1.22))
  ink.shine(alarm.mix(go_green, open), disc(side, vec2(1.02, -0.63), 0.1))
}
