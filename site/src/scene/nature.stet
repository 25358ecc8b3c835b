// Trees, animals and boats, which take no part in the rules. Each is painted around its foot.
import shading { Vec2, fract, noise, sin, smoothstep, srgb, vec2 }
import ./ink { Ink }
import ./shapes { box, disc, stroke }

const bark = srgb(0x4a3526)
const dark_leaves = srgb(0x23573c)
const pale_leaves = srgb(0x74b04e)
const autumn_leaves = srgb(0xb9bd4c)
const wool = srgb(0xfaf6ea)
const soot = srgb(0x2a2628)
const muzzle = srgb(0xf0a9a0)
const bill = srgb(0xffa62e)
const brown_sail = srgb(0xc2603a)

// `slimness` is 1.0 for a round crown, and more for a poplar.
pub fn tree(edit ink: Ink, at: Vec2, seed: F32, slimness: F32, time: F32) {
  radius = 0.42 + seed * 0.16
  sway = sin(time * 1.2 + seed * 20) * at.y * 0.025
  from_crown = (at - vec2(sway, -0.16 - radius)) * vec2(slimness, 1) / radius
  clumps = noise(from_crown * 2.6 + seed * 90)
  light = smoothstep(0.9, -0.7, from_crown.dot(vec2(0.55, 0.7)) + (clumps - 0.5) * 1.1)
  ink.shadow(at, radius / slimness + 0.1)
  ink.paint(bark, box(at, vec2(0, -0.15), vec2(0.04, 0.15)))
  ink.outline(
    dark_leaves.mix(pale_leaves.mix(autumn_leaves, fract(seed * 9).powi(3)), light),
    (from_crown.length() - 0.88 - clumps * 0.24) * radius / slimness,
  )
}

// The animals and the boat face east.
pub fn cow(edit ink: Ink, at: Vec2, seed: F32, time: F32) {
  head = vec2(0.23, -0.17 + smoothstep(-0.3, 0.3, sin(time * 0.5 + seed * 40)) * 0.1)
  body = box(at, vec2(0, -0.19), vec2(0.13, 0.03)) - 0.06
  ink.shadow(at, 0.3)
  ink.paint(soot, box(vec2(at.x.abs(), at.y), vec2(0.12, -0.07), vec2(0.022, 0.07)))
  ink.outline(wool, body)
  ink.paint(soot, max(body, (0.55 - noise(at * 9 + seed * 70)) * 0.1))
  ink.paint(soot, disc(at, head, 0.068))
  ink.paint(muzzle, disc(at, head + vec2(0.05, 0.035), 0.035))
}

pub fn sheep(edit ink: Ink, at: Vec2, seed: F32, time: F32) {
  nod = smoothstep(-0.3, 0.3, sin(time * 0.7 + seed * 40)) * 0.07
  ink.shadow(at, 0.22)
  ink.paint(soot, box(vec2(at.x.abs(), at.y), vec2(0.06, -0.04), vec2(0.015, 0.04)))
  ink.outline(
    wool * (0.75 - at.y),
    stroke(at, vec2(-0.04, -0.14), vec2(0.04, -0.14), 0.08 + noise(at * 30) * 0.02),
  )
  ink.paint(soot, disc(at, vec2(0.14, -0.15 + nod), 0.045))
}

pub fn swan(edit ink: Ink, at: Vec2, time: F32) {
  ripple = fract(time * 0.4)
  ink.paint(
    wool,
    ((at * vec2(1, 2.5)).length() - 0.15 - ripple * 0.2).abs() * 0.5 - 0.006,
    0.5 - ripple * 0.5,
  )
  ink.paint(bill, stroke(at, vec2(0.12, -0.25), vec2(0.19, -0.23), 0.018))
  body = stroke(at, vec2(-0.09, -0.07), vec2(0.05, -0.05), 0.06)
  ink.outline(wool, min(body, stroke(at, vec2(0.08, -0.06), vec2(0.1, -0.25), 0.028)))
}

pub fn boat(edit ink: Ink, afloat: Vec2, seed: F32, time: F32) {
  at = afloat.rotate(vec2(1, sin(time * 1.3 + seed * 9) * 0.05))
  ink.paint(
    wool,
    stroke(at, vec2(-0.75, 0.02), vec2(0.3, 0.02), 0.035),
    smoothstep(-0.8, 0.2, at.x) * 0.6,
  )
  mainsail = max(max(at.x - 0.03, at.y + 0.22), (-at.x * 1.9 - at.y - 0.95) * 0.47)
  jib = max(max(0.09 - at.x, at.y + 0.2), (at.x * 2.1 - at.y - 1.05) * 0.43)
  ink.outline(if seed < 0.5 { brown_sail } else { wool }, mainsail)
  ink.outline(wool * 0.85, jib)
  ink.outline(
    bark,
    max(max(at.y, -0.13 - at.x * at.x * 0.3 - at.y), at.x.abs() - 0.33 + at.y * 0.7),
  )
}
