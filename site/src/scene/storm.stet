// The storm's cloud, and the rain that falls from it.
import gpu
import graphics { RenderPass }
import math { tau }
import shading {
  Quad, Rgba, Vec2, direction, floor, fract, noise, random, saturate, smoothstep, srgb, vec2,
}
import ../rules/weather { Force, Storm }
import ./picture
import ./props { Prop }
import ./shapes { scatter, stroke }
import ./sky { Rainfall, Sky }

// The storm is drawn as if all of the land were this many terraces down.
const usual_depth: F32 = 1.5

const puff_count = 22
const cloud_size = vec2(2.5, 1.5)  // This is in storm radii.
const slant: F32 = 0.16
const pale_cloud = srgb(0xf4f6fb)
const gray_cloud = srgb(0x8493b0)
const dark_cloud = srgb(0x343d5c)
const raindrop = srgb(0xd6f0ff)

// `since` is the part of a minute that the storm has drifted for since its last step.
pub fn rainfall(storm: Storm, since: F32) -> Rainfall {
  Rainfall {
    at: picture.place(storm.at + storm.wind * since, usual_depth),
    radius: storm.force.radius,
    power: storm.power(),
    weight: storm.force.peak / Force.cloudburst.peak,
  }
}

// The cloud keeps well above its rain, so that it doesn't hide what the rain does.
fn cloud_middle(rain: Rainfall) -> Vec2 { rain.at - vec2(slant, 1) * (rain.radius * 0.95) }

// Where on the map a storm is, if its rain is drawn at this point.
pub fn on_map(in_picture: Vec2) -> Vec2 { picture.place(in_picture, -usual_depth) }

// How far a point on the cloud is from the heart of its rain. It's zero for a point off the cloud.
pub fn grip(storm: Storm, at: Vec2) -> Vec2 {
  rain = rainfall(storm, 0)
  is_on_cloud = ((at - cloud_middle(rain)) * vec2(1, 2)).length() < rain.radius
  if is_on_cloud { at - rain.at } else { Vec2.zero() }
}

pub fn draw(edit pass: RenderPass, props: [Prop], sky: Sky) {
  drop_count = (sky.rain.power * (150 + sky.rain.weight * 900)).to_int_clamped(1, 2000)
  pass.draw_quads(
    gpu.Buffer.of(List.filled_by(drop_count, k => Drop(k, sky))),
    :alpha,
    drop => drop.quad(),
    (pixel, drop) => drop.color_at(pixel.position_2d(), sky),
  )
  pass.draw_quads(
    gpu.Buffer.of([cloud_middle(sky.rain)]),
    :alpha,
    middle => Quad.rectangle(middle, cloud_size * sky.rain.radius, 0),
    (pixel, middle) => cloud((pixel.position_2d() - middle) / sky.rain.radius, sky),
  )
  show_through(edit pass, props, sky)
}

// The homes and the windmills are painted again, with their signs, wherever the cloud has covered
// them.
fn show_through(edit pass: RenderPass, props: [Prop], sky: Sky) {
  middle = cloud_middle(sky.rain)
  covered = props.filter(prop => {
    beyond = (prop.foot - middle).abs() - cloud_size * (sky.rain.radius / 2)
    prop.kind is :house | :windmill and max(beyond.x, beyond.y) < prop.kind.height
  })

  pass.draw_quads(
    gpu.Buffer.of(covered),
    :premultiplied,
    prop => prop.quad(),
    (pixel, prop) => {
      at = pixel.position_2d()
      prop.color_at(at, sky) * (cloud((at - middle) / sky.rain.radius, sky).a * 0.85)
    },
  )
}

// ## Rain

// A drop falls while its `age` goes up to 1.0, and then spreads in a ring where it `lands`.
data Drop { lands: Vec2, head: Vec2, age: F32 }

const splash_time: F32 = 0.5

fn Drop.new(number: Int, sky: Sky) -> Drop {
  turns = sky.time * 1.3 + random(number)
  seed = number * 2 + floor(turns).to_int_clamped(0, 1_000_000_000) * 7919
  offset = direction(random(seed) * tau) * (random(seed + 1).pow(0.62) * sky.rain.radius * 0.95)
  (lands, age) = (sky.rain.at + offset, fract(turns) * (1 + splash_time))
  starts = cloud_middle(sky.rain) + offset * vec2(0.85, 0.1)
  Drop { lands, head: starts.mix(lands, min(age, 1)), age }
}

fn Drop.tail(self) -> Vec2 { @head - vec2(slant, 1) * 0.55 }

fn Drop.quad(self) -> Quad {
  if @age < 1 { Quad.stroke(@tail(), @head, 0.08) } else { Quad.square(@lands, 0.26) }
}

fn Drop.color_at(self, at: Vec2, sky: Sky) -> Rgba {
  rain_color = raindrop * (1 - sky.night * 0.6)
  if @age < 1 {
    fade = saturate(1 - (at - @head).length() / 0.6)
    return rain_color.with_alpha(sky.coverage(stroke(at, @tail(), @head, 0.016)) * fade * 0.75)
  }

  spread = (@age - 1) / splash_time
  ring = (((at - @lands) * vec2(1, 1.7)).length() - spread * 0.22).abs() - 0.012
  rain_color.with_alpha(sky.coverage(ring) * (1 - spread) * 0.6)
}

// ## The cloud

// Puffs are heaped up from back to front, and each is lit from above. `at` is in storm radii.
fn cloud(at: Vec2, sky: Sky) -> Rgba {
  (rain, pixel) = (sky.rain, sky.pixel / sky.rain.radius)
  billows = noise(at * 9 + sky.time * 0.25) * 0.035 + noise(at * 21 - sky.time * 0.3) * 0.014
  underside = gray_cloud.mix(dark_cloud, rain.weight.sqrt())
  var color = underside, cover: F32 = 0
  for k in 0..puff_count {
    nearness = F32(k) / F32(puff_count)
    across = (fract(F32(k) * 0.618 + 0.5) - 0.5) * (0.7 + nearness * 1.3)
    center = vec2(across, nearness * 0.42 - 0.32 + across * across * 0.06)
    swell = scatter(vec2(F32(k), 1)) * 0.07 + (sky.time * 0.6 + F32(k)).sin() * 0.012
    radius = (0.27 + swell - across.abs() * 0.13) * (0.3 + rain.power * 0.7)
    from_center = (at - center) * vec2(1, 1 + nearness * 0.35)
    inside = saturate((radius - billows - from_center.length()) / (pixel + 0.012))
    lit = saturate(0.75 - from_center.dot(vec2(0.2, 0.55)) / radius - nearness * 0.75 - billows * 4)
    color = color.mix(underside.mix(pale_cloud, lit * lit * (1.2 - rain.weight * 0.6)), inside)
    cover = max(cover, inside)
  }

  (color * sky.daylight.mix(pale_cloud, 0.12)).with_alpha(
    cover * smoothstep(0, 0.6, rain.power) * 0.95
  )
}
