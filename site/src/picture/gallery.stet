// A walkway under the windows, along which visitors stroll and stop to watch.
import shading { Rgb, random, rgb, sin, smoothstep, vec2 }
import ../hall { left_wall, right_wall }
import ./parts { Part, box, dark_iron, disc, rod }

const floor_y: F32 = 60
const visitor_count = 9

// They're in the shadows, so that they don't compete with the streams.
const coats = [
  rgb(0.07, 0.03, 0.035), rgb(0.02, 0.05, 0.07), rgb(0.06, 0.05, 0.025), rgb(0.04, 0.03, 0.075),
]

const skins = [rgb(0.11, 0.07, 0.055), rgb(0.05, 0.03, 0.022), rgb(0.08, 0.05, 0.035)]

pub fn parts_at(time: F32) -> List<Part> {
  var all = List<Part>()
  for k in 0..visitor_count { all.append(visitor(k, time)) }
  for post in 0..=20 {
    x = left_wall + F32(post) * (right_wall - left_wall) / 20
    all.push(rod(vec2(x, floor_y - 3), vec2(x, floor_y), 0.12, dark_iron, pattern: :flat))
  }

  all.push(rod(vec2(left_wall, floor_y - 3), vec2(right_wall, floor_y - 3), 0.14, dark_iron * 1.5))
  all.push(box(left_wall, floor_y, right_wall, floor_y + 1, dark_iron))
  all
}

// Each one paces to and fro, and lingers at both ends. Every third one is a child.
fn visitor(k: Int, time: F32) -> List<Part> {
  swing = sin(time * (0.07 + random(k) * 0.05) + F32(k) * 2.4)
  home = left_wall + 16 + F32(k) * 15.5
  x = home + (smoothstep(-0.7, 0.7, swing) - 0.5) * (12 + random(k + 20) * 14)
  stride = sin(x * 2.6) * smoothstep(0.7, 0.5, swing.abs())
  height: F32 = if k % 3 == 1 { 4.4 } else { 6 + random(k + 40) * 0.8 }
  figure(x, height, stride, coats[k % coats.size], skins[k / 2 % skins.size])
}

fn figure(x: F32, height: F32, stride: F32, coat: Rgb, skin: Rgb) -> List<Part> {
  (hip, neck) = (vec2(x, floor_y - height * 0.45), vec2(x, floor_y - height * 0.68))
  foot = vec2(0.25 + stride * 0.6, height * 0.42)
  [
    rod(hip, hip + foot, height * 0.045, dark_iron),
    rod(hip, hip + foot * vec2(-1, 1), height * 0.045, dark_iron),
    rod(hip, neck, height * 0.115, coat),
    disc(vec2(x, floor_y - height * 0.9), 0.35 + height * 0.04, skin),
  ]
}
