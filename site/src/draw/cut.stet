// A cut through the snow, whose face shows the stripes and whatever is buried there.
import gpu
import graphics { RenderPass }
import shading { Quad, Rgb, Rgba, Vec2, abs, gray, mix, rgb, saturate, srgb, vec2, white }
import ../rules/flake { column_width, meters_deep, middle_of }
import ../rules/snowpack { Place, Snowpack, column_count }
import ../rules/strata { Span, strata_between }
import ./light { Light }
import ./shapes { Paint, box, cell_random }

// A cut reaches this many columns to each side of its probe.
const reach = 70

const tints: [u32; 6] = [0xf6c1cf, 0x4f8fd0, 0xfbe6b0, 0x62c4c4, 0xb9e2fb, 0x9d8fdc]

// The color that marks a storm's stripe, as CSS writes it.
pub fn tint(storm: Int) -> u32 { tints[storm.floor_mod(tints.size)] }

pub data Cut { probe: Place }

pub fn Cut.west(self) -> Place { max(@probe - reach, 0) }
pub fn Cut.east(self) -> Place { min(@probe + reach, column_count - 1) }

// Where a stripe begins and ends in one column, in meters above the ground.
data Heights { bottom: F32, top: F32 }

// One storm's stripe, from the middle of a column at x to the middle of the next.
data Band { x: F32, west: Heights, east: Heights, color: Rgb }

fn in_meters(span: Span) -> Heights {
  Heights { bottom: meters_deep(span.bottom), top: meters_deep(span.top) }
}

fn bands_at(pack: Snowpack, place: Int) -> List<Band> {
  spec strata = strata_between(pack.columns[place], pack.columns[place + 1])
  claim result.size == strata.size
  claim every k, stratum in strata {
    identical(result[k].x, middle_of(place))
      and identical(result[k].color, srgb(tint(stratum.storm)))
      and identical(result[k].west, in_meters(stratum.west))
      and identical(result[k].east, in_meters(stratum.east))
  }

  strata_between(pack.columns[place], pack.columns[place + 1]).map(stratum => Band {
    x: middle_of(place),
    west: in_meters(stratum.west),
    east: in_meters(stratum.east),
    color: srgb(tint(stratum.storm)),
  })
}

fn Cut.bands(self, pack: Snowpack) -> List<Band> {
  claim identical(result, range_list(@west(), @east()).flat_map(place => bands_at(pack, place)))

  var bands = List<Band>()
  for place in @west()..@east() { bands.append(bands_at(pack, place)) }
  bands
}

pub fn Cut.draw_face(self, edit pass: RenderPass, pack: Snowpack, light: Light) {
  pass.draw_quads(
    gpu.Buffer.of(@bands(pack)),
    :alpha,
    band => band.quad(light),
    (pixel, band) => band.color_at(pixel.position_2d(), light),
  )
}

fn Band.quad(self, light: Light) -> Quad {
  (bottom, top) = (min(@west.bottom, @east.bottom), max(@west.top, @east.top))
  Quad.rectangle(
    vec2(@x + column_width / 2, (bottom + top) / 2),
    vec2(column_width, top - bottom + light.pixel * 2),
    0,
  )
}

// The face is kept bright after dark, so that its stripes can still be told apart.
fn Band.color_at(self, at: Vec2, light: Light) -> Rgba {
  below_top = mix(@west.top, @east.top, (at.x - @x) / column_width) - at.y
  grain = 0.93 + cell_random(at * 16) * 0.1 - saturate(below_top * 2) * 0.14

  // The tints repeat, so a pale seam parts each stripe from the next.
  tinted = @color.mix(white, light.coverage(below_top - light.pixel) * 0.35)
  (tinted * light.on_snow(0.8).mix(white, 0.5) * grain).with_alpha(light.coverage(-below_top))
}

// A flagged rod stands in the column whose stripes the page lists.
pub fn Cut.draw_probe(self, edit pass: RenderPass, pack: Snowpack, light: Light) {
  pass.draw_quads(
    gpu.Buffer.of([vec2(middle_of(@probe), meters_deep(pack.depth(@probe)) + 1.1)]),
    :premultiplied,
    tip => Quad.rectangle(vec2(tip.x, tip.y / 2), vec2(1.6, tip.y + 0.2), 0),
    (pixel, tip) => {
      at = pixel.position_2d() - tip
      var paint = Paint(light.pixel)
      paint.fill(box(at, vec2(0, -tip.y / 2), vec2(0.025, tip.y / 2)), gray(0.02))
      paint.fill(max(abs(at.y + 0.22) - (0.7 - at.x) * 0.3, -at.x), rgb(1, 0.55, 0.05))
      paint.color
    },
  )
}
