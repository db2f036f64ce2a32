// Scales a picture to fill an area, cropping its edges evenly if the two differ in shape.
//
// The arithmetic is on amounts of dye and not on light, so that white stays exactly zero and can't
// cost ribbon. Each amount is weighted by its opacity, so a clear pixel's color can't bleed out.
import math
import ./canvas { Mark }
import ./geometry { Area }
import ./png/decode { Image, Pixel }
import ./row { Dye, full, half, no_dye }

// A picture is scaled so that a run of `pixels` spans this many `dots`, both across and down.
data Zoom { pixels: Int, dots: Int }

// How a picture lies over its area, across or down. Their centers meet, and any pixels that reach
// past the area are cropped off. Both filters work from this alone, since they have to crop alike:
// otherwise a picture would shift when one gray pixel changed its filter.
data Axis { picture_pixels: Int, area_dots: Int, zoom: Zoom }

// Returns the axis across and the one down, at the smallest size at which the picture fills the
// area.
fn crop(image: Image, area: Area) -> (Axis, Axis) {
  is_tall = image.width * area.height <= image.height * area.width
  zoom = if is_tall {
    Zoom { pixels: image.width, dots: area.width }
  } else {
    Zoom { pixels: image.height, dots: area.height }
  }

  across = Axis { picture_pixels: image.width, area_dots: area.width, zoom }
  (across, Axis { picture_pixels: image.height, area_dots: area.height, zoom })
}

// The pixels from `first` on that make up one dot, along one axis. The weights add up to 1.
data Taps { first: Size, weights: List<F32> }

// A tent filter, which averages when it shrinks and interpolates when it enlarges.
fn smooth_taps(axis: Axis) -> List<Taps> {
  (dots, pixels) = (axis.area_dots, axis.picture_pixels)
  pixels_per_dot = F64(axis.zoom.pixels) / F64(axis.zoom.dots)
  reach = max(pixels_per_dot, 1.0)
  List.filled_by(dots, dot => {
    center = (F64(dot) + 0.5 - F64(dots) / 2.0) * pixels_per_dot + F64(pixels) / 2.0 - 0.5
    first = (center - reach + 1.0).floor().to_int_clamped(0, pixels - 1)
    end = (center + reach).ceil().to_int_clamped(first + 1, pixels)
    weights = List.filled_by(end - first, i => 1.0 - (F64(first + i) - center).abs() / reach)
    total = math.sum(weights)
    Taps { first, weights: weights.map(weight => F32(weight / total)) }
  })
}

// A filter that gives each dot the pixel under its center. It works in whole numbers, so that a
// center that's on a boundary always gets the later pixel.
fn sharp_taps(axis: Axis) -> List<Taps> {
  zoom = axis.zoom
  List.filled_by(axis.area_dots, dot => {
    half_dots_from_middle = 2 * dot + 1 - axis.area_dots
    pixel =
      (half_dots_from_middle * zoom.pixels + axis.picture_pixels * zoom.dots) / (2 * zoom.dots)
    Taps { first: pixel, weights: [1.0] }
  })
}

// Cyan, magenta and yellow, each times the opacity, and then the opacity.
type Sum = [F32; 4]

simd fn add_pixels(edit sums: [Sum], pixels: [Pixel], weight: F32) {
  require pixels.size == sums.size

  for x in 0..sums.size {
    pixel = pixels[x]
    opacity = F32(pixel[3]) * weight
    for k in 0..3 { sums[x][k] += F32(full - pixel[k]) * opacity }
    sums[x][3] += opacity
  }
}

inline fn to_byte(amount: F32) -> u8 { u8((amount + 0.5).to_int_clamped(0, 255)) }

simd fn finish_row(sums: [Sum], across: [Taps], edit cover: [u8], edit dyes: [Dye]) {
  require cover.size == across.size, dyes.size == across.size

  for x, taps in across {
    var sum = [F32(0); 4]
    for i, weight in taps.weights {
      part = sums[taps.first + i]
      for k in 0..4 { sum[k] += part[k] * weight }
    }

    cover[x] = to_byte(sum[3])
    if cover[x] == 0 { continue }
    share = 1.0 / sum[3]
    dyes[x] = Dye {
      yellow: to_byte(sum[2] * share),
      magenta: to_byte(sum[1] * share),
      cyan: to_byte(sum[0] * share),
    }
  }
}

// Returns each dot's cover and dye.
fn scale(image: Image, area: Area, filter: fn(Axis) -> List<Taps>) -> (List<u8>, List<Dye>) {
  (horizontal, vertical) = crop(image, area)
  (across, down) = (filter(horizontal), filter(vertical))
  var cover = List.filled(area.width * area.height, u8(0)), dyes = List.filled(cover.size, no_dye)
  var sums = List.filled(image.width, [F32(0); 4])
  for y, taps in down {
    sums.fill([0.0; 4])
    for i, weight in taps.weights {
      start = (taps.first + i) * image.width
      add_pixels(edit sums, image.pixels[start..start + image.width], weight)
    }

    (first, end) = (y * area.width, (y + 1) * area.width)
    finish_row(sums, across, edit cover[first..end], edit dyes[first..end])
  }

  (cover, dyes)
}

// Even its blacks are mixed from dyes, since the black plane has no shades.
pub fn in_color(image: Image, area: Area) -> Mark {
  (cover, dyes) = scale(image, area, smooth_taps)
  Mark { area, cover, ink: :picture(dyes) }
}

// The order in which the dots of a 4 by 4 cell turn black as a shade gets darker.
const bayer: [u8; 16] = [0, 8, 2, 10, 12, 4, 14, 6, 3, 11, 1, 9, 15, 7, 13, 5]

fn is_black_white_or_clear(pixel: Pixel) -> Bool {
  pixel is [0, 0, 0, 255] | [255, 255, 255, 255] | [_, _, _, 0]
}

// Shades become patterns of solid black dots, so the picture takes no color panel. Opacity is kept
// out of the pattern, which would fray a logo's edges. Returns a white ground, and the dots on it.
pub fn in_black(image: Image, area: Area) -> (Mark, Mark) {
  // Smoothing would give a picture of a code shades, and so smudge it.
  is_shrunk = image.width > area.width and image.height > area.height
  (opacities, dyes) = if not is_shrunk and image.pixels.all(is_black_white_or_clear) {
    scale(image, area, sharp_taps)
  } else {
    scale(image, area, smooth_taps)
  }

  var cover = List<u8>()
  for y in 0..area.height {
    for x in 0..area.width {
      at = y * area.width + x
      dye = dyes[at]
      darkness = (77 * Int(dye.cyan) + 150 * Int(dye.magenta) + 29 * Int(dye.yellow)) / 256
      threshold = 16 * Int(bayer[y % 4 * 4 + x % 4]) + 8
      cover.push(if darkness >= threshold { opacities[at] } else { 0 })
    }
  }

  // Like black, the ground takes a dot whole or not at all, so a soft edge leaves no pale rim.
  ground = opacities.map(opacity => if opacity >= half { full } else { 0 })
  (Mark { area, cover: ground, ink: :dye(no_dye) }, Mark { area, cover, ink: :black })
}
