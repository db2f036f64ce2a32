import ./png/decode

fn area_of(width: Int, height: Int) -> Area { Area { left: 0, top: 0, width, height } }

fn gray_row(levels: [u8]) -> Image {
  Image { width: levels.size, height: 1, pixels: levels.map(level => [level, level, level, full]) }
}

const black_pixel: Pixel = [0, 0, 0, 255]
const white_pixel: Pixel = [255; 4]

fn grid(
  width: decode.Dimension,
  height: decode.Dimension,
  is_black: fn(Int, Int) -> Bool,
) -> Image {
  pixels = List.filled_by(width * height, at => {
    if is_black(at % width, at / width) { black_pixel } else { white_pixel }
  })

  Image { width, height, pixels }
}

fn cyans(image: Image, width: Int, height: Int) -> List<u8> {
  scale(image, area_of(width, height), smooth_taps).1.map(dye => dye.cyan)
}

test "a picture at its own size is unchanged" (pixels: [Pixel; 6]) {
  image = Image { width: 3, height: 2, pixels: copy pixels[..] }
  (cover, dyes) = scale(image, area_of(3, 2), smooth_taps)
  for at, pixel in pixels {
    [red, green, blue, opacity] = pixel
    expect cover[at] == opacity
    if opacity > 0 {
      expect dyes[at] == Dye { yellow: 255 - blue, magenta: 255 - green, cyan: 255 - red }
    }
  }
}

type Small = Int where 1 <= it <= 12

test "a flat color stays exact at any size" (
  width: Small,
  height: Small,
  across: Small,
  down: Small,
  level: u8,
) {
  image = Image { width, height, pixels: List.filled(width * height, [level, 255, 0, 255]) }
  (cover, dyes) = scale(image, area_of(across, down), smooth_taps)
  expect cover.all(amount => amount == 255)
  expect dyes.all(dye => dye == Dye { yellow: 255, magenta: 0, cyan: 255 - level })
}

test "a wide picture is cropped evenly, and an enlarged one is smooth" {
  expect cyans(gray_row([0, 254, 253, 0]), 2, 1) == [1, 2]
  expect cyans(gray_row([255, 155]), 4, 2) == [0, 25, 75, 100, 0, 25, 75, 100]
}

test "the two filters crop alike, so the sharp pixel is the one that's smoothed in most" (
  width: Small,
  height: Small,
  across: Small,
  down: Small,
) {
  (horizontal, vertical) = crop(grid(width, height, (_, _) => true), area_of(across, down))
  for axis in [horizontal, vertical] {
    sharp = sharp_taps(axis)
    for dot, smooth in smooth_taps(axis) {
      // On a boundary two pixels tie, but for rounding.
      weight = smooth.weights[sharp[dot].first - smooth.first]
      expect smooth.weights.all(other => other <= weight + 0.00001)
    }
  }
}

test "the color of a clear pixel doesn't bleed" {
  image = Image { width: 2, height: 1, pixels: [[0, 0, 0, 0], [255, 255, 255, 255]] }
  expect cyans(image, 8, 4).all(cyan => cyan == 0)
}

test "in black, a darker shade has more dots" {
  counts = [u8(255), 191, 127, 0].map(level => {
    in_black(gray_row([level]), area_of(4, 4)).1.cover.count(amount => amount == 255)
  })

  expect counts == [0, 4, 8, 16]
}

test "in black, a soft edge isn't turned into a pattern" {
  image = Image { width: 1, height: 1, pixels: [[0, 0, 0, 140]] }
  expect in_black(image, area_of(4, 4)).1.cover.all(amount => amount == 140)
}

fn wrong_dots(image: Image, size: Int, is_black: fn(Int, Int) -> Bool) -> Int {
  cover = in_black(image, area_of(size, size)).1.cover
  List
    .filled_by(cover.size, at => (cover[at] >= half) != is_black(at % size, at / size))
    .count(is_wrong => is_wrong)
}

fn is_dark_square(x: Int, y: Int) -> Bool { (x * x + 3 * y + x * y) % 5 < 2 }

test "in black, a QR code's pixels become sharp squares" {
  expect wrong_dots(grid(29, 29, is_dark_square), 290, (x, y) => is_dark_square(x / 10, y / 10))
    == 0
}

test "in black, stripes that are cropped by one pixel stay stripes" {
  expect wrong_dots(grid(101, 100, (x, _) => x % 2 == 0), 100, (x, _) => x % 2 == 1) == 0
}

table Unshaded | pixel: Pixel {
  black        | [0, 0, 0, 255]
  white        | [255, 255, 255, 255]
  clear        | [0, 0, 0, 0]
  clear_red    | [255, 0, 0, 0]
}

type Few = Int where 1 <= it <= 5

// The picture is centered on the box, and `per_pixels` of its pixels span `span` dots. Returns the
// last pixel that starts at or before the dot's center.
fn pixel_under(dot: Int, dots: Int, pixels: Int, span: Int, per_pixels: Int) -> Int {
  List
      .filled_by(pixels, pixel => dots * per_pixels + (2 * pixel - pixels) * span)
      .find_last_where(start => start <= (2 * dot + 1) * per_pixels)
    else panic("the picture fills the box")
}

test "in black, an unshaded picture that isn't shrunk gives each dot the pixel at its center" (
  drawn: [Unshaded; 25],
  width: Few,
  height: Few,
) {
  image = Image { width, height, pixels: drawn[..width * height].map(each => each.pixel) }
  for across in 1..=12 {
    for down in 1..=12 {
      (span, per_pixels) = if across * height > down * width {
        (across, width)
      } else {
        (down, height)
      }

      if span < per_pixels { continue }
      (ground, dots) = in_black(image, area_of(across, down))
      for at in 0..across * down {
        x = pixel_under(at % across, across, width, span, per_pixels)
        y = pixel_under(at / across, down, height, span, per_pixels)
        expect (ground.cover[at], dots.cover[at]) == match drawn[y * width + x] {
          :black => (full, full)
          :white => (full, u8(0))
          :clear | :clear_red => (u8(0), u8(0))
        }
      }
    }
  }
}

test "in black, stripes are still averaged if they're shrunk" {
  cover = in_black(grid(16, 16, (x, _) => x % 2 == 0), area_of(8, 8)).1.cover
  expect 24 <= cover.count(amount => amount >= half) <= 40
}

test "in black, one shaded pixel keeps a picture smooth, even if it's cropped off" {
  var image = grid(4, 1, (x, _) => x >= 2)
  image.pixels[0] = each([0, 0, 1, 255], [254, 255, 255, 255], [0, 0, 0, 254], [255, 255, 255, 1])
  cover = in_black(image, area_of(32, 16)).1.cover
  expect cover[..16].has(full) and cover[32 + 16..64].has(0)
}

test "in color, a black and white picture is still smooth" {
  expect cyans(gray_row([255, 0]), 4, 2)[..4] == [0, 64, 191, 255]
}
