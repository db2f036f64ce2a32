import ./png/decode

fn area_of(width: Int, height: Int) -> Area { Area { left: 0, top: 0, width, height } }

fn gray_row(levels: [u8]) -> Image {
  Image { width: levels.size, height: 1, pixels: levels.map(level => [level, level, level, full]) }
}

fn cyans(image: Image, width: Int, height: Int) -> List<u8> {
  scale(image, area_of(width, height)).1.map(dye => dye.cyan)
}

test "a picture at its own size is unchanged" (pixels: [Pixel; 6]) {
  (cover, dyes) = scale(Image { width: 3, height: 2, pixels: copy pixels[..] }, area_of(3, 2))
  for at, pixel in pixels {
    [red, green, blue, opacity] = pixel
    expect cover[at] == opacity
    if opacity > 0 {
      expect dyes[at] == Dye { yellow: 255 - blue, magenta: 255 - green, cyan: 255 - red }
    }
  }
}

type Small = Int where 1 <= it <= 12

test "a flat color stays exact at any size" (
  width: Small,
  height: Small,
  across: Small,
  down: Small,
  level: u8,
) {
  image = Image { width, height, pixels: List.filled(width * height, [level, 255, 0, 255]) }
  (cover, dyes) = scale(image, area_of(across, down))
  expect cover.all(amount => amount == 255)
  expect dyes.all(dye => dye == Dye { yellow: 255, magenta: 0, cyan: 255 - level })
}

test "a wide picture is cropped evenly, and an enlarged one is smooth" {
  expect cyans(gray_row([0, 254, 253, 0]), 2, 1) == [1, 2]
  expect cyans(gray_row([255, 155]), 4, 2) == [0, 25, 75, 100, 0, 25, 75, 100]
}

test "the color of a clear pixel doesn't bleed" {
  image = Image { width: 2, height: 1, pixels: [[0, 0, 0, 0], [255, 255, 255, 255]] }
  expect cyans(image, 8, 4).all(cyan => cyan == 0)
}

test "in black, a darker shade has more dots" {
  counts = [u8(255), 191, 127, 0].map(level => {
    in_black(gray_row([level]), area_of(4, 4)).1.cover.count(amount => amount == 255)
  })

  expect counts == [0, 4, 8, 16]
}

test "in black, a soft edge isn't turned into a pattern" {
  image = Image { width: 1, height: 1, pixels: [[0, 0, 0, 140]] }
  expect in_black(image, area_of(4, 4)).1.cover.all(amount => amount == 140)
}

const black_pixel: Pixel = [0, 0, 0, 255]
const white_pixel: Pixel = [255; 4]

fn grid(width: decode.Side, height: decode.Side, is_black: fn(Int, Int) -> Bool) -> Image {
  pixels = List.filled_by(width * height, at => {
    if is_black(at % width, at / width) { black_pixel } else { white_pixel }
  })

  Image { width, height, pixels }
}

fn wrong_dots(image: Image, side: Int, is_black: fn(Int, Int) -> Bool) -> Int {
  cover = in_black(image, area_of(side, side)).1.cover
  List
    .filled_by(cover.size, at => (cover[at] >= half) != is_black(at % side, at / side))
    .count(is_wrong => is_wrong)
}

fn is_dark_square(x: Int, y: Int) -> Bool { (x * x + 3 * y + x * y) % 5 < 2 }

test "in black, a QR code's pixels become sharp squares" {
  expect wrong_dots(grid(29, 29, is_dark_square), 290, (x, y) => is_dark_square(x / 10, y / 10))
    == 0
}

test "in black, stripes that are cropped by one pixel stay stripes" {
  expect wrong_dots(grid(101, 100, (x, _) => x % 2 == 0), 100, (x, _) => x % 2 == 1) == 0
}
