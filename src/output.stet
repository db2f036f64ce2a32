// Makes the pictures that are saved for a side of a card: its planes, and a preview.
import ./passes { Passes, Plane }
import ./png/encode
import ./row { full }

// A pixel's value is the amount of ink, and the palette only tints it for people who look at it.
pub fn plane_png(card: Passes, plane: Plane) -> List<u8> {
  require card.takes(plane)

  // The file's header gives the plane's own size, and so the ribbon that it takes.
  claim result.be32(16) == card.line(plane, 0).size and result.be32(20) == card.height()

  width = card.line(plane, 0).size
  encode.encode(width, card.height(), :indexed(palette(plane)), (y, edit pixels) => {
    pixels.copy_from(card.line(plane, y))
  })
}

table tint(plane: Plane) -> [u8; 3] {
  :yellow  => [255, 255, 0]
  :magenta => [255, 0, 255]
  :cyan    => [0, 255, 255]
  :black   => [0, 0, 0]
  :coat    => [160, 190, 210]
}

fn palette(plane: Plane) -> List<u8> {
  darkest = tint(plane)
  List.filled_by(3 * 256, i => u8(255 - (255 - Int(darkest[i % 3])) * (i / 3) / 255))
}

// Below the card is a gauge, with a stripe for each color panel at the columns that it covers.
const stripes: [Plane; 3] = [:yellow, :magenta, :cyan]
const stripe_height = 6
const gauge_gray: u8 = 64

// Dots with no clear coat are shown in gray, so that keep-clear areas can be seen.
const uncoated_gray: u8 = 208

// Shows the card as the printer would make it from the planes.
pub fn preview_png(card: Passes) -> List<u8> {
  gauge_height = (stripes.size + 2) * stripe_height
  encode.encode(card.width(), card.height() + gauge_height, :rgb, (y, edit pixels) => {
    if y < card.height() {
      print_row(card, y, edit pixels)
    } else {
      draw_gauge_row(card, y - card.height(), edit pixels)
    }
  })
}

simd fn print_row(card: Passes, y: Int, edit pixels: [u8]) {
  (black, coat) = (card.line(:black, y), card.line(:coat, y))
  for x in 0..black.size {
    shade = max(coat[x], uncoated_gray) & ~black[x]
    pixels[3 * x] = shade
    pixels[3 * x + 1] = shade
    pixels[3 * x + 2] = shade
  }

  (yellow, magenta, cyan) = (card.line(:yellow, y), card.line(:magenta, y), card.line(:cyan, y))
  edit under_panels = pixels[3 * card.panels.start..3 * card.panels.end()]
  for x in 0..yellow.size {
    under_panels[3 * x] = min(under_panels[3 * x], full - cyan[x])
    under_panels[3 * x + 1] = min(under_panels[3 * x + 1], full - magenta[x])
    under_panels[3 * x + 2] = min(under_panels[3 * x + 2], full - yellow[x])
  }
}

fn draw_gauge_row(card: Passes, y: Int, edit pixels: [u8]) {
  pixels.fill(gauge_gray)
  plane = stripes.get(y / stripe_height - 1) else return
  for x in card.panels.start..card.panels.end() { pixels[3 * x..3 * x + 3].copy_from(tint(plane)) }
}
