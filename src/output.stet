// Makes the pictures that are saved for a side of a card: its planes, and a preview.
import ./passes { Passes, Plane }
import ./png/encode
import ./row { full }

// A pixel's value is the amount of ink, and the palette only tints it for people who look at it.
pub fn plane_png(passes: Passes, plane: Plane) -> List<u8> {
  require passes.takes(plane)

  // The file's header gives the plane's own size, and so the ribbon that it takes.
  claim result.be32(16) == passes.line(plane, 0).size and result.be32(20) == passes.height()

  width = passes.line(plane, 0).size
  encode.encode(width, passes.height(), :indexed(palette(plane)), (y, edit pixels) => {
    pixels.copy_from(passes.line(plane, y))
  })
}

table tint(plane: Plane) -> [u8; 3] {
  :yellow  => [255, 255, 0]
  :magenta => [255, 0, 255]
  :cyan    => [0, 255, 255]
  :black   => [0, 0, 0]
  :coat    => [160, 190, 210]
}

fn palette(plane: Plane) -> List<u8> {
  darkest = tint(plane)
  List.filled_by(3 * 256, i => u8(255 - (255 - Int(darkest[i % 3])) * (i / 3) / 255))
}

// Below the side is a gauge, with a stripe for each color panel at the columns that it covers.
const stripes: [Plane; 3] = [:yellow, :magenta, :cyan]
const stripe_height = 6
const gauge_gray: u8 = 64

// Dots with no clear coat are shown in gray, so that keep-clear areas can be seen.
const uncoated_gray: u8 = 208

// Shows the side as the printer would make it from the planes.
pub fn preview_png(passes: Passes) -> List<u8> {
  gauge_height = (stripes.size + 2) * stripe_height
  encode.encode(passes.width(), passes.height() + gauge_height, :rgb, (y, edit pixels) => {
    if y < passes.height() {
      print_row(passes, y, edit pixels)
    } else {
      draw_gauge_row(passes, y - passes.height(), edit pixels)
    }
  })
}

simd fn print_row(passes: Passes, y: Int, edit pixels: [u8]) {
  (black, coat) = (passes.line(:black, y), passes.line(:coat, y))
  for x in 0..black.size {
    shade = max(coat[x], uncoated_gray) & ~black[x]
    pixels[3 * x] = shade
    pixels[3 * x + 1] = shade
    pixels[3 * x + 2] = shade
  }

  (yellow, magenta, cyan) =
    (passes.line(:yellow, y), passes.line(:magenta, y), passes.line(:cyan, y))
  edit under_panels = pixels[3 * passes.panels.start..3 * passes.panels.end()]
  for x in 0..yellow.size {
    under_panels[3 * x] = min(under_panels[3 * x], full - cyan[x])
    under_panels[3 * x + 1] = min(under_panels[3 * x + 1], full - magenta[x])
    under_panels[3 * x + 2] = min(under_panels[3 * x + 2], full - yellow[x])
  }
}

fn draw_gauge_row(passes: Passes, y: Int, edit pixels: [u8]) {
  pixels.fill(gauge_gray)
  plane = stripes.get(y / stripe_height - 1) else return
  for x in passes.panels.start..passes.panels.end() {
    pixels[3 * x..3 * x + 3].copy_from(tint(plane))
  }
}
