import ./design { Design }
import ./layout

fn sample() -> Passes {
  text = "card 6 1\nkeep-clear 5 0 1 1\nbox 0 0 1 1 black\nbox 2 0 3 1 #102030"
  Design.new(layout.parse(text, []), none, 0, _ => []).card_for([], _ => []).front
}

test "the preview shows black, bare card, color and a keep-clear area" {
  var pixels = List.filled(18, u8(1))
  print_row(sample(), 0, edit pixels)
  expect pixels == [0, 0, 0, 255, 255, 255, 16, 32, 48, 16, 32, 48, 16, 32, 48, 208, 208, 208]
}

test "the gauge shows where the panels lie" {
  var pixels = List.filled(18, u8(1))
  draw_gauge_row(sample(), stripe_height, edit pixels)
  expect pixels == [64, 64, 64, 64, 64, 64, 255, 255, 0, 255, 255, 0, 255, 255, 0, 64, 64, 64]
}

test "the gauge has no stripes if there are no color panels" {
  text = "card 6 1\nbox 0 0 1 1 black"
  passes = Design.new(layout.parse(text, []), none, 0, _ => []).card_for([], _ => []).front
  var pixels = List.filled(18, u8(1))
  draw_gauge_row(passes.without_color_panels(), each(0..5) * stripe_height, edit pixels)
  expect pixels.all(level => level == gauge_gray)
}

test "a color plane is as wide as its panel" {
  expect plane_png(sample(), :cyan).be32(16) == 3
  expect plane_png(sample(), :black).be32(16) == 6
}

test "no ink looks white" (plane: Plane) {
  expect palette(plane).starts_with([255, 255, 255]) and palette(plane).ends_with(tint(plane))
}
