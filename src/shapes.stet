// Works out how much of each dot a shape covers.
import ./geometry { Length, Offset }
import ./row { full }

// `inside` is how far the dot's center is inside the shape's edge, in dots.
pub inline fn cover_at(inside: F32) -> u8 {
  u8(((inside + 0.5) * 255.0 + 0.5).to_int_clamped(0, 255))
}

// A radius of more than half the shorter side rounds that side completely.
pub fn rounded_box(width: Length, height: Length, radius: Offset) -> List<u8> {
  claim result.size == width * height
  claim if radius == 0 {
    every amount in result { amount == 255 }
  }

  var cover = List.filled(width * height, full)
  reach = min(F32(radius), F32(min(width, height)) / 2.0)
  corner = min(radius, min(width, height).ceil_div(2))
  for y in 0..corner {
    for x in 0..corner {
      (across, down) = (reach - F32(x) - 0.5, reach - F32(y) - 0.5)
      amount = cover_at(reach - (across * across + down * down).sqrt())
      for row in [y, height - 1 - y] {
        cover[row * width + x] = amount
        cover[row * width + width - 1 - x] = amount
      }
    }
  }

  cover
}

expect rounded_box(3, 2, 0) == [255, 255, 255, 255, 255, 255]

// Cover is estimated from the distance to the edge, which can be out by 5% where that's diagonal.
test "a square with a large radius is a disk" {
  width = each(20, 21)
  radius = F64(width) / 2.0
  for at, amount in rounded_box(width, width, 99) {
    var samples_inside = 0
    for sample in 0..32 * 32 {
      x = F64(at % width) + (F64(sample % 32) + 0.5) / 32.0 - radius
      y = F64(at / width) + (F64(sample / 32) + 0.5) / 32.0 - radius
      samples_inside += Int(x * x + y * y < radius * radius)
    }

    expect (F64(amount) / 255.0 - F64(samples_inside) / 1024.0).abs() < 0.06
  }
}
