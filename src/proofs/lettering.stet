// Bounds the rounding in `place`, one axis at a time. `room` is a side of the box, and `least` and
// `most` are the line's bounds along it. No line that's wider than 4096 / 0.8 units is accepted.
part of lettering

proof fn quotient_bounds(room: F32, extent: F32, scale: F32) {
  require 1.0 <= room <= 4096.0, extent >= 1.0, 0.8 <= scale <= room / extent
  claim extent <= 5130.0 and scale <= 4097.0
  claim extent * scale <= room + 0.001
}

proof fn fits_across(least: F32, most: F32, x: F32, scale: F32, room: F32, indent: F32) {
  require -5200.0 <= least <= 0.0 <= most <= 5200.0, least <= x <= most
  require 0.8 <= scale <= 4097.0, 1.0 <= room <= 4096.0
  require ((most + pen_radius) - (least - pen_radius)) * scale <= room + 0.001
  require -0.002 <= indent <= room - ((most + pen_radius) - (least - pen_radius)) * scale + 0.002
  claim indent - (least - pen_radius) * scale + x * scale - pen_radius * scale >= -0.05
  claim indent - (least - pen_radius) * scale + x * scale + pen_radius * scale <= room + 0.05

  prove -4100.0 <= (least - pen_radius) * scale <= 0.0
  prove 0.0 <= (most + pen_radius) * scale <= 4100.0
  prove -4100.0 <= least * scale <= x * scale <= most * scale <= 4100.0
  prove ((least - pen_radius) * scale - (least * scale - pen_radius * scale)).abs() <= 0.005
  prove ((most + pen_radius) * scale - (most * scale + pen_radius * scale)).abs() <= 0.005
  prove (
    ((most + pen_radius) - (least - pen_radius)) * scale
      - ((most + pen_radius) * scale - (least - pen_radius) * scale)
  ).abs() <= 0.005
}

proof fn fits_down(least: F32, most: F32, y: F32, scale: F32, room: F32) {
  require -5200.0 <= least <= 0.0 <= most <= 5200.0, least <= y <= most
  require 0.8 <= scale <= 4097.0, 1.0 <= room <= 4096.0
  require ((most + pen_radius) - (least - pen_radius)) * scale <= room + 0.001
  claim (room + ((most + pen_radius) + (least - pen_radius)) * scale) / 2.0
      - y * scale
      - pen_radius * scale
    >= -0.05
  claim (room + ((most + pen_radius) + (least - pen_radius)) * scale) / 2.0
      - y * scale
      + pen_radius * scale
    <= room + 0.05

  prove -4100.0 <= (least - pen_radius) * scale <= 0.0
  prove 0.0 <= (most + pen_radius) * scale <= 4100.0
  prove -4100.0 <= least * scale <= y * scale <= most * scale <= 4100.0
}
