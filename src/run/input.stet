// Reads the layout, the riders and the pictures. Nothing here writes a file.
part of main

data Batch { design: Design, riders: List<Rider>, pictures: Path? }

fn read_batch(options: Options) -> Batch {
  layout_text = io.read_text(options.layout.path())
  (columns, riders) = parse_riders(io.read_text(options.riders.path())) catch csv.ParseError(e) {
    fail Problem { message: "riders line {e.line}: {e.kind.message()}" }
  }

  pictures = options.pictures?.path()
  parsed = layout.parse(layout_text, columns)
  for warning in parsed.warnings() { complain("warning: {warning}") }
  plan = Design.new(
    parsed,
    options.short_panel,
    options.margin,
    file => load_picture(pictures, file),
    riders.map(rider => rider.cells[..]),
  )
  Batch { design: plan, riders, pictures }
}

// A name can come from a rider's record, so it mustn't lead out of the folder.
fn load_picture(pictures: Path?, name: Str) -> List<u8> {
  folder = pictures else fail Problem { message: "a picture needs --pictures FOLDER" }
  if name.is_empty() { fail Problem { message: "the picture's name is empty" } }
  path = folder.inside(name)
    else fail Problem { message: "the picture '{name}' isn't inside the pictures folder" }
  io.read(path) catch e { fail Problem { message: e.unquoted() } }
}
