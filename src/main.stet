// farecards LAYOUT RIDERS --out FOLDER [--pictures FOLDER] [--margin DOTS]
//
// This is the only module that touches files.
import cli
import cores
import csv
import io
import system
import ./blanks
import ./design { Design }
import ./geometry { Length, Offset }
import ./layout
import ./output
import ./passes { Passes, Plane }
import ./problem { Problem }
import ./report { Usage }
import ./rules
import ./sides { Card }

// Splits fare cards into color, black and clear-coat passes, on the least ribbon that will do.
data Options {
  layout: cli.File,      // what to draw on each card
  riders: cli.File,      // a CSV file with a header, and a row for each card
  out: cli.File,         // a new or empty folder for the planes, previews and ribbon.csv
  pictures: cli.File?,   // the folder that has the PNG files that the layout names
  short_panel: Length?,  // the length of a short color panel (default: half the card)
  margin: Offset = 0,    // the width of a white margin along each edge of the card
}

Options is cli.Cli {
  layout as "LAYOUT",
  riders as "RIDERS",
  out as "-o --out FOLDER",
  pictures as "-p --pictures FOLDER",
  short_panel as "--short-panel DOTS",
  margin as "--margin DOTS"
}

const some_riders_refused: u8 = 1
const bad_input: u8 = 2
const output_incomplete: u8 = 3

data Rider { card: Int, line: Int, cells: List<Text> }
data Batch { design: Design, riders: List<Rider>, pictures: Path? }
type Outcome = made(List<Usage>) | refused(Text)

// Every card that's saved follows the layout that was read, and the operator's short panel and
// margin.
claim before save_card(card, _) {
  any cli.read<Options>(_, _, _, _, _) returned options {
    any layout.parse(_, _) returned parsed {
      rules.is_card_for(
        card,
        parsed,
        options.short_panel else (parsed.width + 1) / 2,
        options.margin,
      )
    }
  }
}

// The batch has the riders that were read, and the layout that was read with their columns.
claim before make_cards(batch, _) {
  any parse_riders(_) returned sheet {
    batch.riders == sheet.1 and any layout.parse(_, columns) returned parsed {
      columns == sheet.0 and batch.design.layout == parsed
    }
  }
}

// Its margin is the one that the operator asked for.
claim before make_cards(batch, _) {
  any cli.read<Options>(_, _, _, _, _) returned options { batch.design.margin == options.margin }
}

// Nothing is saved until the folder has been reserved, and nothing else is written.
claim before io.save(_, _, _) { reserve_folder returned _ }
claim before make_cards(_, out) { reserve_folder(out) returned _ and not make_cards called }
claim never uses files except [files.read, reserve_folder, save_card, save_report]
claim never uses save_card except [make_cards]
claim never uses save_report except [make_cards]

// Returns the names of the columns, and the riders.
fn parse_riders(text: Str) -> (List<Text>, List<Rider>) {
  claim if succeeds {
    every at, rider in result.1 { rider.card == at + 1 }
  }

  // Each rider has the cells of the next row, whole and unchanged.
  claim if succeeds {
    rows = csv.table_of(csv.without_bom(text, true), ',')
    result.0.map(name => name.bytes) == (rows.first() else [])
      and result.1.size == max(rows.size - 1, 0)
      and every at, rider in result.1 { rider.cells.map(cell => cell.bytes) == rows[at + 1] }
  }

  var reader = csv.named_reader(text, ','), riders = List<Rider>()
  while reader.next() {
    riders.push(Rider { card: riders.size + 1, line: reader.line, cells: reader.row })
  }

  (reader.names, riders)
}

// A name can come from a rider's record, so it mustn't lead out of the folder.
fn load_picture(pictures: Path?, name: Str) -> List<u8> {
  folder = pictures else fail Problem { message: "a picture needs --pictures FOLDER" }
  if name.is_empty() { fail Problem { message: "the picture's name is empty" } }
  path = folder.inside(name)
    else fail Problem { message: "the picture '{name}' isn't inside the pictures folder" }
  io.read(path) catch e { fail Problem { message: e.unquoted() } }
}

fn read_batch(options: Options) -> Batch {
  layout_text = io.read_text(options.layout.path())
  (columns, riders) = parse_riders(io.read_text(options.riders.path())) catch csv.ParseError(e) {
    fail Problem { message: "riders line {e.line}: {e.kind.message()}" }
  }

  pictures = options.pictures?.path()
  parsed = layout.parse(layout_text, columns)
  for warning in parsed.warnings() { complain("warning: {warning}") }
  plan =
    Design.new(parsed, options.short_panel, file => load_picture(pictures, file), options.margin)
  Batch { design: plan, riders, pictures }
}

// Insisting on an empty folder means that nothing is overwritten, and that no card from an earlier
// batch can be taken for one of this batch's. The lock keeps out a run that starts at the same
// time.
fn reserve_folder(out: Path) -> io.Lock {
  claim before io.list_names(_) { io.lock returned _ }
  claim if succeeds {
    any io.list_names(folder) returned names { folder == out and names.is_empty() }
  }

  claim never uses files except [files.read, io.make_folders, io.lock]

  io.make_folders(out)
  lock = io.lock("{out}/")
  if not io.list_names(out).is_empty() { fail io.error(out, :not_empty) }
  lock
}

fn card_folder(out: Path, card: Int) -> Path { "{out}/{report.card_name(card)}" }
fn back_folder(folder: Path) -> Path { "{folder}/back" }
fn preview_file(folder: Path) -> Path { "{folder}/preview.png" }
fn plane_file(folder: Path, plane: Plane) -> Path { "{folder}/{plane.name}.png" }
fn report_file(out: Path) -> Path { "{out}/ribbon.csv" }

fn save_side(side: Passes, folder: Path) {
  claim if succeeds {
    every plane: Plane {
      not side.takes(plane) or any io.save(path, contents, _) returned _ {
        path == plane_file(folder, plane) and contents == output.plane_png(side, plane)
      }
    }
  }

  // No plane is saved that the side takes no panel for.
  claim before io.save(path, _, _) {
    path == preview_file(folder)
      or any plane: Plane { side.takes(plane) and path == plane_file(folder, plane) }
  }

  claim io.save.calls.size <= 6
  claim never uses files except [io.make_folders, io.save]

  io.make_folders(folder, durable: false)
  for plane in Plane.all {
    if side.takes(plane) {
      io.save(plane_file(folder, plane), output.plane_png(side, plane), durable: false)
    }
  }

  io.save(preview_file(folder), output.preview_png(side), durable: false)
}

fn save_card(card: Card, folder: Path) {
  claim if succeeds {
    save_side(card.front, folder) returned _
      and if card.back is some(back) { save_side(back, back_folder(folder)) returned _ }
  }

  claim save_side.calls.size <= if card.back is none { 1 } else { 2 }
  claim never uses files except [save_side]

  save_side(card.front, folder)
  if card.back is some(back) { save_side(back, back_folder(folder)) }
}

fn make_card(batch: Batch, rider: Rider, out: Path) -> Outcome {
  claim before save_card(card, folder) {
    rules.shows_the_rider(card, batch.design.layout, batch.design.margin, rider.cells)
      and folder == card_folder(out, rider.card)
  }

  claim before save_card(_, _) { rules.is_somebody(batch.design.layout, rider.cells) }

  // A card that's saved is counted as it is, and a refused rider leaves nothing in the folder.
  claim if succeeds {
    match result {
      :made(usages) => save_card.calls.size == 1
        and any save_card(card, _) returned _ { report.are_usages_of(usages, rider.card, card) }
      :refused(_) => save_card never called
    }
  }

  name = report.card_name(rider.card)
  card = {
    blanks.check(batch.design.layout, rider.cells)
    batch.design.card_for(rider.cells, file => load_picture(batch.pictures, file))
  } catch problem {
    return :refused("card {name} (riders line {rider.line}) wasn't made: {problem.message}")
  }

  save_card(card, card_folder(out, rider.card))
  :made(report.usages_of(rider.card, card))
}

fn make_each_card(batch: Batch, out: Path) -> List<Outcome> {
  claim never uses save_card except [make_card]
  claim if succeeds {
    result.size == batch.riders.size and make_card.calls.size == result.size
  }

  claim if succeeds {
    every at, rider in batch.riders {
      any make_card(from, asked, into) returned outcome {
        identical(from, batch) and asked == rider and into == out and outcome == result[at]
      }
    }
  }

  cores.map(batch.riders, rider => make_card(batch, rider, out))
}

spec fn usages_in(outcome: Outcome) -> [Usage] {
  if outcome is :made(usages) { usages } else { [] }
}

// The report comes last, so a folder that has one is complete, even after a power cut.
fn save_report(usages: [Usage], has_back: Bool, out: Path) {
  claim before io.save(path, contents, _) {
    io.sync_tree(out) returned _
      and path == report_file(out)
      and contents == report.ribbon_csv(usages, has_back).bytes
  }

  claim if succeeds { io.save returned _ }
  claim never uses files except [io.sync_tree, io.save]

  io.sync_tree(out)
  io.save(report_file(out), report.ribbon_csv(usages, has_back))
}

// Returns whether every rider got a card.
fn make_cards(batch: Batch, out: Path) -> Bool {
  claim before save_card(card, _) {
    rules.is_card_for(card, batch.design.layout, batch.design.short_length, batch.design.margin)
      and save_report never called
  }

  // The report has a row for each side that was saved, in order, and the summary adds up the same.
  claim before save_report(usages, has_back, folder) {
    folder == out
      and has_back == batch.design.layout.has_back()
      and any make_each_card(asked, into) returned made {
        identical(asked, batch)
          and into == out
          and usages == made.flat_map(outcome => usages_in(outcome))
      }
  }

  claim before io.write_stdout(text) {
    any save_report(usages, has_back, _) returned _ {
      text == report.summary(usages, batch.design.layout.width, has_back).bytes
    }
  }

  claim if succeeds { save_report returned _ and io.write_stdout returned _ }
  claim make_each_card.calls.size <= 1
  claim never uses save_card except [make_each_card]

  var usages = List<Usage>()
  outcomes = make_each_card(batch, out)
  for at, outcome in outcomes {
    invariant usages == outcomes[..at].flat_map(each => usages_in(each))

    match outcome {
      :made(printed) => usages.extend(printed)
      :refused(reason) => complain(reason)
    }
  }

  save_report(usages, batch.design.layout.has_back(), out)
  io.write_stdout(report.summary(usages, batch.design.layout.width, batch.design.layout.has_back()))
  outcomes.all(outcome => outcome is :made(_))
}

fn complain(message: Str) { Log.line("farecards: {system.unquoted_line(message)}") }

fn stop(exit_code: u8, message: Str) -> u8 {
  io.report(exit_code, "farecards: {system.unquoted_line(message)}")
}

fn main() -> u8 {
  options = cli.read<Options>("farecards") catch e { return cli.report(e) }
  batch = read_batch(options) catch e {
    return match e {
      Problem(problem) => stop(bad_input, problem.message)
      io.Error(error) => stop(bad_input, error.unquoted())
    }
  }

  out = options.out.path()
  _lock = reserve_folder(out) catch e { return stop(bad_input, e.unquoted()) }
  is_whole = make_cards(batch, out) catch e {
    return stop(output_incomplete, "the output is incomplete: {e.unquoted()}")
  }

  if is_whole { 0 } else { some_riders_refused }
}
