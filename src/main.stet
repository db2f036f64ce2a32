// farecards LAYOUT RIDERS --out FOLDER [--pictures FOLDER] [--margin DOTS]
//
// This is the only module that touches files.
import cli
import cores
import csv
import io
import system
import ./blanks
import ./design { Design }
import ./geometry { Side }
import ./layout
import ./options { Options }
import ./output
import ./passes { Passes, Plane }
import ./problem { Problem }
import ./report { Usage }
import ./ribbon { Panels }
import ./riders { Rider, parse_riders }
import ./rules
import ./sides { Card }

const some_riders_refused: u8 = 1
const bad_input: u8 = 2
const output_incomplete: u8 = 3

data Batch { design: Design, riders: List<Rider>, pictures: Path? }
type Outcome = made(List<Usage>) | refused(Text)

// Every card that's saved follows the layout that was read, and the operator's short panel and
// margin.
claim before save_card(card, _, _) {
  any cli.read<Options>(_, _, _, _, _) returned options {
    any layout.parse(_, _) returned parsed {
      rules.is_card_for(
        card,
        parsed,
        options.short_panel else (parsed.width + 1) / 2,
        options.margin,
      )
    }
  }
}

// The batch has the riders that were read, and the layout that was read with their columns.
claim before make_cards(batch, _) {
  any parse_riders(_) returned sheet {
    batch.riders == sheet.1 and any layout.parse(_, columns) returned parsed {
      columns == sheet.0 and batch.design.layout == parsed
    }
  }
}

// Its margin is the one that the operator asked for.
claim before make_cards(batch, _) {
  any cli.read<Options>(_, _, _, _, _) returned options { batch.design.margin == options.margin }
}

// Files are only saved in the very folder that was reserved, and nothing else is written.
claim before io.Folder.save_new(out, _, _, _, _) {
  any reserve_folder(_) returned reserved { identical(reserved.0, out) }
}

claim before make_cards(_, out) {
  not make_cards called and any reserve_folder(_) returned reserved { identical(reserved.0, out) }
}

claim never uses files except [files.read, reserve_folder, save_card, save_report]
claim never uses save_card except [make_cards]
claim never uses save_report except [make_cards]

// A name can come from a rider's record, so it mustn't lead out of the folder.
fn load_picture(pictures: Path?, name: Str) -> List<u8> {
  folder = pictures else fail Problem { message: "a picture needs --pictures FOLDER" }
  if name.is_empty() { fail Problem { message: "the picture's name is empty" } }
  path = folder.inside(name)
    else fail Problem { message: "the picture '{name}' isn't inside the pictures folder" }
  io.read(path) catch e { fail Problem { message: e.unquoted() } }
}

fn read_batch(options: Options) -> Batch {
  layout_text = io.read_text(options.layout.path())
  (columns, riders) = parse_riders(io.read_text(options.riders.path())) catch csv.ParseError(e) {
    fail Problem { message: "riders line {e.line}: {e.kind.message()}" }
  }

  pictures = options.pictures?.path()
  parsed = layout.parse(layout_text, columns)
  for warning in parsed.warnings() { complain("warning: {warning}") }
  plan = Design.new(
    parsed,
    options.short_panel,
    options.margin,
    file => load_picture(pictures, file),
    riders.map(rider => rider.cells[..]),
  )
  Batch { design: plan, riders, pictures }
}

// Insisting on an empty folder means that nothing is overwritten, and that no card from an earlier
// batch can be taken for one of this batch's. The lock keeps out a run that starts at the same
// time. The folder is held open, since its path may come to lead somewhere else during the run.
fn reserve_folder(path: Path) -> (io.Folder, io.Lock) {
  claim before io.Folder.list_names(_, _) { io.Folder.lock returned _ }
  claim if succeeds {
    any io.Folder.list_names(folder, below) returned names {
      identical(folder, result.0) and below == "" and names.is_empty()
    }
  }

  claim never uses files except [files.read, io.Folder.open_or_create, io.Folder.lock]

  out = io.Folder.open_or_create(path)
  lock = out.lock()
  if not out.list_names().is_empty() { fail io.error(path, :not_empty) }
  (out, lock)
}

// These paths start at the output folder.
fn side_folder(number: Int, side: Side) -> Text {
  if side is :front { report.card_name(number) } else { "{report.card_name(number)}/back" }
}

const report_file = "ribbon.csv"
const draft_file = "ribbon.draft"

type SideFile = plane(Plane) | preview

// Returns the files that a side with these panels has, which are saved and later looked for.
fn side_files(panels: Panels) -> List<SideFile> {
  claim result.size <= 6 and result.has(:preview)
  claim every plane: Plane { result.has(:plane(plane)) == plane.is_taken(panels) }

  Plane.all.filter(plane => plane.is_taken(panels)).map(plane => SideFile.plane(plane)) + [:preview]
}

fn SideFile.path(self, folder: Str) -> Text {
  match self {
    :plane(plane) => "{folder}/{plane.name}.png"
    :preview => "{folder}/preview.png"
  }
}

fn SideFile.contents(self, passes: Passes) -> List<u8> {
  match self {
    :plane(plane) => output.plane_png(passes, plane)
    :preview => output.preview_png(passes)
  }
}

fn save_side(passes: Passes, out: io.Folder, folder: Str) {
  claim if succeeds {
    every plane: Plane {
      not passes.takes(plane) or any io.Folder.save_new(_, path, contents, _, _) returned _ {
        path == SideFile.plane(plane).path(folder) and contents == output.plane_png(passes, plane)
      }
    }
  }

  // No plane is saved that the side takes no panel for.
  claim before io.Folder.save_new(_, path, _, _, _) {
    path == SideFile.preview.path(folder) or any plane: Plane {
      passes.takes(plane) and path == SideFile.plane(plane).path(folder)
    }
  }

  claim io.Folder.save_new.calls.size <= 6
  claim never uses files except [io.Folder.make_folders, io.Folder.save_new]

  out.make_folders(folder, durable: false)
  for file in side_files(passes.panels) {
    out.save_new(file.path(folder), file.contents(passes), durable: false)
  }
}

fn save_card(card: Card, out: io.Folder, number: Int) {
  claim if succeeds {
    save_side(card.front, _, side_folder(number, :front)) returned _
      and if card.back is some(back) { save_side(back, _, side_folder(number, :back)) returned _ }
  }

  claim save_side.calls.size <= if card.back is none { 1 } else { 2 }
  claim never uses files except [save_side]

  save_side(card.front, out, side_folder(number, :front))
  if card.back is some(back) { save_side(back, out, side_folder(number, :back)) }
}

fn make_card(batch: Batch, rider: Rider, out: io.Folder) -> Outcome {
  claim before save_card(card, _, number) {
    rules.shows_the_rider(card, batch.design.layout, batch.design.margin, rider.cells)
      and number == rider.number
  }

  claim before save_card(_, _, _) { rules.is_somebody(batch.design.layout, rider.cells) }

  // A card that's saved is counted as it is, and a refused rider leaves nothing in the folder.
  claim if succeeds {
    match result {
      :made(usages) => save_card.calls.size == 1 and any save_card(card, _, _) returned _ {
        report.are_usages_of(usages, rider.number, card)
      }
      :refused(_) => save_card never called
    }
  }

  name = report.card_name(rider.number)
  card = {
    blanks.check(batch.design.layout, rider.cells)
    batch.design.card_for(rider.cells, file => load_picture(batch.pictures, file))
  } catch problem {
    return :refused("card {name} (riders line {rider.line}) wasn't made: {problem.message}")
  }

  save_card(card, out, rider.number)
  :made(report.usages_of(rider.number, card))
}

fn make_each_card(batch: Batch, out: io.Folder) -> List<Outcome> {
  claim never uses save_card except [make_card]
  claim if succeeds {
    result.size == batch.riders.size and make_card.calls.size == result.size
  }

  claim if succeeds {
    every at, rider in batch.riders {
      any make_card(from, asked, into) returned outcome {
        identical(from, batch) and asked == rider and identical(into, out) and outcome == result[at]
      }
    }
  }

  cores.map(batch.riders, rider => make_card(batch, rider, out))
}

spec fn usages_in(outcome: Outcome) -> [Usage] {
  if outcome is :made(usages) { usages } else { [] }
}

// Fails if a file has been removed since it was saved.
fn find_file(out: io.Folder, path: Str) {
  claim if succeeds { io.Folder.exists(_, path) returned true }

  if not out.exists(path) { fail out.error(path, :missing) }
}

fn find_side(usage: Usage, out: io.Folder) {
  spec folder_of_side = side_folder(usage.number, usage.side)
  claim if succeeds {
    find_file(_, SideFile.preview.path(folder_of_side)) returned _ and every plane: Plane {
      not plane.is_taken(usage.panels)
        or find_file(_, SideFile.plane(plane).path(folder_of_side)) returned _
    }
  }

  folder = side_folder(usage.number, usage.side)
  for file in side_files(usage.panels) { find_file(out, file.path(folder)) }
}

// The report comes last, so a folder that has one is complete, even after a power cut. It waits as
// a draft while the cards are looked for, so that emptying the folder after that takes it away too.
fn save_report(usages: [Usage], has_back: Bool, out: io.Folder) {
  claim before io.Folder.save_new(_, path, contents, _, _) {
    path == draft_file
      and contents == report.ribbon_csv(usages, has_back).bytes
      and io.Folder.sync_tree never called
      and find_side never called
  }

  claim before io.Folder.rename_new(folder, from, to, _, _) {
    identical(folder, out)
      and from == draft_file
      and to == report_file
      and io.Folder.save_new returned _
      and (any io.Folder.sync_tree(synced, below) returned _ {
        identical(synced, out) and below == ""
      })
      and every usage in usages { find_side(usage, _) returned _ }
  }

  claim before io.Folder.exists(folder, _) { identical(folder, out) }
  claim before io.Folder.remove(folder, path, _) { identical(folder, out) and path == draft_file }
  claim if succeeds { io.Folder.rename_new returned _ }
  claim never uses files except [
    files.read,
    io.Folder.save_new,
    io.Folder.sync_tree,
    io.Folder.rename_new,
    io.Folder.remove,
  ]

  out.save_new(draft_file, report.ribbon_csv(usages, has_back), durable: false)
  {
    out.sync_tree()
    for usage in usages { find_side(usage, out) }
    out.rename_new(draft_file, report_file)
  } catch e {
    out.remove(draft_file)
    fail e
  }
}

// Returns whether every rider got a card.
fn make_cards(batch: Batch, out: io.Folder) -> Bool {
  claim before save_card(card, _, _) {
    rules.is_card_for(card, batch.design.layout, batch.design.short_length, batch.design.margin)
      and save_report never called
  }

  // The report has a row for each side that was saved, in order, and the summary adds up the same.
  claim before save_report(usages, has_back, folder) {
    identical(folder, out)
      and has_back == batch.design.layout.has_back()
      and any make_each_card(asked, into) returned made {
        identical(asked, batch)
          and identical(into, out)
          and usages == made.flat_map(outcome => usages_in(outcome))
      }
  }

  claim before io.write_stdout(text) {
    any save_report(usages, has_back, _) returned _ {
      text == report.summary(usages, batch.design.layout.width, has_back).bytes
    }
  }

  claim if succeeds { save_report returned _ and io.write_stdout returned _ }
  claim make_each_card.calls.size <= 1
  claim never uses save_card except [make_each_card]

  var usages = List<Usage>()
  outcomes = make_each_card(batch, out)
  for at, outcome in outcomes {
    invariant usages == outcomes[..at].flat_map(each => usages_in(each))

    match outcome {
      :made(printed) => usages.extend(printed)
      :refused(reason) => complain(reason)
    }
  }

  save_report(usages, batch.design.layout.has_back(), out)
  io.write_stdout(report.summary(usages, batch.design.layout.width, batch.design.layout.has_back()))
  outcomes.all(outcome => outcome is :made(_))
}

fn complain(message: Str) { Log.line("farecards: {system.unquoted_line(message)}") }

fn stop(exit_code: u8, message: Str) -> u8 {
  io.report(exit_code, "farecards: {system.unquoted_line(message)}")
}

fn main() -> u8 {
  options = cli.read<Options>("farecards") catch e { return cli.report(e) }
  batch = read_batch(options) catch e {
    return match e {
      Problem(problem) => stop(bad_input, problem.message)
      io.Error(error) => stop(bad_input, error.unquoted())
    }
  }

  (out, _lock) = reserve_folder(options.out.path()) catch e { return stop(bad_input, e.unquoted()) }
  is_whole = make_cards(batch, out) catch e {
    return stop(output_incomplete, "the output is incomplete: {e.unquoted()}")
  }

  if is_whole { 0 } else { some_riders_refused }
}
