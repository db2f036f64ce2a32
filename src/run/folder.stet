// Reserves the output folder, and saves the cards and the report in it.
part of main

const report_file = "ribbon.csv"
const draft_file = "ribbon.draft"

// Insisting on an empty folder means that nothing is overwritten, and that no card from an earlier
// batch can be taken for one of this batch's. The lock keeps out a run that starts at the same
// time. The folder is held open, since its path may come to lead somewhere else during the run.
fn reserve_folder(path: Path) -> (io.Folder, io.Lock) {
  claim before io.Folder.list_names(_, _) { io.Folder.lock returned _ }
  claim if succeeds {
    any io.Folder.list_names(folder, below) returned names {
      identical(folder, result.0) and below == "" and names.is_empty()
    }
  }

  claim never uses files except [files.read, io.Folder.open_or_create, io.Folder.lock]

  out = io.Folder.open_or_create(path)
  lock = out.lock()
  if not out.list_names().is_empty() { fail io.error(path, :not_empty) }
  (out, lock)
}

fn save_card(card: Card, out: io.Folder, number: Int) {
  claim if succeeds {
    save_side(card.front, _, side_folder(number, :front)) returned _
      and if card.back is some(back) { save_side(back, _, side_folder(number, :back)) returned _ }
  }

  claim save_side.calls.size <= if card.back is none { 1 } else { 2 }
  claim never uses files except [save_side]

  save_side(card.front, out, side_folder(number, :front))
  if card.back is some(back) { save_side(back, out, side_folder(number, :back)) }
}

fn save_side(passes: Passes, out: io.Folder, folder: Str) {
  claim if succeeds {
    every plane: Plane {
      not passes.takes(plane) or any io.Folder.save_new(_, path, contents, _, _) returned _ {
        path == SideFile.plane(plane).path(folder) and contents == output.plane_png(passes, plane)
      }
    }
  }

  // No plane is saved that the side takes no panel for.
  claim before io.Folder.save_new(_, path, _, _, _) {
    path == SideFile.preview.path(folder) or any plane: Plane {
      passes.takes(plane) and path == SideFile.plane(plane).path(folder)
    }
  }

  claim io.Folder.save_new.calls.size <= 6
  claim never uses files except [io.Folder.make_folders, io.Folder.save_new]

  out.make_folders(folder, durable: false)
  for file in side_files(passes.panels) {
    out.save_new(file.path(folder), file.contents(passes), durable: false)
  }
}

// The report comes last, so a folder that has one is complete, even after a power cut. It waits as
// a draft while the cards are looked for, so that emptying the folder after that takes it away too.
fn save_report(usages: [Usage], has_back: Bool, out: io.Folder) {
  claim before io.Folder.save_new(_, path, contents, _, _) {
    path == draft_file
      and contents == report.ribbon_csv(usages, has_back).bytes
      and io.Folder.sync_tree never called
      and find_side never called
  }

  claim before io.Folder.rename_new(folder, from, to, _, _) {
    identical(folder, out)
      and from == draft_file
      and to == report_file
      and io.Folder.save_new returned _
      and (any io.Folder.sync_tree(synced, below) returned _ {
        identical(synced, out) and below == ""
      })
      and every usage in usages { find_side(usage, _) returned _ }
  }

  claim before io.Folder.exists(folder, _) { identical(folder, out) }
  claim before io.Folder.remove(folder, path, _) { identical(folder, out) and path == draft_file }
  claim if succeeds { io.Folder.rename_new returned _ }
  claim never uses files except [
    files.read,
    io.Folder.save_new,
    io.Folder.sync_tree,
    io.Folder.rename_new,
    io.Folder.remove,
  ]

  out.save_new(draft_file, report.ribbon_csv(usages, has_back), durable: false)
  {
    out.sync_tree()
    for usage in usages { find_side(usage, out) }
    out.rename_new(draft_file, report_file)
  } catch e {
    out.remove(draft_file)
    fail e
  }
}

fn find_side(usage: Usage, out: io.Folder) {
  spec folder_of_side = side_folder(usage.number, usage.side)
  claim if succeeds {
    find_file(_, SideFile.preview.path(folder_of_side)) returned _ and every plane: Plane {
      not plane.is_taken(usage.panels)
        or find_file(_, SideFile.plane(plane).path(folder_of_side)) returned _
    }
  }

  folder = side_folder(usage.number, usage.side)
  for file in side_files(usage.panels) { find_file(out, file.path(folder)) }
}

// Fails if a file has been removed since it was saved.
fn find_file(out: io.Folder, path: Str) {
  claim if succeeds { io.Folder.exists(_, path) returned true }

  if not out.exists(path) { fail out.error(path, :missing) }
}

// This path starts at the output folder.
fn side_folder(number: Int, side: Side) -> Text {
  if side is :front { report.card_name(number) } else { "{report.card_name(number)}/back" }
}

type SideFile = plane(Plane) | preview

// Returns the files that a side with these panels has, which are saved and later looked for.
fn side_files(panels: Panels) -> List<SideFile> {
  claim result.size <= 6 and result.has(:preview)
  claim every plane: Plane { result.has(:plane(plane)) == plane.is_taken(panels) }

  Plane.all.filter(plane => plane.is_taken(panels)).map(plane => SideFile.plane(plane)) + [:preview]
}

fn SideFile.path(self, folder: Str) -> Text {
  match self {
    :plane(plane) => "{folder}/{plane.name}.png"
    :preview => "{folder}/preview.png"
  }
}

fn SideFile.contents(self, passes: Passes) -> List<u8> {
  match self {
    :plane(plane) => output.plane_png(passes, plane)
    :preview => output.preview_png(passes)
  }
}
