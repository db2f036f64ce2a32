// The output folder: what a run leaves there, whatever fails and whoever else uses it.
import file_details
import io
import sim
import server/scenarios { check_concurrent, main_host, read_file, run_command, write_file }
import ../main { files_in, has_card, header, run_layout, sides_header, stopped, two_boxes }
import ../main { with_tool }

test "a folder that's in use is left alone" with scenarios {
  with_tool(() => {
    expect run_command("layout one -o out").exit_code == 0
    expect run_command("layout riders -o out") == stopped("out: the folder isn't empty")
    expect read_file("out/ribbon.csv") == header + "0001,short,0,15,105,8.9\n"
  })
}

test "a file that's already in the folder is kept, and gets no cards beside it" with scenarios {
  with_tool(() => {
    name = each("ribbon.csv", "0001/black.png", "0007/cyan.png", ".hidden", "notes.txt")
    write_file("out/{name}", "mine")
    expect run_command("layout one -o out") == stopped("out: the folder isn't empty")
    expect files_in("out").keys() == [name] and read_file("out/{name}") == "mine"
  })
}

test "two runs at once don't mix their cards" with scenarios {
  with_tool(() => check_concurrent("layout one -o out --short-panel 4", "layout riders -o out"))
}

const tinted_back = "card 4 1\nback\nbox 0 0 4 1 \{tint}\n"

// Runs a batch quietly, and then among faults and before a power cut. If the second run says that
// it finished, or leaves a report, then its folder has to be the same as the first's.
fn check_whatever_fails(layout_text: Str, riders: Str, exit_code: Int, ribbon: Str) {
  expect run_layout(layout_text, riders).exit_code == exit_code
  expect read_file("out/ribbon.csv") == ribbon
  quiet = files_in("out")

  var is_finished = false
  simulate(() => {
    is_finished = run_command("layout riders -o faulty").exit_code == exit_code
  })

  scenarios.power_loss()
  if is_finished or read_file("faulty/ribbon.csv") is not none {
    expect files_in("faulty") == quiet
  }
}

test "whatever fails, a folder that has a report has its cards" with scenarios {
  with_tool(() => {
    check_whatever_fails(two_boxes, "tint\nwhite\n", 0, header + "0001,short,0,15,105,8.9\n")
    expect has_card("0001")
  })
}

test "whatever fails, a folder that has a report has nothing of a refused rider" with scenarios {
  with_tool(() => {
    rows = "0001,short,0,15,105,8.9\n0003,full,0,30,150,12.7\n"
    check_whatever_fails(two_boxes, "tint\nblack\nteal\n#00ff00\n", 1, header + rows)
  })
}

test "whatever fails, a folder that has a report has both sides of its cards" with scenarios {
  with_tool(() => {
    rows = "0002,front,none,0,0,8,0.7\n0002,back,full,0,4,20,1.7\n"
    check_whatever_fails(tinted_back, "tint\nteal\n#00ff00\n", 1, sides_header + rows)
  })
}

// What someone may do to the folder `first` while a run is writing to it through the link `out`.
type Meddling = move | replace | repoint | remove | empty | refill

// Another batch may end up in `first` or in `second`. `first` may be moved to `moved`.
fn meddle(meddling: Meddling) {
  main_host()
    .run_function(
      () => {
        match meddling {
          :move | :replace => io.rename("first", "moved")
          :repoint => {
            io.remove("out")
            file_details.make_symlink("second", "out")
          }
          :remove => io.remove_tree("first")
          :empty | :refill => for name in io.list_names("first") { io.remove_tree("first/{name}") }
        }
      } catch e {
        panic("{e}")
      }
    )

  if meddling is :replace | :refill {
    for name, contents in files_in("second") { write_file("first/{name}", contents) }
  }
}

test "whenever its folder is taken away, a run finishes there or writes no report" with scenarios {
  set_time_limit(120s)
  with_tool(() => {
    write_file("layout", tinted_back)
    write_file("riders", "tint\nblack\n")
    write_file("others", "tint\n#00ff00\nwhite\n")
    expect run_command("layout riders -o quiet").exit_code == 0
    expect run_command("layout others -o second").exit_code == 0
    (quiet, other) = (files_in("quiet"), files_in("second"))
    main_host()
      .run_function(
        () => {
          io.make_folders("first")
          file_details.make_symlink("first", "out")
        } catch e {
          panic("{e}")
        }
      )

    (meddling, operation) = (each(Meddling.all), each(1..=300))
    (result, meddled) = sim.pause_at_file_operation(
      operation,
      1m,
      () => run_command("layout riders -o out"),
      _ => {
        had = files_in("first")
        meddle(meddling)
        had
      },
    )

    if operation == 300 { expect meddled is none }  // So no operation was left out.
    had = meddled else return

    // No batch that was finished is changed.
    expect files_in("second") == other
    if meddling is :replace { expect files_in("first") == other }
    if meddling is :refill {
      expect other.all((name, file) => files_in("first").get(name) == file)
    }

    // The run wasn't reported as done unless it was, and any report that it leaves is true.
    mine = files_in(if meddling is :move | :replace { "moved" } else { "first" })
    if result.exit_code == 0 {
      expect mine == quiet or had == quiet
    } else {
      expect result.exit_code == 3 or (result.exit_code == 2 and had.is_empty())
    }

    if mine.get("ribbon.csv") == quiet.get("ribbon.csv") {
      expect mine == quiet and result.exit_code == 0
    }
  })
}
