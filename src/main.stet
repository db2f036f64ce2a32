// farecards LAYOUT RIDERS --out FOLDER [--pictures FOLDER] [--margin DOTS]
//
// A run reads its input, reserves the output folder, saves each card, and writes the report last.
// This module, with its parts in run/, is the only one that touches files.
part run/input, run/folder, run/batch

import cli
import cores
import csv
import io
import system
import ./blanks
import ./design { Design }
import ./geometry { Side }
import ./layout
import ./options { Options }
import ./output
import ./passes { Passes, Plane }
import ./problem { Problem }
import ./report { Usage }
import ./ribbon { Panels }
import ./riders { Rider, parse_riders }
import ./rules
import ./sides { Card }

const some_riders_refused: u8 = 1
const bad_input: u8 = 2
const output_incomplete: u8 = 3

fn main() -> u8 {
  options = cli.read<Options>("farecards") catch e { return cli.report(e) }
  batch = read_batch(options) catch e {
    return match e {
      Problem(problem) => stop(bad_input, problem.message)
      io.Error(error) => stop(bad_input, error.unquoted())
    }
  }

  (out, _lock) = reserve_folder(options.out.path()) catch e { return stop(bad_input, e.unquoted()) }
  is_whole = make_cards(batch, out) catch e {
    return stop(output_incomplete, "the output is incomplete: {e.unquoted()}")
  }

  if is_whole { 0 } else { some_riders_refused }
}

fn complain(message: Str) { Log.line("farecards: {system.unquoted_line(message)}") }

fn stop(exit_code: u8, message: Str) -> u8 {
  io.report(exit_code, "farecards: {system.unquoted_line(message)}")
}

// The rest are claims about a whole run.

// Every card that's saved follows the layout that was read, and the operator's short panel and
// margin.
claim before save_card(card, _, _) {
  any cli.read<Options>(_, _, _, _, _) returned options {
    any layout.parse(_, _) returned parsed {
      rules.is_card_for(
        card,
        parsed,
        options.short_panel else (parsed.width + 1) / 2,
        options.margin,
      )
    }
  }
}

// The batch has the riders that were read, and the layout that was read with their columns.
claim before make_cards(batch, _) {
  any parse_riders(_) returned sheet {
    batch.riders == sheet.1 and any layout.parse(_, columns) returned parsed {
      columns == sheet.0 and batch.design.layout == parsed
    }
  }
}

// Its margin is the one that the operator asked for.
claim before make_cards(batch, _) {
  any cli.read<Options>(_, _, _, _, _) returned options { batch.design.margin == options.margin }
}

// Files are only saved in the very folder that was reserved, and nothing else is written.
claim before io.Folder.save_new(out, _, _, _, _) {
  any reserve_folder(_) returned reserved { identical(reserved.0, out) }
}

claim before make_cards(_, out) {
  not make_cards called and any reserve_folder(_) returned reserved { identical(reserved.0, out) }
}

claim never uses files except [files.read, reserve_folder, save_card, save_report]
claim never uses save_card except [make_cards]
claim never uses save_report except [make_cards]
