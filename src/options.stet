// Declares the command line. The comments on Options and its fields are what --help prints.
import cli
import ./geometry { Length, Offset }

// Splits fare cards into color, black and clear-coat passes, on the least ribbon that will do.
pub data Options {
  layout: cli.File,      // what to draw on each card
  riders: cli.File,      // a CSV file with a header, and a row for each card
  out: cli.File,         // a new or empty folder for the planes, previews and ribbon.csv
  pictures: cli.File?,   // the folder that has the PNG files that the layout names
  short_panel: Length?,  // the length of a short color panel (default: half the card)
  margin: Offset = 0,    // the width of a white margin along each edge of the card
}

pub Options is cli.Cli {
  layout as "LAYOUT",
  riders as "RIDERS",
  out as "-o --out FOLDER",
  pictures as "-p --pictures FOLDER",
  short_panel as "--short-panel DOTS",
  margin as "--margin DOTS"
}
