// lineup FILE
//
// Plans what each telescope shows at a star party, and prints the volunteers' cards.
import cli
import file_details
import io
import ./editor
import ./plan_file { PlanFile }
import ./printing

// Plans a star party, which is kept in FILE.
data Options {
  file: cli.File,
  cards: Bool,   // print each volunteer's card, and exit
  pocket: Bool,  // print a short card for each telescope, 40 columns wide, and exit
}

Options is cli.Cli { file as "FILE" }

// Nothing writes or removes a file but the two functions whose claims say when they may.
claim never uses files except [
  files.read,
  PlanFile.save,
  PlanFile.remove,
  file_details.make_folder,
  io.sync_parent,
]

fn main() -> u8 {
  options = cli.read<Options>("lineup") catch e { return cli.report(e) }
  path = options.file.path()
  if options.cards or options.pocket {
    printing.print_cards(path, options.pocket)
  } else {
    editor.edit_plan(path)
  }
}
