// The command, which reads the files, converts them and saves the records in a new folder.
import cli
import file_trees
import io
import printf
import system
import ./cells { BadInput }
import ./findings { Finding }
import ./output { Output }
import ./planting
import ./records
import ./report
import ./sheets { Row }
import ./walks { KnownWalks }

// Turns yearly orchard sheets, numbered in walking order, into permanent tree records.
data Options {
  map: cli.File,        // the planting map, with the columns plot, row, position, variety, planted
  out: cli.File,        // a new folder for the records
  walks: cli.File?,     // any walks that are known, with the columns plot, year, walk
  findings: cli.File?,  // any rows that were checked: plot, year, number, row, position, tree
  sheets: SheetFiles,   // with the columns plot, year, number, variety, girth_cm, pods, status
}

type SheetFiles = List<cli.File> where it.size > 0

Options is cli.Cli {
  map as "--map FILE",
  out as "--out FOLDER",
  walks as "--walks FILE",
  findings as "--findings FILE",
  sheets as "SHEET"
}

// A run changes the disk only by one save of a whole folder, which never replaces another.
claim never uses files except [
  io.read_text,
  file_trees.save_tree_with,
  file_trees.TreeWriter.add_file,
]

claim before file_trees.save_tree_with(_, options, _) {
  not options.replace_target and not file_trees.save_tree_with called
}

type NotSaved { reason: Text }

// `source` is every row that was read. No caller can save files that don't account for them.
fn save(out: cli.File, files: [(Text, Output)], source: ProofOnly<List<Row>>) {
  proved require report.accounts_for(files, source)

  options = system.TreeOptions {
    max_total_bytes: Size.largest(),
    mode: 0o666,
    allow_empty_target: true,
  }

  file_trees.save_tree_with(out.path(), options, (edit folder) => {
    for (name, file) in files { folder.add_file(name, fill: add => add(file.text)) }
  }) catch e {
    fail NotSaved { reason: "can't save the records in {out.text()}: {e}" }
  }
}

fn run(options: Options) {
  claim if succeeds { file_trees.save_tree_with returned _ }

  plots = planting.read_map(options.map.text(), io.read_text(options.map.path()))
  var rows = List<Row>()
  for file in options.sheets {
    rows.append(sheets.read_rows(file.text(), io.read_text(file.path())))
  }

  known: KnownWalks = if options.walks is some(file) {
    walks.read_known(file.text(), io.read_text(file.path()))
  } else {
    Map()
  }

  found: List<Finding>? = if options.findings is some(file) {
    findings.read(file.text(), io.read_text(file.path()), plots, edit rows)
  } else {
    none
  }

  converted = records.convert(plots, rows, known)
  save(options.out, report.files(converted, found), proof_only(rows))
  for line in report.summary(converted, rows, found) {
    Console.print(printf.replace_control_chars(line))
  }
}

fn report_error(exit_code: u8, message: Str) -> u8 {
  io.report(exit_code, "tree-histories: {system.unquoted_line(message)}")
}

fn main() -> u8 {
  options = cli.read<Options>("tree-histories", reject_repeats: true) catch e {
    return cli.report(e)
  }

  run(options) catch e {
    return match e {
      BadInput(mistake) => report_error(1, "{mistake}")
      io.Error(unread) => report_error(2, "{unread.unquoted()}")
      NotSaved(unsaved) => report_error(3, unsaved.reason)
    }
  }

  0
}
