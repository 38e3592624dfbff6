import cli
import io
import ./census
import ./copies { Destination }
import ./corrections
import ./editorconfig
import ./exceptions
import ./regions
import ./report
import ./wording

// Finds where each encoding, line ending and indentation style prevails in a tree, and which files
// differ from their region or switch habit partway.
data Options {
  tree: cli.File,
  editorconfig: Bool,               // print the settings and exceptions as an .editorconfig
  all: Bool,                        // list every switch, hard link and name that was set aside
  min_files: regions.MinFiles = 3,  // how many exceptions a folder's own setting has to spare
  one_file_system: Bool,            // don't enter folders on other file systems
  convert: cli.File?,               // write corrected copies into the new folder OUT
  to_utf8: Bool,                    // make UTF-8 the target of --convert in every region
}
  where convert is none or not editorconfig, "--convert can't be used with --editorconfig",
    convert is not none or not to_utf8, "--to-utf8 needs --convert"

Options is cli.Cli {
  tree as "TREE",
  editorconfig as "-e --editorconfig",
  all as "-a --all",
  one_file_system as "-x --one-file-system",
  convert as "--convert OUT"
}

const incomplete: u8 = 1
const not_started: u8 = 2
const output_lost: u8 = 3

fn main() -> u8 {
  // Without --convert, it only reads.
  claim never uses files except [files.read, Destination.create, Destination.write_all]
  claim before Destination.create(_, _, _) {
    any cli.read<Options>(_, _, _, _, _) returned options { options.convert is not none }
  }

  claim before Destination.write_all(_, _, _) { Destination.create returned _ }

  // An .editorconfig that comes with exit code 0 is complete, and is all that's printed.
  claim if result == 0 {
    every editorconfig.write returned document {
      document.left_out.is_empty() and io.printed() == document.text.bytes
    }
  }

  // Exit code 0 means that everything was read.
  claim if result == 0 {
    every census.take_census returned taken { taken.unreadable.is_empty() }
  }

  // It also means that every copy was written, and every folder has its permissions.
  claim if result == 0 {
    every Destination.write_all returned conversion {
      conversion.refused.is_empty() and conversion.unfinished_folders.is_empty()
    }
  }

  options = cli.read<Options>("habits") catch e { return cli.report(e) }
  taken = census.take_census(options.tree.path(), options.one_file_system) catch e {
    return io.report(not_started, "habits: {e}")
  }

  divided = regions.divide(taken.files, options.min_files)
  found = exceptions.find(taken.files, divided)
  var problems =
    taken.unreadable.map(item => "couldn't read {wording.path(item.path)}: {item.reason}")
  output = if options.editorconfig {
    document = editorconfig.write(taken, divided, found, options.all)
    for path in document.left_out {
      problems.push("no pattern can single out {wording.path(path)}, so its section is a comment")
    }

    document.text
  } else if options.convert is some(out) {
    destination = Destination.create(options.tree.path(), out.path(), taken) catch e {
      return io.report(not_started, "habits: {e}")
    }

    planned = corrections.plan(taken.files, divided, options.to_utf8)
    conversion = destination.write_all(planned, taken)
    problems.append(report.problems_of(conversion))
    report.text(taken, divided, found, options.all) + report.copies(conversion)
  } else {
    report.text(taken, divided, found, options.all)
  }

  for problem in problems { io.print_error("habits: {problem}") }
  io.with_stdout(add => add(output)) catch e {
    return io.report(output_lost, "habits: the output is incomplete: {e}")
  }

  if problems.is_empty() { 0 } else { incomplete }
}
