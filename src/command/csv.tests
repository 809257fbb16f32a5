// What `--csv` saves, and which files it may replace.
import file_details
import server/scenarios {
  CommandResult, check_all_or_nothing, read_file, read_file_bytes, run_command, write_file,
}
import ../main { city, city_range, city_report, refused, with_city, with_tool }
import ./readouts { Readout, Step, rules_text, write_rules }

test "--csv saves every sample" with scenarios {
  with_city(() => {
    expect run_command("rules.json city.csv --csv out.csv") == CommandResult { stdout: city_report }
    expect read_file("out.csv") == """
      readout,trace,time,source,plain,shown
      range,city.csv,0,100.3,100,100
      range,city.csv,1,99.8,99,99
      range,city.csv,2,100.1,100,99
      range,city.csv,3,99.6,99,99
      range,city.csv,4,100.4,100,99
      range,city.csv,5,98.9,98,98
      range,city.csv,6,100.2,100,99
      range,city.csv,7,99.9,99,99

      """
  })
}

test "--csv shows nothing for a readout that can't pass" with scenarios {
  with_tool(() => {
    write_file("low.csv", "time,range\n0,\n1,-100.5\n")
    too_tight = Step { from: 100, step: 5, max_error: 4 }
    write_rules([Readout { ..city_range, steps: [Step { step: 1 }, too_tight] }])
    expect run_command("rules.json low.csv --csv out.csv").exit_code == 1
    expect read_file("out.csv")
      == "readout,trace,time,source,plain,shown\nrange,low.csv,1,-100.5,-105,\n"
  })
}

test "--csv never overwrites an input" with scenarios {
  with_city(() => {
    expect run_command("rules.json city.csv --csv ./city.csv")
      == refused("./city.csv: --csv would overwrite an input")
    expect run_command("rules.json city.csv --csv rules.json")
      == refused("rules.json: --csv would overwrite an input")
    expect read_file("city.csv") == city and read_file("rules.json") == rules_text([city_range])
  })
}

test "--csv never overwrites an export that is also an input" with scenarios {
  with_tool(() => {
    exported = "readout,trace,time,source,plain,shown\nrange,old.csv,0,7.5,7,7\n"
    write_file("out.csv", exported)
    write_rules([Readout { ..city_range, column: "source" }])
    expect run_command("rules.json out.csv --csv out.csv")
      == refused("out.csv: --csv would overwrite an input")
    expect read_file("out.csv") == exported
  })
}

fn not_an_export(name: Str) -> CommandResult {
  refused("{name}: --csv replaces only its own exports, so remove this file or choose another name")
}

test "--csv leaves a drive alone if the output's name was forgotten" with scenarios {
  with_city(() => {
    write_file("hill.csv", "time,range\n0,50.5\n1,49.5\n")
    expect run_command("rules.json --csv city.csv hill.csv") == not_an_export("city.csv")
    expect read_file("city.csv") == city
  })
}

test "--csv leaves a file alone if it may be written but not read" with scenarios {
  with_city(() => {
    write_file("locked.csv", city)
    file_details.chmod("locked.csv", 0o200)
    expect run_command("rules.json city.csv --csv locked.csv") == not_an_export("locked.csv")
  })
}

// Pieces of an export, and of files that could be mistaken for one.
table Piece    | text: Str {
  headings     | "readout,trace,time,source,plain"
  last_heading | ",shown"
  export_line  | "readout,trace,time,source,plain,shown\n"
  line_feed    | "\n"
  windows_end  | "\r\n"
  order_mark   | "\u{feff}"
  drive        | "time,range\n0,99\n"
}

type Naming = direct | by_link | by_two_links

test "--csv replaces a file exactly if it's empty or an export" (
  pieces: List<Piece>,
  rest: List<u8>?,
  naming: Naming,
) with scenarios {
  before = concat([pieces.first_items(3).map(piece => piece.text).join(""), rest else []])
  with_city(() => {
    write_file("file.csv", before)
    file_details.make_symlink("file.csv", "link.csv")
    file_details.make_symlink("link.csv", "far.csv")
    name = match naming {
      :direct => "file.csv"
      :by_link => "link.csv"
      :by_two_links => "far.csv"
    }

    _ = run_command("rules.json city.csv --csv new.csv")
    exported = read_file("new.csv") else panic("a new file is saved")
    ran = run_command("rules.json city.csv --csv {name}")
    if before.is_empty() or before.starts_with("{exported.lines()[0]}\n") {
      expect ran == CommandResult { stdout: city_report }
      expect read_file("file.csv") == exported
    } else {
      expect ran == not_an_export(name)
      expect read_file_bytes("file.csv") == before
    }
  })
}

test "whatever fails, the CSV is the old one or the new one" with scenarios {
  with_city(() => {
    write_file("out.csv", "readout,trace,time,source,plain,shown\nrange,old.csv,0,7.5,7,7\n")
    check_all_or_nothing("rules.json city.csv --csv out.csv")
  })
}
