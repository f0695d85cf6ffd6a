// How lists are read, as the commands show it.
import server/scenarios { CommandResult, run_command, write_file }
import /src/main { with_empty_disk, with_four_lists }
import ./helpers { output, tabbed }

test "a list with a mistake holds up only its own pairs" with scenarios {
  with_four_lists(() => {
    write_file("lists/Dutch.tsv", "dog\thond\nsun zon")
    expect run_command("work lists") == CommandResult {
      exit_code: 1,
      stdout: "Compared 3 pairs in 2 blocks, and loaded 4 lists.\n",
      stderr: "everypair: Dutch.tsv:2: expected a meaning, a tab and a word\n",
    }
  })
}

test "a list whose lines end in CR alone isn't taken for one long comment" with scenarios {
  with_four_lists(() => {
    write_file("lists/Dutch.tsv", "# Dutch\rdog\thond\rsun\tzon\rwater\twater\r")
    run = run_command("work lists")
    expect run.stderr == "everypair: Dutch.tsv:1: lines have to end in LF or CR LF\n"
    expect run.exit_code == 1
    expect not run_command("table lists --min-shared 3").stdout.contains("incomparable")
  })
}

test "C.TSV is the language C, which is unusable beside C.tsv" with scenarios {
  with_empty_disk(() => {
    write_file("lists/A.tsv", "dog\tpata\nsun\ttaka\neye\tkapa\n")
    write_file("lists/B.tsv", "dog\tpfot, hund\nsun\ttag\neye\tkopf\n")
    write_file("lists/C.TSV", "dog\tkaka\nsun\ttata\neye\tpapa\n")
    expect output("work lists --corrected") == "Compared 3 pairs in 3 blocks, and loaded 3 lists.\n"
    expect output("table lists --phylip --min-shared 1")
      .ends_with("\nC          0.333333 0.750000 0.000000\n")

    write_file("lists/C.tsv", "dog\tkaka\n")
    expect run_command("outstanding lists") == CommandResult {
      exit_code: 1,
      stdout: tabbed(["first second reason claimed", "A C unusable no", "B C unusable no"]),
      stderr: "everypair: C.TSV and C.tsv: a language can have only one file\n",
    }
  })
}

// Compares the lists, which have to be usable, and returns the rows of `neighbors`.
fn neighbors_among(lists: [(Str, Str)], summary: Str) -> List<Text> {
  for (name, contents) in lists { write_file("lists/{name}.tsv", contents) }
  expect output("work lists") == "{summary}\n"
  output("neighbors lists --min-shared 1").lines()[1..].map(row => row.replace("\t", " "))
}

test "a spreadsheet's quotes aren't letters, but those of X-SAMPA and ASJP are" with scenarios {
  with_empty_disk(() => {
    quoted = [
      [`"# from the sheet, 2nd copy"`, `""`].join("\t"),
      [`"Meaning"`, `"Word"`].join("\t"),
      [`"dog"`, `"köter, hund"`, `""`].join("\t"),
      [`""`, `""`].join("\t"),
      [`"cat"`, ` "k""at""" `].join("\t"),
      [`"sun"`, `"""zOn"`].join("\t"),
      [`"moon"`, `"?"`].join("\t"),
    ]

    lists: [(Str, Str)] = [
      ("Plain", "dog\thund\ncat\tk\"at\"\nsun\t\"zOn\n"),
      ("Quoted", quoted.join("\r\n") + "\r\n"),
      ("Bare", "dog\t\"hund\", \"x\"\ncat\tkat\nsun\tzOn\nmoon\t?a\n"),
    ]

    expect neighbors_among(lists, "Compared 3 pairs in 3 blocks, and loaded 3 lists.") == [
      "Bare 1 Plain 0.327778 3 0",
      "Bare 1 Quoted 0.327778 3 0",
      "Plain 1 Quoted 0.000000 3 0",
      "Plain 2 Bare 0.327778 3 0",
      "Quoted 1 Plain 0.000000 3 0",
      "Quoted 2 Bare 0.327778 3 0",
    ]
  })
}

test "dashes and question marks aren't a match, or a shared meaning" with scenarios {
  with_empty_disk(() => {
    lists: [(Str, Str)] = [
      ("A", "dog\thund\ncat\t–\nsun\t??, sol\nmoon\t—?\nfoot\t-ka\n"),
      ("B", "dog\tperro\ncat\t–\nsun\t??, sal\nmoon\t—?\nfoot\t?ka\n"),
    ]

    expect neighbors_among(lists, "Compared 1 pair in 1 block, and loaded 2 lists.")
      == ["A 1 B 0.555556 3 0", "B 1 A 0.555556 3 0"]
  })
}

test "a comma in a note doesn't make different words identical" with scenarios {
  with_empty_disk(() => {
    lists: [(Str, Str)] = [("A", "dog\thund (male, old)\n"), ("B", "dog\tperro (big, old)\n")]
    expect neighbors_among(lists, "Compared 1 pair in 1 block, and loaded 2 lists.")
      == ["A 1 B 0.562500 1 0", "B 1 A 0.562500 1 0"]
  })
}

test "two missing words aren't a match, or a shared meaning" with scenarios {
  with_empty_disk(() => {
    missing = each("XXX", "#NAME?")
    (first, second) = ("dog\thund\ncat\t{missing}\n", "dog\tperro\ncat\t{missing}\n")
    lists: [(Str, Str)] = [("A", first), ("B", second)]
    expect neighbors_among(lists, "Compared 1 pair in 1 block, and loaded 2 lists.")
      == ["A 1 B 1.000000 1 0", "B 1 A 1.000000 1 0"]
  })
}

test "notes and missing words can be among synonyms" with scenarios {
  with_empty_disk(() => {
    first = "dog\thund (male, old)\nfish\tvisk [n., pl.], fisk\nsun\tso(l, sun\ncat\tXXX\n"
      + "moon\t#NAME?, mond\nstar\txxx\neye\t#N/A\n"
    second = "dog\t\"perro (big, old)\"\nfish\tpez [n., pl.], fisch\nsun\tsun\ncat\tXXX\n"
      + "moon\tluna, #NAME?\nstar\tXXXa\neye\tojo\n"
    lists: [(Str, Str)] = [("A", first), ("B", second)]
    expect neighbors_among(lists, "Compared 1 pair in 1 block, and loaded 2 lists.")
      == ["A 1 B 0.519643 5 0", "B 1 A 0.519643 5 0"]
  })
}

test "a header isn't a 20th shared meaning, and a name may begin with =" with scenarios {
  with_empty_disk(() => {
    pata = List.filled_by(19, number => "m{number + 1}\tpata\n").join("")
    write_file("lists/=Hoan.tsv", "meaning\tword\n{pata}meaning\tsense\n")
    write_file("lists/B.tsv", "Meaning\tWord\n{pata.replace("pata", "pati")}")
    write_file("lists/C.tsv", "{pata}MEANING\tWORD\t\nmeaning\tsenso\n")
    expect output("work lists") == "Compared 3 pairs in 3 blocks, and loaded 3 lists.\n"
    expect output("table lists") == tabbed([
      "language =Hoan B C",
      "=Hoan 0.000000 incomparable 0.010000",
      "B incomparable 0.000000 incomparable",
      "C 0.010000 incomparable 0.000000",
    ])
  })
}

test "the invisible characters in pasted text don't change a distance" with scenarios {
  with_empty_disk(() => {
    pasted = [
      "dog\thund\u{200e}\n",
      "\u{feff}# second part\n",
      "\u{feff}cat\tka\u{ad}t\n",
      "sun\t\u{200f}?\n",
      "moon\t\u{202a}\"ma, mu\"\u{202c}\n",
      "star\ta\u{200c}b\n",
    ]

    lists: [(Str, Str)] = [
      ("A", pasted.join("")),
      ("B", "dog\thund\ncat\tkat\nsun\tsol\nmoon\tmu\nstar\tab\n"),
    ]

    expect neighbors_among(lists, "Compared 1 pair in 1 block, and loaded 2 lists.")
      == ["A 1 B 0.125000 4 0", "B 1 A 0.125000 4 0"]
  })
}
