// The four reports.
import server/scenarios { CommandResult, remove_file, run_command, write_file }
import /src/main { with_empty_disk, with_four_lists }
import ./helpers { output, tabbed }

test "the table has every distance, both ways round" with scenarios {
  with_four_lists(() => {
    _ = output("work lists")
    expect output("table lists --min-shared 3") == tabbed([
      "language Danish Dutch German Swedish",
      "Danish 0.000000 0.572222 0.477778 0.222222",
      "Dutch 0.572222 0.000000 0.394444 0.472222",
      "German 0.477778 0.394444 0.000000 0.422222",
      "Swedish 0.222222 0.472222 0.422222 0.000000",
    ])
  })
}

test "an edit takes a list's distances out of the table, and too few meanings keep them out"
    with scenarios {
  with_four_lists(() => {
    remove_file("lists/German.tsv")
    _ = output("work lists")
    write_file("lists/Dutch.tsv", "dog\thond\nsun\tzon\nwater\t?")
    edited = tabbed([
      "language Danish Dutch Swedish",
      "Danish 0.000000 outstanding 0.222222",
      "Dutch outstanding 0.000000 outstanding",
      "Swedish 0.222222 outstanding 0.000000",
    ])
    expect output("table lists --min-shared 3") == edited

    _ = output("work lists")
    expect output("table lists --min-shared 3") == edited.replace("outstanding", "incomparable")
    expect output("table lists --min-shared 2") == edited.replace("outstanding", "0.458333")
  })
}

test "a pair needs 20 shared meanings by default, and never fewer than 1" with scenarios {
  with_empty_disk(() => {
    count = each(19, 20)
    for name in ["A", "B"] {
      write_file("lists/{name}.tsv", List.filled_by(count, number => "{number}\tword").join("\n"))
    }

    _ = output("work lists")
    expect output("neighbors lists").contains("0.000000") == (count == 20)
    expect output("status lists").contains("incomparable     1") == (count == 19)
    expect output("table lists").contains("incomparable") == (count == 19)
    expect run_command("table lists --min-shared 0").exit_code == 2
  })
}

test "a name can't break the table's columns" with scenarios {
  with_empty_disk(() => {
    write_file("lists/a\tb.tsv", "\n")
    expect output("table lists") == "language\t\"a\tb\"\n\"a\tb\"\t0.000000\n"
  })
}

test "each language's nearest neighbors are listed in order" with scenarios {
  with_four_lists(() => {
    _ = output("work lists")
    expect output("neighbors lists -n 2 --min-shared 3") == tabbed([
      "language rank neighbor distance shared outstanding",
      "Danish 1 Swedish 0.222222 3 0",
      "Danish 2 German 0.477778 3 0",
      "Dutch 1 German 0.394444 3 0",
      "Dutch 2 Swedish 0.472222 3 0",
      "German 1 Dutch 0.394444 3 0",
      "German 2 Swedish 0.422222 3 0",
      "Swedish 1 Danish 0.222222 3 0",
      "Swedish 2 German 0.422222 3 0",
    ])
  })
}

test "neighbors share a rank if they tie, and are never stale or incomparable" with scenarios {
  with_four_lists(() => {
    write_file("lists/Gothic.tsv", "dog\thund")
    write_file("lists/Scanian.tsv", "dog\thund\nsun\tsol\nwater\tvatten")
    _ = output("work lists")
    write_file("lists/Dutch.tsv", "dog\thond\nsun\tzon\nwater\twatter")
    expect output("neighbors lists -n 1 --min-shared 3") == tabbed([
      "language rank neighbor distance shared outstanding",
      "Danish 1 Scanian 0.222222 3 1",
      "Danish 1 Swedish 0.222222 3 1",
      "Dutch     5",
      "German 1 Scanian 0.422222 3 1",
      "German 1 Swedish 0.422222 3 1",
      "Gothic     1",
      "Scanian 1 Swedish 0.000000 3 1",
      "Swedish 1 Scanian 0.000000 3 1",
    ])
  })
}

test "three neighbors are listed by default, and the rank after a tie skips a number"
    with scenarios {
  with_four_lists(() => {
    write_file("lists/Scanian.tsv", "dog\thund\nsun\tsol\nwater\tvatten")
    _ = output("work lists")
    expect output("neighbors lists --min-shared 3").starts_with(tabbed([
      "language rank neighbor distance shared outstanding",
      "Danish 1 Scanian 0.222222 3 0",
      "Danish 1 Swedish 0.222222 3 0",
      "Danish 3 German 0.477778 3 0",
      "Dutch 1 German 0.394444 3 0",
    ]))
  })
}

test "outstanding pairs are listed with their reasons" with scenarios {
  with_four_lists(() => {
    _ = output("work lists")
    expect output("outstanding lists") == tabbed(["first second reason claimed"])

    remove_file("lists/Swedish.tsv")
    write_file("lists/Dutch.tsv", "dog\thont")
    write_file("lists/Gothic.tsv", "dog\thunds")
    write_file("lists/Latin.tsv", "dog canis")
    expect run_command("outstanding lists") == CommandResult {
      exit_code: 1,
      stdout: tabbed([
        "first second reason claimed",
        "Danish Dutch stale no",
        "Danish Gothic new no",
        "Danish Latin unusable no",
        "Dutch German stale no",
        "Dutch Gothic new no",
        "Dutch Latin unusable no",
        "German Gothic new no",
        "German Latin unusable no",
        "Gothic Latin unusable no",
      ]),
      stderr: "everypair: Latin.tsv:1: expected a meaning, a tab and a word\n",
    }
  })
}

test "the status counts each pair once" with scenarios {
  with_four_lists(() => {
    write_file("lists/Gothic.tsv", "dog\thunds")
    _ = output("work lists")
    write_file("lists/Dutch.tsv", "dog\thont")
    expect output("status lists --min-shared 2").lines() == [
      "languages           5",
      "pairs              10",
      "  with a distance   3",
      "  incomparable      3",
      "  outstanding       4",
      "blocks claimed      0",
    ]
  })
}

test "the reports follow one folder through an edit, a mistake and a damaged block" with scenarios {
  with_empty_disk(() => {
    write_file("lists/A.tsv", "hand\tm\u{e3}o\nsun\tsol\n")
    write_file("lists/B.tsv", "HAND\tma\u{303}o\nsun\tsun\nsun\tsol\n")
    write_file("lists/C.tsv", "hand\tmano\nsun\tSol\n")
    write_file(`lists/k"at.tsv`, "hand\tmao\nsun\tsol\n")
    write_file("lists/.draft.tsv", "no tab\n")
    write_file("lists/old/Z.tsv", "hand\tmao\n")
    expect output("work lists") == "Compared 6 pairs in 6 blocks, and loaded 4 lists.\n"
    expect output("neighbors lists -n 1 --min-shared 2") == tabbed([
      "language rank neighbor distance shared outstanding",
      "A 1 B 0.000000 2 0",
      "B 1 A 0.000000 2 0",
      `C 1 "k""at" 0.291667 2 0`,
      `"k""at" 1 A 0.166667 2 0`,
      `"k""at" 1 B 0.166667 2 0`,
    ])

    write_file("lists/C.tsv", "# checked\nhand\tmano\nsun\tSol\n")
    write_file("lists/D.tsv", "sun\tzon\n")
    expect output("outstanding lists") == tabbed([
      "first second reason claimed",
      "A C stale no",
      "A D new no",
      "B C stale no",
      "B D new no",
      "C D new no",
      `C "k""at" stale no`,
      `D "k""at" new no`,
    ])

    write_file("lists/E.tsv", "hand\thand\nsun\tsun\tnoun\n")
    (worker, status) = (run_command("work lists"), run_command("status lists --min-shared 2"))
    expect worker.stdout == "Compared 7 pairs in 7 blocks, and loaded 6 lists.\n"
    expect status.stdout.lines() == [
      "languages           6",
      "pairs              15",
      "  with a distance   6",
      "  incomparable      4",
      "  outstanding       5",
      "blocks claimed      0",
    ]

    for run in [worker, status] { expect run.exit_code == 1 and run.stderr.contains("E.tsv:2") }

    write_file("lists/E.tsv", "hand\thand\nsun\tsun\n")
    write_file("lists/.everypair/block-1b.v4", "noise")
    mending = run_command("work lists")
    expect mending.stdout == "Compared 6 pairs in 6 blocks, and loaded 6 lists.\n"
    expect mending.exit_code == 0 and mending.stderr.contains("damaged")
    expect output("table lists --min-shared 2") == tabbed([
      `language A B C D E "k""at"`,
      "A 0.000000 0.000000 0.416667 incomparable 0.833333 0.166667",
      "B 0.000000 0.000000 0.416667 incomparable 0.500000 0.166667",
      "C 0.416667 0.416667 0.000000 incomparable 0.750000 0.291667",
      "D incomparable incomparable incomparable 0.000000 incomparable incomparable",
      "E 0.833333 0.500000 0.750000 incomparable 0.000000 0.708333",
      `"k""at" 0.166667 0.166667 0.291667 incomparable 0.708333 0.000000`,
    ])
  })
}

test "reports go by the measure that's asked for, whichever workers have run" with scenarios {
  with_empty_disk(() => {
    write_file("lists/A.tsv", "dog\tpata\nsun\ttaka\neye\tkapa\n")
    write_file("lists/B.tsv", "dog\tpfot, hund\nsun\ttag\neye\tkopf\nmoon\tmond\n")
    write_file("lists/C.tsv", "dog\tkaka\nsun\ttata\neye\tpapa\n")
    expect output("work lists") == "Compared 3 pairs in 3 blocks, and loaded 3 lists.\n"

    write_file("lists/D.tsv", "dog\ttaka\nsun\tpata\neye\t?\n")
    write_file("lists/E.tsv", "eye\tkop\nmoon\tmaan\n")
    expect output("outstanding lists --corrected") == tabbed([
      "first second reason claimed",
      "A B uncorrected no",
      "A C uncorrected no",
      "A D new no",
      "A E new no",
      "B C uncorrected no",
      "B D new no",
      "B E new no",
      "C D new no",
      "C E new no",
      "D E new no",
    ])

    expect output("work lists --corrected")
      == "Compared 10 pairs in 10 blocks, and loaded 5 lists.\n"
    expect output("table lists --corrected --min-shared 1") == tabbed([
      "language A B C D E",
      "A 0.000000 0.636364 1.000000 incomparable incomparable",
      "B 0.636364 0.000000 0.900000 1.400000 0.571429",
      "C 1.000000 0.900000 0.000000 0.666667 incomparable",
      "D incomparable 1.400000 0.666667 0.000000 incomparable",
      "E incomparable 0.571429 incomparable incomparable 0.000000",
    ])

    expect output("table lists --min-shared 1") == tabbed([
      "language A B C D E",
      "A 0.000000 0.583333 0.333333 0.500000 0.500000",
      "B 0.583333 0.000000 0.750000 0.875000 0.500000",
      "C 0.333333 0.750000 0.000000 0.250000 0.750000",
      "D 0.500000 0.875000 0.250000 0.000000 incomparable",
      "E 0.500000 0.500000 0.750000 incomparable 0.000000",
    ])

    write_file("lists/E.tsv", "eye\tkop\nmoon\tmand\n")
    expect output("work lists") == "Compared 4 pairs in 4 blocks, and loaded 5 lists.\n"
    expect output("neighbors lists --corrected -n 1 --min-shared 3") == tabbed([
      "language rank neighbor distance shared outstanding",
      "A 1 B 0.636364 3 1",
      "B 1 A 0.636364 3 1",
      "C 1 B 0.900000 3 1",
      "D     1",
      "E     4",
    ])

    expect output("work lists --corrected") == "Compared 4 pairs in 4 blocks, and loaded 5 lists.\n"
  })
}

test "a pair with no correction is outstanding, however few meanings it shares" with scenarios {
  with_empty_disk(() => {
    write_file("lists/A.tsv", "dog\thund")
    write_file("lists/B.tsv", each("dog\thond", "sun\tzon"))
    _ = output("work lists")
    expect output("table lists --corrected")
      == tabbed(["language A B", "A 0.000000 outstanding", "B outstanding 0.000000"])
    expect output("status lists --corrected").contains("outstanding      1")
    _ = output("work lists --corrected")
    expect output("status lists --corrected").contains("incomparable     1")
  })
}
