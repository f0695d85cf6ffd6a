// Files of results that are damaged, or that an earlier version wrote.
import codec
import server/scenarios { read_file_bytes, run_command, write_file }
import /src/main { with_empty_disk, with_four_lists }
import ./helpers { folder_and_measure, nothing_to_do, output, plain_table, tabbed }

test "a damaged block is computed again" with scenarios {
  with_four_lists(() => {
    _ = output("work lists")
    write_file("lists/.everypair/block-47.v4", "noise")
    run = run_command("work lists")
    expect run.stdout == "Compared 2 pairs in 1 block, and loaded 3 lists.\n"
    expect run.stderr.contains("is damaged") and run.exit_code == 0
    expect output("work lists") == nothing_to_do
  })
}

// What an earlier version saved for the lists A and B, and their plain distance today.
data EarlierRun { a: Text, b: Text, files: List<SavedFile>, distance_today: Text }
data SavedFile { name: Text, hex: Text }

fn SavedFile.path(self) -> Text { "lists/.everypair/{@name}" }

fn SavedFile.contents(self) -> List<u8> { codec.from_hex(@hex) else panic("it's hex") }

fn SavedFile.write(self) { write_file(@path(), @contents()) }

fn table_of_two(cell: Str) -> Text {
  tabbed(["language A B", "A 0.000000 {cell}", "B {cell} 0.000000"])
}

// It took each of these words for one letter.
const method_1_run = EarlierRun {
  a: "woman\tस्त्री",
  b: "woman\tस्त्रा",
  files: [
    SavedFile {
      name: "block-1b",
      hex: "1d0f25548110236282257fc0904142414183ba42257fc090828ab72ce01a40420f0182d02520841f"
        + "e48a4225caf367e51ff080d13a267b0cef82d02520841f03ae0f7391bceb9a1f25ab87358913fa05",
    },
  ],
  distance_today: "0.333333",
}

// It took – for a word, and so found a distance of 0.5.
const method_2_run = EarlierRun {
  a: "dog\thund\ncat\t–",
  b: "dog\tperro\ncat\t–",
  files: [
    SavedFile {
      name: "block-1b.v2",
      hex: "d927832b8110236282257fc0904142414183ba42257fc090828ab72ce01a20a1070282d02520841f"
        + "f64a9829ff3dc8031fee3a2185fbc0d54382d02520841f12873c9762353cfc1f9cd6ee94f83f988c",
    },
  ],
  distance_today: "1.000000",
}

// It cut words at the commas in their notes and took XXX for a word, so both its distances were 0.
const method_3_run = EarlierRun {
  a: "dog\thund (male, old)\ncat\tXXX",
  b: "dog\tperro (big, old)\ncat\tXXX",
  files: [
    SavedFile {
      name: "block-1b.v3",
      hex: "6ba3bc4f8110236282257fc0904142414183ba42257fc09083553e8ab72ce0e0000282d02520841f"
        + "917b3e7c801c16761f78fd959119ccdcbe82d02520841fd453502e80310e4b1f3ceec51c7c0bbe20",
    },
    SavedFile {
      name: "corrected-1b.v3",
      hex: "974595358110236282257fc0904142414183ba42257fc09083553e8ab72ce0c1d13a00000282d02520841f"
        + "917b3e7c801c16761f78fd959119ccdcbe82d02520841fd453502e80310e4b1f3ceec51c7c0bbe20",
    },
  ],
  distance_today: "0.562500",
}

test "results that an earlier version read or measured another way are neither used nor replaced"
    with scenarios {
  with_empty_disk(() => {
    earlier = each(method_1_run, method_2_run, method_3_run)
    write_file("lists/A.tsv", earlier.a)
    write_file("lists/B.tsv", earlier.b)
    for file in earlier.files { file.write() }
    lists = folder_and_measure(is_corrected: each(false, true))
    expect output("outstanding {lists}") == tabbed(["first second reason claimed", "A B new no"])
    expect output("table {lists} --min-shared 1") == table_of_two("outstanding")
    expect output("neighbors {lists} --min-shared 1")
      == tabbed(["language rank neighbor distance shared outstanding", "A     1", "B     1"])

    expect output("work lists") == "Compared 1 pair in 1 block, and loaded 2 lists.\n"
    expect plain_table() == table_of_two(earlier.distance_today)
    for file in earlier.files { expect read_file_bytes(file.path()) == file.contents() }
  })
}

// A block that was saved by the last version that had no corrections, under today's name.
const uncorrected_block = SavedFile {
  name: "block-1b.v4",
  hex: "83f3643c8110236282257fc0904142414183ba42257fc090828ab72ce01a5dfe060282d02520841f"
    + "e1eb400a6c0cce2a1f54371c1d48307e9282d02520841f916e5ed98c7995a71ff7eab6ca11577fdd",
}

test "a block in the layout from before there were corrections is read as plain results"
    with scenarios {
  with_empty_disk(() => {
    write_file("lists/A.tsv", "dog\thund\nsun\tsol")
    write_file("lists/B.tsv", "dog\thond\nsun\tzon")
    uncorrected_block.write()
    expect output("work lists") == nothing_to_do
    expect plain_table() == table_of_two("0.458333")
    expect output("outstanding lists --corrected")
      == tabbed(["first second reason claimed", "A B uncorrected no"])
  })
}

test "a block's plain file never hides its corrections" with scenarios {
  with_empty_disk(() => {
    write_file("lists/A.tsv", "dog\thund\nsun\tsol")
    write_file("lists/B.tsv", "dog\thond\nsun\tzon")
    _ = output("work lists --corrected")
    uncorrected_block.write()
    expect output("work lists --corrected") == nothing_to_do
  })
}
