// Runs the real main on a simulated machine. The tests here cover a worker's basic job, and
// end_to_end/ has a file for each other subject.
import server/scenarios { CommandResult, remove_file, run_command, write_file }
import ./end_to_end/helpers { nothing_to_do, output }

pub fn with_empty_disk(scene: fn()) { scenarios.run(main, autostart: false, scene) }

// Danish and Swedish are in one group, so these six pairs are in four blocks.
pub fn with_four_lists(scene: fn()) {
  files: [(Str, [u8])] = [
    ("lists/Danish.tsv", "dog\thund\nsun\tsol\nwater\tvand"),
    ("lists/Dutch.tsv", "dog\thond\nsun\tzon\nwater\twater"),
    ("lists/German.tsv", "dog\thund\nsun\tsonne\nwater\twasser"),
    ("lists/Swedish.tsv", "dog\thund\nsun\tsol\nwater\tvatten"),
  ]

  scenarios.run(main, autostart: false, files: files, scene)
}

test "a worker compares every pair once, and loads every list once" with scenarios {
  with_four_lists(() => {
    expect output("work lists") == "Compared 6 pairs in 4 blocks, and loaded 4 lists.\n"
    expect output("work lists") == nothing_to_do
  })
}

test "a worker redoes only what a change affects" with scenarios {
  with_four_lists(() => {
    _ = output("work lists")
    write_file("lists/Swedish.tsv", "dog\thund")
    expect output("work lists") == "Compared 3 pairs in 3 blocks, and loaded 4 lists.\n"

    write_file("lists/Swedish.tsv", "dog\thund")
    remove_file("lists/Dutch.tsv")
    expect output("work lists") == nothing_to_do

    write_file("lists/English.tsv", "dog\tdog")
    expect output("work lists") == "Compared 3 pairs in 2 blocks, and loaded 4 lists.\n"
  })
}

test "a corrected worker redoes plain results, and no worker redoes a corrected one"
    with scenarios {
  with_four_lists(() => {
    everything = "Compared 6 pairs in 4 blocks, and loaded 4 lists.\n"
    if each(false, true) { expect output("work lists") == everything }
    expect output("work lists --corrected") == everything
    expect output("work lists") == nothing_to_do
    expect output("work lists --corrected") == nothing_to_do

    // Two of Swedish's pairs share their blocks with Danish's, which keep their corrections.
    write_file("lists/Swedish.tsv", "dog\thund")
    swedish = "Compared 3 pairs in 3 blocks, and loaded 4 lists.\n"
    expect output("work lists") == swedish
    expect output("work lists --corrected") == swedish
  })
}

test "a folder that's missing is an error" with scenarios {
  with_four_lists(() => {
    expect run_command("work typo")
      == CommandResult { exit_code: 2, stderr: "everypair: \"typo\": no such file or folder\n" }
  })
}
