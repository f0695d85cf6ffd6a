// These tests run the real main on a simulated machine.
import server/scenarios { CommandResult, remove_file, run_command, write_file }

// Danish and Swedish are in one group, so these six pairs are in four blocks.
fn with_lists(scene: fn()) {
  files: [(Str, [u8])] = [
    ("lists/Danish.tsv", "dog\thund\nsun\tsol\nwater\tvand"),
    ("lists/Dutch.tsv", "dog\thond\nsun\tzon\nwater\twater"),
    ("lists/German.tsv", "dog\thund\nsun\tsonne\nwater\twasser"),
    ("lists/Swedish.tsv", "dog\thund\nsun\tsol\nwater\tvatten"),
  ]

  scenarios.run(main, autostart: false, files: files, scene)
}

// Runs a command that has to succeed without a warning.
fn output(arguments: Str) -> Text {
  run = run_command(arguments)
  expect run.stderr == "" and run.exit_code == 0
  run.stdout
}

const nothing_to_do = "Compared 0 pairs in 0 blocks, and loaded 0 lists.\n"

test "a worker compares every pair once, and loads every list once" with scenarios {
  with_lists(() => {
    expect output("work lists") == "Compared 6 pairs in 4 blocks, and loaded 4 lists.\n"
    expect output("work lists") == nothing_to_do
  })
}

test "a worker redoes only what a change affects" with scenarios {
  with_lists(() => {
    _ = output("work lists")
    write_file("lists/Swedish.tsv", "dog\thund")
    expect output("work lists") == "Compared 3 pairs in 3 blocks, and loaded 4 lists.\n"

    write_file("lists/Swedish.tsv", "dog\thund")
    remove_file("lists/Dutch.tsv")
    expect output("work lists") == nothing_to_do

    write_file("lists/English.tsv", "dog\tdog")
    expect output("work lists") == "Compared 3 pairs in 2 blocks, and loaded 4 lists.\n"
  })
}

test "a verbose worker says what it loaded and reused" with scenarios {
  with_lists(() => {
    remove_file("lists/Swedish.tsv")
    lines = output("work lists -v").lines().map(line => Text(line.cut(':').1 else ""))
    expect lines[..3] == [
      " 1 pair, 2 lists loaded, 0 reused",
      " 1 pair, 1 list loaded, 1 reused",
      " 1 pair, 0 lists loaded, 2 reused",
    ]
  })
}

test "a list with a mistake holds up only its own pairs" with scenarios {
  with_lists(() => {
    write_file("lists/Dutch.tsv", "dog\thond\nsun zon")
    expect run_command("work lists") == CommandResult {
      exit_code: 1,
      stdout: "Compared 3 pairs in 2 blocks, and loaded 4 lists.\n",
      stderr: "everypair: Dutch.tsv:2: expected a meaning, a tab and a word\n",
    }
  })
}

test "a damaged block is computed again" with scenarios {
  with_lists(() => {
    _ = output("work lists")
    write_file("lists/.everypair/block-47", "noise")
    run = run_command("work lists")
    expect run.stdout == "Compared 2 pairs in 1 block, and loaded 3 lists.\n"
    expect run.stderr.contains("is damaged") and run.exit_code == 0
    expect output("work lists") == nothing_to_do
  })
}

test "a folder that's missing is an error" with scenarios {
  with_lists(() => {
    expect run_command("work typo")
      == CommandResult { exit_code: 2, stderr: "everypair: \"typo\": no such file or folder\n" }
  })
}
