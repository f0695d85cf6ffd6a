// The PHYLIP matrix, and when there is none.
import server/scenarios { CommandResult, run_command, write_file }
import /src/main { with_empty_disk, with_four_lists }
import ./helpers { output }

fn refusal(reasons: [Str]) -> CommandResult {
  stderr = reasons.map(reason => "everypair: no matrix: {reason}\n").join("")
  CommandResult { exit_code: 2, stderr }
}

test "the table can be a PHYLIP matrix, until two names come out the same" with scenarios {
  with_empty_disk(() => {
    write_file("lists/Dutch.tsv", "hand\thand\nfish\tvis\nname\tnaam\n")
    write_file("lists/Old Norse.tsv", "hand\thond\nfish\tfiskr\nname\tnafn\n")
    write_file("lists/K'iche' (Nahuala).tsv", "hand\tqab\nfish\tkar\nname\tbi\n")
    write_file("lists/Éwé.tsv", "hand\tasi\nfish\takpa\nname\tnko\n")
    everything = "Compared 6 pairs in 6 blocks, and loaded 4 lists.\n"
    expect output("work lists") == everything
    expect output("table lists --phylip --min-shared 3") == """
      4
      Dutch      0.000000 0.916667 0.450000 0.833333
      K_iche___Nahuala_ 0.916667 0.000000 0.933333 0.916667
      Old_Norse  0.450000 0.933333 0.000000 0.916667
      Éwé      0.833333 0.916667 0.916667 0.000000

      """

    expect output("work lists --corrected") == everything
    expect output("table lists --phylip --corrected --min-shared 3") == """
      4
      Dutch      0.000000 1.118644 0.469565 0.869565
      K_iche___Nahuala_ 1.118644 0.000000 1.056604 0.970588
      Old_Norse  0.469565 1.056604 0.000000 1.028037
      Éwé      0.869565 0.970588 1.028037 0.000000

      """

    write_file("lists/Old_Norse.tsv", "hand\thond\nfish\tfisk\nname\tnamn\n")
    expect output("work lists") == "Compared 4 pairs in 4 blocks, and loaded 5 lists.\n"
    expect run_command("table lists --phylip --min-shared 3")
      == refusal([`"Old Norse" and "Old_Norse" would both be named Old_Norse`])
  })
}

test "a matrix of no lists or one needs no work" with scenarios {
  with_empty_disk(() => {
    write_file("lists/notes.txt", "No lists yet.\n")
    expect output("table lists --phylip") == "0\n"

    write_file("lists/Low German.tsv", "hand\thand\nfish\tfisch\nname\tnaam\n")
    expect output("table lists --phylip") == "1\nLow_German 0.000000\n"

    write_file("lists/Low German.tsv", "hand hand")
    expect run_command("table lists --phylip") == CommandResult {
      exit_code: 1,
      stdout: "1\nLow_German 0.000000\n",
      stderr: "everypair: Low German.tsv:1: expected a meaning, a tab and a word\n",
    }
  })
}

test "there's no matrix while any pair lacks a distance" with scenarios {
  with_four_lists(() => {
    command = "table lists --phylip --min-shared 3"
    all_outstanding = refusal([`"Danish" and "Dutch" are an outstanding pair (1 of 6)`])
    expect run_command(command) == all_outstanding

    _ = output("work lists")
    expect run_command("{command} --corrected") == all_outstanding
    expect run_command("table lists --phylip")
      == refusal([`"Danish" and "Dutch" are an incomparable pair (1 of 6)`])

    write_file("lists/Swedish.tsv", "dog\thund")
    expect run_command(command)
      == refusal([`"Danish" and "Swedish" are an outstanding pair (1 of 3)`])
  })
}

test "a refused matrix gets all of its reasons at once" with scenarios {
  with_empty_disk(() => {
    for name in ["a\nb", "a b", "a;b"] { write_file("lists/{name}.tsv", "dog\thund") }
    write_file("lists/c.tsv", "dog hund")
    _ = run_command("work lists")
    run = run_command("table lists --phylip")
    expect run.exit_code == 2 and run.stdout == ""
    expect run.stderr.lines() == [
      "everypair: c.tsv:1: expected a meaning, a tab and a word",
      `everypair: no matrix: "a\x0ab" and "a b" would both be named a_b`,
      `everypair: no matrix: "a\x0ab" and "a;b" would both be named a_b`,
      `everypair: no matrix: "a\x0ab" and "c" are an outstanding pair (1 of 3)`,
      `everypair: no matrix: "a\x0ab" and "a b" are an incomparable pair (1 of 3)`,
    ]
  })
}

test "only the table can be a matrix" with scenarios {
  with_four_lists(() => {
    run = run_command("{each("work", "neighbors", "outstanding", "status")} lists --phylip")
    expect run.exit_code == 2 and run.stdout == "" and run.stderr.contains("--phylip")
  })
}
