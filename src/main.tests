// These tests run the real main on a simulated machine.
import server/scenarios {
  CommandResult, check_all_or_nothing, check_concurrent, main_host, read_file, run_command,
  write_file,
}
import unicode
import ./helpers { standard_particles }

const tables = "--names names.csv --particles particles.csv"
const held_up = "josa: nothing was written: supply the unknown readings with --readings\n"

fn with_tool(scene: fn()) {
  scenarios.run(
    main,
    autostart: false,
    files: [
      ("names.csv", "old,new\n회관,센터\n공방,청년HUB\n"),
      ("particles.csv", standard_particles),
      ("readings.csv", "written,reading\nHUB,허브\n"),
      ("a.txt", "안내\n새 회관은 회관에\n"),
      ("b.txt", "공방을"),
    ],
    scene,
  )
}

// Writes these rows as the names, with a table of only the commonest particles.
fn write_short_tables(renamings: Str) {
  write_file("names.csv", "old,new\n{renamings}\n")
  endings = "은,는,,\n이,가,,\n을,를,,\n과,와,,\n으로,로,ㄹ,부터\n에서,에서,,\n"
  write_file("particles.csv", "after_consonant,after_vowel,exceptions,followed_by\n{endings}")
}

fn refusal(message: Str) -> CommandResult {
  CommandResult { exit_code: 2, stderr: "josa: {message}\n" }
}

test "rewrites standard input" with scenarios {
  with_tool(() => {
    expect run_command("{tables} --readings readings.csv", input: "회관과 ‘공방’을\n")
      == CommandResult { stdout: "센터와 ‘청년HUB’를\n" }
  })
}

test "the longest reading decides, and none is needed for a particle with one form" with scenarios {
  with_tool(() => {
    write_short_tables("별관,타워1\n쉼터,타워3\n공방,누리 Zone 3\n강당,LAB")
    write_file("readings.csv", "written,reading\n1,일\n3,삼\nZone 3,존 쓰리\n")
    input = "별관으로 쉼터로 공방은 강당에서\n"
    expect run_command("{tables} --readings readings.csv", input: input)
      == CommandResult { stdout: "타워1로 타워3으로 누리 Zone 3는 LAB에서\n" }
  })
}

test "two names are swapped, and endings in both forms or outside the table stay" with scenarios {
  with_tool(() => {
    write_short_tables("회관,센터\n센터,회관\n강당,누리홀")
    input = "회관과 센터를, 회관은(는) 센터(으)로 회관을/를 ‘강당’를 ‘강당’인\n"
    expect run_command(tables, input: input) == CommandResult {
      stdout: "센터와 회관을, 센터은(는) 회관(으)로 센터을/를 ‘누리홀’을 ‘누리홀’인\n",
      stderr: "stdin:1:40: note: \"인\" isn't in the particle table, and is left as it is\n",
    }
  })
}

test "a name is found however it's stored, and the bytes around it are kept" with scenarios {
  with_tool(() => {
    write_short_tables("한빛 회관,누리홀\n별관,센터")
    input = "\u{feff}한빛\u{a0}회관으로\r\n{unicode.nfd("별관은 열림")}\r\n\t별관\u{200b}을"
    stdout = "\u{feff}누리홀로\r\n센터는 {unicode.nfd("열림")}\r\n\t센터\u{200b}를"
    expect run_command(tables, input: input) == CommandResult { stdout }
  })
}

test "an unknown reading is reported in place of any output" with scenarios {
  with_tool(() => {
    warning = "stdin:2:2: unknown reading: the form of 을 depends on how \"청년HUB\" is read\n"
    expect run_command(tables, input: "회관과\n‘공방’을\n")
      == CommandResult { exit_code: 1, stderr: warning + held_up }
  })
}

test "bad input is refused" with scenarios {
  with_tool(() => {
    expect run_command("--names names.csv").exit_code == 2
    expect run_command("{tables} --names names.csv").exit_code == 2
    expect run_command("{tables} --readings x") == refusal("\"x\": no such file or folder")
    expect run_command(tables, input: [0xc8, 0xb8, 0xb0, 0xfc])
      == refusal("standard input isn't UTF-8")
    write_file("names.csv", "old,new\n회관,\n")
    expect run_command(tables) == refusal("names.csv:2: a name is missing")
  })
}

test "a table that gives one name two new ones is refused" with scenarios {
  with_tool(() => {
    write_short_tables("회관,센터\n회관,누리홀")
    expect run_command(tables, input: "회관은\n")
      == refusal(`names.csv:3: "회관" is already renamed to "센터"`)
  })
}

const changes_to_a = "a.txt:2:3: 회관 → 센터, 은 → 는\na.txt:2:7: 회관 → 센터\n"
const changes_to_b = "b.txt:1:1: 공방 → 청년HUB, 을 → 를\n"
const edit_both = "{tables} --readings readings.csv a.txt b.txt"

fn is_a_untouched() -> Bool { read_file("a.txt") == "안내\n새 회관은 회관에\n" }

test "edits documents in place, and lists the changes" with scenarios {
  with_tool(() => {
    expect run_command(edit_both) == CommandResult { stdout: changes_to_a + changes_to_b }
    expect read_file("a.txt") == "안내\n새 센터는 센터에\n"
    expect read_file("b.txt") == "청년HUB를"
    expect run_command(edit_both) == CommandResult {}
  })
}

test "a dry run only lists the changes" with scenarios {
  with_tool(() => {
    expect run_command("{tables} --dry-run a.txt") == CommandResult { stdout: changes_to_a }
    expect is_a_untouched()
    expect run_command("{tables} -n", input: "회관")
      == CommandResult { stdout: "stdin:1:1: 회관 → 센터\n" }
  })
}

test "an unknown reading in one document holds up the others" with scenarios {
  with_tool(() => {
    warning = "b.txt:1:1: unknown reading: the form of 을 depends on how \"청년HUB\" is read\n"
    expect run_command("{tables} a.txt b.txt")
      == CommandResult { exit_code: 1, stderr: warning + held_up }
    expect is_a_untouched()
  })
}

test "a document that's unreadable, repeated or a table holds up the others" with scenarios {
  with_tool(() => {
    write_file("old.txt", [0xc8, 0xb8, 0xb0, 0xfc])
    expect run_command("{tables} a.txt old.txt") == refusal("\"old.txt\": it isn't UTF-8 text")
    expect run_command("{tables} a.txt x") == refusal("\"x\": no such file or folder")
    expect run_command("{tables} a.txt ./a.txt") == refusal("./a.txt was already given, as a.txt")
    expect run_command("{tables} a.txt ./names.csv")
      == refusal("./names.csv was already given, as names.csv")
    expect is_a_untouched()
  })
}

test "documents that were held up are saved once the reading is supplied" with scenarios {
  with_tool(() => {
    write_short_tables("회관,센터\n쉼터,타워13")
    write_file("readings.csv", "written,reading\n3,삼\n")
    write_file("more.csv", "written,reading\n3,삼\n13,십삼\n")
    write_file("a.txt", "안내\n새 회관은 엽니다.\n")
    write_file("b.txt", "쉼터로 오세요.\n")
    warning = "b.txt:1:1: unknown reading: the form of 로 depends on how \"타워13\" is read\n"
    expect run_command(edit_both) == CommandResult { exit_code: 1, stderr: warning + held_up }
    expect read_file("a.txt") == "안내\n새 회관은 엽니다.\n"
    expect read_file("b.txt") == "쉼터로 오세요.\n"

    // The last run finds nothing more to change.
    changes = "a.txt:2:3: 회관 → 센터, 은 → 는\nb.txt:1:1: 쉼터 → 타워13, 로 → 으로\n"
    for stdout in [changes, ""] {
      expect run_command("{tables} --readings more.csv a.txt b.txt") == CommandResult { stdout }
      expect read_file("a.txt") == "안내\n새 센터는 엽니다.\n"
      expect read_file("b.txt") == "타워13으로 오세요.\n"
    }
  })
}

test "no table is taken for a document, in a real run or a dry one" with scenarios {
  with_tool(() => {
    table_file = each("names.csv", "particles.csv", "readings.csv")
    mode = each("", "--dry-run")
    write_file("readings.csv", "written,reading,note\nHUB,허브,공방은\n")
    before = read_file(table_file)
    expect run_command("{edit_both} {table_file} {mode}")
      == refusal("{table_file} was already given, as {table_file}")
    expect read_file(table_file) == before and is_a_untouched()
  })
}

// How many writes, syncs and other changes the disk has been asked for.
fn disk_changes() -> Int { main_host().edit_disk(disk => disk.changes_tried) }

test "a dry run doesn't touch the disk, and nor does a run that's held up or refused"
    with scenarios {
  with_tool(() => {
    (arguments, exit_code) = each(
      ("{edit_both} --dry-run", 0),
      ("{tables} a.txt b.txt", 1),
      ("{tables} b.txt a.txt --dry-run", 1),
      ("{edit_both} missing.txt", 2),
    )
    before = disk_changes()
    expect run_command(arguments).exit_code == exit_code
    expect disk_changes() == before
  })
}

test "a document that can't be saved is reported, and isn't listed as changed" with scenarios {
  with_tool(() => {
    main_host().edit_disk(disk => { disk.free_bytes = 0 })
    stderr =
      "josa: couldn't save \"a.txt\": the disk is full\njosa: 1 of 1 document couldn't be saved\n"
    expect run_command("{tables} a.txt") == CommandResult { exit_code: 3, stderr }
    expect is_a_untouched()
  })
}

test "the documents after one that can't be saved are still saved" with scenarios {
  with_tool(() => {
    write_file("a.txt", "회관은 {" ".repeat(100)}")
    main_host().edit_disk(disk => { disk.free_bytes = 50 })
    stderr =
      "josa: couldn't save \"a.txt\": the disk is full\njosa: 1 of 2 documents couldn't be saved\n"
    expect run_command(edit_both) == CommandResult { exit_code: 3, stdout: changes_to_b, stderr }
    expect read_file("a.txt") == "회관은 {" ".repeat(100)}"
    expect read_file("b.txt") == "청년HUB를"
  })
}

test "a document that's changed before its save fails is listed as changed" with scenarios {
  with_tool(() => {
    main_host().edit_disk(disk => { disk.syncs_before_failure = 1 })
    stderr = """
      josa: couldn't save "a.txt": the system reported an error
      josa: it has its changes all the same, but a power cut could undo them
      josa: 1 of 1 document couldn't be saved

      """
    expect run_command("{tables} a.txt")
      == CommandResult { exit_code: 3, stdout: changes_to_a, stderr }
    expect read_file("a.txt") == "안내\n새 센터는 센터에\n"
  })
}

test "whichever sync fails, just the documents that changed are listed" with scenarios {
  with_tool(() => {
    good_syncs = each(0..6)
    main_host().edit_disk(disk => { disk.syncs_before_failure = good_syncs })
    listed = run_command(edit_both).stdout
    of_a = if is_a_untouched() { "" } else { changes_to_a }
    of_b = if read_file("b.txt") == "공방을" { "" } else { changes_to_b }
    expect listed == of_a + of_b
  })
}

test "whatever fails, a document is the old one or the new one" with scenarios {
  with_tool(() => check_all_or_nothing("{tables} a.txt"))
}

test "two runs at once don't lose each other's changes" with scenarios {
  with_tool(() => {
    write_file("other.csv", "old,new\n안내,알림\n")
    other = "--names other.csv --particles particles.csv a.txt"
    check_concurrent("{tables} a.txt", other, busy: ["couldn't be saved"])
  })
}

test "what's left alone is pointed out, without failing the run" with scenarios {
  with_tool(() => {
    write_file("names.csv", "old,new\n회관,센터\n시민회관,시민회관\n")
    stderr = """
      stdin:1:1: note: "회관" isn't renamed inside "회관장은"
      stdin:2:5: note: "이라니" isn't in the particle table, and is left as it is

      """
    expect run_command(tables, input: "회관장은 시민회관을\n‘회관’이라니")
      == CommandResult { stdout: "회관장은 시민회관을\n‘센터’이라니", stderr }
  })
}

test "a name in a code or a street's name gets a note" with scenarios {
  with_tool(() => {
    write_short_tables("２구역,나구역\n한빛,누리")
    stderr = """
      stdin:1:3: note: "２구역" isn't renamed inside "１，２구역은"
      stdin:1:13: note: "한빛" isn't renamed inside "한빛로"

      """
    expect run_command(tables, input: "１，２구역은 ２구역은 한빛로 한빛으로\n")
      == CommandResult { stdout: "１，２구역은 나구역은 한빛로 누리로\n", stderr }
  })
}

test "notes name their document, and control characters in them aren't printed" with scenarios {
  with_tool(() => {
    write_file("c\u{1b}.txt", "회관\n 회관장")
    expect run_command("{tables} c\u{1b}.txt") == CommandResult {
      stdout: "c\u{fffd}.txt:1:1: 회관 → 센터\n",
      stderr: "c\u{fffd}.txt:2:2: note: \"회관\" isn't renamed inside \"회관장\"\n",
    }
  })
}

test "a name in an address gets a note, unless it's protected" with scenarios {
  with_tool(() => {
    write_file("names.csv", "old,new\n회관,센터\n공방,LAB\n새 회관,새 회관\n")
    stderr = """
      stdin:1:10: note: "회관" isn't renamed in an address
      stdin:2:6: note: "공방" isn't renamed in an address

      """
    expect run_command(tables, input: "[회관](img/회관.png) 새 회관.hwp\na.kr/공방을")
      == CommandResult { stdout: "[센터](img/회관.png) 새 회관.hwp\na.kr/공방을", stderr }
  })
}

test "a particle past a mark that may be read aloud stays, with a note" with scenarios {
  with_tool(() => {
    write_file("names.csv", "old,new\n회관,센터\n공방,LAB\n")
    stderr = """
      stdin:1:4: note: check "은", as the mark before it may be read aloud
      stdin:1:12: note: check "은", as the mark before it may be read aloud
      stdin:1:17: note: check "을", as the mark before it may be read aloud
      stdin:1:25: note: check "이", as the mark before it may be read aloud

      """
    expect run_command(tables, input: "회관①은 회관<3층>은 공방②을 회관<br>이 문서\n")
      == CommandResult { stdout: "센터①은 센터<3층>은 LAB②을 센터<br>이 문서\n", stderr }
  })
}

test "a split name gets a note at its start" with scenarios {
  with_tool(() => {
    write_file("names.csv", "old,new\n회관,센터\n한빛 회관,누리홀\n")
    expect run_command(tables, input: "새 한빛\n회관은 회관은") == CommandResult {
      stdout: "새 한빛\n회관은 센터는",
      stderr: "stdin:1:3: note: \"한빛 회관\" may be split here, and is left as it is\n",
    }
  })
}

test "--any-spacing renames variants, and lists them as they're written" with scenarios {
  with_tool(() => {
    write_file("names.csv", "old,new\n운영위원회,주민운영단\n한빛 회관,누리홀\n")
    input = "운영 위원회는 한빛회관으로\n"
    expect run_command("{tables} --any-spacing", input: input)
      == CommandResult { stdout: "주민운영단은 누리홀로\n" }
    stdout = """
      stdin:1:1: 운영 위원회 → 주민운영단, 는 → 은
      stdin:1:9: 한빛회관 → 누리홀, 으로 → 로

      """
    expect run_command("{tables} --any-spacing --dry-run", input: input) == CommandResult { stdout }
  })
}

test "without --any-spacing, each variant that it would rename only gets a note" with scenarios {
  with_tool(() => {
    write_file("names.csv", "old,new\n운영위원회,주민운영단\n위원회,협의체\n청년 공방,LAB\n")
    input = "운영 위원회는 청년공방을 운영위원회가\n"
    stderr = """
      stdin:1:1: note: "운영위원회" is spaced differently here, and --any-spacing would rename it
      stdin:1:9: note: "청년 공방" is spaced differently here, and --any-spacing would rename it

      """
    expect run_command(tables, input: input)
      == CommandResult { stdout: "운영 협의체는 청년공방을 주민운영단이\n", stderr }
    warning = "stdin:1:9: unknown reading: the form of 을 depends on how \"LAB\" is read\n"
    expect run_command("{tables} --any-spacing", input: input)
      == CommandResult { exit_code: 1, stderr: warning + held_up }
  })
}

test "a cited name gets a note, and isn't in the list of changes" with scenarios {
  with_tool(() => {
    write_file("names.csv", "old,new\n운영위원회,주민운영단\n")
    expect run_command("{tables} --dry-run", input: "옛 운영위원회와 운영위원회는\n")
      == CommandResult {
        stdout: "stdin:1:10: 운영위원회 → 주민운영단, 는 → 은\n",
        stderr: "stdin:1:3: note: \"운영위원회\" is cited as a former name, and is left as it is\n",
      }
  })
}
