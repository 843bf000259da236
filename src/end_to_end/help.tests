// What `--help` says of the program and of each command.
import server/scenarios { CommandResult, run_command }
import ../main { with_service }

fn expect_help(command: Str, printed: Str) {
  with_service(() => {
    expect run_command("{command} --help") == CommandResult { stdout: printed }
  })
}

test "the help lists the commands" with scenarios {
  expect_help(
    "",
    """
      usage: memwent COMMAND
      Shows where a process's memory grew, by comparing snapshots of its memory map.
        snap PID FILE    save a snapshot of a running process in a new file
        diff [FILES...]  compare snapshots or plain copies of smaps, oldest first
        since FILE       compare a snapshot with its process as it is now
        watch PID        take snapshots until Ctrl-C or the process's end, and compare them
        -h, --help

      """,
  )
}

test "snap has no options" with scenarios {
  expect_help(
    "snap",
    """
      usage: memwent snap PID FILE
      save a snapshot of a running process in a new file
        -h, --help

      """,
  )
}

test "diff has the report's options" with scenarios {
  expect_help(
    "diff",
    """
      usage: memwent diff [options] [FILES...]
      compare snapshots or plain copies of smaps, oldest first
        -n, --top N   list this many families and uncertain matches (at least 1) (10 by default)
        --json        print everything, as JSON
        --only KINDS  count just these of own, shared, files and lazy, with commas between them (can be repeated)
        -h, --help

      """,
  )
}

test "since has the report's options" with scenarios {
  expect_help(
    "since",
    """
      usage: memwent since [options] FILE
      compare a snapshot with its process as it is now
        -n, --top N   list this many families and uncertain matches (at least 1) (10 by default)
        --json        print everything, as JSON
        --only KINDS  count just these of own, shared, files and lazy, with commas between them (can be repeated)
        -h, --help

      """,
  )
}

test "watch has the report's options among its own" with scenarios {
  expect_help(
    "watch",
    """
      usage: memwent watch [options] PID
      take snapshots until Ctrl-C or the process's end, and compare them
        --every TIME  wait this long between snapshots (10s by default)
        --count N     stop after this many intervals (at least 1)
        -n, --top N   list this many families and uncertain matches (at least 1) (10 by default)
        --json        print everything, as JSON
        --only KINDS  count just these of own, shared, files and lazy, with commas between them (can be repeated)
        --save DIR    keep each snapshot in this folder
        -h, --help

      """,
  )
}
