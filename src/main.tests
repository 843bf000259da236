// These tests run the real main on a simulated machine.
import server/scenarios { CommandResult, run_command }

test "adds up a copy of smaps" with scenarios {
  text = "1000-9000 rw-p 0 00:00 0\nRss: 8 kB\nSwap: 4 kB\nVmFlags: rd wr\n"
  scenarios.run(main, autostart: false, files: [("smaps", text)], () => {
    expect run_command("smaps") == CommandResult { stdout: "8 KiB resident, 4 KiB in swap\n" }
  })
}
