// --select: what bears on an event (rules 6 and 7 of NOTES.md).
import server/scenarios { run_command }
import /src/main { in_empty_folder, refusal, write_retry }

test "marks what bears on the selected event" with scenarios {
  in_empty_folder(() => {
    write_retry()
    lines = run_command("--text bank.log switch.log --select switch:1").stdout
      .lines()
      .map(line => Text(line))
    expect lines[2..6].map(line => Text(line[..9]))
      == ["*  bank:1", "?  bank:2", "?  bank:3", ">  switch"]
    expect run_command("bank.log -s bank:4") == refusal("payment P1 has no event at bank:4")
  })
}

test "the chart opens with a shade only if an event is selected" with scenarios {
  in_empty_folder(() => {
    write_retry()
    unshaded = `<g class="initial"></g>`
    expect run_command("bank.log switch.log").stdout.contains(unshaded)
    expect not run_command("bank.log switch.log -s switch:1").stdout.contains(unshaded)
  })
}
