// These tests run the real main on a simulated machine.
import server/scenarios { run_command }

test "counts each line" with scenarios {
  scenarios.run(main, autostart: false, () => {
    expect run_command("", input: "Over the sea\n").stdout == "over(2) the(1) sea(1)\n"
  })
}
