// These tests run the commands on a simulated machine.
import server/scenarios { CommandResult, run_command, write_file }

const demo: [u8] = embed "../demo/keeper.json"

fn with_keeper(scene: fn()) {
  scenarios.run(main, autostart: false, files: [("field/keeper.json", demo)], scene)
}

test "links shows what each link is dialed for" with scenarios {
  with_keeper(() => {
    expect run_command("field links").stdout == """
      LINK       FOR        DIALS IN  UNIT  PRICE  MINIMUM
      mobile     anything         1s  1m0s   0.05     0.05
      satellite  deadlines        3s   20s   0.50     1.50

      """
  })
}

test "missing or wrong settings are reported" with scenarios {
  with_keeper(() => {
    expect run_command("elsewhere links") == CommandResult {
      exit_code: 1,
      stderr: "keeper: \"elsewhere/keeper.json\": no such file or folder\n",
    }

    write_file("field/keeper.json", demo.replace("15.00", "99"))
    expect run_command("field links") == CommandResult {
      exit_code: 1,
      stderr: "keeper: keeper.json: check_in_reserve is more than the budget\n",
    }
  })
}
