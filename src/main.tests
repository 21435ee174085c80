// These tests run the real main on a simulated machine.
import server/scenarios { run_command }

fn with_game(scene: fn()) { scenarios.run(main, autostart: false, scene) }

test "the game ends at quit, or when the input does" with scenarios {
  with_game(() => {
    ended = run_command("--seed 1", input: "look A1")
    expect ended.exit_code == 0 and ended.stdout.ends_with("A1 is bare ground.\n\n")

    quit = run_command("--seed 1", input: "quit\nlook A1\n")
    expect quit.exit_code == 0 and quit.stdout.ends_with("You leave the wood to the squirrels.\n\n")
  })
}

test "a seed that isn't a number is refused" with scenarios {
  with_game(() => { expect run_command("--seed oak").exit_code == 2 })
}
