// These tests run the real main on a simulated machine.
import server/scenarios { run_command }

const readme: Str = embed "../README.md"

fn with_game(scene: fn()) { scenarios.run(main, autostart: false, scene) }

test "the game ends at quit, or when the input does" with scenarios {
  with_game(() => {
    ended = run_command("--seed 1", input: "look A1")
    expect ended.exit_code == 0 and ended.stdout.ends_with("A1 is bare ground.\n\n")

    quit = run_command("--seed 1", input: "quit\nlook A1\n")
    expect quit.exit_code == 0 and quit.stdout.ends_with("You leave the wood to the squirrels.\n\n")
  })
}

test "a seed that isn't a number is refused" with scenarios {
  with_game(() => { expect run_command("--seed oak").exit_code == 2 })
}

test "README.md's examples print what README.md says they do" with scenarios {
  typed = each(
    "mark k2 k3 l2 m4\ncut",
    "sell d4 c1",
    "sell m4",
    "mark k2 k3 l2 m4\noutlook 1",
    "mark k2\ncruise",
  )
  (_, some(rest)) = readme.cut_text(
    "On woodlot 7, typing `{typed.replace("\n", "` and then `")}` prints:\n\n"
  ) else panic("README.md's example has changed")
  promised = rest.cut_text("\n\n").0.lines().map(line => line.trim_prefix("    ")).join("\n")
  with_game(() => {
    played = run_command("--seed 7", input: "{typed}\n")
    expect played.stdout.ends_with("\n\n{promised}\n\n")
  })
}

test "README.md's first year runs as shown" with scenarios {
  (_, some(rest)) = readme.cut_text("\n## A first year\n") else panic("README.md has no first year")
  shown = rest.cut_text("\n## ").0.lines().filter_map(line => line.strip_prefix("    "))
  typed = shown.filter_map(line => line.strip_prefix("> "))
  expect typed.last() == "next"

  // Blank lines are left out. The replies follow the opening, which ends with the help.
  promised = shown.filter(line => not line.starts_with("> ")).join("\n")
  with_game(() => {
    played = run_command("--seed 7", input: typed.join("\n"))
    expect played.stdout.replace("\n\n", "\n").ends_with("\nrules, help, quit\n{promised}\n")
  })
}
