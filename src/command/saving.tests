// Where the template is saved, and what happens if it can't be.
import server/scenarios { check_all_or_nothing, read_file, run_command, write_file }
import /src/main { saved, with_tool }

test "the file and the paper can be chosen" with scenarios {
  with_tool(() => {
    outcome = run_command("-t 9 -c 2 --chord 304.8 --paper letter -o root.pdf")
    expect outcome.stdout.contains("The template is in root.pdf, on 2 sheets of Letter paper.")
    expect saved("root.pdf").contains("/MediaBox [0 0 792.000 612.000]")
    expect read_file("rib.pdf") is none
  })
}

test "a template that can't be saved is reported" with scenarios {
  with_tool(() => {
    outcome = run_command("-t 9 -c 2 --chord 100 -o missing/rib.pdf")
    expect outcome.exit_code == 3
    expect outcome.stderr == "wing: \"missing/rib.pdf\": no such file or folder\n"
    expect not outcome.stdout.contains("The template is in")
  })
}

test "whatever fails, there's the old template or the new one, and never a part" with scenarios {
  set_time_limit(120s)  // The search runs again for each fault.
  with_tool(() => {
    write_file("rib.pdf", "an older template")
    check_all_or_nothing("-t 9 -c 0 --chord 100 -a 0")
  })
}
