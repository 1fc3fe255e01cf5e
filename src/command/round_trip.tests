// A point that doesn't map back to the circle stops everything.
import server/scenarios { read_file, run_command, write_file }
import /src/complex { Libm }
import /src/main { saved, with_tool }

test "a point that strays stops the report and the template" with scenarios {
  with_tool(() => {
    Libm.csqrt.answer_next(List.filled(257, complex.one))
    outcome = run_command("-t 9 -c 2 --chord 100")
    expect outcome.exit_code == 5 and outcome.stdout == ""
    expect read_file("rib.pdf") is none
  })
}

test "so does one on the lower surface or in the pressure sum" with scenarios {
  with_tool(() => {
    expect run_command("-t 9 -c 2 --chord 100").exit_code == 0
    var roots = Libm.csqrt.calls.map(call => call.result else panic("the call has returned"))
    spoiled = each(1, 2)
    roots[spoiled][101] += complex.one * 0.001
    for answer in roots[..=spoiled] { Libm.csqrt.answer_next(answer) }

    write_file("rib.pdf", "an older template")
    outcome = run_command("-t 9 -c 2 --chord 100")
    expect outcome.exit_code == 5 and outcome.stdout == ""
    expect saved("rib.pdf") == "an older template"
  })
}
