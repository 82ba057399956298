// The command's tables, --out and exit codes. Its other subjects each have a file in command/.
import server/scenarios { CommandResult, read_file, run_command }
import ./command/harness {
  Inputs, clearings_header, ranked_rows, refused, run_with, sample, with_tool,
}

test "each stretch gets its own district's snow, hour by hour" with scenarios {
  stdout = """
    route,direction,from_mile,to_mile,2027-01-08 01:00:00,2027-01-08 02:00:00
    A,northbound,0,0.1,10,40
    A,northbound,0.1,0.2,2,2
    A,southbound,0,0.1,20,50
    A,southbound,0.1,0.2,4,4

    """
  with_tool(sample(), () => { expect run_with("--show depths") == CommandResult { stdout } })
}

test "each clearing is listed with the snow that fell afterward" with scenarios {
  stdout = clearings_header
    + "A,northbound,0,0.1,2027-01-08 00:30:00,7,40\n"
    + "A,northbound,0.1,0.2,2027-01-08 00:33:00,7,2\n"
  with_tool(sample(), () => {
    expect run_with("--show clearings") == CommandResult { stdout }
  })
}

test "the patches are listed worst first, with reasons" with scenarios {
  with_tool(sample(), () => {
    expect run_with("--show patches") == ranked_rows([
      "1,A,southbound,0,0.1,2027-01-08 01:11:01,2027-01-08 02:00:00,50,25,0.08,1,0.08,"
        + "No known pass at mile 0-0.1 during the storm.",
      "2,A,northbound,0,0.1,2027-01-08 01:31:01,2027-01-08 02:00:00,40,25,0.05,1,0.05,"
        + "No known pass at mile 0-0.1 from Fri 00:30 to the storm's end.",
    ])
  })
}

test "--out saves what would be printed, but never over an input" with scenarios {
  with_tool(sample(), () => {
    expect run_with("--out saved") == CommandResult {}
    expect read_file("saved") == run_with("").stdout
    expect run_with("--out ./snow") == refused(2, "--out is one of the inputs")
    expect read_file("snow") == sample().snow
  })
}

test "each kind of failure has its own exit code" with scenarios {
  with_tool(sample(), () => {
    expect run_command("roads plows snow") == refused(1, "plows: there's no column named hour")
    expect run_command("roads snow x") == refused(2, "x: no such file or folder")
    expect run_with("--max-gap-minutes 0").exit_code == 2
    expect run_with("-o no/x") == refused(3, "couldn't write no/x: no such file or folder")
  })
}
