// The `suggest` command.
import server/scenarios { CommandResult, read_file, run_command, write_file }
import ./main_helpers { known_map, set_mode, with_known_map, with_tool }

test "suggest drafts a list from the mapping file and all of the log" with scenarios {
  text = """
    Accepted publickey for gail from 81.2.69.142
    Alice ran sudo as root on mx.acme.com
    alice asked ACME about https://acme.com/login
    Bob Jones and cora met dave
    sent to gail@globex.org from /home/tom/notes.txt

    """
  with_known_map("user Bob Jones\nuser cora\n", () => {
    write_file("log", text)
    expect run_command("suggest -m map --names list {each("-", "log")}", input: text)
      == CommandResult {
        stdout: "domain acme.com # 2\nuser alice # 2\ndomain acme # 1\nuser gail # 1\n"
          + "user root # 1\n",
      }

    expect read_file("map") == known_map
  })
}

test "suggest neither learns from kept text nor counts it" with scenarios {
  text = """
    session opened for user alice(uid=1000)
    Started user@1000.service
    alice opened /home/alice/Alice in Wonderland.txt

    """
  with_known_map("keep user@1000.service\nkeep alice in wonderland\n", () => {
    result = run_command("suggest -m {each("new", "map")} --names list", input: text)
    expect result.exit_code == 0 and result.stdout == "user alice # 2\n"
  })
}

test "suggest warns of a missing mapping file, and makes none" with scenarios {
  with_tool(() => {
    write_file(
      "log",
      """
        user=erin host=db.globex.co.uk
        user=erin host=globex.co.uk
        user=frank
        erin@globex.co.uk opened /home/gail/x
        """,
    )
    expect run_command("suggest -m new log") == CommandResult {
      stdout: "domain globex.co.uk # 2\nuser erin # 2\n",
      stderr: "standin: there's no mapping file, so only this log's names are known.\n",
    }

    expect read_file("new") is none
  })
}

test "suggest reads a mapping file that's torn or isn't private, and leaves it so" with scenarios {
  with_tool(() => {
    torn = "{known_map}user eve id"
    write_file("map", torn)
    set_mode("map", 0o644)
    expect run_command("suggest -m map", input: "eve tom") == CommandResult {
      stdout: "user tom # 1\n",
      stderr: "standin: the mapping file isn't private. Make it so with chmod 600.\n",
    }

    expect read_file("map") == torn
  })
}

test "suggest refuses what hide refuses" with scenarios {
  (options, input, exit_code) = each(
    ("-m damaged", "alice", 1),
    ("-m log", "alice", 1),
    ("-m map --names list", "alice", 2),
    ("-m map nowhere", "", 2),
    ("-m map", "ok\nPK\u{3}\u{4}", 2),
  )
  with_known_map("person tom", () => {
    write_file("damaged", known_map.replace("acme", "acne"))
    result = run_command("suggest {options}", input: input)
    expect result.exit_code == exit_code and result.stdout.is_empty()
    expect result.stderr == run_command("hide {options}", input: input).stderr
  })
}
