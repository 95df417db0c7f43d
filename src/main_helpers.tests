// Runs the real main on a simulated machine, for main.tests and the other main_*.tests files.
import file_details
import io
import server/scenarios { CommandResult, main_host, read_file, run_command }
import ./main
import ./map_format
import ./mapping { Mapping }

pub const log = "alice@acme.com from 81.2.69.142\n"
pub const hidden_log = "cora.stanton@harborbay.com from 73.48.47.80\n"

// A mapping file that's in use. Its key wouldn't give most of these names the same stand-ins.
pub const known_map = """
  standin-map-1 07070707070707070707070707070707 1f429070
  user alice cora.stanton f2a495e5
  user news ida.holt 7f4e865c
  user corp maya.ortega 263d2424
  user CORP MAYA.ORTEGA 8563f99e
  user admin hugo.weber d1e74f19
  user ADMIN HUGO.WEBER 2405fa26
  user john%20smith daria.oliveira 9b2fb53a
  user John%20Smith Daria.Oliveira 0928a915
  user john omar.reyes aa68e5d9
  user jos%C3%A9 vera.yilmaz 3530d560
  user david ravi.novak 5080b648
  user %E5%BC%A0%E4%B8%89 nora.blake 8823fc15
  user %E6%9D%8E%E5%9B%9B lars.costa e53abd64
  label acme harborbay 47ba506d
  label mail quillvale b9326292
  address 81.2.69.142 73.48.47.80 457c1772
  address 10.0.0.1 10.83.190.31 b93b9827
  address 2a00:1450::200e 310f:c112:9a31:d5eb:2904:6c7c:f1af:b8ea 249a4d09
  saved 9b2d9097 9803ccfa
  user tom enzo.kendall 1da9336e
  user nancy ingrid.maddox 8450f19f
  user rob oscar.petrov 2cc70000
  user root rafael.mehta 22c6a748
  user cora clara.thorne 3893f526
  user bob bruno.ibarra 0af73b01
  user bob.jones derek.romano 719a1651
  user bob%20jones boris.jansen 8aa91e75
  user %C3%A9mile elena.ellison 23ac97ed
  user a maya.gallo 628f5efa
  user j theo.rossi 64b29993
  user acme.com selma.vaughn 8c88c689
  user acme.de kenji.palmer 964929db
  user corp.local vera.adler b3a62072
  user dev-return-7-alice diego.foster fa351c54
  user srs0 silas.greer ec111aef
  user SRS0 SILAS.GREER 3420b00a
  user hhh hazel.rowland 4b9f2507
  user HHH HAZEL.ROWLAND 25fc32ad
  user tt tessa.lambert 1523ffc7
  user TT TESSA.LAMBERT 55e3da97
  user serial-getty sofia.garner 93dc1c6a
  user feed fiona.lowell 440c4b7f
  user feed-reader felix.ramsey 8027b29a
  label lists mapletech 4b38d50e
  label relay ravenport a8e4c703
  label mx marblegoods c10ab150
  label web01 willowdock 58607821
  label tom fernworks 4d900f01
  label tty1 topazline 62d98d24
  label service sprucelabs bfd3564b
  label eu emberlink 4f4d45b8
  label status cedarvale 22a6b678
  saved 362b74a4 5da4b13f

  """

// The machine starts with the files `log`, `list` and `map`, and the last is private.
pub fn with_files(map: Str, list: Str, scene: fn()) {
  scenarios.run(
    main.main,
    autostart: false,
    files: [("log", log), ("list", list), ("map", map)],
    () => {
      set_mode("map", 0o600)
      scene()
    },
  )
}

// The mapping is empty, and its key is known.
pub fn with_tool(scene: fn()) { with_files(map_format.new_file([7; 16]), "", scene) }

pub fn with_known_map(list: Str, scene: fn()) { with_files(known_map, list, scene) }

// The change is synced, so that a power cut doesn't undo it.
pub fn set_mode(path: Path, mode: Int) {
  main_host().run_function(() => {
    file_details.chmod(path, mode)
    io.sync(path)
  })
}

// Each line is hidden as the text beside it, and comes back without the list. `added` has all the
// originals that `known_map` gains, and `respelled` each spelling that doesn't come back as it was.
pub fn expect_hidden(
  lines: [(Text, Text)],
  list: Str = "",
  added: [Text] = [],
  respelled: [(Text, Text)] = [],
) {
  end = each("\n", "")
  options = if list.is_empty() { each("", "--names list") } else { "--names list" }
  (original, hidden) =
    (lines.map(it => it.0).join("\n") + end, lines.map(it => it.1).join("\n") + end)
  var restored = copy original
  for (spelling, name) in respelled { restored = restored.replace(spelling, name) }

  with_known_map(list, () => {
    expect run_command("hide -m map {options}", input: original) == CommandResult { stdout: hidden }
    expect run_command("restore -m map", input: hidden) == CommandResult { stdout: restored }

    map = read_file("map") else ""
    expect map.starts_with(known_map) and (map == known_map) == added.is_empty()
    pairs = map[known_map.size..].lines().filter(line => not line.starts_with("saved"))
    expect pairs.map(pair => "{pair.split(' ').list()[1]}") == added
  })
}

pub fn unchanged(lines: [Text]) -> List<(Text, Text)> { lines.map(line => (line, line)) }

pub fn failure(exit_code: Int, message: Str) -> CommandResult {
  CommandResult { exit_code, stderr: "standin: {message}\n" }
}

// Returns two users who would each get the same stand-in if they came first.
pub fn rivals() -> (Text, Text) {
  var seen = Map<List<u8>, Text>(), number = 0
  loop {
    var alone = Mapping.new([7; 16])
    user = "user{number}"
    if seen.put(alone.name_stand_in(:user, user), user) is some(rival) { return (rival, user) }
    number += 1
  }
}
