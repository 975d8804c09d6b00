// What the tests of the whole command share. They run the real main on a simulated machine.
import server/scenarios { CommandResult, run_command, write_file }
import ../main

pub const breakfasts = """
  çay,simit,poşet
  simit,çay,çay,poşet
  çay,simit,zeytin,poşet
  zeytin,beyaz peynir,poşet
  beyaz peynir,zeytin,çay,poşet
  ekmek,poşet
  """

pub const no_pairs = "no basket has two different products, so check --separator"
pub const none_bought = "none of its products is in any basket, so check --separator"

// The machine starts with `breakfasts` in the file `in`.
pub fn with_tool(scene: fn()) {
  scenarios.run(main.main, autostart: false, files: [("in", breakfasts)], scene)
}

pub fn write_tea_shop() {
  with_tea =
    "çay,simit,şeker\n".repeat(3) + "çay,poğaça,sigara\n".repeat(2) + "çay,limon\n".repeat(2)
  write_file("baskets", with_tea + "çay\nşeker\nlimon\nlimon\n" + "ekmek\n".repeat(9))
}

pub fn printing(lines: [Str]) -> CommandResult {
  var stdout = "product\tcompanion\ttogether\tlift\n"
  for line in lines { stdout.add("{line}\n") }
  CommandResult { stdout }
}

pub fn failing(exit_code: Int, message: Str) -> CommandResult {
  CommandResult { exit_code, stderr: "bought-together: {message}\n" }
}
