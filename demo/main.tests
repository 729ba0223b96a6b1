import system { FakeLog, FakeStdout }

test "the save is upgraded once, and the narrower draft is refused" {
  var stdout = FakeStdout.new()
  code = with Console = edit stdout, Log = FakeLog.new() { main() }
  expect code == 0
  expect stdout.out.utf8_lossy().lines() == [
    `Version 1 to 2, of {nick: "Ada", bag: [key, chest([gold(250)])]}`,
    "  Save: rename field nick to name",
    "  Save: add field lives = 3",
    "  Item: rename case gold to coins",
    "  Item:gold -> Item:coins: widen uint8 to uint32",
    `Version 2 to 3, of {name: "Ada", lives: 3, bag: [key, chest([coins(250)])]}`,
    `  this would break: {name: "", lives: 0, bag: [coins(4294967295)]}`,
    "  at $.bag[0]:coins, uint32 can't be read as uint16",
  ]
}
