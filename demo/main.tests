import system { FakeLog, FakeStdout }

test "the demo expands, contracts, layers and refuses" {
  var stdout = FakeStdout.new()
  code = with Console = edit stdout, Log = FakeLog.new() { main() }
  expect code == 0
  expect stdout.out.utf8_lossy().lines() == [
    `expanded:   {"font":{"family":"Inter","size":12},"top":8,"right":8,"bottom":8,"left":0,"border_width":3,"border_style":"dashed"}`,
    `contracted: {"font":"Inter","margin":[8,8,8,0],"border":[3,"dashed"]}`,
    `layered:    {"font":{"family":"Inter","size":16},"margin":[8,8,8,0],"border":"solid"}`,
    `refused:    font.size: expected a number`,
  ]
}
