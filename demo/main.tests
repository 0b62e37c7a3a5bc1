test "the demo settles on each station, and comes back to the first" {
  set_time_limit(120s)

  var lines = List<Text>()
  heard = explore(Sound([0]), line => lines.push(line))
  expect heard.size == 31 * 48_000
  expect lines[6].ends_with("tuned 660 kHz  Dance Hall")
  expect lines[15].ends_with("tuned 780 kHz  Radio Faraway")
  expect lines[21].ends_with("tuned 900 kHz  Morning Service")
  expect lines[23].ends_with(" kHz")
  expect lines[30].ends_with("tuned 660 kHz  Dance Hall")
}
