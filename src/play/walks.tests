// Adding up a walk.
import ./helpers { Player, valley_player }

test "a walk is added up for free" {
  var player = valley_player()
  expect player.type_line("walk A-B-E-D-A").ends_with("so 2 x pines - 2 x walls = +8.")
  expect player == valley_player()
}

test "the long sum on trek 119 goes on to a second line" {
  var player = Player(:trek, 119)
  reply = player.printed("walk LHGCBAEFJNO")
  expect reply.lines().filter(line => line.size > 80) == []
  expect reply.lines()[10..12] == [
    "  In all   looks +12   truly +12 - 3 x pines + walls - 2 x crags + 3 x heath",
    "                             + dunes",
  ]
}

test "a walk that goes twice round a loop counts each road twice" {
  var player = Player(:stroll, 1)
  reply = player.printed("walk BCFEBCFEB")
  expect reply.lines().count(line => line.contains(" to ")) == 8
  expect reply.ends_with("\nA round trip truly rises 0, so 2 x pines - 2 x walls = +6.")
}
