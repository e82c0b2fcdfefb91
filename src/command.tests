import ./leg { heel }

expect parse("  UP ") == :go(:along(:up))
expect parse("r") == :go(:along(:right))
expect parse("down") == :go(:down)
expect parse("prickle here") == :prickle([])
expect parse("p down left") == :prickle([:down, :along(:left)])
expect parse("prickle Mina") == :aim_at("mina")
expect is_reserved("Up") and is_reserved("here") and is_reserved("You") and not is_reserved("Mina")
expect parse("Jab Mina") == :jab("mina")
expect parse("jab") == :jab(none)
expect parse("j u") == :jab("u")
expect parse("wait") == :stay

test "there are several ways to prickle upward" {
  expect parse(each("p", "pu", "p u", "prickle", "Prickle Up")) == :prickle([:along(:up)])
}

test "each short form means the same as its long one" {
  (short, long) = each(
    ("u", "up"),
    ("l", "left"),
    ("r", "right"),
    ("j", "jab"),
    ("j mi", "jab mi"),
    ("s", "stay"),
    ("m", "map"),
    ("h", "help"),
    ("?", "help"),
    ("pl", "prickle left"),
    ("pr", "prickle right"),
    ("pd", "prickle down"),
    ("p u l", "prickle up left"),
  )
  expect parse(long) is not none and parse(short) == parse(long)
}

test "anything else is refused" {
  expect parse(each("", "upp", "up up", "p u u u", "p up sideways", "quit now", "j a b")) is none
  expect parse([0xff, 0xfe]) is none
}

test "no line upsets the parser" (line: List<u8>) { _ = parse(line) }

expect follow(heel, [:along(:up), :along(:right)])?.name() == "inside of ankle"
expect follow(heel, [:down])?.name() == "little toe"
expect follow(heel, [:down, :down]) is none

expect help.contains("jab Mina (j mi)") and help.contains("bulletin says \"Slap in 2\"")
expect help.contains("your jab forecasts where it would pull the hand")
