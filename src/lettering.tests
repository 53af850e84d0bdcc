const style: Str = embed "style.svg"

test "each lettering has the size that the style sheet gives its class" {
  lettering = each(Lettering.all)
  rule = match lettering {
    :plain => "text \{ font: {lettering.size}px"
    else => ".{lettering.class} \{ font-size: {lettering.size}px"
  }

  expect style.contains(rule)
}

test "a long name is cut to fit" {
  expect Lettering.plain.shorten("Hold 1", 48) == "Hold 1"
  expect Lettering.plain.shorten("HOLD 1", 48) == "HOL…"
  expect Lettering.plain.shorten("Fore ballast", 48) == "Fore…"
}

test "a long sentence is wrapped to fit" {
  expect Lettering.plain.wrap("Aft, Fore ballast, Forepeaktank.", 74.4)
    == ["Aft, Fore", "ballast,", "Forepea…"]
}
