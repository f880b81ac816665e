import shlex

test "quotes and backslashes work as in a shell" {
  expect split("  /bin/rm \t-f  a ") == ["/bin/rm", "-f", "a"]
  expect split(`echo 'a b' "c d" e\ f`) == ["echo", "a b", "c d", "e f"]
  expect split(`e'c'"h"o '' ""`) == ["echo", "", ""]
  expect split(`echo "\"\$\\\n" '\' \; é`) == ["echo", `"$\\n`, `\`, ";", "é"]
  expect split(`echo '$(id); *' "{a}"`) == ["echo", "$(id); *", `{a}`]
}

test "whatever a shell would act on is refused" {
  for character in ";|&<>()$`*?[]\{}~#!^".chars {
    expect split("echo a{character}b") fails SyntaxError.shell_syntax
  }

  expect split(each(`echo "$HOME"`, "echo \"`id`\"", `echo "!!"`)) fails SyntaxError.shell_syntax
}

test "a line that's unfinished or has hidden characters is refused" {
  expect split(" \t") fails SyntaxError.empty
  expect split(`echo 'a`) fails SyntaxError.open_quote
  expect split(`echo "a\"`) fails SyntaxError.open_quote
  expect split(`echo a\`) fails SyntaxError.final_backslash
  for line in ["echo a\nid", "echo 'a\nb'", "echo a\\\nb", "echo \u{0}", "echo \u{202e}a"] {
    expect split(line) fails SyntaxError.control_character
  }
}

test "a template has blanks everywhere but in single quotes" {
  expect split_template(`cp /etc/{unit}.conf "{a} {b}" '{a}' \{`).map(word => copy word.pieces) == [
    [:text("cp")],
    [:text("/etc/"), :blank("unit"), :text(".conf")],
    [:blank("a"), :text(" "), :blank("b")],
    [:text(`{a}`)],
    [:text(`{`)],
  ]

  expect split_template(`cp {a`) fails SyntaxError.open_blank
}

type Pick = Int where 0 <= it < 10

test "a line that's accepted splits as shlex splits it" (picks: List<Pick>) {
  line = picks.map(pick => copy ["a", "b", " ", " ", "'", "\"", "\\", "$", ";", "é"][pick]).join("")
  arguments = split(line) catch _ { return }
  expect shlex.split(line) == arguments
}

test "any printable arguments can be written as a line" (program: Text, rest: List<Text>) {
  arguments = [program] + rest
  line = shlex.join(arguments.map(argument => argument[..]))
  if line.chars.any(character => character.is_unsafe_to_print()) {
    expect split(line) fails SyntaxError.control_character
  } else {
    expect split(line) == arguments
  }
}
