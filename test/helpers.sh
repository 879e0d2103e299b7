# What the scripts share. This has no #! line, so it isn't run as a test.

# Prints a text this many times, with nothing between. A | in it becomes a line break.
repeat() {
  yes "$2" | head -n "$1" | tr -d '\n' | tr '|' '\n'
}
