# What the scripts share. This has no #! line, so that it isn't run as a test itself.

# Ends the script unless $1, which the program gave, is $2.
same() {
  [ "$1" = "$2" ] || { echo "expected: $2"; echo "but got:  $1"; exit 1; }
}
