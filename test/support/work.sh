# Gives a script a folder of its own, $work, which is removed when the script ends.
work=$(mktemp -d)
trap 'rm -rf "$work"' EXIT

# build_and_enter SOURCE NAME moves to that folder, with an optimized build of SOURCE as ./NAME.
build_and_enter() {
  stet build "$1" -o "$work/$2"
  cd "$work"
}
