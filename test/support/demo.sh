# For scripts that run the demo on a large table.
. test/support/work.sh
build_and_enter demo/main.stet demo

# header FIELDS
header() { seq -s , -f 'f%g' 0 $(($1 - 1)); }

# draw ROWS FIELDS VALUES prints the same rows of random numbers on every machine.
draw() {
  awk -v rows="$1" -v fields="$2" -v values="$3" 'BEGIN {
    x = 1
    for (cell = 1; cell <= rows * fields; cell++) {
      x = x * 48271 % 2147483647
      printf "%d%s", x % values, (cell % fields ? "," : "\n")
    }
  }'
}

# Runs the demo, and fails if it takes more than 45 s of the processor's time.
demo() { (ulimit -t 45; exec ./demo "$@"); }
