# Runs fuzz/main.stet for the two scripts beside it, which are apart so that they run side by side.
set -e
export STET_CORES=4

# Calls the script's check on two builds at the given path, each with a number to vary its seeds by.
check_both_builds() {
  stet build fuzz/main.stet -o "$1"
  check "$1" 0

  # Most laptops run the versions for narrower vectors.
  stet build fuzz/main.stet --no-avx512 -o "$1"
  check "$1" 1
}
