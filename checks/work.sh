# What the growth scripts in test/ share. Work is counted and not timed, so a busy machine can't
# change the result.

status=0

# Prints the units of work for each of 2^$3 observations, when $1 is called with $2.
work() {
  units=$(stet eval checks/growth.stet --cost --for 10m "$1($2, 1 << $3)" |
    sed -n '/=> ok$/{n;s/^ *cost: \([0-9]*\) units.*/\1/p;}')
  echo $((${units:?the call did not return} >> $3))
}

# Compares `small`, at 2^$2 observations, with `large`, at 2^$3.
compare() {
  echo "$1: $small units for each observation, and then $large"
  if [ $(($2 * large)) -gt $(($3 * small)) ]; then
    echo "  That's faster growth than n log n."
    status=1
  fi
}

# Checks the work that $1 does on market $3, beyond that of $2, which only finds its slope. That's
# left out, since it jumps with the number of sorts that a search needs.
check_after_slope() {
  small=$(work "$1" "$3" 14)
  slope=$(work "$2" "$3" 14)
  small=$((small - slope))
  large=$(work "$1" "$3" 19)
  slope=$(work "$2" "$3" 19)
  large=$((large - slope))
  compare "$1 $3" 14 19
}
