# A helper that the scripts here and in slow/ read in with `.`. It has no #!, so it isn't a test.

# draw SEED BASKETS SIZE PRODUCTS NAME prints baskets whose products all sell equally well. NAME is a
# format for a product's number, and a comma follows each name.
draw() {
  awk -v seed="$1" -v baskets="$2" -v size="$3" -v products="$4" -v name="$5," 'BEGIN {
    srand(seed)
    for (i = 0; i < baskets; i++) {
      for (k = 0; k < size; k++) printf name, rand() * products
      print ""
    }
  }'
}
