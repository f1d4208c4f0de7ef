#!/bin/sh
# Fails if a document that's 8 times as large takes more than 16 times the work. `stet eval` counts
# the work, so the result doesn't depend on the machine or on how busy it is.

set -eu

# Takes a file in growth/, and a call of one of its functions.
check() {
  stet eval "test/growth/$1" --cost "size = each(500, 4000); $2" | awk -v call="$2" '
    / => true/ { is_right = 1 }
    / => / && !/ => true/ { print; is_wrong = 1 }
    /cost for/ { sub(/.*: /, ""); work[count++] = $1 }
    END {
      if (!is_right || is_wrong || count != 2) { print call ": no right answer"; exit 1 }
      printf "%s: %.1f times the work\n", call, work[1] / work[0]
      exit work[1] > 16 * work[0]
    }' || status=1
}

status=0
for document in falling_winners many_rivals shared_rivals many_aliases close_calls; do
  check documents.stet "$document(size)"
done

for document in many_contexts many_cues many_names long_cue nested_cues many_marks many_kinds; do
  check clues.stet "$document(size)"
done

check crowds.stet "every_alias(size / 50)"
check crowds.stet "one_name(100, size / 20, [])"
check crowds.stet 'one_name(500, size / 500, ["person"])'
check crowds.stet 'one_name(size, 1, ["person"])'

for seed in $(seq 40); do check drawn.stet "drawn($seed, size)"; done
for seed in $(seq 20); do check drawn.stet "drawn($seed, size, 0.75)"; done
for seed in $(seq 12); do check hubs.stet "hubs($seed, size / 50)"; done
for seed in $(seq 20); do check namesakes.stet "namesakes($seed, size)"; done
exit $status
