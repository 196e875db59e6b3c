#!/bin/sh
# A caller's export can pass an overflow on to a Python script.
set -e

if ! python3 -c 'import sys; sys.exit(sys.version_info < (3, 11))' 2> /dev/null; then
  echo "it needs Python 3.11 or later" > "$SKIP_FILE"
  exit 0
fi

. checks/caller.sh
new_caller package pipeline

cat > pipeline.stet << 'END'
import studio/furscan { Overflow, Strands }

export fn running_sums(values: [i32], lengths: [u32]) -> List<i32> fails Overflow {
  furscan.scan_integers(values, Strands.of_lengths(lengths))
}
END

stet build pipeline.stet --lib python -o dist
python3 -m zipfile -e dist/*.whl site
PYTHONPATH=site python3 - << 'END'
from stet_pipeline import Overflow, running_sums

assert list(running_sums([2147483647, 1, 5], [1, 2])) == [2147483647, 1, 6]
try:
    running_sums([2147483647, 1, 5], [2, 1])
except Overflow as overflow:
    assert overflow.index == 1
    assert str(overflow) == "the running sum overflows at element 1"
else:
    raise AssertionError("it didn't overflow")
END
