#!/bin/sh
# A caller can export the package's work to every language that Stet builds for. It can pass on the
# package's failure, and keep its other types in a handle. A Python script gets the overflow.
set -e

. harness/caller.sh
new_caller package pipeline

cat > pipeline.stet << 'END'
import studio/furscan { Marks, Overflow, Share, Strands }

export fn running_sums(values: [i32], lengths: [u32]) -> List<i32> fails Overflow {
  furscan.scan_integers(values, Strands.of_lengths(lengths))
}

pub type Coat { strands: Strands, chosen: Marks, share: Share }

export fn Coat.new(lengths: [u32], chosen: [Bool]) -> Coat {
  strands = Strands.of_lengths(lengths)
  Coat { share: strands.share(0, 1), chosen: Marks.of(chosen), strands }
}
END

stet check pipeline.stet --lib c,go,js,kotlin,python,rust,swift,wasm

if ! python3 -c 'import sys; sys.exit(sys.version_info < (3, 11))' 2> /dev/null; then
  echo "it needs Python 3.11 or later" > "$SKIP_FILE"
  exit 0
fi

stet build pipeline.stet --lib python -o dist
python3 -m zipfile -e dist/*.whl site
PYTHONPATH=site python3 - << 'END'
from stet_pipeline import Overflow, running_sums

assert list(running_sums([2147483647, 1, 5], [1, 2])) == [2147483647, 1, 6]
try:
    running_sums([2147483647, 1, 5], [2, 1])
except Overflow as overflow:
    assert overflow.index == 1
    assert str(overflow) == "the running sum overflows at element 1"
else:
    raise AssertionError("it didn't overflow")
END
