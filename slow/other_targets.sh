#!/bin/sh
# The tests pass as Wasm and as JavaScript, where they compare floats with the documented order bit
# for bit, as they do natively. Run it from the project's top. It takes over a minute.
set -e

stet test --wasm
stet test --js
