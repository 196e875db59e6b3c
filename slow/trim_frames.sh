#!/bin/sh
# The check of memory in test/trim_frames.sh holds for more frames, and at many more sizes.
exec sh test/trim_frames.sh slow
