# carve

Plans finishing passes for a ball-ended cutter over an STL model. So far, `carve info MODEL` reads a
model and prints its size.
