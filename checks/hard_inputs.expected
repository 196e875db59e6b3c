39174 strands, 1191830 segments
F64 141643b7b26f27cc
F64 with NaNs and infinities 0096514ffc20427b
steady F64 874905f01127ca02
F32 7482c9a963a6953b
F32 with NaNs and infinities a3935edfb0705eb2
steady F32 47e444d8040c12aa
steady turns match each strand alone
turns 22e0bf4a12f07ac9
exact maps match a plain loop
Int matches a plain loop, and at last overflows at 28716
i32 matches a plain loop, and at last overflows at 28715
u8 matches a plain loop, and at last overflows at 28733
a trim to 11917 segments matches a plain loop
a trim to 596490 segments matches a plain loop
a trim to 1190676 segments matches a plain loop
