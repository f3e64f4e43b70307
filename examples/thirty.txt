# Thirty pupils with two wishes each. They have 13847263966550 divisions.
project P0 size 3-4 teams 1-2
project P1 size 3-4 teams 1-2
project P2 size 3-4 teams 1-2
project P3 size 3-4 teams 1-2
project P4 size 3-4 teams 1-2
pupil s0 wants P4 P0
pupil s1 wants P0 P3
pupil s2 wants P3 P2
pupil s3 wants P1 P2
pupil s4 wants P2 P0
pupil s5 wants P1 P3
pupil s6 wants P4 P2
pupil s7 wants P1 P0
pupil s8 wants P0 P1
pupil s9 wants P1 P4
pupil s10 wants P2 P0
pupil s11 wants P0 P1
pupil s12 wants P0 P2
pupil s13 wants P4 P2
pupil s14 wants P0 P4
pupil s15 wants P3 P4
pupil s16 wants P3 P1
pupil s17 wants P4 P0
pupil s18 wants P3 P1
pupil s19 wants P2 P1
pupil s20 wants P4 P1
pupil s21 wants P3 P1
pupil s22 wants P4 P1
pupil s23 wants P2 P4
pupil s24 wants P3 P1
pupil s25 wants P0 P1
pupil s26 wants P3 P0
pupil s27 wants P4 P0
pupil s28 wants P4 P1
pupil s29 wants P4 P3
apart s10 s24
apart s12 s18
apart s11 s13
apart s10 s25
