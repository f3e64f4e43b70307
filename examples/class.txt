# Twelve pupils choose their spring projects.
project Robots size 3-4 teams 1
project Garden size 2-3
project Radio size 2-4 teams 0-1

pupil Ann wants Robots Garden
pupil Bo wants Robots Radio
pupil Cy wants Garden Radio
pupil Di wants Robots Garden Radio
pupil Eve wants Garden
pupil Finn wants Robots
pupil Gus wants Robots Garden
pupil Hal wants Garden Radio
pupil Ida wants Radio
pupil Jo wants Robots Garden
pupil Kit wants Garden Radio
pupil Lev wants Robots Radio

apart Ann Bo
apart Eve Hal
apart Finn Lev
