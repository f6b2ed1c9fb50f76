# Class section picker

Narrows a student's possible weekly timetables as sections are pinned.

    stet build
    tmp/main example/sections.csv example/walks.csv
