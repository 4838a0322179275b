shift,start,end,from
early,07:00,15:00,
late,14:00,22:00,
night,21:30,07:15,
