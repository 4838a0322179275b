shift,skill,needed,days
early,senior,1,
early,nurse,1,
early,carer,2,Mon-Fri
early,carer,1,Sat Sun
late,senior,1,
late,nurse,1,
late,carer,2,
night,senior,1,
night,nurse,1,
night,carer,1,
