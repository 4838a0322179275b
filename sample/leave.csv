name,from,to
Amara Okafor,2027-02-15,2027-02-21
Grace Liu,2027-01-28,2027-02-05
Hugo Martin,2027-02-12,
Maya Cohen,2027-02-08,2027-02-14
Priya Nair,2027-02-22,2027-03-05
Zoë Lambert,2027-02-18,2027-02-19
