name,skills,hours,per
Amara Okafor,senior; nurse,168,month
Ben Whitlock,senior; nurse,168,month
Carmen Ruiz,senior; nurse,168,month
Dev Patel,senior; nurse; carer,168,month
Elin Berg,senior; carer,168,month
Farid Haddad,senior,40,week
Grace Liu,nurse,168,month
Hugo Martin,nurse,168,month
Imogen Shaw,nurse; carer,168,month
Jonas Weber,nurse,40,week
Keisha Brown,nurse; carer,120,month
Liam O'Neill,carer,168,month
Maya Cohen,carer,168,month
Noor Rahman,carer,168,month
Oskar Nowak,carer,168,month
Priya Nair,carer,40,week
Quinn Foster,carer,40,week
Rosa Conti,carer,120,month
Sam Adeyemi,carer,24,week
Zoë Lambert,carer,24,week
