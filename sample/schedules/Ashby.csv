series,title,keep,after
B-1,Building permits,6 years,permit ends
B-1,Building permits,3 years,closed
B-2,Inspections,5 years,closed
F-1,Invoices,7 years,closed
G-1,Council minutes,permanent,
L-1,Legal cases,10 years,closed
L-2,Case exhibits,3 years,case closes
