series,title,keep,after
100,Correspondence,18 months,opened
210,Licenses,2 years,permit ends
300,Contracts,6 years,closed
310,Grant records,10 years,closed
400,Code enforcement,5 years,closed
410,Complaints,90 days,case closes
